import test_tabs { css }
import server/scenarios
import ./account { signed_in }
import ./main { play }

test "a supervisor loads the sample highway, but not twice" with scenarios, test_tabs {
  play(() => {
    admin = signed_in("admin")
    tab = admin.open_tab("/highways")
    tab.click("Load a sample highway")
    expect tab.has_text(css(".highway"), "km 0.0 to 96.0 · 17 landmarks")
    expect admin.send(Server.sample.load()) fails e and e.message == "R7 is already listed."
  })
}

// The sample, for tests that need no server. Each landmark's id is its name.
pub fn r7() -> Highway {
  landmarks = rows.map(((kind, name, km, sides, entrance, looks)) => {
    Landmark { id: name, kind, name, km, sides, entrance, looks }
  })

  Highway { route, landmarks }
}
