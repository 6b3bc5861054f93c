// What the page calls things.
import ../../share/finding { Briefing }
import ../../share/road { Direction, Kind, Landmark, Route, Sides, Waypoint }
import ../../src/request { Outcome, Trouble }
import ../../src/roles { Role }

pub table role_title(role: Role) -> Str {
  :newcomer   => "Newcomer"
  :patrol     => "Patrol driver"
  :call_taker => "Call taker"
  :supervisor => "Supervisor"
}

pub table kind_title(kind: Kind) -> Str {
  :exit         => "Exit"
  :bridge       => "Bridge"
  :service_area => "Service area"
}

pub fn sides_title(route: Route, sides: Sides?) -> Text {
  match sides {
    some(:both) => "Both ways"
    some(:up) => "Toward {route.toward(:up)}"
    some(:down) => "Toward {route.toward(:down)}"
    none => "None"
  }
}

// What a driver on one of these sides would remember of it.
pub fn looks(waypoint: Waypoint, sides: [Direction]) -> Text {
  described =
    sides.map(side => copy waypoint.landmark_on(side).looks).filter(it => not it.is_blank())
  Set.of(described).keys().join(" / ")
}

pub fn heading(route: Route, briefing: Briefing) -> Text {
  side = briefing.known_direction() else return "Direction not sure"
  "Toward {route.toward(side)}"
}

pub fn summary(route: Route, landmarks: [Landmark]) -> Text {
  count = landmarks.size.with_noun("landmark", "landmarks")
  "km {route.extent.low} to {route.extent.high} · {count}"
}

pub table trouble_title(trouble: Trouble) -> Str {
  :wont_start  => "Won't start"
  :flat_tire   => "Flat tire"
  :overheating => "Overheating"
  :out_of_fuel => "Out of fuel or charge"
  :collision   => "Collision"
  :other       => "Other trouble"
}

pub table outcome_title(outcome: Outcome) -> Str {
  :fixed    => "Fixed"
  :towed    => "Towed"
  :canceled => "Canceled"
}
