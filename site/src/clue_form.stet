// The two ways to add a clue: by answering the suggested question, or from what the caller offers.
import calls { Seen }
import text_search
import widgets/combobox { Option, SearchableSelect }
import widgets/tabs
import ../../share/clues { Distance, Relation, Remark }
import ../../share/questions { Asked }
import ../../share/road { Direction, Km, Waypoint }
import ../../src/interview { Answer }
import ../../src/requests { Detail }
import ./layout { Field }
import ./presses { Part, press_guard }
import ./words

pub view Question(detail: Detail, guard: press_guard) {
  number = detail.summary.number

  if detail.question is some(:where_joined(entrances)) {
    <JoiningQuestion number={number} entrances={entrances} guard={guard}/>
  } else if detail.question?.asked() is some(asked) {
    <LandmarkQuestion
      number={number}
      asked={asked}
      looks={words.looks(asked.landmark, detail.summary.briefing.sides())}
      may_have_joined_after={detail.question is some(:whether_passed(_, true))}
      guard={guard}
    />
  } else if detail.question is some(:what_passed) {
    <div class="card {Part.question.class}">
      <small>"Ask next"</small>
      <h2>"“What do you remember passing?”"</h2>
      <p class="muted">
        "Let them name it, and add it as a clue. Two in order tell the direction."
      </p>
    </div>
  } else if not detail.summary.briefing.is_conflict() {
    <div class="card {Part.question.class}">
      <small>"Ask next"</small>
      <h2>"“Can you see a kilometer post?”"</h2>
      where_left = if detail.summary.briefing.has_two_stretches() {
        "either stretch"
      } else {
        "this stretch"
      }
      <p class="muted">"There's no landmark left to ask about in {where_left}."</p>
    </div>
  }
}

view JoiningQuestion(number: Int, entrances: List<Waypoint>, guard: press_guard) {
  fn answer(chosen_id: Text?) {
    // allow(unchecked-edit): the guard stops the press if someone else has changed the question.
    await guard.answer(
      () => await Server.interview.answer_where_joined(number, Seen.of(entrances), chosen_id)
    )
  }

  <div class="card {Part.question.class}">
    <small>"Ask next"</small>
    <h2>"“Where did you join the highway?”"</h2>
    <div class="row">
      for entrance in entrances key entrance.listed.id {
        <button on.click={await answer(entrance.listed.id)}>{entrance.listed.name}</button>
      }
      <button class="ghost" on.click={await answer(none)}>"Not sure, or none of these"</button>
    </div>
  </div>
}

view LandmarkQuestion(
  number: Int,
  asked: Asked,
  looks: Str,
  may_have_joined_after: Bool,
  guard: press_guard,
) {
  fn answer(said: Answer) {
    // allow(unchecked-edit): as for JoiningQuestion.
    await guard.answer(() => await Server.interview.answer(number, Seen.of(asked), said))
  }

  landmark = asked.landmark.listed

  // The key gives each question its own buttons, so that a double click can't answer the next.
  <div class="card {Part.question.class}" key={landmark.id}>
    <small>"Ask next"</small>
    if asked.since is some(since) {
      <h2>"“Since {since.listed.name}, have you passed {landmark.name}?”"</h2>
    } else {
      <h2>"“Have you passed {landmark.name}?”"</h2>
    }
    if not looks.is_empty() { <p class="muted">{looks}</p> }
    if may_have_joined_after {
      <p class="warning">"Someone who joined after {landmark.name} will also say no."</p>
    }
    <div class="row">
      <button on.click={await answer(:passed)}>"Yes, passed it"</button>
      <button on.click={await answer(:not_passed)}>
        if asked.since is none { "No, not yet" } else { "No, haven't passed it" }
      </button>
      <button class="ghost" on.click={await answer(:unsure)}>"Not sure"</button>
    </div>
  </div>
}

table Source | title: Str {
  landmark   | "Landmark"
  order      | "Order"
  post       | "Kilometer post"
  remark     | "Other"
}

pub view ClueForm(detail: Detail) {
  live number = detail.summary.number
  var source = Source.landmark

  <tabs.Tabs
    id="source"
    aria-label="Kind of clue"
    items={Source.all}
    selected={@source}
    on.select={@source = value}
  >
    view label(tab) { "{tab.title}" }
  </tabs.Tabs>
  <tabs.Panel id="source">
    match @source {
      :landmark => <LandmarkForm detail={detail}/>
      :order => <OrderForm detail={detail}/>
      :post => <PostForm number={@number}/>
      :remark => <RemarkForm number={@number}/>
    }
  </tabs.Panel>
}

view LandmarkForm(detail: Detail) {
  var typed = ""

  fn add(landmark_id: Text, relation: Relation, within: Distance?) {
    await Server.interview.add_clue(detail.summary.number, :landmark(landmark_id, relation, within))
  }

  // allow(unchecked-edit): this adds a clue, and the saved landmarks are only its choices.
  <form
    on.submit={
      await add(form)
      form.reset()
      @typed = ""
    }
  >
    <LandmarkChoice detail={detail} label="Which landmark?" name="landmark_id" typed={edit @typed}/>
    <fieldset class="choices" name="relation" aria-label="Where is it?">
      <label><input type="radio" name="relation" value="passed" required/>"Already passed"</label>
      <label><input type="radio" name="relation" value="ahead" required/>"Still ahead"</label>
      <label><input type="radio" name="relation" value="joined" required/>"Joined there"</label>
    </fieldset>
    <div class="row with-button">
      <Field
        label="At most how many km away?"
        name="within"
        inputmode="decimal"
        placeholder="If they know"
      />
      <button>"Add clue"</button>
    </div>
  </form>
}

view OrderForm(detail: Detail) {
  var typed_since = ""
  var typed_next = ""

  fn add(since_id: Text, next_id: Text) {
    await Server.interview.add_clue(detail.summary.number, :order(since_id, next_id, true))
  }

  // allow(unchecked-edit): as for LandmarkForm.
  <form
    on.submit={
      await add(form)
      form.reset()
      (@typed_since, @typed_next) = ("", "")
    }
  >
    <LandmarkChoice
      detail={detail}
      label="First they passed"
      name="since_id"
      typed={edit @typed_since}
    />
    <LandmarkChoice detail={detail} label="And after that" name="next_id" typed={edit @typed_next}/>
    <p class="muted">"The order tells which way they were heading."</p>
    <button>"Add clue"</button>
  </form>
}

view LandmarkChoice(detail: Detail, label: Str, name: Literal, edit typed: Text) {
  live options = waypoint_options(detail).filter(option => matches(option, @typed))

  <label>
    {label}
    <SearchableSelect
      name={"{name}"}
      options={@options}
      on.search={@typed = value}
      no_options="No landmark fits that."
      mode={:auto_highlight}
      placeholder="A name, or what it looks like"
      required
    />
  </label>
}

// The other side's waypoints come last. They're offered because a caller who remembers one may be
// wrong about their direction. If that isn't known, they all go by their kilometers.
fn waypoint_options(detail: Detail) -> List<Option> {
  direction = detail.summary.briefing.known_direction() else return detail.landmarks.map(it => {
    option_for(
      it,
      if it.listed.sides is :both or it.twin is not none {
        ""
      } else {
        " ({words.sides_title(detail.summary.route, it.listed.sides)} only)"
      },
    )
  })

  detail.landmarks
    .sorted_by(it => (not it.serves(direction), it.progress(direction)))
    .map(it => option_for(it, if it.serves(direction) { "" } else { " (other side)" }))
}

fn option_for(waypoint: Waypoint, side_note: Str) -> Option {
  looks = words.looks(waypoint, Direction.all)
  label = "{waypoint.listed.name}{side_note}"
  Option {
    value: waypoint.listed.id,
    label: if looks.is_empty() { label } else { "{label} · {looks}" },
  }
}

fn matches(option: Option, typed: Str) -> Bool {
  typed.split(' ').all(word => text_search.contains(option.label, word))
}

view PostForm(number: Int) {
  fn add(km: Km) { await Server.interview.add_clue(number, :post(km)) }

  <form
    on.submit={
      await add(form)
      form.reset()
    }
  >
    <div class="row with-button">
      <Field label="Number on the post" name="km" inputmode="decimal" required/>
      <button>"Add clue"</button>
    </div>
    <p class="muted">"This puts them within {clues.post_reach} km of it."</p>
  </form>
}

view RemarkForm(number: Int) {
  fn add(text: Remark) { await Server.interview.add_clue(number, :remark(text)) }

  <form
    on.submit={
      await add(form)
      form.reset()
    }
  >
    <div class="row with-button">
      <Field
        label="What else can they see?"
        name="text"
        placeholder="A red barn on the right"
        required
      />
      <button>"Add clue"</button>
    </div>
    <p class="muted">"This doesn't narrow the stretch, but the patrol has to read it."</p>
  </form>
}
