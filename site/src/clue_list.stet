// The clues that stand, in the order that they were given.
import icons { Icon }
import ../../share/clues { Fact }
import ../../src/interview
import ../../src/requests { Detail }
import ./layout { KindIcon }
import ./presses { Part, press_guard }

pub view ClueList(detail: Detail, may_edit: Bool, guard: press_guard) {
  briefing = detail.summary.briefing

  if briefing.facts.is_empty() { <p class="muted">"There are no clues yet."</p> }
  <ul class="list {Part.clues.class}" tabindex="-1">
    for at, fact in briefing.facts key clues.saved(fact) {
      <li>
        <FactIcon fact={fact}/>
        <div>
          <span class="clue">{clues.wording(fact)}</span>
          if not clues.named(fact).is_empty() {
            <small>{clues.places(fact, briefing.sides())}</small>
          }
        </div>
        if briefing.blames(at) { <span class="badge danger">"In conflict"</span> }
        if may_edit {
          <button
            class="ghost small"
            aria-label="Withdraw: {clues.wording(fact)}"
            on.click={
              guard.check(:clues)
              await Server.interview.withdraw_clue(detail.summary.number, clues.saved(fact))
            }
          >
            "Withdraw"
          </button>
        }
      </li>
    }
  </ul>
}

view FactIcon(fact: Fact) {
  match fact {
    :landmark(waypoint, _, _) => <KindIcon kind={waypoint.listed.kind}/>
    :post(_) => <Icon name={icons.milestone}/>
    :remark(_) => <Icon name={icons.message_square_quote}/>
    :order(_, _, _) => <Icon name={icons.route}/>
  }
}
