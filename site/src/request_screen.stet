// One request. The desk gathers clues here.
import widgets/relative_time { RelativeTime }
import ../../src/account
import ../../src/requests { Detail, Summary }
import ./clue_form { ClueForm, Question }
import ./clue_list { ClueList }
import ./finding_card { FindingCard }
import ./layout { Shell }
import ./member_card { MemberCard }
import ./road_list { RoadList }
import ./words

view RequestScreen(number: Int) at "/requests/{number}" in Shell {
  live me = await Server.account.me()
  live detail = await Server.requests.one(number)
  live may_edit = @me.duties.has(:take_calls)

  <title>"Request {number}"</title>
  <header><Heading summary={@detail.summary}/></header>
  <FindingCard detail={@detail} may_edit={@may_edit}/>
  <div class="workspace">
    <div class="stack">
      if @may_edit { <Question detail={@detail}/> }
      <div class="card stack">
        <h2>"Clues"</h2>
        <ClueList detail={@detail} may_edit={@may_edit}/>
        if @may_edit { <ClueForm detail={@detail}/> }
      </div>
    </div>
    <RoadList detail={@detail} may_edit={@may_edit}/>
    <div class="stack">
      <MemberCard detail={@detail} may_edit={@may_edit}/>
      <RequestLog detail={@detail}/>
    </div>
  </div>
}

view Heading(summary: Summary) {
  breakdown = summary.breakdown

  <hgroup>
    <h1>"{breakdown.vehicle} · {words.trouble_title(breakdown.trouble)}"</h1>
    <p class="row">
      <span>
        "No. {summary.number} · opened " <RelativeTime at={summary.opened_at} is_past={true}/>
      </span>
      if breakdown.is_urgent { <span class="badge danger">"In danger"</span> }
    </p>
  </hgroup>
}

view RequestLog(detail: Detail) {
  <div class="card stack">
    <h2>"Log"</h2>
    <ol class="log" tabindex="0" aria-label="Log">
      for item in detail.log {
        <li>
          <p><strong>{item.author}</strong> " {item.text}"</p>
          <small class="muted"><RelativeTime at={item.at} is_past={true}/></small>
        </li>
      }
    </ol>
  </div>
}
