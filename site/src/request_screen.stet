// One request. The desk gathers clues here, and a patrol reads them and reports.
import widgets/relative_time { RelativeTime }
import ../../src/account
import ../../src/requests { Detail, Summary }
import ./clue_form { ClueForm, Question }
import ./clue_list { ClueList }
import ./finding_card { FindingCard }
import ./layout { Shell }
import ./member_card { MemberCard }
import ./patrol_panel { ReportButtons, Unread }
import ./presses { press_guard }
import ./road_list { RoadList }
import ./standing { Badges, StandingAlert, StandingButtons }
import ./words

view RequestScreen(number: Int) at "/requests/{number}" in Shell {
  live me = await Server.account.me()
  live detail = await Server.requests.one(number)
  live summary = @detail.summary
  live is_open = @summary.standing is not :closed(_, _, _)
  live has_news = @summary.is_mine and @summary.has_unread
  live may_edit = @is_open and @me.duties.has(:take_calls)
  live guard = press_guard(@detail, @may_edit)

  <title>
    if @has_news { "New clues: Request {number}" } else { "Request {number}" }
  </title>
  <header>
    <Heading summary={@summary}/>
    if @is_open {
      <StandingButtons summary={@summary} duties={@me.duties} key={number}/>
    }
  </header>
  <StandingAlert summary={@summary}/>
  if @has_news { <Unread detail={@detail}/> }
  <FindingCard detail={@detail} may_edit={@may_edit} guard={@guard}/>
  <div class="workspace">
    <div class="stack">
      if @may_edit { <Question detail={@detail} guard={@guard}/> }
      if @summary.is_mine {
        <MemberCard detail={@detail} may_edit={false}/>
        <ReportButtons detail={@detail} key={number}/>
      }
      <div class="card stack">
        <h2>"Clues"</h2>
        <ClueList detail={@detail} may_edit={@may_edit} guard={@guard}/>
        if @may_edit { <ClueForm detail={@detail}/> }
      </div>
    </div>
    <div class="stack">
      for side in @summary.briefing.sides() {
        <RoadList detail={@detail} side={side} may_edit={@may_edit} guard={@guard}/>
      }
    </div>
    <div class="stack">
      if not @summary.is_mine { <MemberCard detail={@detail} may_edit={@may_edit}/> }
      <RequestLog detail={@detail}/>
    </div>
  </div>
}

view Heading(summary: Summary) {
  breakdown = summary.breakdown

  <hgroup>
    <h1>"{breakdown.vehicle} · {words.trouble_title(breakdown.trouble)}"</h1>
    <p class="row">
      <span>
        "No. {summary.number} · opened " <RelativeTime at={summary.opened_at} is_past={true}/>
      </span>
      <Badges summary={summary}/>
    </p>
  </hgroup>
}

view RequestLog(detail: Detail) {
  <div class="card stack">
    <h2>"Log"</h2>
    <ol class="log" tabindex="0" aria-label="Log">
      for item in detail.log {
        <li>
          <p><strong>{item.author}</strong> " {item.text}"</p>
          <small class="muted"><RelativeTime at={item.at} is_past={true}/></small>
        </li>
      }
    </ol>
  </div>
}
