// Each hearing's agenda, from which the clerk opens the room's display.
import icons { Icon }
import locale
import time
import ../../src/board { BoardRow }
import ./dates
import ./layout { Shell }
import ./points { PointsBar, StageBadge }

view HearingsScreen() at "/hearings" in Shell {
  live rows = await Server.board.rows()

  // Those that have passed go last.
  live days =
    Set.of(@rows.map(row => row.hearing)).keys().sorted_by(day => (day < dates.today, day))

  <title>"Hearings"</title>
  <header>
    <hgroup>
      <h1>"Hearings"</h1>
      <p>"The display follows the board as it changes, and never shows a staff note."</p>
    </hgroup>
  </header>
  if @days.is_empty() { <p class="empty">"No hearings are scheduled."</p> }
  for day in @days key day {
    <Agenda day={day} rows={@rows.filter(row => row.hearing == day)}/>
  }
}

view Agenda(day: time.Date, rows: List<BoardRow>) {
  <div class="card stack">
    <div class="row">
      <h2>{locale.date(day, :full)}</h2>
      <span class="muted">{dates.countdown(day, dates.today)}</span>
      <a class="button end" href="/hearings/{day}" aria-label="Open display for {locale.date(day)}">
        <Icon name={icons.presentation}/>
        "Open display"
      </a>
    </div>
    <ol>
      for row in rows {
        <li>
          <span class="two-lines">
            <a href="/proposals/{row.id}">{row.name}</a><small>{row.applicant}</small>
          </span>
          <PointsBar tally={row.tally}/>
          <span><StageBadge stage={row.stage}/></span>
        </li>
      }
    </ol>
  </div>
}
