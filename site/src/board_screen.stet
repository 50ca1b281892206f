// The first screen: where each proposal stands, and who needs to look again.
import icons { Icon }
import locale
import ../../src/account
import ../../src/board { BoardRow }
import ../../src/sample_data
import ./board_table { BoardTable }
import ./dates
import ./layout { Shell }
import ./second_looks { SecondLooks }

view BoardScreen() at "/" in Shell {
  live rows = await Server.board.rows()
  live me = await Server.account.me()

  <header>
    <hgroup>
      <h1>
        if @me.powers.is_staff { "Proposals" } else { "Your proposals" }
      </h1>
      <p>
        "Points are firm while the sheets that they cite are current, and doubtful once one has changed."
      </p>
    </hgroup>
    <div class="row">
      <a class="button ghost" href="/archive"><Icon name={icons.archive}/>"Archived"</a>
      if @me.powers.may_plan { <a class="button primary" href="/new">"New proposal"</a> }
    </div>
  </header>
  if @rows.is_empty() {
    <EmptyBoard me={@me}/>
  } else {
    <Summary rows={@rows}/>
    <BoardTable rows={@rows}/>
    <SecondLooks rows={@rows}/>
  }
}

view ArchiveScreen() at "/archive" in Shell {
  live rows = await Server.board.rows(true)

  <title>"Archived proposals"</title>
  <header>
    <hgroup>
      <h1>"Archived proposals"</h1>
      <p>"A planner archives a proposal once it has been heard or abandoned."</p>
    </hgroup>
  </header>
  if @rows.is_empty() {
    <p class="empty">"Nothing has been archived."</p>
  } else {
    <BoardTable rows={@rows}/>
  }
}

view Summary(rows: List<BoardRow>) {
  live next_hearing = rows.map(row => row.hearing).filter(day => day >= dates.today).min()

  <dl class="stats">
    <div>
      <dt>"Awaiting certification"</dt><dd>"{rows.count(row => row.stage is not :certified)}"</dd>
    </div>
    <div><dt>"Ready to certify"</dt><dd>"{rows.count(row => row.stage is :ready)}"</dd></div>
    <div><dt>"Doubtful points"</dt><dd>"{rows.sum(row => row.tally.doubtful)}"</dd></div>
    <div>
      <dt>"Next hearing"</dt>
      <dd>
        if @next_hearing is some(day) { {locale.date(day, :month_and_day)} } else { "None" }
      </dd>
    </div>
  </dl>
}

view EmptyBoard(me: account.Me) {
  <div class="empty">
    if me.powers.is_staff {
      <p>"There are no proposals on the board."</p>
    } else {
      <p>
        "You have no proposals on the board. Give the planning office the email address that you joined with, and they'll open one."
      </p>
    }
    if me.powers.may_load_samples {
      <button on.click={await Server.sample_data.load()}>"Load six sample cases"</button>
    }
  </div>
}
