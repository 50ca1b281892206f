// The first screen, which lists the proposals.
import ../../src/account
import ../../src/board
import ./layout { Shell }

view BoardScreen() at "/" in Shell {
  live rows = await Server.board.rows()
  live me = await Server.account.me()

  <header>
    <h1>"Board"</h1>
    if @me.powers.may_plan { <a class="button primary" href="/new">"New proposal"</a> }
  </header>
  <ul class="list">
    for row in @rows {
      <li><a class="row-link" href="/proposals/{row.id}">{row.name}</a></li>
    }
  </ul>
}
