// The first screen, which lists the proposals.
import ../../src/board
import ./layout { Shell }

view BoardScreen() at "/" in Shell {
  live rows = await Server.board.rows()

  <h1>"Board"</h1>
  <ul class="list">
    for row in @rows { <li class="row-link">{row.name}</li> }
  </ul>
}
