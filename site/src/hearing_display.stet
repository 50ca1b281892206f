// The hearing room's screen. It shows one proposal at a time, in type that can be read from the
// back, and the arrow keys or a presenter's clicker move through the agenda.
import icons { Icon }
import locale
import time
import ../../share/schedule { Department }
import ../../src/case_file { CaseFile, ScoreRow }
import ../../src/drawings { Citation }
import ../../src/hearing
import ./departments { DepartmentName }
import ./layout { Layout }
import ./points { doubt_label }
import ./sheet_tag { SheetTag }
import ./standing { Standing }

// `item` is the case number of the proposal that's showing.
view HearingDisplay(day: time.Date, edit item: Text = "") at "/hearings/{day}" in Layout {
  live agenda = await Server.hearing.agenda(day)

  // The agenda is in the order of case numbers, so if an item leaves it, the next takes its place.
  live position: Int = @agenda.find_where(file => file.id >= @item) else @agenda.size - 1

  task live { await Server.follow_changes() }

  // Otherwise a proposal that joins the agenda could take over the screen.
  task stay_on_item {
    restart on @agenda
    go_to(@position)
  }

  fn go_to(wanted: Int) {
    if @agenda.get(wanted) is some(file) { @item = file.id }
  }

  <title>"Hearing of {locale.date(day)}"</title>
  <main
    class="dark display"
    on.keydown={
      match event.key {
        "ArrowRight" | "PageDown" => go_to(@position + 1)
        "ArrowLeft" | "PageUp" => go_to(@position - 1)
        else => return
      }
      event.prevent_default()
    }
  >
    <div class="top">
      <p>
        <Icon name={icons.landmark}/><b>"Wrenfield Planning Board"</b> {locale.date(day, :long)}
      </p>
      <nav aria-label="Agenda">
        for i, file in @agenda {
          <button class="plain" aria-current={if i == @position { "step" }} on.click={go_to(i)}>
            "{i + 1}. {file.details.name}"
          </button>
        }
      </nav>
      <a href="/hearings" aria-label="Close the display"><Icon name={icons.x}/></a>
    </div>
    if @agenda.get(@position) is some(file) {
      <AgendaItem file={file}/>
    } else {
      <h1>"There's nothing on the agenda for this day."</h1>
    }
  </main>
}

view AgendaItem(file: CaseFile) {
  live details = file.details

  <div class="heading">
    <div>
      <h1 class.long={@details.name.char_count() > 32}>{@details.name}</h1>
      <p>
        "{file.id} · {@details.address} · {file.applicant}" if file.is_sample { " · Sample" }
      </p>
    </div>
    <p class="request">
      <b>"{@details.bonus.extra_area(@details.floor_area).with_commas()} sq ft"</b>
      "{@details.bonus.percent}% extra floor area sought"
    </p>
  </div>
  <Standing file={file}/>
  <div class="departments">
    for department in Department.all {
      <h2><DepartmentName department={department}/></h2>
      for row in file.scorecard if row.criterion.department == department {
        <Tile file={file} row={row}/>
      }
    }
  </div>
}

view Tile(file: CaseFile, row: ScoreRow) {
  <div
    class="tile"
    class.is-firm={row.score is not none and not row.is_doubtful}
    class.is-doubtful={row.is_doubtful}
  >
    <h3>{row.criterion.title}</h3>
    if row.score is some(score) {
      <p>
        <b>"{score.points}"</b>
        " of {row.criterion.most()}"
        if row.is_doubtful { <em>" {doubt_label(file.stage)}"</em> }
      </p>
      <div>
        for citation in sheets_shown(score.citations, row.superseded) key citation.sheet {
          <SheetTag file={file} citation={citation}/>
        }
        if score.citations.size > sheets_to_a_tile {
          <small>"{score.citations.size - sheets_to_a_tile} more"</small>
        }
      </div>
    } else {
      <p><b>"–"</b> " of {row.criterion.most()}" <em>" Unreviewed"</em></p>
    }
  </div>
}

// Any more would push the next row of tiles off the projector.
const sheets_to_a_tile = 2

fn sheets_shown(citations: [Citation], superseded: [Text]) -> List<Citation> {
  if citations.size <= sheets_to_a_tile { return citations.list() }
  citations.sorted_by(it => not superseded.has(it.sheet))[..sheets_to_a_tile].list()
}
