// Each proposal's points against its target.
import fields
import time
import extra/data_table
import ../../src/board { BoardRow }
import ./dates { HearingDate }
import ./last_activity { ActivityWords, LastActivity }
import ./paging { Paging }
import ./points { PointsBar, StageBadge }

// The search reads fields and not cells, so these hold the words that a row is shown with.
data Line { row: BoardRow, case: Text, status: Text, activity: ActivityWords }

Line is fields.Fields

fn line_for(row: BoardRow, today: time.Date) -> Line {
  Line {
    row,
    case: if row.is_sample { "Sample" } else { row.id },
    status: row.stage.label,
    activity: last_activity.words_for(row, today),
  }
}

pub view BoardTable(rows: List<BoardRow>) {
  // style.css finds Points and Status by their places, third and eighth.
  live columns = [
    data_table.column("row.name", "Proposal", cell_class: "wrap", also_shows: [
      "case", "row.id", "row.address", "row.applicant",
    ]),
    data_table.column("row.hearing", "Hearing"),
    data_table.column("bar", "Points", cell_class: "bar-cell", has_data: false),
    data_table.column("row.tally.firm", "Firm", searchable: false),
    data_table.column("row.tally.doubtful", "Doubtful", searchable: false),
    data_table.column("row.tally.unreviewed", "Unreviewed", searchable: false),
    data_table.column("row.tally.target", "Target", searchable: false),
    data_table.column("row.stage", "Status", cell_class: "card-top", also_shows: ["status"]),
    data_table.column(
      "row.last_activity.at",
      "Last activity",
      cell_class: "wrap",
      searchable: false,
      also_shows: ["activity.day", "activity.who", "activity.label"],
    ),
  ]
  live lines = rows.map(row => line_for(row, dates.today))
  live table = data_table.table(@lines, line => line.row.id, @columns, default_sort: "row.hearing")

  <div class="stack">
    if rows.size > 5 or not @table.shown_query.search.is_empty() {
      <div class="row"><data_table.Search table={@table}/></div>
    }
    <data_table.Table table={@table} label="Proposals" class="board">
      view cell(line, field) {
        row = line.row
        match field {
          "row.name" => <span class="two-lines">
            <a class="row-link" href="/proposals/{row.id}">{row.name}</a>
            <small>"{line.case} · {row.address}"</small>
          </span>
          "row.hearing" => <HearingDate
            day={row.hearing}
            is_settled={row.is_archived or row.stage is :certified}
          />
          "bar" => <PointsBar tally={row.tally}/>
          "row.stage" => <StageBadge stage={row.stage}/>
          "row.last_activity.at" => <LastActivity words={line.activity}/>
          "row.tally.firm" => <b class="count">"{row.tally.firm}"</b>
          "row.tally.doubtful" if row.tally.doubtful > 0 => <b class="count in-doubt">
            "{row.tally.doubtful}"
          </b>
          else => <span class="count">{@table.cell_text(line, field)}</span>
        }
      }
    </data_table.Table>
    <Paging table={@table}/>
  </div>
}
