// Each proposal's points against its target.
import extra/data_table
import ../../src/board { BoardRow }
import ./dates { HearingDate }
import ./paging { Paging }
import ./points { PointsBar, StageBadge }

pub view BoardTable(rows: List<BoardRow>) {
  live columns = [
    data_table.column("name", "Proposal", cell_class: "wrap", also_shows: [
      "id", "address", "applicant",
    ]),
    data_table.column("hearing", "Hearing"),
    data_table.column("bar", "Points", cell_class: "bar-cell", has_data: false),
    data_table.column("tally.firm", "Firm", searchable: false),
    data_table.column("tally.doubtful", "Doubtful", searchable: false),
    data_table.column("tally.unreviewed", "Unreviewed", searchable: false),
    data_table.column("tally.target", "Target", searchable: false),
    data_table.column("stage", "Status", cell_class: "card-top"),
  ]
  live table = data_table.table(rows, row => row.id, @columns, default_sort: "hearing")

  <div class="stack">
    if rows.size > 5 or not @table.shown_query.search.is_empty() {
      <div class="row"><data_table.Search table={@table}/></div>
    }
    <data_table.Table table={@table} label="Proposals" class="board">
      view cell(row, field) {
        match field {
          "name" => <span class="two-lines">
            <a class="row-link" href="/proposals/{row.id}">{row.name}</a>
            <small>
              if row.is_sample { "Sample" } else { {row.id} } " · {row.address}"
            </small>
          </span>
          "hearing" => <HearingDate
            day={row.hearing}
            is_settled={row.is_archived or row.stage is :certified}
          />
          "bar" => <PointsBar tally={row.tally}/>
          "stage" => <StageBadge stage={row.stage}/>
          "tally.firm" => <b class="count">"{row.tally.firm}"</b>
          "tally.doubtful" if row.tally.doubtful > 0 => <b class="count in-doubt">
            "{row.tally.doubtful}"
          </b>
          else => <span class="count">{@table.cell_text(row, field)}</span>
        }
      }
    </data_table.Table>
    <Paging table={@table}/>
  </div>
}
