// A proposal's current sheets, and the criteria whose scores rest on each.
import extra/data_table
import ../../src/case_file { CaseFile }

pub view SheetTable(file: CaseFile) {
  live columns = [
    data_table.column("number", "Sheet"),
    data_table.column("title", "Title", cell_class: "wrap"),
    data_table.column("revision_name", "Revision", width: 160, cell_class: "revision"),
    data_table.column("cited_for", "Cited for", cell_class: "wrap"),
  ]
  live table = data_table.table(file.sheets, sheet => sheet.number, @columns)

  <data_table.DataTable table={@table} label="Current sheets"/>
}
