// A table's footer, which a short table does without.
import fields
import extra/data_table

pub view Paging<T: fields.Fields + Owned + Copy>(table: data_table.table<T>) {
  if (table.total else 0) > 10 { <data_table.Footer table={table}/> }
}
