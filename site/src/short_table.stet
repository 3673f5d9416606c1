// A data table for a list that nearly always fits on one page, so it needs no toolbar.
import fields
import extra/data_table

pub view ShortTable<T: fields.Fields + Owned + Copy>(
  table: data_table.table<T>,
  label: Str,
  empty: Str,
  cell: view(T, Text),
) {
  <data_table.Table table={table} label={label} empty={empty}>
    view cell(record, field) { cell(record, field) }
  </data_table.Table>
  if table.page_count > 1 { <data_table.Footer table={table} label={label}/> }
}
