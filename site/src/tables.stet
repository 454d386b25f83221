// What the screens' tables share.
import fields
import extra/data_table { Column, Query }

// A table with all its rows on one page. A year has at most 200 of anything, and unlike the
// package's endless list, a page fits its columns to their cells and draws every row.
pub helper one_page<T: fields.Fields + Owned + Copy>(
  rows: List<T>,
  id_of: fn(T) -> Text,
  columns: [Column],
) {
  var query = Query { page_size: 200 }
  pub live table = data_table.table(rows, id_of, columns, @query, on.query: @query = value)
}
