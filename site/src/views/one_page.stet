// A table that shows all of its rows at once.
import extra/data_table

// An unpaged table has wide, fixed columns. One long page fits them to their numbers.
pub fn one_page(row_count: Size) -> data_table.Query {
  data_table.Query { page_size: max(row_count, 1) }
}
