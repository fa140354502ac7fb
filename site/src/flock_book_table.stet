// The flock book as a table, which both a summer and the record show.
import extra/data_table
import ./flock_book { Line }
import ./spring

pub view FlockBookTable(lines: List<Line>) {
  // The book is one page, even for the largest flock.
  var query = data_table.Query { page_size: 3 * spring.most_ewes }
  live columns = [
    data_table.column("lamb", "Lamb"),
    data_table.column("born_to", "Birth mother"),
    data_table.column("raised_by", "Raised by"),
    data_table.column("kilos", "Weight (kg)", numeric: true),
    data_table.column("story", "How it went", sortable: false, cell_class: "wrap"),
  ]
  live table =
    data_table.table(lines, line => line.lamb, @columns, query: @query, on.query: @query = value)

  <data_table.Table table={@table} label="The flock book"/>
}
