// A table in a fixed order. In a record the order is part of the result, so nothing is sorted,
// searched or put on pages.
import fields
import extra/data_table { Query }

pub data Heading { label: Text, is_number: Bool = false }

data Line { at: Size }
Line is fields.Fields

// `cell` is given the positions of its row and its column.
pub view Ledger(label: Str, headings: [Heading], rows: Size, cell: view(Size, Size), ...div) {
  live columns = List.filled_by(headings.size, at => {
    heading = headings[at]
    data_table.column(
      "{at}",
      heading.label,
      sortable: false,
      numeric: heading.is_number,
      cell_class: "wrap",
      has_data: false,
    )
  })
  live table = data_table.table(
    List.filled_by(rows, at => Line { at }),
    line => "{line.at}",
    @columns,
    Query { page_size: max(rows, 1) },
  )

  <div class="ledger" ...>
    <data_table.Table table={@table} label={label} cards={false}>
      view cell(line, field) {
        if @columns.find_where(column => column.field == field) is some(column) and line.at < rows {
          cell(line.at, column)
        }
      }
    </data_table.Table>
  </div>
}
