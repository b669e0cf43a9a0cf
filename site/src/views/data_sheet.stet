// Every result's grade and features.
import fields
import icons { Icon }
import locale
import extra/data_table { DataTable }
import widgets/dialog

import ../rules/dataset { Dataset, Result, Search }
import ../rules/number
import ../state/pad
import ./holding_out { HeldOutMark }
import ./own_data { OwnData }

data Row { id: Text, search: Text, title: Text, grade: Int, values: List<Text?> }
Row is fields.Fields

pub view DataSheet() {
  var is_open = false

  <button class="ghost small" on.click={@is_open = true}><Icon name={icons.table_2}/>"Data"</button>
  if @is_open {
    <dialog.Dialog class="data-sheet" aria-label="Searches and results" on.close={@is_open = false}>
      <header>
        <h2>"Searches and results"</h2>
        <button class="small" on.click={@is_open = false}>"Close"</button>
      </header>
      <OwnData/>
      <FeatureTable/>
    </dialog.Dialog>
  }
}

view FeatureTable() {
  live columns = columns_of(pad.data)
  live table = data_table.table(rows_of(pad.data), row => row.id, @columns)

  <data_table.Toolbar table={@table}/>
  <data_table.Table table={@table} label="Results" cards={false} style.max-height="48dvh">
    view cell(row, field) {
      match field.strip_prefix("values.")?.to_int() {
        none => {
          "{@table.cell_text(row, field)}"
          if field == "search" and pad.held_out.has(row.search) { " " <HeldOutMark/> }
        }
        some(i) => if row.values[i] is some(it) {
          {it}
        } else {
          <span class="loss">"missing"</span>
        }
      }
    }
  </data_table.Table>
  <data_table.Footer table={@table}/>
}

fn columns_of(shown: Dataset) -> List<data_table.Column> {
  var columns: List<data_table.Column> = [
    data_table.column("search", "Query", options: query_options(shown.searches)),
    data_table.column("title", "Title"),
    data_table.column("grade", "Grade"),
  ]
  for i, name in shown.features {
    columns.push(data_table.column("values.{i}", name, numeric: true, has_data: false))
  }

  columns
}

fn query_options(searches: [Search]) -> List<data_table.FilterOption> {
  var options = searches.map(search => data_table.FilterOption {
    value: search.query,
    label: if search.role == :held_out { "{search.query} (held out)" } else { search.query },
  })

  locale.sort_by(edit options, option => option.value)
  options
}

fn rows_of(shown: Dataset) -> List<Row> {
  var rows = List<Row>()
  for search in shown.searches {
    for found in search.results {
      values = shown.features.map(name => cell_for(found, name))
      rows.push(Row {
        id: "{rows.size}",
        search: search.query,
        title: found.title,
        grade: found.grade,
        values,
      })
    }
  }

  rows
}

fn cell_for(found: Result, feature: Str) -> Text? {
  if found.tiny_features.has(feature) {
    "≈0"
  } else {
    number.plain(try found.features.get(feature))
  }
}
