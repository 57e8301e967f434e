// Every run, with its size and its result on each theme.
import fields
import extra/data_table { DataTable }
import ./audit { Spot }
import ./contrast { Ratio }
import ./desk

// These are what the table sorts and searches.
data Line { number: Int, text: Text, size: F64?, target: Ratio, light: Ratio?, dark: Ratio? }
Line is fields.Fields

pub view RunTable() {
  live lines =
    List.filled_by(desk.results.entries.size, index => line(index, desk.results.entries[index]))
  live columns = [
    data_table.column("text", "Text", cell_class: "wrap"),
    data_table.column("number", "Run", searchable: false),
    data_table.column("size", "Size", searchable: false),
    data_table.column("target", "Target", searchable: false),
    data_table.column("light", "Light", searchable: false),
    data_table.column("dark", "Dark", searchable: false),
  ]
  live table = data_table.table(@lines, it => "{it.number}", @columns, default_sort: "number")

  <div class="run-table">
    <DataTable table={@table} label="Runs">
      view cell(record, field) {
        run = record.number - 1
        match field {
          "size" => "{desk.results.entries.get(run)?.run.font.label() else ""}"
          "target" => "{record.target}:1"
          "light" => <Result spot={Spot { run, theme: :light }}/>
          "dark" => <Result spot={Spot { run, theme: :dark }}/>
          else => "{@table.cell_text(record, field)}"
        }
      }
    </DataTable>
  </div>
}

view Result(spot: Spot) {
  result = (desk.results.entries.get(spot.run) else return).on(spot.theme)

  <button
    class="plain result {result.status.name}"
    aria-pressed={desk.selected == spot}
    on.click={desk.select(spot)}
  >
    if result.status == :below { <small>"below "</small> }
    {result.ratio_text()}
  </button>
}

fn line(index: Int, entry: audit.Entry) -> Line {
  Line {
    number: index + 1,
    text: entry.run.words(),
    size: entry.run.font.pixels(),
    target: entry.light.target,
    light: entry.light.ratio(),
    dark: entry.dark.ratio(),
  }
}
