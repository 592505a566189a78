// The searches that have been made.
import extra/data_table
import ../desk
import ../words

pub view SearchLog() {
  live columns = [
    data_table.column("number", "No."),
    data_table.column("hour", "Hour"),
    data_table.column("area", "nm²"),
    data_table.column("chance", "Chance"),
    data_table.column("chance_so_far", "So far"),
  ]
  live table = data_table.table(desk.log, entry => "{entry.number}", @columns)

  <data_table.Table
    table={@table}
    label="Searches"
    empty="No search has been made yet."
    cards={false}
  >
    view cell(entry, field) {
      match field {
        "area" => "{entry.area.to_fixed(0)}"
        "chance" => "{words.percent(entry.chance)}"
        "chance_so_far" => "{words.percent(entry.chance_so_far)}"
        else => "{@table.cell_text(entry, field)}"
      }
    }
  </data_table.Table>
  <p class="muted">
    "“Chance” is what a search had when it was planned. “So far” is the chance that it or an "
    "earlier search would have found the raft."
  </p>
}
