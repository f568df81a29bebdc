// Every section, ranked by how many people a burst there would cut off.
import fields
import extra/data_table
import ../desk
import ../rules/report { list_names }
import ../rules/survey { Exposure }

data Row { pipe: Int, section: Text, closing: Text, valves: Int, people: Int }

Row is fields.Fields

fn row_for(exposure: Exposure) -> Row {
  Row {
    pipe: exposure.section.pipes[0],
    section: exposure.section.title(desk.network),
    closing: list_names(desk.network, exposure.closing),
    valves: exposure.closing.size,
    people: exposure.people,
  }
}

pub view WeakSpotsPanel() {
  live unstoppable = desk.exposures.filter(exposure => exposure.risk == :unstoppable).map(row_for)
  live rows = desk.exposures.filter(exposure => exposure.risk != :unstoppable).map(row_for)
  live columns = [
    data_table.column("section", "Section"),
    data_table.column("valves", "Valves", width: 88, numeric: true),
    data_table.column("people", "Cut off", width: 88, numeric: true),
  ]
  live table =
    data_table.table(@rows, row => "{row.pipe}", @columns, default_sort: "-people", is_paged: false)

  <hgroup>
    <h2>"Where would a burst hurt most?"</h2>
    <p>"Each section, with the valves to close and the people cut off. Pick one to try it."</p>
  </hgroup>
  if not @unstoppable.is_empty() {
    <section aria-label="Can't be isolated" class="unstoppable">
      <h3>"Can't be isolated"</h3>
      <div class="row">
        for row in @unstoppable key row.pipe { <TryButton row={row}/> }
      </div>
    </section>
  }
  <data_table.Table
    table={@table}
    label="Sections"
    cards={false}
    empty="No section can be isolated yet."
  >
    view cell(row, field) {
      match field {
        "section" => { <TryButton row={row}/> <small>{row.closing}</small> }
        "valves" => "{row.valves}"
        else => "{row.people.with_commas()}"
      }
    }
  </data_table.Table>
}

view TryButton(row: Row) {
  <button class="link" on.click={desk.report_burst(row.pipe)}>{row.section}</button>
}
