// The two pages that the steward prints: which oil goes in which glass, and the glasses' labels.
// For anyone else the queries are refused.
import fields
import icons { Icon }
import extra/data_table
import ../../src/tasting { Glass }
import ./contest_frame { ContestFrame }
import ./layout { PrintButton }

data SheetRow { code: Int, oil: Text, grower: Text, variety: Text, twin: Text }
SheetRow is fields.Fields

fn SheetRow.new(glass: Glass) -> SheetRow {
  twin = glass.twin.map(code => Text("Same as {code}")) else ""
  SheetRow {
    code: glass.code,
    oil: glass.oil,
    grower: glass.grower,
    variety: glass.variety.label,
    twin,
  }
}

const columns = [
  data_table.column("code", "Glass", width: 90),
  data_table.column("oil", "Oil", cell_class: "wrap"),
  data_table.column("grower", "Grower", cell_class: "wrap"),
  data_table.column("variety", "Variety"),
  data_table.column("twin", "Repeat", sortable: false),
]

view PouringScreen(id: Text) at "/contests/{id}/pouring" in ContestFrame {
  live sheet = await Server.tasting.pouring_sheet(id)
  live rows = @sheet.map(glass => SheetRow(glass))
  live table =
    data_table.table(@rows, row => "{row.code}", columns, default_sort: "code", is_paged: false)

  <header>
    <hgroup>
      <h2>"Pouring sheet"</h2>
      <p>"Serve the glasses in the order of their codes. Keep this away from the judges."</p>
    </hgroup>
    <div class="row screen-only">
      <a class="button" href="/contests/{id}/pouring/labels"><Icon name={icons.tag}/>"Labels"</a>
      <PrintButton/>
    </div>
  </header>
  <data_table.Table
    table={@table}
    label="Glasses"
    empty="Each oil gets a code when it's registered."
  >
    view cell(row, field) {
      match field {
        "code" => <span class="code">"{row.code}"</span>
        "twin" => if not row.twin.is_empty() { <span class="badge warning">{row.twin}</span> }
        else => <bdi>{@table.cell_text(row, field)}</bdi>
      }
    }
  </data_table.Table>
}

view LabelsScreen(id: Text) at "/contests/{id}/pouring/labels" in ContestFrame {
  live lineup = await Server.tasting.lineup(id)

  <header>
    <hgroup>
      <h2>"Labels"</h2>
      <p>"There's one set for each judge. They show only the codes."</p>
    </hgroup>
    <PrintButton/>
  </header>
  if @lineup.codes.is_empty() or @lineup.judges == 0 {
    <p class="empty">"The labels will be here once there are oils and judges."</p>
  } else {
    for set in 0..@lineup.judges {
      <ul class="labels" aria-label="Set {set + 1}">
        for code in @lineup.codes { <li>"{code}"</li> }
      </ul>
    }
  }
}
