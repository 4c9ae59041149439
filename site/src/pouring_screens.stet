// The two pages that the steward prints: which oil goes in which glass, and the glasses' labels.
// For anyone else the queries are refused.
import fields
import icons { Icon }
import extra/data_table
import ../../src/contests
import ../../src/glasses { Code }
import ../../src/tasting { Glass }
import ./contest_frame { ContestFrame }
import ./layout { PrintButton }
import ./oil_parts { ReprintWarning }

data SheetRow { code: Int, oil: Text, grower: Text, variety: Text, twin: Text }
SheetRow is fields.Fields

fn SheetRow.new(glass: Glass) -> SheetRow {
  twin = glass.twin.map(code => Text("Same as {code}")) else ""
  SheetRow {
    code: glass.code,
    oil: glass.oil,
    grower: glass.grower,
    variety: glass.variety.label,
    twin,
  }
}

const columns = [
  data_table.column("code", "Glass", width: 90),
  data_table.column("oil", "Oil", cell_class: "wrap"),
  data_table.column("grower", "Grower", cell_class: "wrap"),
  data_table.column("variety", "Variety"),
  data_table.column("twin", "Repeat", sortable: false),
]

view PouringScreen(id: Text) at "/contests/{id}/pouring" in ContestFrame {
  live sheet = await Server.tasting.pouring_sheet(id)
  live contest = await Server.contests.get(id)
  live flight_count = @sheet.filter_map(glass => glass.flight).max()

  <header>
    <hgroup>
      <h2>"Pouring sheet"</h2>
      <p>
        if @flight_count is none { "Serve the glasses" } else { "Serve each flight's glasses" }
        " in the order of their codes. Keep this away from the judges."
      </p>
    </hgroup>
    <div class="row screen-only">
      <a class="button" href="/contests/{id}/pouring/labels"><Icon name={icons.tag}/>"Labels"</a>
      <PrintButton/>
    </div>
  </header>
  if @contest.stage is :preparing { <ReprintWarning has_flights={@flight_count is not none}/> }
  if @flight_count is some(count) {
    for number in 1..=count {
      <div class="flight stack">
        <h3>"Flight {number}"</h3>
        <GlassTable
          label="Flight {number}"
          glasses={@sheet.filter(glass => glass.flight == number)}
        />
      </div>
    }
  } else {
    <GlassTable label="Glasses" glasses={@sheet}/>
  }
}

view GlassTable(label: Text, glasses: List<Glass>) {
  live rows = glasses.map(glass => SheetRow(glass))
  live table =
    data_table.table(@rows, row => "{row.code}", columns, default_sort: "code", is_paged: false)

  <data_table.Table table={@table} label={label} empty="Each oil gets a code when it's registered.">
    view cell(row, field) {
      match field {
        "code" => <span class="code">"{row.code}"</span>
        "twin" => if not row.twin.is_empty() { <span class="badge warning">{row.twin}</span> }
        else => <bdi>{@table.cell_text(row, field)}</bdi>
      }
    }
  </data_table.Table>
}

view LabelsScreen(id: Text) at "/contests/{id}/pouring/labels" in ContestFrame {
  live lineup = await Server.tasting.lineup(id)

  <header>
    <hgroup>
      <h2>"Labels"</h2>
      <p>"There's one set for each judge. They show only the codes."</p>
    </hgroup>
    <PrintButton/>
  </header>
  if @lineup.codes.is_empty() or @lineup.judges == 0 {
    <p class="empty">"The labels will be here once there are oils and judges."</p>
  } else if @lineup.flights is some(draw) {
    for i, codes in draw.glasses key i {
      <div class="flight stack">
        <h3>"Flight {i + 1}"</h3>
        <LabelSets codes={codes} judges={@lineup.judges}/>
      </div>
    }
  } else {
    <LabelSets codes={@lineup.codes} judges={@lineup.judges}/>
  }
}

view LabelSets(codes: List<Code>, judges: Int) {
  for set in 0..judges {
    <ul class="labels" aria-label="Set {set + 1}">
      for code in codes { <li>"{code}"</li> }
    </ul>
  }
}
