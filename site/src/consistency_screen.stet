// A judge's private report. For anyone else, and before closing, the query is refused.
import fields
import icons { Icon }
import extra/data_table
import ../../share/scale { Average, gap_for_three_votes, gap_for_two_votes, top_score, Votes }
import ../../src/consistency { Report, ScoredGlass, TastedOil }
import ./contest_frame { ContestFrame }
import ./oil_parts { Origin }

view ConsistencyScreen(id: Text) at "/contests/{id}/consistency" in ContestFrame {
  live report = await Server.consistency.mine(id)

  <div class="columns">
    <Verdict report={@report}/>
    <div class="card stack repeats">
      <h2>"The oils that you tasted twice"</h2>
      for oil in @report.oils if oil.glasses.size == 2 { <Repeat oil={oil}/> }
    </div>
  </div>
  <Comparison oils={@report.oils}/>
}

fn range_for(votes: Votes) -> Text {
  match votes {
    3 => "Up to {gap_for_three_votes} point apart"
    2 => "Up to {gap_for_two_votes} points apart"
    1 => "Further apart"
  }
}

view Verdict(report: Report) {
  <div class="card stack verdict">
    <h2>"Your card counted for {report.votes.with_noun("vote", "votes")}"</h2>
    <p>
      "When an oil came twice, your two scores were "
      <strong>"{report.average_gap} points"</strong>
      " apart on average."
    </p>
    <ul>
      for votes in reverse 1..=3 {
        <li aria-current={if votes == report.votes { "true" }}>
          <span class="olives" aria-hidden="true">
            for olive in 0..votes { <i></i> }
          </span>
          <span>{range_for(votes)}</span>
          <span class="end">{votes.with_noun("vote", "votes")}</span>
        </li>
      }
    </ul>
    <p class="muted row"><Icon name={icons.lock}/>"Only you can see this. The steward can't."</p>
  </div>
}

// Draws the two scores as dots on the scale, with the gap between them.
view Repeat(oil: TastedOil) {
  [first, second] = oil.glasses else return

  <div class="repeat">
    <div class="row">
      <div>
        <h3><bdi>{oil.name}</bdi></h3>
        <OriginLine oil={oil}/>
      </div>
      <span class="end gap">
        if oil.gap == 0 {
          "A perfect match"
        } else {
          "{oil.gap.with_noun("point", "points")} apart"
        }
      </span>
    </div>
    <div class="scale" aria-hidden="true">
      <span
        class="span"
        style.left="{percent(min(first.score, second.score))}%"
        style.width="{percent(oil.gap)}%"
      ></span>
      <span class="dot" style.left="{percent(first.score)}%"><b>"{first.score}"</b></span>
      <span class="dot second" style.left="{percent(second.score)}%"><b>"{second.score}"</b></span>
    </div>
    <small class="muted">
      "You gave {first.score} to {name_of(first)}, and {second.score} to {name_of(second)}."
    </small>
  </div>
}

view OriginLine(oil: TastedOil) {
  <div class="muted origin"><Origin grower={oil.grower} variety={oil.variety}/></div>
}

fn name_of(glass: ScoredGlass) -> Text {
  flight = glass.flight else return "glass {glass.code}"
  "glass {glass.code} in flight {flight}"
}

fn percent(points: Int) -> Int { points * 100 / top_score }

data ComparisonRow { oil: Text, own: Average, panel: Int?, place: Int, id: Text }
ComparisonRow is fields.Fields

view Comparison(oils: List<TastedOil>) {
  live has_scores = oils.any(oil => oil.panel_score is not none)
  live columns = [
    data_table.column("oil", "Oil", cell_class: "wrap"),
    data_table.column("own", "You", width: 84),
    data_table.column("panel", "Panel", hidden: not @has_scores, width: 84),
    data_table.column("place", "Place", hidden: @has_scores, width: 84),
  ]

  live rows = oils.map(oil => ComparisonRow {
    oil: oil.name,
    own: oil.own_score,
    panel: oil.panel_score,
    place: oil.place,
    id: oil.id,
  })

  live table = data_table.table(@rows, row => row.id, @columns, is_paged: false)

  <h2>
    if @has_scores { "Your scores beside the panel's" } else { "Your scores beside the ranking" }
  </h2>
  <data_table.Table table={@table} label="Your scores" class="snug" cards={false}>
    view cell(row, field) {
      oil = oils.first_where(it => it.id == row.id) else return
      if field == "oil" {
        <div class="scored-oil"><strong><bdi>{oil.name}</bdi></strong><OriginLine oil={oil}/></div>
      } else {
        {@table.cell_text(row, field)}
      }
    }
  </data_table.Table>
}
