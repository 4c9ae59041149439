// A closed contest's prizes, and then every oil in order.
import fields
import icons { Icon }
import extra/data_table
import ../../share/scale { Average, top_score }
import ../../src/results { Ranking, Standing }
import ./pouring_screens { PrintButton }

pub view Results(ranking: Ranking) {
  <ol class="podium">
    for standing in ranking.standings if standing.place <= 3 { <Prize standing={standing}/> }
  </ol>
  <header>
    <hgroup>
      <h2>"The full ranking"</h2>
      <p>"{ranking.standings.size} oils, scored out of {top_score} by {ranking.judges} judges"</p>
    </hgroup>
    <PrintButton/>
  </header>
  <RankingTable standings={ranking.standings}/>
}

table prize_name(place: Int) -> Str {
  1    => "First prize"
  2    => "Second prize"
  else => "Third prize"
}

view Prize(standing: Standing) {
  <li class="card place-{standing.place}">
    <p class="medal"><Icon name={icons.award}/>{prize_name(standing.place)}</p>
    <h2><bdi>{standing.oil}</bdi></h2>
    <p class="muted"><bdi>{standing.grower}</bdi> " · {standing.variety.label}"</p>
    <p class="given-score"><strong>"{standing.score}"</strong> " / {top_score}"</p>
  </li>
}

data RankingRow { place: Int, oil: Text, grower: Text, variety: Text, score: Average, id: Text }
RankingRow is fields.Fields

fn RankingRow.new(standing: Standing) -> RankingRow {
  Standing { id, place, score, oil, variety, grower, .. } = standing
  RankingRow { place, oil, grower, variety: variety.label, score, id }
}

const columns = [
  data_table.column("place", "Place", width: 84),
  data_table.column("oil", "Oil", cell_class: "wrap"),
  data_table.column("grower", "Grower", cell_class: "wrap"),
  data_table.column("variety", "Variety", cell_class: "wide-only"),
  data_table.column("codes", "Glasses", has_data: false),
  data_table.column("score", "Score"),
]

view RankingTable(standings: List<Standing>) {
  live rows = standings.map(standing => RankingRow(standing))
  live table = data_table.table(@rows, row => row.id, columns, is_paged: false)

  <data_table.Table table={@table} label="Ranking">
    view cell(row, field) {
      standing = standings.first_where(it => it.id == row.id) else return
      match field {
        "place" => <span class="place place-{row.place}">"{row.place}"</span>
        "oil" => {
          <strong><bdi>{row.oil}</bdi></strong>
          if standing.is_mine { " " <span class="badge primary mine">"Yours"</span> }
        }
        "codes" => <span class="muted">
          {standing.codes.map(code => Text("{code}")).join(" and ")}
        </span>
        "score" => <strong>"{row.score}"</strong>
        else => <bdi>{@table.cell_text(row, field)}</bdi>
      }
    }
  </data_table.Table>
}
