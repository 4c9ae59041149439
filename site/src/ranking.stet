// A closed contest's prizes, and then every oil in order.
import fields
import icons { Icon }
import extra/data_table
import ../../share/scale { top_score }
import ../../src/results { Ranking, Standing }
import ./feedback_cards { FeedbackCards }
import ./layout { PrintButton }
import ./oil_parts { Origin }

pub view Results(ranking: Ranking) {
  live has_scores = ranking.standings.any(it => it.score is not none)

  <ol class="podium">
    for standing in ranking.standings if standing.place <= 3 { <Prize standing={standing}/> }
  </ol>
  <header>
    <hgroup>
      <h2>"The full ranking"</h2>
      <p>"{ranking.standings.size} oils, scored out of {top_score} by {ranking.judges} judges"</p>
      <p>
        if @has_scores {
          "Places go by the exact score, so two oils may show the same points in different places."
        } else {
          "Scores are left out to keep the two judges' cards private."
        }
      </p>
    </hgroup>
    <PrintButton/>
  </header>
  <RankingTable standings={ranking.standings} has_scores={@has_scores}/>
  <FeedbackCards ranking={ranking}/>
}

table prize_name(place: Int) -> Str {
  1    => "First prize"
  2    => "Second prize"
  else => "Third prize"
}

view Prize(standing: Standing) {
  <li class="card place-{standing.place}">
    <p class="medal"><Icon name={icons.award}/>{prize_name(standing.place)}</p>
    <h2><bdi>{standing.oil}</bdi></h2>
    <p class="muted"><Origin grower={standing.grower} variety={standing.variety}/></p>
    if standing.score is some(score) {
      <p class="given-score"><strong>"{score}"</strong> " / {top_score}"</p>
    }
  </li>
}

data RankingRow { place: Int, oil: Text, score: Int?, id: Text }
RankingRow is fields.Fields

view RankingTable(standings: List<Standing>, has_scores: Bool) {
  live columns = [
    data_table.column("place", "Place", width: 72),
    data_table.column("oil", "Oil", cell_class: "wrap"),
    data_table.column("score", "Score", hidden: not has_scores, width: 84),
  ]

  live rows =
    standings.map(it => RankingRow { place: it.place, oil: it.oil, score: it.score, id: it.id })
  live table = data_table.table(@rows, row => row.id, @columns, is_paged: false)

  <data_table.Table table={@table} label="Ranking" class="snug" cards={false}>
    view cell(row, field) {
      standing = standings.first_where(it => it.id == row.id) else return
      match field {
        "place" => <span class="place place-{row.place}">"{row.place}"</span>
        "oil" => <OilCell standing={standing}/>
        else => <strong>{@table.cell_text(row, field)}</strong>
      }
    }
  </data_table.Table>
}

view OilCell(standing: Standing) {
  <div class="ranked-oil">
    <div>
      <strong><bdi>{standing.oil}</bdi></strong>
      if standing.is_mine { " " <span class="badge warning mine">"Yours"</span> }
    </div>
    <span class="muted"><Origin grower={standing.grower} variety={standing.variety}/></span>
    <span class="muted">
      match standing.codes {
        [first, second] => "Glasses {first} and {second}"
        else => "Glass {standing.codes[0]}"
      }
    </span>
  </div>
}
