// What the panel noticed in each oil. A grower is sent their own, and the steward all of them, to
// pass on to growers who have no account.
import ../../src/results { Ranking }
import ./oil_parts { Origin }

pub view FeedbackCards(ranking: Ranking) {
  if ranking.standings.all(standing => standing.noticed is none) { return }

  <section class="feedback">
    <hgroup>
      <h2>"What the panel noticed"</h2>
      <p>"These notes are shown only to an oil's grower and the steward."</p>
    </hgroup>
    <ul>
      for standing in ranking.standings {
        noticed = standing.noticed else continue
        <li class="card">
          <h3><bdi>{standing.oil}</bdi></h3>
          <p class="muted"><Origin grower={standing.grower} variety={standing.variety}/></p>
          if noticed.is_empty() { <p class="muted">"The judges left no notes."</p> }
          for note in noticed {
            <div class="noticed" class.fault={note.flavor.is_fault}>
              <span>
                {note.flavor.label} if note.flavor.is_fault { " (fault)" }
              </span>
              <span class="bar"><i style.width="{note.judges * 100 / ranking.judges}%"></i></span>
              <span class="muted">"{note.judges} of {ranking.judges}"</span>
            </div>
          }
        </li>
      }
    </ul>
  </section>
}
