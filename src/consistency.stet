// What a judge learns about themselves after closing. It takes no judge's id, so there's no way to
// ask about anyone else.
import server/backend { User }
import server/private_rows { Private }
import ../share/scale { Average, gap_for_three_votes, gap_for_two_votes, Score, Votes }
import ../share/varieties { Variety }
import ./access { PublicPlacing }
import ./by_hand
import ./flights { Flights }
import ./glasses { Code }
import ./state { State }
import ./votes { Card }

// `flight` is none in one sitting.
pub data ScoredGlass { key code: Code, flight: Int?, score: Score }

// `glasses` has two for a repeat, in the order that they were served.
pub data TastedOil {
  key id: Text,
  name: Text,
  variety: Variety,
  grower: Text,
  place: Int,
  glasses: List<ScoredGlass>,
  gap: Int,
  own_score: Average,
  panel_score: Int?,  // none with a panel of two
}

// `oils` is in the order of the ranking.
pub data Report { votes: Votes, average_gap: Average, oils: List<TastedOil> }

fn average(total: Int, count: Int) -> Average {
  claim if total >= 0 and count > 0 { by_hand.is_rounded(result, total, count) }

  Average.from_ratio(total, count, :half_up) else panic("there's at least one, and each is small")
}

// A gap that's just over a limit mustn't be rounded down to it, or it would seem to earn more
// votes.
fn shown_gap(total: Int, repeats: Size) -> Average {
  require repeats > 0

  claim if total >= 0 { by_hand.is_shown_gap(result, total, repeats) }

  rounded = average(total, repeats)
  is_rounded_to_a_limit = [gap_for_three_votes, gap_for_two_votes].any(limit => {
    total > limit * repeats and rounded.units == 100 * limit
  })

  if is_rounded_to_a_limit { rounded + 0.01 } else { rounded }
}

fn tasted(
  db: State,
  contest_id: Str,
  card: Card,
  drawn: Flights?,
  placing: PublicPlacing,
) -> TastedOil {
  glasses = placing.pour.codes()
    .map(code => ScoredGlass { code, flight: drawn?.by_glass.get(code), score: card[code] })
    .sorted_by(glass => (glass.flight else 1, glass.code))
  oil = db.oil_in(contest_id, placing.pour)
  TastedOil {
    id: placing.pour.oil_id,
    name: oil.name,
    variety: oil.variety,
    grower: oil.grower,
    place: placing.place,
    gap: votes.gap(card, placing.pour),
    own_score: average(glasses.sum(glass => glass.score), glasses.size),
    panel_score: placing.score,
    glasses,
  }
}

export query mine(user: User, db: State, contest_id: Text) -> Report {
  // A judge is shown the votes that were counted, whatever their card would earn today.
  claim if succeeds and db.counted_votes.row((contest_id, user.id)) is some(saved) {
    saved == Private(user.id, result.votes)
  }

  // The gap that they read earns just the votes that their card does.
  claim if succeeds {
    spec own = access.own_card(db, user, contest_id)
    spec ranked = access.ranking(db, contest_id).map(placing => placing.pour)
    by_hand.votes_for_shown(result.average_gap) == by_hand.votes_for(own, ranked)
  }

  // The gap is that of their own card, on the repeats that were ranked.
  claim if succeeds {
    spec own = access.own_card(db, user, contest_id)
    spec ranked = access.ranking(db, contest_id).map(placing => placing.pour)
    by_hand.is_shown_gap(
      result.average_gap,
      by_hand.summed_gap(own, ranked),
      by_hand.repeats(ranked),
    )
  }

  card = access.own_card(db, user, contest_id)

  // The glasses come from the published ranking, so there's no report before there's one of those.
  placings = access.ranking(db, contest_id)
  pours = placings.map(placing => placing.pour)
  drawn = access.tasted_flights(db, user, contest_id)
  oils = placings.map(placing => tasted(db, contest_id, card, drawn, placing))
  Report {
    // A contest that closed before votes were saved has none.
    votes: access.own_votes(db, user, contest_id) else votes.earned(card, pours),
    average_gap: shown_gap(votes.total_gap(card, pours), votes.repeat_count(pours)),
    oils: oils.sorted_by(oil => (oil.place, oil.name[..])),
  }
}
