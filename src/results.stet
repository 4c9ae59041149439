// What a closed contest shows.
import server/backend { User }
import ../share/varieties { Variety }
import ./access { PublicPlacing }
import ./feedback { Noticed }
import ./glasses { Code }
import ./state { Oil, State }

pub data Standing {
  key id: Text,
  place: Int,
  score: Int?,  // none with a panel of two
  oil: Text,
  variety: Variety,
  grower: Text,
  codes: List<Code>,
  is_mine: Bool,
  noticed: List<Noticed>?,  // none if the caller may not see it
}

pub data Ranking { standings: List<Standing>, judges: Int }

fn standing(user: User, placing: PublicPlacing, oil: Oil, noticed: List<Noticed>?) -> Standing {
  Standing {
    id: placing.pour.oil_id,
    place: placing.place,
    score: placing.score,
    oil: oil.name,
    variety: oil.variety,
    grower: oil.grower,
    codes: placing.pour.codes().sorted(),
    is_mine: access.is_grower_of(user, oil),
    noticed,
  }
}

// The winner comes first, and oils that tie are in the order of their names.
export query ranking(user: User, db: State, contest_id: Text) -> Ranking {
  placings = access.ranking(db, contest_id)
  oils = placings.map(it => db.oil_in(contest_id, it.pour))
  noticed = placings.map(it => access.feedback_on(db, user, contest_id, it.pour))
  standings = List.filled_by(placings.size, i => standing(user, placings[i], oils[i], noticed[i]))
  Ranking {
    standings: standings.sorted_by(it => (it.place, it.oil[..])),
    judges: db.seats.count_under(contest_id),
  }
}

// What's sent is the saved ranking, with each place and score beside its own oil and grower. As
// claims on `ranking`, these would hide its code from the proofs in secrecy.stet.
pub proof fn shows_what_was_saved(user: User, db: State, contest_id: Text) {
  claim if ranking(user, db, contest_id) returns sent {
    access.published(db, contest_id) is some(saved)
      and sent.standings.size == saved.size
      and every placing in saved {
        any shown in sent.standings { shows(db, contest_id, shown, placing) }
      }
  }

  claim if ranking(user, db, contest_id) returns sent {
    every i in 1..sent.standings.size { sent.standings[i - 1].place <= sent.standings[i].place }
  }
}

spec fn shows(db: State, contest_id: Str, shown: Standing, placing: PublicPlacing) -> Bool {
  shown.id == placing.pour.oil_id
    and shown.place == placing.place
    and shown.score == placing.score
    and db.oils.row((contest_id, shown.id)) is some(oil)
    and (shown.oil, shown.variety, shown.grower) == (oil.name, oil.variety, oil.grower)
}
