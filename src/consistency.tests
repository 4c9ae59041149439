import test_tabs { css }
import server/backend
import server/scenarios { wait }
import ../share/varieties { Variety }
import ./account { signed_in }
import ./glasses { Pour }
import ./main { play }
import ./oils { Entry }
import ./saved_rows { closed_with, flights_of }
import ./village { ali_card, closed_prize, column, empty_prize, four_oils, open_prize, ready_prize }

with scenarios

// A closed contest with a repeat for each of `gaps`, and then an oil that was poured once, if it's
// asked for. Ali's two scores for a repeat are that far apart, and Bechir's match.
fn closed_with_gaps(gaps: [Int], has_single: Bool = false) -> State {
  var pours = List<Pour>(), card = List<Score>()
  for i, gap in gaps {
    pours.push(Pour { oil_id: "{i}", first: 100 + 2 * i, second: Code(101 + 2 * i) })
    card += [12, 12 + gap]
  }

  if has_single {
    pours.push(Pour { oil_id: "single", first: 100 + card.size, second: none })
    card.push(12)
  }

  closed_with(pours, [copy card, List.filled(card.size, Score(12))])
}

test "each judge sees their own consistency and votes" with test_tabs {
  play(() => {
    (prize, ali, bechir) = closed_prize()
    tab = prize.open(ali.client)
    tab.click("My consistency")
    expect tab.is_visible("Your card counted for 3 votes") and tab.is_visible("1.00 points")
    expect tab.has_text(css(".verdict [aria-current]"), "Up to 1 point apart")
    expect column(tab, 1)
      == ["Baraka", "Chams", "Amber"].map(name => Text("{name} {name}'s grower · Chemlali"))
    expect column(tab, 2) == ["17.00", "12.00", "13.50"]
    expect column(tab, 3) == ["1", "2", "3"]

    other = prize.open(bechir.client, "/consistency")
    expect other.is_visible("Your card counted for 1 vote") and other.is_visible("6.00 points")
    expect column(other, 2) == ["10.00", "18.00", "12.00"]
  })
}

test "the report draws each repeat, and averages the gaps over the repeats alone" with test_tabs {
  play(() => {
    (prize, ali, bechir) = ready_prize()
    _ = prize.register("Zitouna", is_repeat: true)
    prize.open_tasting()
    for judge in [copy ali, bechir] { prize.hand_in(judge, [16, 11, 5, 6, 18, 18]) }
    tab = prize.open(ali.client, "/card")
    prize.close()
    wait(2s)
    tab.click("See how consistent you were")

    expect tab.is_visible("Your card counted for 2 votes") and tab.is_visible("2.50 points")
    expect tab.texts(css(".repeat h3")) == ["Zitouna", "Amber"]
    expect tab.texts(css(".repeat .gap")) == ["A perfect match", "5 points apart"]
    expect tab.attribute(css(".dot", text: "16"), "style") == "left: 80%;"
    expect tab.attribute(css(".repeat:last-child .span"), "style") == "left: 55%; width: 25%;"
    amber = copy prize.listed_oils()[0].codes
    expect tab.has_text(css(".repeat:last-child"), "16 to glass {amber[0]}")
    expect tab.has_text(css(".repeat:last-child"), "11 to glass {amber[1]}")
  })
}

test "the report names the flight of each of a repeat's glasses" with test_tabs {
  play(() => {
    (prize, judges) = four_oils(["Ali", "Bechir"], limit: 3)
    for judge in judges { prize.hand_in(judge, ali_card) }
    prize.serve(2)
    for judge in judges { prize.hand_in(judge, ali_card) }
    prize.close()

    amber =
      prize.flights().flat_map(it => it.filter(code => prize.listed_oils()[0].codes.has(code)))
    tab = prize.open(judges[0].client, "/consistency")
    expect tab.is_visible("Your card counted for 3 votes")
    expect tab.texts(css(".repeat small"))
      == ["You gave 13 to glass {amber[0]} in flight 1, and 14 to glass {amber[1]} in flight 2."]
  })
}

test "a repeat's glasses are reported in the order of their flights, and not of their codes" {
  var db = closed_with_gaps([1], has_single: true)
  db.flights.put("c", flights_of([2, 1, 1]))
  repeat = mine(backend.fake_user("ali"), db, "c").oils.first_where(oil => oil.id == "0")
  expect repeat?.glasses == [
    ScoredGlass { code: 101, flight: 1, score: 13 },
    ScoredGlass { code: 100, flight: 2, score: 12 },
  ]
}

test "there's no report before closing, and none for anyone who didn't judge" {
  play(() => {
    (prize, ali, bechir) = open_prize()
    for judge in [copy ali, bechir] { prize.hand_in(judge, [14, 13, 17, 12]) }
    expect prize.report(ali.client) fails e
      and e.message == "There are no results until the steward closes the contest."

    prize.close()
    for other in [copy prize.steward, signed_in("admin")] {
      expect prize.report(other) fails e and e.kind is :forbidden
    }
  })
}

test "a judge is shown the votes that were counted, even if a later release would give others" {
  var db = closed_with_gaps([0], has_single: true)
  db.counted_votes.put(("c", "ali"), Private("ali", 1))
  expect mine(backend.fake_user("ali"), db, "c").votes == 1
  expect mine(backend.fake_user("bechir"), db, "c").votes == 3
}

// These gaps are those of the first release. Such a contest has to keep them if share/scale
// changes.
test "a contest that closed before votes were saved shows those that it was counted with" {
  (gap, expected) = each((1, 3), (2, 2), (3, 2), (4, 1))
  var db = closed_with_gaps([gap], has_single: true)
  db.counted_votes.clear()
  expect mine(backend.fake_user("ali"), db, "c").votes == expected
}

test "the report tells apart two growers' oils that have one name, and fits a phone"
    with test_tabs {
  play(() => {
    prize = empty_prize()
    for grower in ["Habib", "Mounir"] {
      _ = prize.enter(Entry { name: "Zitouna", grower, grower_id: none }, is_repeat: true)
    }

    judges = ["Ali", "Bechir"].map(name => prize.seat(name))
    prize.open_tasting()
    for judge in judges { prize.hand_in(judge, [14, 15, 8, 12]) }
    prize.close()

    tab = prize.open(judges[0].client, "/consistency")
    tab.resize(390, 800)
    expect tab.texts(css(".repeat > .row"))
      == ["Zitouna Habib · Chemlali 1 point apart", "Zitouna Mounir · Chemlali 4 points apart"]
    expect column(tab, 1) == ["Zitouna Habib · Chemlali", "Zitouna Mounir · Chemlali"]
    expect column(tab, 2) == ["14.50", "10.00"]
    expect not tab.overflows_horizontally(css("html, .snug"))
  })
}

// Oils may share any two of these three, so the report needs them all.
test "each line of a report has all that tells its oil apart, beside that oil's own scores"
    with test_tabs {
  play(() => {
    prize = empty_prize()
    var described = List<Text>(), card = List<Score>()
    for name in ["Amber", "زيتونة"] {
      for grower in ["Habib", "W".repeat(100)] {
        for variety in [Variety.chemlali, Variety.other] {
          _ = prize.enter(Entry { name, variety, grower, grower_id: none }, is_repeat: true)
          card += [4, 6 + 2 * described.size]
          described.push("{name} {grower} · {variety.label}")
        }
      }
    }

    judges = ["Ali", "Bechir", "Dorra"].map(name => prize.seat(name))
    prize.open_tasting()
    for judge in judges { prize.hand_in(judge, card) }
    prize.close()

    tab = prize.open(judges[0].client, "/consistency")
    tab.resize(390, 3000)
    (repeats, rows) = (tab.texts(css(".repeat > .row")), tab.texts(css("tbody tr")))
    for i, oil in described {
      expect repeats[7 - i] == "{oil} {2 + 2 * i} points apart"
      expect rows[7 - i] == "{oil} {5 + i}.00 {5 + i}"
    }

    expect not tab.overflows_horizontally(css("html, .snug, .repeats, .repeat > .row"))
  })
}

// The judge is `odd` points apart on one repeat, and `usual` on the rest.
fn verdict(repeats: Int, usual: Int, odd: Int) -> (Text, Int) {
  db = closed_with_gaps(List.filled(repeats - 1, usual) + [odd])
  report = mine(backend.fake_user("ali"), db, "c")
  ("{report.average_gap}", report.votes)
}

test verdict {
  201, 1, 2 => ("1.01", 2)
  201, 3, 4 => ("3.01", 1)
  201, 1, 1 => ("1.00", 3)
  3, 1, 2   => ("1.33", 2)
  3, 2, 1   => ("1.67", 2)
  201, 1, 0 => ("1.00", 3)
  201, 3, 3 => ("3.00", 2)
  201, 2, 3 => ("2.00", 2)
  450, 1, 2 => ("1.01", 2)
}
