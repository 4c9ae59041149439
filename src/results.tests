import test_tabs { BrowserTab, css }
import server/backend
import server/scenarios { wait }
import ../share/scale { Average, Score }
import ./consistency
import ./glasses { Pour }
import ./main { play }
import ./oils { Entry }
import ./saved_rows { closed_with }
import ./scoring
import ./village {
  ali_card, bechir_card, dorra_card, four_oils, Prize, Taster, closed_prize, column, empty_prize,
  ready_prize, taster,
}
import ./tally { Placing }

with scenarios, test_tabs

fn oil_lines(tab: BrowserTab, line: Int) -> List<Text> {
  tab.texts(css(".ranked-oil > :nth-child({line})"))
}

test "the results show the prizes, and each oil once with its place and its glasses" {
  play(() => {
    (prize, _, _) = closed_prize()
    tab = prize.open(taster("Neighbor").client)
    expect tab.texts(css(".podium .medal")) == ["First prize", "Second prize", "Third prize"]
    expect tab.texts(css(".podium h2")) == ["Baraka", "Chams", "Amber"]
    expect tab.is_visible("3 oils, scored out of 20 by 2 judges")

    expect column(tab, 1) == ["1", "2", "3"]
    expect oil_lines(tab, 1) == ["Baraka", "Chams", "Amber"]
    expect oil_lines(tab, 2)[0] == "Baraka's grower · Chemlali"
    [amber, baraka, chams] = prize.listed_oils().map(oil => oil.codes.sorted()) else never
    expect oil_lines(tab, 3)
      == ["Glass {baraka[0]}", "Glass {chams[0]}", "Glasses {amber[0]} and {amber[1]}"]

    tab.visit("/")
    expect tab.is_visible("Won by Baraka")
  })
}

test "a grower who is watching sees the results arrive, with their own oil sharing first prize" {
  play(() => {
    ((prize, ali, bechir), habib) = (ready_prize(), taster("Habib"))
    _ = prize.register("Zitouna", grower_id: habib.id)
    prize.open_tasting()
    tab = prize.open(habib.client)
    for judge in [ali, bechir] { prize.hand_in(judge, [8, 8, 16, 12, 16]) }
    prize.close()
    wait(2s)

    expect tab.texts(css(".podium .medal")) == ["First prize", "First prize", "Third prize"]
    expect column(tab, 1) == ["1", "1", "3", "4"]
    expect oil_lines(tab, 1) == ["Baraka", "Zitouna Yours", "Chams", "Amber"]
    tab.visit("/")
    expect tab.is_visible("Won by Baraka and Zitouna")
  })
}

test "the example in README.md gives the votes and the ranking that it says" {
  play(() => {
    (prize, ali, bechir) = ready_prize()
    judges = [ali, bechir, prize.seat("Dorra")]
    prize.open_tasting()
    prize.hand_in(judges[0], [12, 13, 17, 12])
    prize.hand_in(judges[1], [11, 13, 15, 14])
    prize.hand_in(judges[2], [9, 15, 10, 19])
    prize.close()
    expect prize.votes_of(judges) == [3, 2, 1]
    expect prize.scores() == [("Baraka", some(15)), ("Chams", some(14)), ("Amber", some(12))]
  })
}

test "a tie for third makes four prizes, and the steward reads that no notes were left" {
  play(() => {
    (prize, judges) = four_oils(["Ali", "Bechir", "Dorra"])
    for judge in judges { prize.hand_in(judge, [15, 16, 18, 12, 12]) }
    prize.close()

    tab = prize.open(prize.steward)
    expect tab.texts(css(".podium li")) == [
      "First prize Baraka Baraka's grower · Chemlali 18 / 20",
      "Second prize Amber Amber's grower · Chemlali 16 / 20",
      "Third prize Chams Chams's grower · Chemlali 12 / 20",
      "Third prize Dalia Dalia's grower · Chemlali 12 / 20",
    ]
    expect column(tab, 1) == ["1", "2", "3", "3"]
    expect tab.texts(css(".feedback li")) == ["Baraka", "Amber", "Chams", "Dalia"].map(name => {
      Text("{name} {name}'s grower · Chemlali The judges left no notes.")
    })

    tab.visit("/contests/{prize.id}/settings")
    expect tab.is_visible("Only the steward can change a contest, and only before it closes.")
  })
}

// The steward goes from these to a real bottle or grower, and oils may share any two of the three.
test "the steward's lists of oils give each one's name, variety and grower" {
  (screen, item) = each(
    ("/oils", "tbody tr"),
    ("/pouring", "tbody tr"),
    ("", ".podium li"),
    ("", "tbody tr"),
    ("", ".feedback li"),
  )

  play(() => {
    (prize, ali, bechir) = ready_prize()
    oil = Entry { name: "Zitouna", variety: :chetoui, grower: "Habib", grower_id: none }
    for lookalike in [
      copy oil,
      Entry { ..oil, name: "Dhahab" },
      Entry { ..oil, variety: :zalmati },
      Entry { ..oil, grower: "Mongi" },
    ] {
      _ = prize.enter(lookalike)
    }

    prize.open_tasting()
    for judge in [ali, bechir] { prize.hand_in(judge, List.filled(8, 12)) }
    prize.close()

    shown = prize.open(prize.steward, screen).texts(css(item))
    for listed in prize.listed_oils() {
      Entry { name, variety, grower, .. } = listed.entry
      expect shown.any(
        it => it.contains(name) and it.contains(variety.label) and it.contains(grower)
      )
    }
  })
}

// ## The panel's scores

// The exact scores are 14.5, 14.25, 13.125 and 12, from which Ali could work out Bechir's card.
fn expect_places_alone(prize: Prize, ali: Taster) {
  for person in [copy prize.steward, copy ali.client] {
    expect prize.ranking_for(person).standings.all(it => it.score is none)
    tab = prize.open(person)
    expect tab.texts(css(".podium h2")) == ["Baraka", "Chams", "Amber"]
    expect column(tab, 1) == ["1", "2", "3", "4"]
    expect oil_lines(tab, 1) == ["Baraka", "Chams", "Amber", "Dalia"]
    expect tab.count(css(".given-score")) == 0 and tab.texts(css("thead th")) == ["Place", "Oil"]
    expect tab.is_visible("Scores are left out to keep the two judges' cards private.")
  }

  expect prize.report(ali.client).oils.all(it => it.panel_score is none)
  report = prize.open(ali.client, "/consistency")
  expect report.is_visible("Your card counted for 3 votes") and report.is_visible("1.00 points")
  expect report.texts(css("thead th")) == ["Oil", "You", "Place"]
  expect report.texts(css(".scored-oil strong")) == ["Baraka", "Chams", "Amber", "Dalia"]
  expect column(report, 2) == ["15.00", "15.00", "13.50", "12.00"]
  expect column(report, 3) == ["1", "2", "3", "4"]
}

test "with two judges, the ranking and a judge's report give places and no panel score" {
  play(() => {
    (prize, judges) = four_oils(["Ali", "Bechir"])
    for i, card in [ali_card, bechir_card] { prize.hand_in(judges[i], card) }
    prize.close()
    expect_places_alone(prize, judges[0])
  })
}

test "a judge who was excused doesn't make a panel of three" {
  play(() => {
    (prize, judges) = four_oils(["Ali", "Bechir", "Dorra"])
    for i, card in [ali_card, bechir_card] { prize.hand_in(judges[i], card) }
    for i, code in prize.listed_oils().flat_map(oil => oil.codes) {
      judges[2].client.send(Server.scoring.score(prize.id, code, dorra_card[i]))
    }

    prize.excuse(judges[2])
    prize.close()
    expect_places_alone(prize, judges[0])
  })
}

// The exact scores are 14.17, 14 and 13.42, and Dalia's is 11.67 or 12.5.
test "with three judges, scores are whole points with a half rounded up, and places are exact" {
  (from_bechir, from_dorra, dalia): (Score, Score, Text) = each((12, 11, "12"), (13, 13, "13"))
  play(() => {
    (prize, judges) = four_oils(["Ali", "Bechir", "Dorra"])
    prize.hand_in(judges[0], ali_card)
    prize.hand_in(judges[1], bechir_card[..4] + [from_bechir])
    prize.hand_in(judges[2], dorra_card[..4] + [from_dorra])
    prize.close()

    tab = prize.open(prize.steward)
    expect tab.texts(css(".podium .medal")) == ["First prize", "Second prize", "Third prize"]
    expect tab.texts(css(".podium .given-score")) == ["14 / 20", "14 / 20", "13 / 20"]
    expect oil_lines(tab, 1) == ["Chams", "Baraka", "Amber", "Dalia"]
    expect column(tab, 1) == ["1", "2", "3", "4"] and column(tab, 3) == ["14", "14", "13", dalia]
    expect tab.is_visible(
      "Places go by the exact score, so two oils may show the same points in different places."
    )

    tab.visit("/")
    expect tab.is_visible("Won by Chams")

    for i, own_amber in ["13.50", "12.00", "14.00"] {
      report = prize.open(judges[i].client, "/consistency")
      expect report.texts(css("thead th")) == ["Oil", "You", "Panel"]
      expect column(report, 2)[2] == own_amber and column(report, 3) == ["14", "14", "13", dalia]
    }
  })
}

// The rows that a release which showed two decimals saved for those cards. `placings` has each
// oil's place and its score in hundredths.
fn closed_earlier(cards: [List<Score>], placings: [(Int, Int)]) -> State {
  pours = List.filled_by(4, i => Pour {
    oil_id: ["Amber", "Baraka", "Chams", "Dalia"][i],
    first: 101 + i,
    second: if i == 0 { 100 } else { none },
  })

  var db = closed_with(pours, cards)
  db.counted_votes.clear()
  db.rankings.put("c", List.filled_by(4, i => Placing {
    pour: pours[i],
    place: placings[i].0,
    score: Average.units(placings[i].1),
  }))

  db
}

// What the first judge is sent, which has to be the same in the ranking and in their report.
fn shown_in(db: State) -> List<(Int, Text, Int?)> {
  ali = backend.fake_user("ali")
  shown = ranking(ali, db, "c").standings.map(it => (it.place, it.oil, it.score))
  expect consistency.mine(ali, db, "c").oils.map(it => (it.place, it.name, it.panel_score)) == shown
  shown
}

test "a contest that closed when scores had decimals keeps its places, and follows the same rule" {
  of_two = closed_earlier([ali_card, bechir_card], [(3, 1313), (1, 1450), (2, 1425), (4, 1200)])
  expect shown_in(of_two)
    == [(1, "Baraka", none), (2, "Chams", none), (3, "Amber", none), (4, "Dalia", none)]

  of_three = closed_earlier(
    [ali_card, bechir_card, dorra_card],
    [(3, 1342), (2, 1400), (1, 1417), (4, 1167)],
  )
  expect shown_in(of_three)
    == [(1, "Chams", 14), (2, "Baraka", 14), (3, "Amber", 13), (4, "Dalia", 12)]
}
