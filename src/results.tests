import test_tabs { BrowserTab, css }
import server/scenarios { wait }
import ../share/scale { Score }
import ./main { play }
import ./oils { Entry }
import ./village { Prize, Taster, closed_prize, column, empty_prize, ready_prize, taster }

with scenarios, test_tabs

fn oil_lines(tab: BrowserTab, line: Int) -> List<Text> {
  tab.texts(css(".ranked-oil > :nth-child({line})"))
}

test "the results show the prizes, and each oil once with its glasses and its score" {
  play(() => {
    (prize, _, _) = closed_prize()
    tab = prize.open(taster("Neighbor").client)
    expect tab.texts(css(".podium .medal")) == ["First prize", "Second prize", "Third prize"]
    expect tab.texts(css(".podium h2")) == ["Baraka", "Chams", "Amber"]
    expect tab.texts(css(".podium .given-score")) == ["15.25 / 20", "13.50 / 20", "13.13 / 20"]
    expect tab.is_visible("3 oils, scored out of 20 by 2 judges")

    expect column(tab, 1) == ["1", "2", "3"] and column(tab, 3) == ["15.25", "13.50", "13.13"]
    expect oil_lines(tab, 1) == ["Baraka", "Chams", "Amber"]
    expect oil_lines(tab, 2)[0] == "Baraka's grower · Chemlali"
    [amber, baraka, chams] = prize.listed_oils().map(oil => oil.codes.sorted()) else never
    expect oil_lines(tab, 3)
      == ["Glass {baraka[0]}", "Glass {chams[0]}", "Glasses {amber[0]} and {amber[1]}"]

    tab.visit("/")
    expect tab.is_visible("Won by Baraka")
  })
}

test "a grower who is watching sees the results arrive, with their own oil sharing first prize" {
  play(() => {
    ((prize, ali, bechir), habib) = (ready_prize(), taster("Habib"))
    _ = prize.register("Zitouna", grower_id: habib.id)
    prize.open_tasting()
    tab = prize.open(habib.client)
    for judge in [ali, bechir] { prize.hand_in(judge, [8, 8, 16, 12, 16]) }
    prize.close()
    wait(2s)

    expect tab.texts(css(".podium .medal")) == ["First prize", "First prize", "Third prize"]
    expect column(tab, 1) == ["1", "1", "3", "4"]
    expect oil_lines(tab, 1) == ["Baraka", "Zitouna Yours", "Chams", "Amber"]
    tab.visit("/")
    expect tab.is_visible("Won by Baraka and Zitouna")
  })
}

// The steward goes from these to a real bottle or grower, and oils may share any two of the three.
test "the steward's lists of oils give each one's name, variety and grower" {
  (screen, item) = each(
    ("/oils", "tbody tr"),
    ("/pouring", "tbody tr"),
    ("", ".podium li"),
    ("", "tbody tr"),
    ("", ".feedback li"),
  )

  play(() => {
    (prize, ali, bechir) = ready_prize()
    oil = Entry { name: "Zitouna", variety: :chetoui, grower: "Habib", grower_id: none }
    for lookalike in [
      copy oil,
      Entry { ..oil, name: "Dhahab" },
      Entry { ..oil, variety: :zalmati },
      Entry { ..oil, grower: "Mongi" },
    ] {
      _ = prize.steward.send(Server.oils.register(prize.id, lookalike))
    }

    prize.open_tasting()
    for judge in [ali, bechir] { prize.hand_in(judge, List.filled(8, 12)) }
    prize.close()

    shown = prize.open(prize.steward, screen).texts(css(item))
    for listed in prize.listed_oils() {
      Entry { name, variety, grower, .. } = listed.entry
      expect shown.any(
        it => it.contains(name) and it.contains(variety.label) and it.contains(grower)
      )
    }
  })
}

// ## The panel's scores

// Each is for Amber's two glasses, and then Baraka, Chams and Dalia. They earn 3, 1 and 2 votes.
const ali_card: List<Score> = [13, 14, 15, 15, 12]
const bechir_card: List<Score> = [10, 14, 13, 12, 12]

// An open tasting of those four oils.
fn four_oils(judges: [Str]) -> (Prize, List<Taster>) {
  prize = empty_prize()
  for name in ["Amber", "Baraka", "Chams", "Dalia"] {
    _ = prize.register(name, is_repeat: name == "Amber")
  }

  panel = judges.map(name => prize.seat(name))
  prize.open_tasting()
  (prize, panel)
}

// The exact scores are 14.5, 14.25, 13.125 and 12, from which Ali could work out Bechir's card.
fn expect_places_alone(prize: Prize, ali: Taster) {
  for person in [copy prize.steward, copy ali.client] {
    tab = prize.open(person)
    expect tab.texts(css(".podium h2")) == ["Baraka", "Chams", "Amber"]
    expect column(tab, 1) == ["1", "2", "3", "4"]
    expect oil_lines(tab, 1) == ["Baraka", "Chams", "Amber", "Dalia"]
    expect tab.count(css(".given-score")) == 0 and tab.texts(css("thead th")) == ["Place", "Oil"]
    expect tab.is_visible("Scores are left out to keep the two judges' cards private.")
  }

  report = prize.open(ali.client, "/consistency")
  expect report.is_visible("Your card counted for 3 votes") and report.is_visible("1.00 points")
  expect report.texts(css("thead th")) == ["Oil", "You", "Place"]
  expect column(report, 1) == ["Baraka", "Chams", "Amber", "Dalia"]
  expect column(report, 2) == ["15.00", "15.00", "13.50", "12.00"]
  expect column(report, 3) == ["1", "2", "3", "4"]
}

test "with two judges, the ranking and a judge's report give places and no panel score" {
  play(() => {
    (prize, panel) = four_oils(["Ali", "Bechir"])
    for i, card in [ali_card, bechir_card] { prize.hand_in(panel[i], card) }
    prize.close()
    expect_places_alone(prize, panel[0])
  })
}
