import calls { Edit, Seen }
import tasks
import test_tabs { BrowserTab, css }
import server/scenarios { TestClient }
import ../share/scale { Score }
import ./account { signed_in }
import ./contests
import ./main { play }
import ./oils { Entry }
import ./overview
import ./people { invite_only, invited }
import ./scoring
import ./village {
  ali_card, bechir_card, closed_prize, details, dorra_card, empty_prize, entry, open_prize, Prize,
  ready_prize, Taster, taster,
}
import ./panel

with scenarios

data LastYear { prize: Prize, ali: Taster, bechir: Taster, dorra: Taster, habib: Taster }

// It had Amber twice, Baraka, Chams and Dalia, with a limit of 3. Baraka is Habib's, and Bechir had
// one vote.
fn last_year() -> LastYear {
  (prize, habib) = (empty_prize(), taster("Habib"))
  _ = prize.register("Amber", is_repeat: true)
  baraka = Entry { name: "Baraka", variety: :chetoui, grower: "Habib", grower_id: habib.id }
  _ = prize.enter(baraka)
  for name in ["Chams", "Dalia"] { _ = prize.register(name) }
  (ali, bechir, dorra) = (prize.seat("Ali"), prize.seat("Bechir"), prize.seat("Dorra"))
  prize.choose_flights(3)
  prize.open_tasting()
  ali.client.send(Server.scoring.note(prize.id, prize.flights()[0][0], :rancid, true))
  for flight in 1..=2 {
    if flight > 1 { prize.serve(flight) }
    prize.hand_in(ali, ali_card)
    prize.hand_in(bechir, bechir_card)
    prize.hand_in(dorra, dorra_card)
  }

  prize.close()
  LastYear { prize, ali, bechir, dorra, habib }
}

fn rerunning(prize: Prize) -> calls.ExportCall<Started> {
  Server.rerun.start(prize.id, details("Harvest Prize 2028", "2028-01-08"))
}

// Returns the new contest, and what its steward is told.
fn run_again(prize: Prize) -> (Prize, Started) {
  started = prize.steward.send(rerunning(prize))
  (Prize { ..prize, id: started.id }, started)
}

fn entries(prize: Prize) -> List<Entry> { prize.listed_oils().map(oil => oil.entry) }

fn judges(prize: Prize) -> List<Text> {
  prize.steward.send(Server.panel.list(prize.id)).map(judge => judge.name)
}

fn contest_count(person: TestClient) -> Int { person.send(Server.contests.list()).size }

test "the new contest is set up like the old one, and opens with no other step" {
  play(() => {
    last = last_year()
    (prize, started) = run_again(last.prize)
    summary = prize.summary()
    expect summary.details == details("Harvest Prize 2028", "2028-01-08")
    expect summary.stage is :preparing
    expect started.disabled_judges + started.matching_oils + started.unclaimed_oils == []
    expect entries(prize) == entries(last.prize) and judges(prize) == ["Ali", "Bechir", "Dorra"]
    expect prize.lineup().flights?.limit == 3 and prize.flights().map(it => it.size) == [3, 2]
    expect last.habib.client.send(Server.overview.get(prize.id)) == :waiting(["Baraka"])

    prize.open_tasting()
    card = prize.card(last.ali.client)
    expect card.flight == scoring.Flight { number: 1, count: 2, is_next_served: false }
    expect card.marks.size == 3 and not card.has_handed_in_flight
    expect card.marks.all(mark => mark.score is none and mark.flavors.is_empty())
  })
}

test "the new contest is counted from its own cards alone" {
  play(() => {
    last = last_year()
    (prize, _) = run_again(last.prize)
    prize.open_tasting()
    var card = List<Score>()
    for i, oil in prize.listed_oils() { card.grow_by(oil.codes.size, 10 + 2 * i) }
    for flight in 1..=2 {
      if flight > 1 { prize.serve(flight) }
      for judge in [last.ali, last.bechir, last.dorra] { prize.hand_in(judge, card) }
    }

    prize.close()
    standings = prize.ranking().standings
    expect standings.map(it => "{it.oil} {it.score else 0}")
      == ["Dalia 16", "Chams 14", "Baraka 12", "Amber 10"]
    expect standings.all(it => it.noticed?.size == 0)
    expect prize.report(last.bechir.client).votes == 3
      and last.prize.report(last.bechir.client).votes == 1
  })
}

test "nothing that's done to a new contest changes the old one, or another that came from it" {
  play(() => {
    last = last_year()
    reports = [last.ali, last.bechir, last.dorra].map(judge => last.prize.report(judge.client))
    old_ranking = last.prize.ranking()
    (first, _) = run_again(last.prize)
    first.open_tasting()
    rows = scenarios.stored_rows()
      .filter(row => row.key.contains(last.prize.id) or row.key.contains(first.id))

    (second, _) = run_again(last.prize)
    salma = second.steward
    second.withdraw(3)
    second.correct(0, entry("Anbar"))
    second.excuse(last.bechir)
    _ = second.register("Emna", is_repeat: true)
    second.choose_flights(none)
    expect entries(second).map(it => it.name) == ["Anbar", "Baraka", "Chams", "Emna"]
    second.cancel()

    expect last.prize.ranking() == old_ranking and contest_count(salma) == 2
    expect [last.ali, last.bechir, last.dorra].map(judge => last.prize.report(judge.client))
      == reports
    expect entries(first) == entries(last.prize) and judges(first) == ["Ali", "Bechir", "Dorra"]
    saved = scenarios.stored_rows()
    expect rows.size > 40 and rows.all(row => saved.has(row))
  })
}

test "one sitting stays one sitting, with the panel as it was at closing" {
  play(() => {
    (last, ali, _) = ready_prize()
    (bechir, emna) = (last.steward.send(Server.panel.list(last.id))[1].id, last.seat("Emna"))
    last.open_tasting()
    last.score(emna, [12; 4])
    for id in [bechir, emna.id] { last.steward.send(Server.panel.excuse(last.id, id)) }
    for judge in [ali, last.seat("Farid")] { last.hand_in(judge, [12; 4]) }
    last.close()

    (prize, _) = run_again(last)
    expect prize.lineup().flights is none and prize.codes().size == 4
    expect judges(prize) == ["Ali", "Farid"]
  })
}

test "a disabled judge is left off and named, even if too few are left to open" {
  play(() => {
    last = last_year()
    salma = last.prize.steward
    for id in [last.dorra.id, last.habib.id] { salma.send(Server.people.set_disabled(id, true)) }
    (first, one_off) = run_again(last.prize)
    expect judges(first) == ["Ali", "Bechir"] and one_off.disabled_judges == ["Dorra"]
    expect entries(first)[1].grower_id == last.habib.id

    salma.send(Server.people.set_disabled(last.bechir.id, true))
    (second, two_off) = run_again(last.prize)
    expect judges(second) == ["Ali"] and two_off.disabled_judges == ["Bechir", "Dorra"]
    expect second.open_tasting() fails e and e.message == "Seat at least two judges first."
    _ = second.seat("Farid")
    second.open_tasting()
  })
}

// Zitouna's grower never accepted his invitation, and it was withdrawn after closing.
fn with_withdrawn_grower() -> (Prize, Taster) {
  (prize, ali, bechir) = ready_prize()
  ghazi_id = invite_only(prize.steward, "Ghazi")
  _ = prize.register("Zitouna", grower_id: ghazi_id)
  prize.open_tasting()
  for judge in [ali, bechir] { prize.hand_in(judge, [12; 5]) }
  prize.close()
  prize.steward.send(Server.people.withdraw(ghazi_id))
  (prize, bechir)
}

test "an oil whose grower's invitation was withdrawn is entered without an account" {
  play(() => {
    (last, _) = with_withdrawn_grower()
    (prize, started) = run_again(last)
    expect entries(prize) == ["Amber", "Baraka", "Chams", "Zitouna"].map(name => entry(name))
    expect started.unclaimed_oils == ["Zitouna"] and entries(last)[3].grower_id is not none
    prize.open_tasting()
  })
}

test "only its own steward runs a contest again, and only while they're a steward" {
  play(() => {
    (last, ali, _) = closed_prize()
    ((other, _), admin) = (invited("Sami", :steward), signed_in("admin"))
    admin.send(Server.people.set_role(last.salma_id(), :member))
    for person in [ali.client, other, copy admin, copy last.steward] {
      expect person.send(rerunning(last)) fails e
        and e.message == "That's only for this contest's steward."
    }

    expect contest_count(admin) == 1
  })
}

test "a contest that hasn't closed can't be run again" {
  is_open = each(false, true)
  play(() => {
    (prize, _, _) = if is_open { open_prize() } else { ready_prize() }
    expect run_again(prize) fails e and e.message == "Only a closed contest can be run again."
    expect contest_count(prize.steward) == 1
  })
}

test "the name, the press and the day are checked as any new contest's are" {
  play(() => {
    (last, _, _) = closed_prize()
    statuses = [
      (" ", "Press", "2028-01-08"),
      ("x".repeat(101), "Press", "2028-01-08"),
      ("Prize", "", "2028-01-08"),
      ("Prize", "Press", "2028-02-30"),
      ("Prize", "Press", "2028-01-08"),
    ].map(((name, press, day)) => {
      sent = "\{\"name\":\"{name}\",\"press\":\"{press}\",\"day\":\"{day}\"}"
      body = "\{\"contest_id\":\"{last.id}\",\"details\":{sent}}"
      last.steward.post("/_calls/rerun/start", body).status()
    })

    expect statuses == [400, 400, 400, 400, 200] and contest_count(last.steward) == 2
  })
}

// Everyone has seen in the old ranking that Amber came twice, and in which glasses.
test "the codes and the repeats are drawn afresh each time" {
  play(() => {
    (last, _, _) = closed_prize()
    var repeats = Set<Text>(), codes = Set.of([last.codes()])
    for _ in 0..24 {
      (prize, _) = run_again(last)
      twice = prize.listed_oils().filter(oil => oil.codes.size == 2)
      expect twice.size == 1 and not codes.has(prize.codes())
      repeats.add(twice[0].entry.name)
      codes.add(prize.codes())
    }

    expect repeats.size == 3
  })
}

test "two screens that run it again as a judge is disabled each get a whole contest" {
  play(() => {
    (last, _, bechir) = closed_prize()
    simulate(only: [], () => {
      outcomes = tasks.map_index(3, i => if i == 0 {
        last.steward.send(Server.people.set_disabled(bechir.id, true))
        none
      } else {
        some(run_again(last))
      })

      for (prize, started) in outcomes.filter_map(it => it) {
        expect judges(prize) + started.disabled_judges == ["Ali", "Bechir"]
        expect entries(prize) == entries(last) and prize.codes().size == 4
      }

      expect contest_count(last.steward) == 3
    })
  })
}

// ## Through the page

fn fill_in(tab: BrowserTab) {
  tab.click("Run it again")
  tab.type("Name", "Harvest Prize 2028")
  tab.type("Day", "2028-01-08")
}

// The oldest comes first.
fn notices(tab: BrowserTab) -> List<Text> {
  tab.texts(css("[data-kind=warning]")).map(text => text.replace(" ×", "")).reversed()
}

test "the steward runs it again from the results, and opens it at once" with test_tabs {
  play(() => {
    last = last_year()
    tab = last.prize.open(last.prize.steward)
    tab.click("Run it again")
    expect [tab.value("Name"), tab.value("Press"), tab.value("Day")]
      == ["Harvest Prize", "Maasra Ben Salem", ""]
    tab.type("Day", "2028-01-08")
    tab.type("Name", " ")
    tab.click("Start the contest")
    expect tab.is_visible("Enter a name of up to 100 characters.")
    expect contest_count(last.prize.steward) == 1

    tab.type("Name", "Harvest Prize 2028")
    tab.click("Start the contest")
    expect tab.texts(css("h1")) == ["Harvest Prize 2028"] and tab.is_visible("Taking entries")
    expect tab.is_visible("Maasra Ben Salem · January 8, 2028 · Steward: Salma")
    expect tab.texts(css(".checklist .muted")) == ["4 registered", "1 chosen", "3 seated"]
    expect notices(tab) == [] and not tab.is_visible("Run it again")
    expect last.habib.client.open_tab(tab.address()).is_visible("You've entered Baraka.")

    tab.click("Open the tasting")
    tab.click("Open it")
    card = last.ali.client.open_tab("{tab.address()}/card")
    expect card.is_visible("Flight 1 of 2") and card.count(css(".tray-score.blank")) == 3
  })
}

test "only a closed contest's own steward is offered it" with test_tabs {
  play(() => {
    (last, ali, _) = closed_prize()
    for person in [ali.client, signed_in("admin")] {
      tab = last.open(person)
      expect tab.is_visible("The full ranking") and not tab.is_visible("Run it again")
    }
  })
}

test "the steward is told what was left off, once the contest has started, whatever the network does"
    with test_tabs {
  play(() => {
    (last, bechir) = with_withdrawn_grower()
    last.steward.send(Server.people.set_disabled(bechir.id, true))
    tab = last.open(last.steward)
    fill_in(tab)
    tab.set_network(each(:ok, :lost_request(1), :lost_reply(1), :repeat(5s)))
    tab.click("Start the contest")
    scenarios.wait(45s)
    expect notices(tab) == [
      "Left off the panel, with a disabled account: Bechir.",
      "Entered without the grower's account, which no longer exists: Zitouna.",
    ]
    expect contest_count(last.steward) == 2 and tab.is_disabled("Open the tasting")
  })
}
