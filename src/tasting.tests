import calls { Edit }
import tasks
import test_tabs { css }
import server/scenarios
import ./account { signed_in }
import ./main { play }
import ./oils
import ./scoring
import ./village { column, empty_prize, entry, prize_with, ready_prize, Prize, with_a_late_judge }

with scenarios

test "a tasting needs two oils, a repeat and two judges" with test_tabs {
  play(() => {
    prize = empty_prize()
    amber = prize.register("Amber")
    _ = prize.seat("Ali")
    expect prize.open_tasting() fails e and e.message == "Register at least two oils first."
    _ = prize.register("Baraka")
    expect prize.open_tasting() fails e and e.message == "Choose at least one oil to pour twice."
    prize.set_repeat(amber, true)
    _ = prize.register("Chams")
    expect prize.open_tasting() fails e and e.message == "Seat at least two judges first."

    tab = prize.open(prize.steward)
    expect tab.texts(css(".checklist .muted")) == ["3 registered", "1 chosen", "1 seated"]
    expect tab.count(css(".checklist .done")) == 2 and tab.is_disabled("Open the tasting")
    _ = prize.seat("Bechir")
    scenarios.wait(2s)
    expect tab.has_text(css(".checklist"), "A panel of two gets places and no scores.")
    tab.click("Open the tasting")
    expect tab.is_visible("Open the tasting with 4 glasses?")
    tab.click("Open it")
    expect tab.texts(css(".contest-title .badge")) == ["Tasting"]
  })
}

test "the pouring sheet and the labels have every glass, in the order of their codes"
    with test_tabs {
  play(() => {
    (prize, _, _) = ready_prize()
    var expected = List<(Int, Text)>()
    for oil in prize.listed_oils() {
      for code in oil.codes { expected.push((code, oil.entry.name)) }
    }

    expected.sort()
    codes = expected.map(it => Text("{it.0}"))
    tab = prize.open(prize.steward, "/pouring")
    expect column(tab, 1) == codes and column(tab, 2) == expected.map(it => it.1)
    expect column(tab, 3) == expected.map(it => Text("{it.1}'s grower"))
    amber = prize.listed_oils()[0].codes.sorted()
    expect tab.texts(css("td .badge")) == ["Same as {amber[1]}", "Same as {amber[0]}"]

    tab.click("Labels")
    expect tab.texts(css(".labels li")) == codes + codes and not tab.has_text(css("main"), "Amber")
  })
}

test "a tasting doesn't open if the glasses have changed since the steward saw them" {
  play(() => {
    (prize, _, _) = ready_prize()
    seen = prize.lineup()
    _ = prize.register("Late")
    expect prize.steward.send(Server.tasting.open(prize.id, Seen.of(seen.codes))) fails e
      and e.code == "changed_elsewhere"
  })
}

test "once the tasting is open the glasses are fixed, but a name can be corrected" {
  play(() => {
    (prize, _, _) = ready_prize()
    prize.open_tasting()
    amber = copy prize.listed_oils()[0]
    refusal = "The tasting has opened, so the glasses can't change."
    expect prize.register("Late") fails e and e.message == refusal
    expect prize.set_repeat(amber.id, false) fails e and e.message == refusal
    expect prize.withdraw(0) fails e and e.message == refusal
    expect prize.open_tasting() fails e and e.message == "The tasting is already open."

    prize.correct(0, entry("Ambre"))
    expect prize.listed_oils()[0].entry.name == "Ambre"
  })
}

test "only the contest's steward can see the pouring sheet or open the tasting" {
  play(() => {
    (prize, ali, _) = ready_prize()
    seen = prize.lineup()
    for other in [copy ali.client, signed_in("admin")] {
      expect other.send(Server.tasting.pouring_sheet(prize.id)) fails e and e.kind is :forbidden
      expect other.send(Server.tasting.lineup(prize.id)) fails e and e.kind is :forbidden
      expect other.send(Server.tasting.open(prize.id, Seen.of(seen.codes))) fails e
        and e.kind is :forbidden
    }
  })
}

test "the pouring sheet tells apart a grower's two varieties from one grove" with test_tabs {
  play(() => {
    prize = empty_prize()
    for variety in [Variety.chemlali, Variety.chetoui] {
      _ = prize.enter(oils.Entry { ..entry("Amber"), variety })
    }

    tab = prize.open(prize.steward, "/pouring")
    for oil in prize.listed_oils() {
      expect tab.has_text(css("tbody tr", showing: "{oil.codes[0]}"), oil.entry.variety.label)
    }
  })
}

// ## Choosing flights

fn sizes(prize: Prize) -> List<Int> { prize.flights().map(flight => Int(flight.size)) }

test "the steward chooses flights, or goes back to one sitting, and no code changes" {
  play(() => {
    prize = prize_with(12, repeats: 3)
    oils = prize.listed_oils()
    expect sizes(prize) == []
    prize.choose_flights(4)
    expect sizes(prize) == [4, 4, 4, 3]
    prize.choose_flights(6)
    expect sizes(prize) == [5, 5, 5]
    prize.choose_flights(12)
    expect sizes(prize) == [8, 7]
    expect prize.flights().all(flight => flight == flight.sorted())
    expect prize.flights().flat_map(flight => flight).sorted() == prize.codes()
    prize.choose_flights(none)
    expect sizes(prize) == [] and prize.listed_oils() == oils
  })
}

test "a limit is refused if it's out of range, from anyone else, or after opening" {
  play(() => {
    (prize, ali, _) = ready_prize()
    for limit in [2, 13] {
      call = prize.steward.new_call(prize.choosing(12))
      body = call.body.replace(":12}", ":{limit}}")
      reply = prize.steward.with_header("idempotency-key", "{limit}").post(call.path, body)
      expect reply.status() == 400 and reply.contains("Choose a limit of 3 to 12 glasses.")
    }

    for other in [copy ali.client, signed_in("admin")] {
      expect other.send(prize.choosing(3)) fails e and e.kind is :forbidden
    }

    expect sizes(prize) == []
    prize.choose_flights(each(none, some(3)))
    prize.open_tasting()
    for limit in [none, some(FlightLimit(3)), some(4)] {
      expect prize.choose_flights(limit) fails e
        and e.message == "The tasting has opened, so the glasses can't change."
    }
  })
}

test "the flights stay as they were printed until the glasses or the limit change" {
  play(() => {
    prize = prize_with(12, repeats: 3)
    prize.choose_flights(6)
    (printed, oils) = (prize.flights(), prize.listed_oils())
    prize.correct(0, entry("Ambre"))
    _ = prize.seat("Ali")
    prize.choose_flights(6)
    for oil in oils { prize.set_repeat(oil.id, oil.codes.size == 2) }

    scenarios.kill()
    scenarios.start([])
    expect prize.flights() == printed

    prize.choose_flights(5)
    expect sizes(prize) == [5, 5, 5] and prize.flights() != printed
    prize.choose_flights(6)
    last = prize.register("Oil 13")
    expect sizes(prize) == [6, 5, 5]
    expect prize.listed_oils()[..12].map(oil => oil.codes) == oils.map(oil => oil.codes)
    prize.set_repeat(last, true)
    expect sizes(prize) == [6, 6, 5]
    prize.set_repeat(oils[0].id, false)
    expect sizes(prize) == [6, 5, 5]
    prize.withdraw(1)
    expect sizes(prize) == [5, 5, 4]
  })
}

test "a tasting doesn't open if the flights have changed since the steward saw them" {
  play(() => {
    prize = prize_with(12, repeats: 3)
    _ = (prize.seat("Ali"), prize.seat("Bechir"))
    one_sitting = prize.lineup()
    prize.choose_flights(6)
    seen = prize.lineup()
    expect prize.open_as_seen(one_sitting) fails e and e.code == "changed_elsewhere"
    match each(0..4) {
      0 => _ = prize.register("Oil 13")
      1 => prize.choose_flights(4)
      2 => prize.choose_flights(none)
      else => for limit in [4, 6] { prize.choose_flights(limit) }
    }

    expect prize.open_as_seen(seen) fails e and e.code == "changed_elsewhere"
    latest = prize.lineup()
    prize.open_as_seen(latest)
    expect prize.lineup() == latest
  })
}

test "oils that are registered as the flights are chosen all end up in one" {
  play(() => {
    prize = empty_prize()
    simulate(only: [], () => {
      _ = tasks.map_index(5, i => {
        if i == 2 {
          prize.choose_flights(4)
        } else {
          _ = prize.register("Oil {i}", is_repeat: true)
        }
      })

      expect sizes(prize) == [4, 4]
      for oil in prize.listed_oils() {
        expect prize.flights().all(flight => flight.count(code => oil.codes.has(code)) == 1)
      }
    })
  })
}

test "the steward chooses flights on the checklist, and the sheet and the labels follow them"
    with test_tabs {
  play(() => {
    prize = prize_with(12, repeats: 3)
    _ = (prize.seat("Ali"), prize.seat("Bechir"))
    tab = prize.open(prize.steward)
    expect tab.is_visible("It's one sitting, so judges get every glass at once.")
    tab.type("Serve the glasses in", "Flights of up to 4")
    tab.click("Save")
    expect tab.has_text(css(".flight-form"), "There are 4 flights of 3 or 4 glasses")

    names: List<Text> = ["Flight 1", "Flight 2", "Flight 3", "Flight 4"]
    warning = "any change to the glasses or the limit will draw the flights again"
    flights = prize.flights().map(flight => flight.map(code => Text("{code}")))
    tab.click("pouring sheet")
    expect tab.texts(css(".flight h3")) == names and tab.has_text(css("main"), warning)
    for i, codes in flights {
      expect tab.texts(css(".flight:nth-child({i + 1} of .flight) .code")) == codes
    }

    tab.click("Labels")
    expect tab.texts(css(".flight h3")) == names
    for i, codes in flights {
      expect tab.texts(css(".flight:nth-child({i + 1} of .flight) li")) == codes + codes
    }

    prize.open_tasting()
    tab.click("Pouring")
    expect tab.texts(css(".flight h3")) == names and not tab.has_text(css("main"), warning)
  })
}

test "flights can be chosen before there are oils, and the labels wait for judges" with test_tabs {
  play(() => {
    prize = empty_prize()
    prize.choose_flights(3)
    no_labels = "The labels will be here once there are oils and judges."
    expect prize.open(prize.steward).is_visible("The flights will be drawn as the oils come in.")
    expect prize.open(prize.steward, "/pouring/labels").is_visible(no_labels)

    for name in ["Amber", "Baraka"] { _ = prize.register(name, is_repeat: true) }
    expect prize.open(prize.steward)
      .is_visible("There are 2 flights of 2 glasses, with a repeat's two glasses apart.")
    expect prize.open(prize.steward, "/pouring/labels").is_visible(no_labels)
  })
}

test "the steward goes back to one sitting, and opens from the same screen" with test_tabs {
  play(() => {
    (prize, _, _) = ready_prize()
    prize.choose_flights(3)
    tab = prize.open(prize.steward)
    tab.type("Serve the glasses in", "One sitting")
    tab.click("Open the tasting")
    expect tab.has_text(css("dialog"), "They'll come in 2 flights")
    tab.click("Cancel")
    tab.click("Save")
    tab.click("Open the tasting")
    expect tab.has_text(css("dialog"), "They'll come in one sitting.")
    tab.click("Open it")
    expect tab.texts(css(".contest-title .badge")) == ["Tasting"] and sizes(prize) == []
  })
}

test "a checklist that was open as the flights changed stops the steward once" with test_tabs {
  play(() => {
    (prize, _, _) = ready_prize()
    prize.choose_flights(6)
    tab = prize.open(prize.steward)
    if each(true, false) { prize.choose_flights(4) } else { _ = prize.register("Late") }
    scenarios.wait(2s)
    for stage in ["Taking entries", "Tasting"] {
      tab.click("Open the tasting")
      tab.click("Open it")
      scenarios.wait(2s)
      expect tab.texts(css(".contest-title .badge")) == [stage]
    }
  })
}

// ## A sheet that's out of date

const reprint_warning =
  "changing the oils or the repeats means printing the pouring sheet and the labels again"

test "until the tasting opens, the steward is warned that her sheet can go out of date"
    with test_tabs {
  limit = each(none, some(FlightLimit(3)))
  play(() => {
    (prize, _, _) = ready_prize()
    prize.choose_flights(limit)
    tab = prize.open(prize.steward, "/oils")
    expect tab.has_text(css("main"), reprint_warning)
    tab.click("Pouring")
    expect tab.has_text(css("main"), reprint_warning)
    expect tab.has_text(css("main"), "will draw the flights again") == (limit is not none)

    tab.click("Overview")
    tab.click("Open the tasting")
    expect tab.has_text(css("dialog"), "Check that your pouring sheet and labels are the latest.")
    tab.click("Open it")
    for screen in ["Oils", "Pouring"] {
      tab.click(screen)
      expect tab.texts(css("h2")).size == 1 and tab.count(css(".alert")) == 0
    }
  })
}

type Change = register | withdraw | add_repeat | drop_repeat | correct | new_limit | open

// The change may be refused.
fn try_change(prize: Prize, change: Change, turn: Int) {
  oil = copy prize.listed_oils().last() else panic("three oils are never all withdrawn")
  (salma, id) = (prize.steward, prize.id)
  _ = match change {
    :register => salma.post_call(Server.oils.register(id, entry("New {turn}")))
    :withdraw => salma.post_call(Server.oils.withdraw(id, Seen.of(oil)))
    :add_repeat => salma.post_call(Server.oils.set_repeat(id, oil.id, true))
    :drop_repeat => salma.post_call(Server.oils.set_repeat(id, oil.id, false))
    :correct =>
      salma.post_call(Server.oils.correct(id, oil.id, Edit.of(oil.entry, entry("Oil {turn}"))))
    :new_limit => salma.post_call(prize.choosing(prize.lineup().flights.map(_ => FlightLimit(4))))
    :open => return prize.open_tasting() catch _ {}
  }
}

test "no change to the glasses finds a screen without the warning, which goes once none can happen"
    with test_tabs {
  set_time_limit(2m)
  limit = each(none, some(FlightLimit(3)))
  play(() => {
    (prize, _, _) = ready_prize()
    prize.choose_flights(limit)
    tabs = ["/oils", "/pouring"].map(screen => prize.open(prize.steward, screen))
    for turn, change in Change.all[..] + Change.all {
      warned = tabs.map(tab => tab.has_text(css("main"), reprint_warning))
      printed = prize.lineup()
      try_change(prize, change, turn)
      if prize.lineup() != printed { expect warned == [true, true] }
      if turn >= Change.all.size { expect warned == [false, false] }
      scenarios.wait(2s)
    }
  })
}

// ## Serving flights

test "a late judge catches up in order, and the next flight waits for them" {
  play(() => {
    (prize, _, emna) = with_a_late_judge()
    (flights, first) = (prize.flights(), prize.card(emna.client))
    refusal = "Emna hasn't handed in flight 2. Wait for it, or excuse them."
    expect flights.map(flight => Int(flight.size)) == [3, 2, 2]
    expect first.marks.map(mark => mark.code) == flights[0]
    expect prize.serve(3) fails e and e.message == refusal

    prize.hand_in(emna, [9; 7])
    expect emna.client.send(Server.scoring.take_back(prize.id, first.flight)) fails _
    emna.client.send(Server.scoring.take_back(prize.id, prize.card(emna.client).flight))
    expect prize.card(emna.client).marks.map(mark => mark.code) == flights[1]
    expect prize.serve(3) fails e and e.message == refusal

    prize.hand_in(emna, [9; 7])
    expect prize.serve(2) fails e and e.message == "The next flight to serve is flight 3."
    for other in [copy emna.client, signed_in("admin")] {
      expect other.send(Server.tasting.serve(prize.id, 3)) fails e and e.kind is :forbidden
    }

    prize.serve(3)
    expect prize.card(emna.client).marks.map(mark => mark.code) == flights[2]
  })
}

test "a flight isn't served to a panel of one" {
  play(() => {
    (prize, bechir, emna) = with_a_late_judge()
    for judge in [bechir, emna] { prize.excuse(judge) }
    expect prize.serve(3) fails e and e.message == "A flight needs at least two judges."
  })
}
