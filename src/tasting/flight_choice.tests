import tasks
import test_tabs { css }
import server/scenarios
import ../account { signed_in }
import ../main { play }
import ../village { empty_prize, entry, Prize, prize_with, ready_prize }

with scenarios

fn sizes(prize: Prize) -> List<Int> { prize.flights().map(flight => Int(flight.size)) }

test "the steward chooses flights, or goes back to one sitting, and no code changes" {
  play(() => {
    prize = prize_with(12, repeats: 3)
    oils = prize.listed_oils()
    expect sizes(prize) == []
    prize.choose_flights(4)
    expect sizes(prize) == [4, 4, 4, 3]
    prize.choose_flights(6)
    expect sizes(prize) == [5, 5, 5]
    prize.choose_flights(12)
    expect sizes(prize) == [8, 7]
    expect prize.flights().all(flight => flight == flight.sorted())
    expect prize.flights().flat_map(flight => flight).sorted() == prize.codes()
    prize.choose_flights(none)
    expect sizes(prize) == [] and prize.listed_oils() == oils
  })
}

test "a limit is refused if it's out of range, from anyone else, or after opening" {
  play(() => {
    (prize, ali, _) = ready_prize()
    for limit in [2, 13] {
      call = prize.steward.new_call(prize.choosing(12))
      body = call.body.replace(":12}", ":{limit}}")
      reply = prize.steward.with_header("idempotency-key", "{limit}").post(call.path, body)
      expect reply.status() == 400 and reply.contains("Choose a limit of 3 to 12 glasses.")
    }

    for other in [copy ali.client, signed_in("admin")] {
      expect other.send(prize.choosing(3)) fails e and e.kind is :forbidden
    }

    expect sizes(prize) == []
    prize.choose_flights(each(none, some(3)))
    prize.open_tasting()
    for limit in [none, some(FlightLimit(3)), some(4)] {
      expect prize.choose_flights(limit) fails e
        and e.message == "The tasting has opened, so the glasses can't change."
    }
  })
}

test "the flights stay as they were printed until the glasses or the limit change" {
  play(() => {
    prize = prize_with(12, repeats: 3)
    prize.choose_flights(6)
    (printed, oils) = (prize.flights(), prize.listed_oils())
    prize.correct(0, entry("Ambre"))
    _ = prize.seat("Ali")
    prize.choose_flights(6)
    for oil in oils { prize.set_repeat(oil.id, oil.codes.size == 2) }

    scenarios.kill()
    scenarios.start([])
    expect prize.flights() == printed

    prize.choose_flights(5)
    expect sizes(prize) == [5, 5, 5] and prize.flights() != printed
    prize.choose_flights(6)
    last = prize.register("Oil 13")
    expect sizes(prize) == [6, 5, 5]
    expect prize.listed_oils()[..12].map(oil => oil.codes) == oils.map(oil => oil.codes)
    prize.set_repeat(last, true)
    expect sizes(prize) == [6, 6, 5]
    prize.set_repeat(oils[0].id, false)
    expect sizes(prize) == [6, 5, 5]
    prize.withdraw(1)
    expect sizes(prize) == [5, 5, 4]
  })
}

test "oils that are registered as the flights are chosen all end up in one" {
  play(() => {
    prize = empty_prize()
    simulate(only: [], () => {
      _ = tasks.map_index(5, i => {
        if i == 2 {
          prize.choose_flights(4)
        } else {
          _ = prize.register("Oil {i}", is_repeat: true)
        }
      })

      expect sizes(prize) == [4, 4]
      for oil in prize.listed_oils() {
        expect prize.flights().all(flight => flight.count(code => oil.codes.has(code)) == 1)
      }
    })
  })
}

test "the steward chooses flights on the checklist, and the sheet and the labels follow them"
    with test_tabs {
  play(() => {
    prize = prize_with(12, repeats: 3)
    _ = (prize.seat("Ali"), prize.seat("Bechir"))
    tab = prize.open(prize.steward)
    expect tab.is_visible("It's one sitting, so judges get every glass at once.")
    tab.type("Serve the glasses in", "Flights of up to 4")
    tab.click("Save")
    expect tab.has_text(css(".flight-form"), "There are 4 flights of 3 or 4 glasses")

    names: List<Text> = ["Flight 1", "Flight 2", "Flight 3", "Flight 4"]
    warning = "any change to the glasses or the limit will draw the flights again"
    flights = prize.flights().map(flight => flight.map(code => Text("{code}")))
    tab.click("pouring sheet")
    expect tab.texts(css(".flight h3")) == names and tab.has_text(css("main"), warning)
    for i, codes in flights {
      expect tab.texts(css(".flight:nth-child({i + 1} of .flight) .code")) == codes
    }

    tab.click("Labels")
    expect tab.texts(css(".flight h3")) == names
    for i, codes in flights {
      expect tab.texts(css(".flight:nth-child({i + 1} of .flight) li")) == codes + codes
    }

    prize.open_tasting()
    tab.click("Pouring")
    expect tab.texts(css(".flight h3")) == names and not tab.has_text(css("main"), warning)
  })
}

test "flights can be chosen before there are oils, and the labels wait for judges" with test_tabs {
  play(() => {
    prize = empty_prize()
    prize.choose_flights(3)
    no_labels = "The labels will be here once there are oils and judges."
    expect prize.open(prize.steward).is_visible("The flights will be drawn as the oils come in.")
    expect prize.open(prize.steward, "/pouring/labels").is_visible(no_labels)

    for name in ["Amber", "Baraka"] { _ = prize.register(name, is_repeat: true) }
    expect prize.open(prize.steward)
      .is_visible("There are 2 flights of 2 glasses, with a repeat's two glasses apart.")
    expect prize.open(prize.steward, "/pouring/labels").is_visible(no_labels)
  })
}

test "the steward goes back to one sitting, and opens from the same screen" with test_tabs {
  play(() => {
    (prize, _, _) = ready_prize()
    prize.choose_flights(3)
    tab = prize.open(prize.steward)
    tab.type("Serve the glasses in", "One sitting")
    tab.click("Open the tasting")
    expect tab.has_text(css("dialog"), "They'll come in 2 flights")
    tab.click("Cancel")
    tab.click("Save")
    tab.click("Open the tasting")
    expect tab.has_text(css("dialog"), "They'll come in one sitting.")
    tab.click("Open it")
    expect tab.texts(css(".contest-title .badge")) == ["Tasting"] and sizes(prize) == []
  })
}
