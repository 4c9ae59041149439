import test_tabs { css }
import server/scenarios { wait }
import ./account { joined }
import ./main { play }
import ./village { ali_card, four_oils, open_prize, ready_prize, taster }

with scenarios, test_tabs

test "the steward follows the judges' progress, and closes when the last card is in" {
  play(() => {
    (prize, ali, bechir) = open_prize()
    tab = prize.open(prize.steward)
    prize.hand_in(ali, [14, 13, 17, 12])
    for score in [8, 9] {
      bechir.client.send(Server.scoring.score(prize.id, prize.codes()[0], score))
    }

    wait(2s)
    expect tab.texts(css(".judges .progress")) == ["Handed in", "1 of 4"]
    expect tab.is_visible("1 of 2 cards handed in") and tab.is_disabled("Close and publish")
    expect not tab.is_visible("Excuse ali@example.com")
      and tab.is_visible("Excuse bechir@example.com")

    prize.hand_in(bechir, [9, 15, 10, 18])
    wait(2s)
    tab.click("Close and publish")
    tab.click("Close it")
    expect tab.texts(css(".contest-title .badge")) == ["Closed"]
  })
}

test "the steward follows each judge's flight, serves the next, and closes after the last" {
  play(() => {
    (prize, judges) = four_oils(["Ali", "Bechir"], limit: 3)
    tab = prize.open(prize.steward)
    prize.hand_in(judges[0], ali_card)
    judges[1].client.send(Server.scoring.score(prize.id, prize.flights()[0][0], 9))
    wait(2s)
    expect tab.is_visible("Flight 1 of 2") and tab.is_visible("Handed in by 1 of 2 judges")
    expect tab.texts(css(".judges small")) == ["Flight 1, 3 of 3", "Flight 1"]
    expect tab.texts(css(".judges .progress")) == ["Handed in", "1 of 3"]
    expect tab.is_disabled("Serve flight 2") and not tab.is_visible("Close and publish")
    expect tab.is_visible("Excuse ali@example.com")

    prize.hand_in(judges[1], ali_card)
    wait(2s)
    tab.click("Serve flight 2")
    expect prize.card(judges[0].client).flight?.number == 1
    tab.click("Serve it")
    late = prize.seat("Emna")
    prize.hand_in(judges[0], ali_card)
    wait(2s)
    expect tab.is_visible("Flight 2 of 2") and tab.is_disabled("Close and publish")
    expect tab.texts(css(".judges small")) == ["Flight 2, 2 of 2", "Flight 2", "Flight 1"]
    expect tab.texts(css(".judges .progress")) == ["Handed in", "0 of 2", "0 of 3"]
    expect not tab.is_visible("Excuse ali@example.com")

    // Bechir has scored nothing in this flight, but excusing him would lose the first.
    tab.click("Excuse bechir@example.com")
    tab.click("Excuse them")
    for _ in 0..2 { prize.hand_in(late, ali_card) }
    wait(2s)
    tab.click("Close and publish")
    tab.click("Close it")
    expect tab.texts(css(".contest-title .badge")) == ["Closed"]
  })
}

test "the steward is told what serving and closing wait for, as a judge leaves and comes back" {
  play(() => {
    (prize, judges) = four_oils(["Ali", "Bechir"], limit: 3)
    [ali, bechir] = judges else never
    prize.hand_in(ali, ali_card)
    prize.excuse(bechir)
    tab = prize.open(prize.steward)
    expect tab.is_visible("Handed in by 1 of 1 judge") and tab.is_disabled("Serve flight 2")
    expect tab.is_visible("A flight needs at least two judges, so seat another.")

    prize.steward.send(Server.panel.seat(prize.id, bechir.id))
    wait(2s)
    expect tab.is_visible("Handed in by 1 of 2 judges") and tab.is_disabled("Serve flight 2")
    expect tab.has_text(
      css("main"),
      "You can serve the next flight once every judge has handed in this one.",
    )

    prize.hand_in(bechir, ali_card)
    wait(2s)
    expect tab.is_visible("Every judge has handed in. Serve the next flight once they've rested.")
    tab.click("Serve flight 2")
    tab.click("Serve it")

    prize.hand_in(ali, ali_card)
    prize.excuse(bechir)
    wait(2s)
    expect tab.is_visible("Flight 2 of 2") and tab.is_visible("1 of 1 card handed in")
    expect tab.is_visible("A result needs at least two judges, so seat another.")
    expect tab.is_disabled("Close and publish")
  })
}

test "in one sitting, a card that's full and not handed in is still awaited" {
  play(() => {
    (prize, judges) = four_oils(["Ali", "Bechir"])
    prize.hand_in(judges[0], ali_card)
    prize.score(judges[1], ali_card)
    tab = prize.open(prize.steward)
    expect tab.is_visible("1 of 2 cards handed in")
    expect tab.has_text(css("main"), "You can close once every card is in.")
    expect not tab.screen().lower_ascii().contains("flight")
    expect prize.open(judges[1].client)
      .is_visible("You've scored every glass. Hand in your card when you're happy with it.")
    expect prize.open(joined("mal")).is_visible("The panel is tasting")
  })
}

test "a judge is told how much is left to do" {
  play(() => {
    (prize, ali, _) = ready_prize()
    tab = prize.open(ali.client)
    expect tab.is_visible("The steward is still getting the glasses ready.")
    prize.open_tasting()
    ali.client.send(Server.scoring.score(prize.id, prize.codes()[2], 9))
    wait(2s)
    expect tab.is_visible("You have 3 glasses left to score.")
    tab.click("Go to my scorecard")
    expect tab.is_visible("1 of 4 glasses scored")
  })
}

test "a judge is told how much of their flight is left, and when to rest" {
  play(() => {
    (prize, judges) = four_oils(["Ali", "Bechir"], limit: 3)
    tab = prize.open(judges[0].client)
    expect tab.is_visible("You have 3 glasses left to score in flight 1 of 2.")
    prize.score(judges[0], ali_card)
    wait(2s)
    expect tab.has_text(css(".notice"), "You've scored every glass in flight 1 of 2.")
    for judge in judges { prize.hand_in(judge, ali_card) }
    wait(2s)
    expect tab.has_text(css(".notice"), "You've handed in flight 1 of 2. Rest your palate")
    prize.serve(2)
    wait(2s)
    expect tab.is_visible("You have 2 glasses left to score in flight 2 of 2.")
    prize.hand_in(judges[0], ali_card)
    wait(2s)
    expect tab.has_text(css(".notice"), "Your card is in.")
  })
}

test "a grower sees that their own oil is entered, and nobody else's" {
  play(() => {
    ((prize, _, _), habib) = (ready_prize(), taster("Habib"))
    _ = prize.register("Zitouna", is_repeat: true, grower_id: habib.id)
    tab = prize.open(habib.client)
    expect tab.is_visible("You've entered Zitouna.")
    expect tab.texts(css(".contest-nav a")) == []
    tab.visit("/")
    expect tab.is_visible("You have an oil entered")

    stranger = prize.open(joined("mal"))
    expect stranger.is_visible("To enter an oil, or to join the panel, speak to Salma.")
  })
}
