import tasks
import test_tabs { BrowserTab, css }
import server/scenarios { kill, start, wait }
import ../share/scale { FlightLimit }
import ./account { signed_in }
import ./main { play }
import ./panel
import ./saved_rows { all_handed_in }
import ./sealed
import ./village {
  ali_card, bechir_card, cards, four_oils, Prize, Taster, open_prize, ready_prize,
  with_a_late_judge,
}
import ./tasting

with scenarios

fn scores_of(prize: Prize, judge: Taster) -> List<Score?> {
  prize.card(judge.client).marks.map(mark => mark.score)
}

test "there's nothing to score until the tasting opens" {
  play(() => {
    (prize, ali, _) = ready_prize()
    expect scores_of(prize, ali) == []
    expect ali.client.send(Server.scoring.score(prize.id, prize.codes()[0], 12)) fails e
      and e.message == "The tasting hasn't opened yet."
    expect ali.client.send(prize.handing_in(ali.client)) fails e
      and e.message == "The tasting hasn't opened yet."
  })
}

test "only a judge can score, and only a glass that's in the tasting" {
  play(() => {
    (prize, ali, _) = open_prize()
    codes = prize.codes()
    for other in [copy prize.steward, signed_in("admin")] {
      expect other.send(Server.scoring.score(prize.id, codes[0], 12)) fails e
        and e.message == "You aren't on this contest's panel."
      expect prize.card(other) fails e and e.kind is :forbidden
      expect other.send(prize.handing_in(ali.client)) fails e and e.kind is :forbidden
      expect other.send(Server.scoring.take_back(prize.id)) fails e and e.kind is :forbidden
    }

    unused = [100, 101, 102, 103, 104].first_where(code => not codes.has(code)) else never
    expect ali.client.send(Server.scoring.score(prize.id, unused, 12)) fails e
      and e.message == "There's no glass {unused} in this tasting."

    too_high = "\{\"contest_id\":\"{prize.id}\",\"code\":{codes[0]},\"score\":21}"
    reply = ali.client.with_header("idempotency-key", "k").post("/_calls/scoring/score", too_high)
    expect reply.contains("Give a score from 0 to 20.")
  })
}

test "a card is handed in only when it's full, and then can't change unless it's taken back" {
  play(() => {
    (prize, Taster { client: ali, .. }, _) = open_prize()
    codes = prize.codes()
    for code in codes[1..] { ali.send(Server.scoring.score(prize.id, code, 0)) }
    expect ali.send(prize.handing_in(ali)) fails e
      and e.message == "Glass {codes[0]} still needs a score."

    ali.send(Server.scoring.score(prize.id, codes[0], 0))
    ali.send(prize.handing_in(ali))
    expect ali.send(Server.scoring.score(prize.id, codes[0], 20)) fails e
      and e.message == "You've handed in your card. Take it back to change it."
    ali.send(Server.scoring.take_back(prize.id))
    ali.send(Server.scoring.score(prize.id, codes[0], 20))
  })
}

test "judges who score at once each keep their own card, through a restart" {
  play(() => {
    (prize, ali, bechir) = open_prize()
    (judges, codes) = ([copy ali, copy bechir], prize.codes())
    _ = tasks.map_index(8, i => {
      judges[i % 2].client.send(Server.scoring.score(prize.id, codes[i / 2], i))
    })

    kill()
    start([])
    expect scores_of(prize, ali) == [0, 2, 4, 6] and scores_of(prize, bechir) == [1, 3, 5, 7]
  })
}

test "an excused judge can't score, but finds their card as it was if they're seated again" {
  play(() => {
    (prize, ali, _) = open_prize()
    scoring = Server.scoring.score(prize.id, prize.codes()[0], 12)
    ali.client.send(scoring)
    prize.excuse(ali)
    expect ali.client.send(scoring) fails e and e.message == "You aren't on this contest's panel."
    prize.steward.send(Server.panel.seat(prize.id, ali.id))
    expect scores_of(prize, ali) == [some(12), none, none, none]
  })
}

test "the steward can't throw out a card that's been handed in, or undo it by seating again" {
  play(() => {
    (prize, ali, _) = open_prize()
    prize.hand_in(ali, [10, 10, 12, 14])
    expect prize.excuse(ali) fails e
      and e.message == "They've handed in their card, so it has to count."
    prize.steward.send(Server.panel.seat(prize.id, ali.id))
    expect prize.card(ali.client).has_handed_in_flight
  })
}

// These rows have nothing that was added with flights, so they're as an earlier release saved them.
test "a tasting that opened before there were flights is still one sitting" {
  var db = all_handed_in()
  ali = backend.fake_user("ali")
  saved = card(ali, db, "c")
  expect saved == Scorecard {
    marks: [100, 101, 102].map(code => Mark { code, score: 12, flavors: [] }),
    has_handed_in_flight: true,
    flight: none,
  }

  take_back(ali, edit db, "c")
  expect card(ali, db, "c") == Scorecard { ..saved, has_handed_in_flight: false }
  hand_in(ali, edit db, "c", saved.marks)
  expect db.awaited_for_card("c").is_empty()
  expect sealed.count(db, "c") == sealed.count(all_handed_in(), "c")
}

// ## In flights

fn shown_codes(prize: Prize, judge: Taster) -> List<Code> {
  prize.card(judge.client).marks.map(mark => mark.code)
}

test "a judge is sent one flight at a time, can mark only that, and sees them all after closing" {
  play(() => {
    (prize, judges) = four_oils(["Ali", "Bechir"], limit: 3)
    (ali, flights) = (copy judges[0], prize.flights())
    expect shown_codes(prize, ali) == flights[0] and flights[0].size == 3
    unused = [100, 101, 102, 103, 104, 105].first_where(it => not prize.codes().has(it)) else never
    for code in [flights[1][0], unused] {
      expect ali.client.send(Server.scoring.score(prize.id, code, 12)) fails e
        and e.message == "There's no glass {code} in this flight."
    }

    expect ali.client.send(prize.handing_in(ali.client)) fails e
      and e.message == "Glass {flights[0][0]} still needs a score."
    prize.hand_in(ali, ali_card)
    prize.hand_in(judges[1], bechir_card)
    expect ali.client.send(Server.scoring.score(prize.id, flights[0][0], 12)) fails e
      and e.message == "You've handed in this flight. Take it back to change it."

    ali.client.send(Server.scoring.take_back(prize.id, prize.card(ali.client).flight))
    expect prize.serve(2) fails e
      and e.message == "Ali hasn't handed in flight 1. Wait for it, or excuse them."
    prize.hand_in(ali, ali_card)
    prize.serve(2)
    expect prize.card(ali.client) == Scorecard {
      marks: flights[1].map(code => Mark { code, score: none, flavors: [] }),
      has_handed_in_flight: false,
      flight: Flight { number: 2, count: 2, is_next_served: false },
    }

    prize.hand_in(ali, ali_card)
    ali.client.send(Server.scoring.take_back(prize.id, prize.card(ali.client).flight))
    expect shown_codes(prize, ali) == flights[1] and not prize.card(ali.client).has_handed_in_flight
    for judge in judges { prize.hand_in(judge, ali_card) }
    prize.close()
    expect shown_codes(prize, ali) == prize.codes()
    expect scores_of(prize, ali).filter_map(score => score).sorted() == [12, 13, 14, 15, 15]
  })
}

test "a card or a flight that's in takes no score or flavor until its judge takes it back" {
  (limit, what) = each((none, "your card"), (some(FlightLimit(3)), "this flight"))
  play(() => {
    (prize, judges) = four_oils(["Ali", "Bechir"], limit: limit)
    prize.hand_in(judges[0], ali_card)
    (ali, card) = (copy judges[0].client, prize.card(judges[0].client))
    marking = [
      Server.scoring.score(prize.id, card.marks[0].code, 0),
      Server.scoring.note(prize.id, card.marks[0].code, :rancid, true),
    ]

    for call in marking {
      expect ali.send(call) fails e
        and e.message == "You've handed in {what}. Take it back to change it."
    }

    expect prize.card(ali) == card
    ali.send(Server.scoring.take_back(prize.id, card.flight))
    for call in marking { ali.send(call) }
    expect prize.card(ali).marks[0] == Mark { ..card.marks[0], score: 0, flavors: [:rancid] }
  })
}

test "a screen that still shows flight 1 changes nothing, in either flight" {
  play(() => {
    (prize, judges) = four_oils(["Ali", "Bechir"], limit: 3)
    for judge in judges { prize.hand_in(judge, ali_card) }
    (ali, stale) = (copy judges[0].client, prize.card(judges[0].client))
    prize.serve(2)
    if each(true, false) {
      prize.hand_in(judges[0], ali_card)
    } else {
      prize.score(judges[0], ali_card)
    }

    before = judges_rows()
    for call in [
      Server.scoring.score(prize.id, stale.marks[0].code, 0),
      Server.scoring.note(prize.id, stale.marks[0].code, :rancid, true),
      Server.scoring.hand_in(prize.id, stale.marks, stale.flight),
      Server.scoring.take_back(prize.id, stale.flight),
      Server.scoring.take_back(prize.id),
    ] {
      expect ali.send(call) fails e and e.kind is :invalid
    }

    expect judges_rows() == before
  })
}

fn judges_rows() -> List<List<scenarios.StoredRow>> {
  ["scores", "flavors", "seats", "flights_in"].map(name => scenarios.stored_rows(name))
}

test "a judge doesn't pass a flight for good from a screen that says that they can take it back" {
  play(() => {
    (prize, judges) = four_oils(["Ali", "Bechir", "Dorra"], limit: 3)
    for i in 0..2 { prize.hand_in(judges[i], cards[i]) }
    prize.score(judges[2], cards[2])
    stale = prize.handing_in(judges[2].client)
    prize.excuse(judges[2])
    prize.serve(2)
    prize.steward.send(Server.panel.seat(prize.id, judges[2].id))
    expect judges[2].client.send(stale) fails e
      and e.message == "The tasting has moved on since you saw this. Look at your card again."
  })
}

test "if a judge takes back a flight as the next is served, only one of those works" {
  play(() => {
    (prize, judges) = four_oils(["Ali", "Bechir"], limit: 3)
    for judge in judges { prize.hand_in(judge, ali_card) }
    taking_back = Server.scoring.take_back(prize.id, prize.card(judges[0].client).flight)
    simulate(only: [], () => {
      replies = tasks.map_index(2, i => if i == 0 {
        prize.steward.post_call(Server.tasting.serve(prize.id, 2))
      } else {
        judges[0].client.post_call(taking_back)
      })

      expect replies.map(reply => reply.status()).sorted() == [200, 400]
    })
  })
}

// ## Through the page

fn tray(tab: BrowserTab) -> List<Text> { tab.texts(css(".tray-score")) }

test "a judge waits for the glasses, scores them all, and hands in" with test_tabs {
  play(() => {
    (prize, ali, _) = ready_prize()
    tab = prize.open(ali.client, "/card")
    expect tab.has_text(css(".empty"), "The glasses will appear here")
    prize.open_tasting()
    wait(2s)

    codes = prize.codes()
    expect tab.texts(css(".tray text")) == codes.map(code => Text("{code}"))
    for i, score in [14, 0, 20] {
      expect tab.is_visible("Glass {codes[i]}")
      tab.click("Score {score}")
      tab.click("Next glass")
    }

    expect tray(tab) == ["14", "0", "20", "–"] and tab.is_visible("3 of 4 glasses scored")
    expect tab.is_disabled("Hand in my card") and not tab.is_visible("Next glass")
    tab.reload()
    expect tab.is_visible("Glass {codes[3]}")
    tab.click("Score 9")
    tab.click("Finish")
    expect tab.is_focused("Hand in my card")
    tab.click("Hand in my card")
    expect tab.is_disabled("Score 10") and tab.is_visible("9 / 20")

    wait(1s)
    tab.click("Take it back")
    tab.click("Glass {codes[0]}, scored 14")
    tab.click("Score 15")
    expect scores_of(prize, ali) == [15, 0, 20, 9]
  })
}

test "finishing with a glass skipped goes back to that glass" with test_tabs {
  play(() => {
    (prize, ali, _) = open_prize()
    codes = prize.codes()
    for i in [0, 2, 3] {
      ali.client.send(Server.scoring.score(prize.id, codes[i], 11))
    }

    tab = prize.open(ali.client, "/card")
    tab.click("Glass {codes[3]}, scored 11")
    tab.click("Finish")
    expect tab.is_visible("Glass {codes[1]}")
  })
}

test "on a bad connection, the last score that was tapped is the one that's saved" with test_tabs {
  play(() => {
    (prize, ali, _) = open_prize()
    tab = prize.open(ali.client, "/card")
    tab.set_network(each(:lost_request(1), :lost_reply(1), :repeat(5s), :late_request(3s)))
    tab.click("Score 8")
    tab.click("Score 17")
    expect tray(tab) == ["17", "–", "–", "–"]
    wait(45s)
    expect scores_of(prize, ali) == [some(17), none, none, none]
  })
}

test "a score that can't be saved goes back, and the judge is told" with test_tabs {
  play(() => {
    (prize, ali, _) = open_prize()
    tab = prize.open(ali.client, "/card")
    tab.set_network(:offline)
    tab.click("Score 8")
    wait(1m)
    expect tray(tab)[0] == "–" and tab.has_text(css("body"), "The server can't be reached")
  })
}

test "a card isn't handed in without a correction that was on the screen" with test_tabs {
  play(() => {
    (prize, ali, _) = open_prize()
    for code in prize.codes() { ali.client.send(Server.scoring.score(prize.id, code, 5)) }
    tab = prize.open(ali.client, "/card")

    // The page gives up on the correction after 30 seconds, and the signal is back for the rest.
    tab.set_network(:offline)
    tab.click(each("Score 17", "Rancid"))
    wait(20s)
    tab.click("Hand in my card")
    wait(15s)
    tab.set_network(:ok)
    wait(1m)
    expect not prize.card(ali.client).has_handed_in_flight
    expect tab.has_text(css("body"), "Glass {prize.codes()[0]} isn't saved as you saw it.")

    tab.click("Hand in my card")
    expect prize.card(ali.client).has_handed_in_flight
  })
}

test "a card is handed in with corrections that are only late" with test_tabs {
  play(() => {
    (prize, ali, _) = open_prize()
    for code in prize.codes() { ali.client.send(Server.scoring.score(prize.id, code, 5)) }
    ali.client.send(Server.scoring.note(prize.id, prize.codes()[0], :bitter, true))
    tab = prize.open(ali.client, "/card")
    tab.set_network(each(:lost_request(1), :lost_reply(1), :repeat(5s), :late_request(3s)))
    for button in ["Rancid", "Bitter", "Score 17", "Cut grass", "Bitter", "Hand in my card"] {
      tab.click(button)
    }

    wait(45s)
    card = prize.card(ali.client)
    expect card.has_handed_in_flight and card.marks[0].score == 17
    expect card.marks[0].flavors == [:rancid, :grass, :bitter]
  })
}

test "a judge hands in a flight, rests, and finds the next one there when it's served"
    with test_tabs {
  play(() => {
    (prize, judges) = four_oils(["Ali", "Bechir"], limit: 3)
    (tab, flights) = (prize.open(judges[0].client, "/card"), prize.flights())
    expect tab.is_visible("Flight 1 of 2") and tab.is_disabled("Hand in this flight")
    for button in ["Score 14", "Next glass", "Score 0", "Next glass", "Score 20"] {
      tab.click(button)
    }

    for button in ["Hand in this flight", "Take it back", "Hand in this flight"] {
      tab.click(button)
      wait(1s)
    }

    expect tab.has_text(css(".hand-in"), "Rest your palate.") and tab.is_disabled("Score 10")
    prize.hand_in(judges[1], bechir_card)
    prize.serve(2)
    wait(2s)
    expect tab.is_visible("Flight 2 of 2") and tab.is_visible("Glass {flights[1][0]}")
    expect tab.texts(css(".tray text")) == flights[1].map(code => Text("{code}"))
    expect tray(tab) == ["–", "–"] and not tab.is_visible("Take it back")

    for button in ["Score 7", "Next glass", "Score 8", "Hand in this flight"] { tab.click(button) }
    expect tab.has_text(css(".hand-in"), "The results come at closing.")
    prize.hand_in(judges[1], bechir_card)
    prize.close()
    wait(2s)
    given = Map.of([0, 1, 2, 3, 4], i => ((flights[0] + flights[1])[i], [14, 0, 20, 7, 8][i]))
    expect tray(tab) == prize.codes().map(code => Text("{given[code]}"))
    expect tab.count(css(".flight-name")) == 0
  })
}

test "a late judge is asked before passing a flight for good" with test_tabs {
  play(() => {
    (prize, _, emna) = with_a_late_judge()
    prize.score(emna, [9; 7])
    tab = prize.open(emna.client, "/card")
    tab.click("Hand in this flight")
    expect tab.is_visible("Hand in flight 1 for good?")
    tab.click("Cancel")
    expect tab.is_visible("Flight 1 of 3")
    tab.click("Hand in this flight")
    tab.click("Hand it in")
    expect tab.is_visible("Flight 2 of 3") and not tab.is_visible("Take it back")

    prize.score(emna, [9; 7])
    wait(2s)
    tab.click("Hand in this flight")
    expect tab.is_visible("Take it back")
  })
}
