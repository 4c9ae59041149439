import tasks
import test_tabs { css, role }
import server/scenarios
import ./account { signed_in }
import ./main { play }
import ./oils
import ./people { invite_only, invited }
import ./village {
  ali_card, bechir_card, dorra_card, empty_prize, entry, four_oils, open_prize, Prize, prize_with,
  Taster,
}
import ./contests
import ./scoring
import ./tasting

with scenarios

test "the steward seats two judges and excuses one" with test_tabs {
  play(() => {
    (prize, (ali, _), _) = (empty_prize(), invited("Ali"), invited("Bechir"))
    tab = prize.open(prize.steward, "/panel")
    expect tab.is_visible("Nobody has been seated yet.")
    for (name, address) in [("Bechir", "bechir"), ("Ali", "ali")] {
      tab.type("Judge", name)
      tab.click(role(:option, "{address}@example.com ({name})"))
      tab.click("Seat this judge")
    }

    expect tab.texts(css(".judges .account > span")) == ["Ali", "Bechir"]
      and tab.is_visible("2 judges")
    expect ali.send(Server.contests.get(prize.id)).part is :judge
    tab.click("Excuse ali@example.com")
    expect tab.texts(css(".judges .account > span")) == ["Bechir"]
    expect ali.send(Server.contests.get(prize.id)).part is :onlooker
  })
}

test "the steward is asked before excusing a judge who has begun" with test_tabs {
  play(() => {
    (prize, ali, _) = open_prize()
    ali.client.send(Server.scoring.score(prize.id, prize.codes()[0], 12))
    tab = prize.open(prize.steward, "/panel")
    tab.click("Excuse ali@example.com")
    expect prize.steward.send(Server.panel.list(prize.id)).size == 2
    tab.click("Excuse them")
    expect tab.texts(css(".judges .account > span")) == ["Bechir"]
  })
}

test "the steward can't judge" {
  play(() => {
    prize = empty_prize()
    expect prize.steward.send(Server.panel.seat(prize.id, prize.salma_id())) fails e
      and e.message == "You know what's in the glasses, so you can't judge."
  })
}

test "a grower can't be seated, and a judge can't be named as a grower" {
  play(() => {
    (prize, (habib, habib_id)) = (empty_prize(), invited("Habib"))
    _ = prize.register("Amber", grower_id: habib_id)
    expect habib.send(Server.contests.get(prize.id)).part is :grower
    expect prize.steward.send(Server.panel.seat(prize.id, habib_id)) fails e
      and e.message == "They have an oil in this contest, so they can't judge it."

    ali = prize.seat("Ali")
    refusal = "They're on the panel, so they can't have an oil in this contest."
    expect prize.register("Gold", grower_id: ali.id) fails e and e.message == refusal
    expect prize.correct(0, entry("Amber", ali.id)) fails e and e.message == refusal
  })
}

test "if someone is seated and named as a grower at once, only one of those works" {
  play(() => {
    simulate(only: [], () => {
      (prize, (_, id)) = (empty_prize(), invited("Habib"))
      replies = tasks.map_index(2, i => if i == 0 {
        prize.steward.post_call(Server.panel.seat(prize.id, id))
      } else {
        prize.steward.post_call(Server.oils.register(prize.id, entry("Amber", id)))
      })

      expect replies.map(reply => reply.status()).sorted() == [200, 400]
    })
  })
}

test "only the contest's steward can see or change its panel" {
  play(() => {
    prize = empty_prize()
    ali = prize.seat("Ali")
    for other in [copy ali.client, signed_in("admin")] {
      expect other.send(Server.panel.list(prize.id)) fails e and e.kind is :forbidden
      expect other.send(Server.panel.seat(prize.id, ali.id)) fails e and e.kind is :forbidden
      expect other.send(Server.panel.excuse(prize.id, ali.id)) fails e and e.kind is :forbidden
    }
  })
}

test "a contest doesn't lose a judge or a grower because their invitation is withdrawn" {
  play(() => {
    prize = empty_prize()
    id = invite_only(prize.steward, "Habib")
    if each(true, false) {
      prize.steward.send(Server.panel.seat(prize.id, id))
    } else {
      _ = prize.register("Amber", grower_id: id)
    }

    for staff in [copy prize.steward, signed_in("admin")] {
      expect staff.send(Server.people.withdraw(id)) fails e
        and e.message
          == "They're on a panel or named on an oil. Its steward has to take them off first."
    }

    expect prize.steward.send(Server.people.list()).any(person => person.id == id)
    prize.steward.send(Server.panel.excuse(prize.id, id))
    for i in 0..prize.listed_oils().size { prize.correct(i, entry("Amber")) }
    prize.steward.send(Server.people.withdraw(id))
  })
}

// ## In flights

const cards = [ali_card, bechir_card, dorra_card]

// Ali, Bechir and Dorra have each handed in flight 1 of 2.
fn after_flight_one() -> (Prize, List<Taster>) {
  (prize, judges) = four_oils(["Ali", "Bechir", "Dorra"], limit: 3)
  for i, judge in judges { prize.hand_in(judge, cards[i]) }
  (prize, judges)
}

fn standings(prize: Prize) -> List<(Text, Int?)> {
  prize.ranking().standings.map(it => (it.oil, it.score))
}

fn votes_of(prize: Prize, judges: [Taster]) -> List<Int> {
  judges.map(judge => Int(prize.report(judge.client).votes))
}

const panel_of_three: List<(Text, Int?)> = [
  ("Chams", some(14)), ("Baraka", some(14)), ("Amber", some(13)), ("Dalia", some(12)),
]

test "closing needs every flight, and gives the same ranking and votes as one sitting" {
  play(() => {
    has_flights = each(true, false)
    (prize, judges) = if has_flights {
      after_flight_one()
    } else {
      four_oils(["Ali", "Bechir", "Dorra"])
    }

    if has_flights {
      expect prize.close() fails e and e.message == "There are still flights to serve."
      prize.serve(2)
      expect prize.close() fails e and e.message.contains("hasn't handed in their card")
    }

    expect prize.serve(each(2, 3)) fails e and e.message == "Every glass has been served."
    for i, judge in judges { prize.hand_in(judge, cards[i]) }
    prize.close()
    expect standings(prize) == panel_of_three and votes_of(prize, judges) == [3, 1, 2]
  })
}

test "a judge who is excused after a flight counts for nothing" {
  play(() => {
    (prize, judges) = after_flight_one()
    prize.excuse(judges[2])
    prize.serve(2)
    for i in 0..2 { prize.hand_in(judges[i], cards[i]) }
    prize.close()
    expect standings(prize) == [("Baraka", none), ("Chams", none), ("Amber", none), ("Dalia", none)]
  })
}

test "a judge who is seated again goes on with the same flights handed in" {
  play(() => {
    (prize, judges) = after_flight_one()
    (dorra, first) = (copy judges[2], prize.card(judges[2].client))
    excusing = Server.panel.excuse(prize.id, dorra.id)
    seating = Server.panel.seat(prize.id, dorra.id)
    for call in [copy excusing, copy seating] { prize.steward.send(call) }
    expect prize.card(dorra.client) == first and first.has_handed_in

    prize.steward.send(excusing)
    prize.serve(2)
    scenarios.kill()
    scenarios.start([])
    prize.steward.send(seating)
    expect prize.card(dorra.client).marks.map(mark => mark.code) == prize.flights()[1]
    expect dorra.client.send(Server.scoring.take_back(prize.id, first.flight)) fails _
    expect dorra.client.send(Server.scoring.score(prize.id, first.marks[0].code, 0)) fails _

    for i, judge in judges { prize.hand_in(judge, cards[i]) }
    expect prize.steward.send(excusing) fails e
      and e.message == "They've handed in their card, so it has to count."
    prize.close()
    expect standings(prize) == panel_of_three and votes_of(prize, judges) == [3, 1, 2]
  })
}

// Ali and Bechir have handed in flight 2 of 3, and Emna has just been seated.
pub fn with_a_late_judge() -> (Prize, Taster, Taster) {
  prize = prize_with(6, repeats: 1)
  (ali, bechir) = (prize.seat("Ali"), prize.seat("Bechir"))
  prize.choose_flights(3)
  prize.open_tasting()
  for flight in 1..=2 {
    if flight > 1 { prize.serve(flight) }
    for judge in [copy ali, copy bechir] { prize.hand_in(judge, [12; 7]) }
  }

  emna = prize.seat("Emna")
  (prize, bechir, emna)
}

test "a late judge catches up in order, and the next flight waits for them" {
  play(() => {
    (prize, _, emna) = with_a_late_judge()
    (flights, first) = (prize.flights(), prize.card(emna.client))
    refusal = "Emna hasn't handed in flight 2. Wait for it, or excuse them."
    expect flights.map(flight => Int(flight.size)) == [3, 2, 2]
    expect first.marks.map(mark => mark.code) == flights[0]
    expect prize.serve(3) fails e and e.message == refusal

    prize.hand_in(emna, [9; 7])
    expect emna.client.send(Server.scoring.take_back(prize.id, first.flight)) fails _
    emna.client.send(Server.scoring.take_back(prize.id, prize.card(emna.client).flight))
    expect prize.card(emna.client).marks.map(mark => mark.code) == flights[1]
    expect prize.serve(3) fails e and e.message == refusal

    prize.hand_in(emna, [9; 7])
    expect prize.serve(2) fails e and e.message == "The next flight to serve is flight 3."
    for other in [copy emna.client, signed_in("admin")] {
      expect other.send(Server.tasting.serve(prize.id, 3)) fails e and e.kind is :forbidden
    }

    prize.serve(3)
    expect prize.card(emna.client).marks.map(mark => mark.code) == flights[2]
  })
}

test "a flight isn't served to a panel of one" {
  play(() => {
    (prize, bechir, emna) = with_a_late_judge()
    for judge in [bechir, emna] { prize.excuse(judge) }
    expect prize.serve(3) fails e and e.message == "A flight needs at least two judges."
  })
}

test "a judge doesn't pass a flight for good from a screen that says that they can take it back" {
  play(() => {
    (prize, judges) = four_oils(["Ali", "Bechir", "Dorra"], limit: 3)
    for i in 0..2 { prize.hand_in(judges[i], cards[i]) }
    prize.score(judges[2], dorra_card)
    stale = prize.handing_in(judges[2].client)
    prize.excuse(judges[2])
    prize.serve(2)
    prize.steward.send(Server.panel.seat(prize.id, judges[2].id))
    expect judges[2].client.send(stale) fails e
      and e.message == "The tasting has moved on since you saw this. Look at your card again."
  })
}
