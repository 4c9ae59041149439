import tasks
import test_tabs { css, role }
import server/scenarios
import ./account { signed_in }
import ./main { play }
import ./oils
import ./people { invite_only, invited }
import ./village { after_flight_one, cards, empty_prize, entry, open_prize, panel_of_three }
import ./contests
import ./scoring

with scenarios

test "the steward seats two judges and excuses one" with test_tabs {
  play(() => {
    (prize, (ali, _), _) = (empty_prize(), invited("Ali"), invited("Bechir"))
    tab = prize.open(prize.steward, "/panel")
    expect tab.is_visible("Nobody has been seated yet.")
    for (name, address) in [("Bechir", "bechir"), ("Ali", "ali")] {
      tab.type("Judge", name)
      tab.click(role(:option, "{address}@example.com ({name})"))
      tab.click("Seat this judge")
    }

    expect tab.texts(css(".judges .account > span")) == ["Ali", "Bechir"]
      and tab.is_visible("2 judges")
    expect ali.send(Server.contests.get(prize.id)).part is :judge
    tab.click("Excuse ali@example.com")
    expect tab.texts(css(".judges .account > span")) == ["Bechir"]
    expect ali.send(Server.contests.get(prize.id)).part is :onlooker
  })
}

test "the steward is asked before excusing a judge who has begun" with test_tabs {
  play(() => {
    (prize, ali, _) = open_prize()
    ali.client.send(Server.scoring.score(prize.id, prize.codes()[0], 12))
    tab = prize.open(prize.steward, "/panel")
    tab.click("Excuse ali@example.com")
    expect prize.steward.send(Server.panel.list(prize.id)).size == 2
    tab.click("Excuse them")
    expect tab.texts(css(".judges .account > span")) == ["Bechir"]
  })
}

test "the steward can't judge" {
  play(() => {
    prize = empty_prize()
    expect prize.steward.send(Server.panel.seat(prize.id, prize.salma_id())) fails e
      and e.message == "You know what's in the glasses, so you can't judge."
  })
}

test "a grower can't be seated, and a judge can't be named as a grower" {
  play(() => {
    (prize, (habib, habib_id)) = (empty_prize(), invited("Habib"))
    _ = prize.register("Amber", grower_id: habib_id)
    expect habib.send(Server.contests.get(prize.id)).part is :grower
    expect prize.steward.send(Server.panel.seat(prize.id, habib_id)) fails e
      and e.message == "They have an oil in this contest, so they can't judge it."

    ali = prize.seat("Ali")
    refusal = "They're on the panel, so they can't have an oil in this contest."
    expect prize.register("Gold", grower_id: ali.id) fails e and e.message == refusal
    expect prize.correct(0, entry("Amber", ali.id)) fails e and e.message == refusal
  })
}

test "if someone is seated and named as a grower at once, only one of those works" {
  play(() => {
    simulate(only: [], () => {
      (prize, (_, id)) = (empty_prize(), invited("Habib"))
      replies = tasks.map_index(2, i => if i == 0 {
        prize.steward.post_call(Server.panel.seat(prize.id, id))
      } else {
        prize.steward.post_call(Server.oils.register(prize.id, entry("Amber", id)))
      })

      expect replies.map(reply => reply.status()).sorted() == [200, 400]
    })
  })
}

test "only the contest's steward can see or change its panel" {
  play(() => {
    prize = empty_prize()
    ali = prize.seat("Ali")
    for other in [copy ali.client, signed_in("admin")] {
      expect other.send(Server.panel.list(prize.id)) fails e and e.kind is :forbidden
      expect other.send(Server.panel.seat(prize.id, ali.id)) fails e and e.kind is :forbidden
      expect other.send(Server.panel.excuse(prize.id, ali.id)) fails e and e.kind is :forbidden
    }
  })
}

test "a contest doesn't lose a judge or a grower because their invitation is withdrawn" {
  play(() => {
    prize = empty_prize()
    id = invite_only(prize.steward, "Habib")
    if each(true, false) {
      prize.steward.send(Server.panel.seat(prize.id, id))
    } else {
      _ = prize.register("Amber", grower_id: id)
    }

    for staff in [copy prize.steward, signed_in("admin")] {
      expect staff.send(Server.people.withdraw(id)) fails e
        and e.message
          == "They're on a panel or named on an oil. Its steward has to take them off first."
    }

    expect prize.steward.send(Server.people.list()).any(person => person.id == id)
    prize.steward.send(Server.panel.excuse(prize.id, id))
    for i in 0..prize.listed_oils().size { prize.correct(i, entry("Amber")) }
    prize.steward.send(Server.people.withdraw(id))
  })
}

// ## In flights

test "a judge who is excused after a flight counts for nothing" {
  play(() => {
    (prize, judges) = after_flight_one()
    prize.excuse(judges[2])
    prize.serve(2)
    for i in 0..2 { prize.hand_in(judges[i], cards[i]) }
    prize.close()
    expect prize.scores() == [("Baraka", none), ("Chams", none), ("Amber", none), ("Dalia", none)]
  })
}

test "a judge who is seated again goes on with the same flights handed in" {
  play(() => {
    (prize, judges) = after_flight_one()
    (dorra, first) = (copy judges[2], prize.card(judges[2].client))
    excusing = Server.panel.excuse(prize.id, dorra.id)
    seating = Server.panel.seat(prize.id, dorra.id)
    for call in [copy excusing, copy seating] { prize.steward.send(call) }
    expect prize.card(dorra.client) == first and first.has_handed_in_flight

    prize.steward.send(excusing)
    prize.serve(2)
    scenarios.kill()
    scenarios.start([])
    prize.steward.send(seating)
    expect prize.card(dorra.client).marks.map(mark => mark.code) == prize.flights()[1]
    expect dorra.client.send(Server.scoring.take_back(prize.id, first.flight)) fails _
    expect dorra.client.send(Server.scoring.score(prize.id, first.marks[0].code, 0)) fails _

    for i, judge in judges { prize.hand_in(judge, cards[i]) }
    expect prize.steward.send(excusing) fails e
      and e.message == "They've handed in their card, so it has to count."
    prize.close()
    expect prize.scores() == panel_of_three and prize.votes_of(judges) == [3, 1, 2]
  })
}

test "a reply's `has_handed_in` is the card for the steward, and the flight for a judge" {
  play(() => {
    (prize, judges) = after_flight_one()
    listed = prize.steward.post_call(Server.panel.list(prize.id))
    expect listed.contains(`"has_handed_in_flight":true,"has_handed_in":false`)
    expect judges[0].client.post_call(Server.scoring.card(prize.id))
      .contains(`"has_handed_in":true`)
  })
}
