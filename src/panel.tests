import tasks
import test_tabs { css, role }
import server/scenarios
import ./account { signed_in }
import ./main { play }
import ./oils
import ./people { invited }
import ./village { empty_prize, entry, open_prize }
import ./contests
import ./scoring

with scenarios

test "the steward seats two judges and excuses one" with test_tabs {
  play(() => {
    (prize, (ali, _), _) = (empty_prize(), invited("Ali"), invited("Bechir"))
    tab = prize.open(prize.steward, "/panel")
    expect tab.is_visible("Nobody has been seated yet.")
    for (name, address) in [("Bechir", "bechir"), ("Ali", "ali")] {
      tab.type("Judge", name)
      tab.click(role(:option, "{name} ({address}@example.com)"))
      tab.click("Seat this judge")
    }

    expect tab.texts(css(".judges bdi")) == ["Ali", "Bechir"] and tab.is_visible("2 judges")
    expect ali.send(Server.contests.get(prize.id)).part is :judge
    tab.click("Excuse Ali")
    expect tab.texts(css(".judges bdi")) == ["Bechir"]
    expect ali.send(Server.contests.get(prize.id)).part is :onlooker
  })
}

test "the steward is asked before excusing a judge who has begun" with test_tabs {
  play(() => {
    (prize, ali, _) = open_prize()
    ali.client.send(Server.scoring.score(prize.id, prize.codes()[0], 12))
    tab = prize.open(prize.steward, "/panel")
    tab.click("Excuse Ali")
    expect prize.steward.send(Server.panel.list(prize.id)).size == 2
    tab.click("Excuse them")
    expect tab.texts(css(".judges bdi")) == ["Bechir"]
  })
}

test "the steward can't judge" {
  play(() => {
    prize = empty_prize()
    expect prize.steward.send(Server.panel.seat(prize.id, prize.steward_id)) fails e
      and e.message == "You know what's in the glasses, so you can't judge."
  })
}

test "a grower can't be seated, and a judge can't be named as a grower" {
  play(() => {
    (prize, (habib, habib_id)) = (empty_prize(), invited("Habib"))
    oil_id = prize.register("Amber", grower_id: habib_id)
    expect habib.send(Server.contests.get(prize.id)).part is :grower
    expect prize.steward.send(Server.panel.seat(prize.id, habib_id)) fails e
      and e.message == "They have an oil in this contest, so they can't judge it."

    ali = prize.seat("Ali")
    refusal = "They're on the panel, so they can't have an oil in this contest."
    expect prize.register("Gold", grower_id: ali.id) fails e and e.message == refusal
    change = calls.Edit.of(entry("Amber", habib_id), entry("Amber", ali.id))
    expect prize.steward.send(Server.oils.correct(prize.id, oil_id, change)) fails e
      and e.message == refusal
  })
}

test "if someone is seated and named as a grower at once, only one of those works" {
  play(() => {
    simulate(only: [], () => {
      (prize, (_, id)) = (empty_prize(), invited("Habib"))
      replies = tasks.map_index(2, i => if i == 0 {
        prize.steward.post_call(Server.panel.seat(prize.id, id))
      } else {
        prize.steward.post_call(Server.oils.register(prize.id, entry("Amber", id)))
      })

      expect replies.map(reply => reply.status()).sorted() == [200, 400]
    })
  })
}

test "only the contest's steward can see or change its panel" {
  play(() => {
    prize = empty_prize()
    ali = prize.seat("Ali")
    for other in [copy ali.client, signed_in("admin")] {
      expect other.send(Server.panel.list(prize.id)) fails e and e.kind is :forbidden
      expect other.send(Server.panel.seat(prize.id, ali.id)) fails e and e.kind is :forbidden
      expect other.send(Server.panel.excuse(prize.id, ali.id)) fails e and e.kind is :forbidden
    }
  })
}

// Returns the account of someone who has been invited, and hasn't accepted.
fn invite_only(prize: village.Prize, name: Str) -> Text {
  prize.steward.send(Server.people.invite(name, account.address_of(name), :member))
  prize.steward.send(Server.people.list()).first_where(it => it.name == name)?.id else never
}

test "a contest doesn't lose a judge or a grower because their invitation is withdrawn" {
  play(() => {
    prize = empty_prize()
    id = invite_only(prize, "Habib")
    if each(true, false) {
      prize.steward.send(Server.panel.seat(prize.id, id))
    } else {
      _ = prize.register("Amber", grower_id: id)
    }

    for staff in [copy prize.steward, signed_in("admin")] {
      expect staff.send(Server.people.withdraw(id)) fails e
        and e.message
          == "They're on a panel or named on an oil. Its steward has to take them off first."
    }

    expect prize.steward.send(Server.people.list()).any(person => person.id == id)
    prize.steward.send(Server.panel.excuse(prize.id, id))
    for oil in prize.listed_oils() {
      change = calls.Edit.of(oil.entry, entry("Amber"))
      _ = prize.steward.send(Server.oils.correct(prize.id, oil.id, change))
    }

    prize.steward.send(Server.people.withdraw(id))
  })
}
