import tasks
import test_tabs { css, role }
import server/scenarios
import ./account { joined, signed_in }
import ./main { play }
import ./people { invited }
import ./village { column, empty_prize, entry, new_prize }

with scenarios

test "an oil has one glass, and a repeat has a second that stays the same" {
  play(() => {
    prize = empty_prize()
    (_, id) = (prize.register("Amber"), prize.register("Zitouna", is_repeat: true))
    before = prize.listed_oils()
    expect before.map(oil => oil.codes.size) == [1, 2]

    prize.set_repeat(id, true)
    expect prize.listed_oils() == before
    prize.set_repeat(id, false)
    expect prize.listed_oils()[1].codes == [before[1].codes[0]]
  })
}

test "oils that are registered at once get different codes, in no particular order" {
  play(() => {
    prize = empty_prize()
    _ = tasks.map_index(20, i => prize.register("Oil {i}", is_repeat: true))
    codes = prize.listed_oils().flat_map(oil => oil.codes)
    expect Set.of(codes).size == 40 and codes != codes.sorted()
  })
}

// Judges see the codes, and no proof says how those are drawn. Fair draws fail this less than once
// in a million runs.
test "a glass's code gives no hint that it's a repeat, or of which glass is its twin" {
  play(() => {
    prize = empty_prize()
    for i in 0..40 { _ = prize.register("Oil {i}", is_repeat: true) }
    pairs = prize.listed_oils().map(oil => oil.codes)
    for glass in 0..2 {
      codes = pairs.map(pair => pair[glass])
      expect Set.of(codes.map(code => (code - 100) / 300)).size == 3
      expect codes != codes.sorted() and codes != codes.sorted().reversed()
    }

    distances = pairs.map(pair => pair[1] - pair[0])
    expect distances.any(it => it < 0) and distances.any(it => it > 0)
    expect Set.of(distances.map(it => it.abs())).size >= 25
  })
}

test "only the contest's steward can see or change its oils" {
  play(() => {
    prize = empty_prize()
    id = prize.register("Amber")
    seen = copy prize.listed_oils()[0]
    for other in [joined("ali"), signed_in("admin")] {
      expect other.send(Server.oils.list(prize.id)) fails e and e.kind is :forbidden
      expect other.send(Server.oils.register(prize.id, entry("Mine"))) fails e
        and e.kind is :forbidden
      expect other.send(Server.oils.set_repeat(prize.id, id, true)) fails e and e.kind is :forbidden
      expect other.send(
        Server.oils.correct(prize.id, id, Edit.of(seen.entry, entry("Mine")))
      ) fails e and e.kind is :forbidden
      expect other.send(Server.oils.withdraw(prize.id, Seen.of(seen))) fails e
        and e.kind is :forbidden
    }
  })
}

test "a screen that's behind can't withdraw an oil that has changed, or repeat one that's gone" {
  play(() => {
    prize = empty_prize()
    (salma, id) = (copy prize.steward, prize.register("Amber"))
    seen = copy prize.listed_oils()[0]
    prize.correct(0, entry("Gold"))
    expect salma.send(Server.oils.withdraw(prize.id, Seen.of(seen))) fails e
      and e.code == "changed_elsewhere"

    prize.withdraw(0)
    expect prize.set_repeat(id, true) fails e and e.message == "That oil has been withdrawn."
  })
}

test "an oil can't name an account that doesn't exist" {
  play(() => {
    expect empty_prize().register("Amber", grower_id: "nobody") fails e
      and e.message == "That account no longer exists."
  })
}

// ## An oil that's entered twice

const already_entered = "This oil is already entered. A different oil needs a different name."

fn by_habib(name: Str) -> Entry { Entry { name, grower: "Habib", grower_id: none } }

test "an oil is entered only once in a contest, until it's withdrawn" {
  play(() => {
    (prize, (_, habib_id), amber) = (empty_prize(), invited("Habib"), by_habib("Amber"))
    _ = prize.enter(amber)
    for again in [
      Entry { ..amber, name: " amber ", grower: "HABIB" },
      Entry { ..amber, grower_id: habib_id },
    ] {
      expect prize.enter(again) fails e and e.message == already_entered
    }

    expect prize.listed_oils().size == 1

    _ = prize.enter(Entry { ..amber, variety: :chetoui })
    _ = new_prize(prize.steward, "Other").enter(amber)
    prize.withdraw(0)
    _ = prize.enter(amber)
    expect prize.listed_oils().map(oil => oil.entry.variety.label) == ["Chetoui", "Chemlali"]
  })
}

test "a correction can't make an oil match another, but may respell its own name" {
  is_tasting = each(false, true)
  play(() => {
    prize = empty_prize()
    (amber_id, _) = (prize.enter(by_habib("Amber")), prize.enter(by_habib("Baraka")))
    if is_tasting {
      prize.set_repeat(amber_id, true)
      for name in ["Ali", "Bechir"] { _ = prize.seat(name) }
      prize.open_tasting()
    }

    expect prize.correct(1, by_habib("Amber")) fails e and e.message == already_entered
    prize.correct(0, by_habib("AMBER"))
    expect prize.listed_oils().map(oil => oil.entry) == [by_habib("AMBER"), by_habib("Baraka")]
  })
}

test "a character that shows nothing doesn't make a different oil, but a grower or an accent does" {
  play(() => {
    prize = empty_prize()
    for name in ["زيتونة", "Sidi Amor", "Baraka"] { _ = prize.enter(by_habib(name)) }
    for again in [
      by_habib("\u{200f}زيتونة"),
      Entry { ..by_habib("زيتونة"), grower: "Habib\u{200e}" },
      by_habib("Si\u{200b}di Amor"),
      by_habib("Si\u{ad}di Amor"),
      by_habib("Si\u{feff}di Amor"),
    ] {
      expect prize.enter(again) fails e and e.message == already_entered
      expect prize.correct(2, again) fails e and e.message == already_entered
    }

    _ = prize.enter(Entry { ..by_habib("زيتونة"), grower: "Mounir" })
    _ = prize.enter(by_habib("Sidi Amôr"))
    expect prize.listed_oils().size == 5
  })
}

test "if two screens save the same oil at once, only one of them does" {
  play(() => {
    prize = empty_prize()
    id = prize.enter(by_habib("Baraka"))
    simulate(only: [], () => {
      replies = tasks.map_index(3, i => if i == 0 {
        prize.steward.post_call(
          Server.oils.correct(prize.id, id, Edit.of(by_habib("Baraka"), by_habib("Amber")))
        )
      } else {
        prize.steward.post_call(Server.oils.register(prize.id, by_habib("Amber")))
      })

      expect replies.map(reply => reply.status()).sorted() == [200, 400, 400]
      expect prize.listed_oils().count(oil => oil.entry.name == "Amber") == 1
    })
  })
}

test "oils that an earlier release let match can be corrected, but not into a new match" {
  (amber, baraka) = (by_habib("Amber").to_oil(), by_habib("Baraka").to_oil())
  var db = State {}
  for (id, oil) in [("a", copy amber), ("twin", copy amber), ("b", copy baraka)] {
    db.oils.put(("c", id), oil)
  }

  check_no_new_match(db, ("c", "twin"), Oil { ..amber, name: "AMBER" })
  check_no_new_match(db, ("c", "twin"), Oil { ..amber, grower_id: "habib" })
  check_no_new_match(db, ("c", "twin"), Oil { ..amber, name: "Chams" })
  expect check_no_new_match(db, ("c", "twin"), baraka) fails _
  expect check_no_new_match(db, ("c", each("b", "new")), amber) fails _
}

// ## Through the page

test "the steward registers oils, picks a repeat, corrects one and withdraws another"
    with test_tabs {
  play(() => {
    (prize, (_, habib_id)) = (empty_prize(), invited("Habib"))
    _ = prize.register("Amber")
    tab = prize.open(prize.steward, "/oils")
    tab.click("Register an oil")
    tab.type("Oil", "Zituna")
    tab.type("Variety", "chetoui")
    tab.type("Grower", "Habib")
    tab.type("Grower's account", "hab")
    tab.click(role(:option, "habib@example.com (Habib)"))
    tab.click("Register")
    tab.click("Pour Zituna twice")
    expect tab.is_visible("2 oils in 3 glasses, with 1 repeat")
    expect tab.is_checked("Pour Zituna twice") and not tab.is_checked("Pour Amber twice")

    tab.click("Correct Zituna")
    tab.type("Oil", "Zitouna")
    tab.click("Save")
    expect column(tab, 1) == ["Amber", "Zitouna"] and column(tab, 2) == ["Amber's grower", "Habib"]
    expect column(tab, 3) == ["Chemlali", "Chetoui"]
    expect prize.listed_oils().map(oil => oil.entry.grower_id) == [none, some(habib_id)]

    tab.click("Withdraw Amber")
    tab.click("Withdraw")
    expect column(tab, 1) == ["Zitouna"] and tab.is_visible("1 oil in 2 glasses, with 1 repeat")
  })
}

test "the forms keep what was typed for an oil that's already entered, and say why" with test_tabs {
  (opener, button) = each(("Register an oil", "Register"), ("Correct Baraka", "Save"))
  play(() => {
    prize = empty_prize()
    for name in ["Amber", "Baraka"] { _ = prize.enter(by_habib(name)) }
    tab = prize.open(prize.steward, "/oils")
    tab.click(opener)
    tab.type("Oil", " amber ")
    tab.type("Grower", "HABIB")
    tab.click(button)
    expect tab.is_visible(already_entered)
    expect tab.value("Oil") == " amber " and tab.value("Grower") == "HABIB"
    expect prize.listed_oils().map(oil => oil.entry) == [by_habib("Amber"), by_habib("Baraka")]

    tab.type("Variety", "chetoui")
    tab.click(button)
    expect column(tab, 3).last() == "Chetoui" and not tab.is_visible(already_entered)
  })
}

test "an oil is registered once, whatever the network does" with test_tabs {
  play(() => {
    prize = empty_prize()
    tab = prize.open(prize.steward, "/oils")
    tab.click("Register an oil")
    tab.type("Oil", "Amber")
    tab.type("Grower", "Habib")
    tab.set_network(each(:lost_request(1), :lost_reply(1), :repeat(5s)))
    tab.click("Register")
    scenarios.wait(45s)
    expect prize.listed_oils().size == 1 and column(tab, 1) == ["Amber"]
  })
}

test "someone else who opens the register is told that it isn't theirs" with test_tabs {
  play(() => {
    tab = empty_prize().open(signed_in("admin"), "/oils")
    expect tab.is_visible("That's only for this contest's steward.")
  })
}

test "the server's log doesn't say which oil is poured twice" {
  play(() => {
    (prize, since) = (empty_prize(), scenarios.checkpoint())
    oil_id = prize.register("Amber", is_repeat: true)
    scenarios.wait(2s)
    expect since.was_logged("oils/set_repeat") and not since.was_logged(oil_id)
  })
}
