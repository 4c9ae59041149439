import test_tabs { css, open_tab }
import server/scenarios { anonymous }
import ./account { join_by_form, joined, signed_in }
import ./main { play }
import ./people { invited }
import ./scoring
import ./village { ali_card, details, four_oils, new_prize, open_prize }

with scenarios

test "a steward starts a contest, and everyone sees it" with test_tabs {
  play(() => {
    tab = signed_in("admin").open_tab("/")
    tab.click("New contest")
    tab.type("Name", "Harvest Prize")
    tab.type("Press", "Maasra Ben Salem")
    tab.type("Day", "2027-03-06")
    tab.click("Start the contest")

    newcomer = open_tab("/", browser: "phone")
    join_by_form(newcomer, "ali")
    expect newcomer.texts(css(".contest-card h2")) == ["Harvest Prize"]
    expect newcomer.is_visible("Maasra Ben Salem · March 6, 2027 · Steward: Admin")
    expect not newcomer.is_visible("New contest")
  })
}

test "the latest contest is listed first, even if an earlier day was entered after it" {
  play(() => {
    admin = signed_in("admin")
    for day in ["2026-12-05", "2027-03-06", "2025-12-06"] {
      _ = admin.send(Server.contests.start(details(day, day)))
    }

    expect admin.send(Server.contests.list()).map(it => it.details.name)
      == ["2027-03-06", "2026-12-05", "2025-12-06"]
  })
}

test "a member can't start a contest, and a visitor can't list them" {
  play(() => {
    expect joined("ali").send(Server.contests.start(details("Mine"))) fails e
      and e.message == "Only a steward can start a contest."
    expect anonymous().send(Server.contests.list()) fails e and e.kind is :signed_out
  })
}

test "the steward corrects a contest, and then calls it off" with test_tabs {
  play(() => {
    admin = signed_in("admin")
    id = admin.send(Server.contests.start(details("Harvest Prise")))
    tab = admin.open_tab("/contests/{id}")
    tab.click("Settings")
    tab.type("Name", "Harvest Prize")
    tab.click("Save")
    expect tab.texts(css("h1")) == ["Harvest Prize"]

    tab.click("Settings")
    tab.click("Delete this contest")
    tab.click("Delete it")
    expect tab.address() == "/" and tab.count(css(".contest-card")) == 0
    tab.visit("/contests/{id}")
    expect tab.is_visible("There's no such contest. It may have been canceled.")
  })
}

test "not even an admin can change another steward's contest" with test_tabs {
  play(() => {
    ((salma, _), admin) = (invited("salma", :steward), signed_in("admin"))
    id = salma.send(Server.contests.start(details("Prize")))
    expect not admin.open_tab("/contests/{id}").is_visible("Settings")

    seen = admin.send(Server.contests.get(id))
    expect admin.send(Server.contests.cancel(Seen.of(seen))) fails e and e.kind is :forbidden
    expect admin.send(Server.contests.correct(id, Edit.of(seen.details, details("Mine")))) fails e
      and e.message == "That's only for this contest's steward."
  })
}

test "a steward who is demoted can't run their contest until they're restored" {
  play(() => {
    ((salma, salma_id), admin) = (invited("salma", :steward), signed_in("admin"))
    id = salma.send(Server.contests.start(details("Prize")))
    renaming = Server.contests.correct(id, Edit.of(details("Prize"), details("Cup")))
    admin.send(Server.people.set_role(salma_id, :member))
    expect salma.send(renaming) fails e and e.kind is :forbidden
    admin.send(Server.people.set_role(salma_id, :steward))
    expect salma.send(renaming).name == "Cup"
  })
}

test "a contest can be called off during its tasting, which leaves another as it was" {
  play(() => {
    (prize, ali, _) = open_prize()
    other = new_prize(prize.steward, "Cup")
    _ = other.register("Dhahab")
    ali.client.send(Server.scoring.note(prize.id, prize.codes()[0], :bitter, true))
    prize.hand_in(ali, [10, 10, 12, 14])

    prize.cancel()
    expect prize.card(ali.client) fails e and e.kind is :not_found
    expect other.listed_oils().map(oil => oil.entry.name) == ["Dhahab"]
  })
}

test "a contest can be called off between its flights" {
  play(() => {
    (prize, judges) = four_oils(["Ali", "Bechir"], limit: 3)
    prize.hand_in(judges[0], ali_card)
    prize.cancel()
    expect scenarios.stored_rows("flights") + scenarios.stored_rows("flights_in") == []
  })
}
