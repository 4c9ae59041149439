import test_tabs { css, open_tab }
import server/scenarios { anonymous }
import ./account { join_by_form, joined, signed_in }
import ./main { play }

with scenarios

pub fn details(name: Str, day: Str = "2027-03-06") -> Details {
  Details { name, press: "Maasra Ben Salem", day: time.Date.parse(day) else panic("not a date") }
}

test "a steward starts a contest, and everyone sees it" with test_tabs {
  play(() => {
    tab = signed_in("admin").open_tab("/")
    tab.click("New contest")
    tab.type("Name", "Harvest Prize")
    tab.type("Press", "Maasra Ben Salem")
    tab.type("Day", "2027-03-06")
    tab.click("Start the contest")

    newcomer = open_tab("/", browser: "phone")
    join_by_form(newcomer, "ali")
    expect newcomer.texts(css(".contest-card h2")) == ["Harvest Prize"]
    expect newcomer.is_visible("Maasra Ben Salem · March 6, 2027 · Steward: Admin")
    expect not newcomer.is_visible("New contest")
  })
}

test "the latest contest is listed first, even if an earlier day was entered after it" {
  play(() => {
    admin = signed_in("admin")
    for day in ["2026-12-05", "2027-03-06", "2025-12-06"] {
      _ = admin.send(Server.contests.start(details(day, day)))
    }

    expect admin.send(Server.contests.list()).map(it => it.details.name)
      == ["2027-03-06", "2026-12-05", "2025-12-06"]
  })
}

test "a member can't start a contest, and a visitor can't list them" {
  play(() => {
    expect joined("ali").send(Server.contests.start(details("Mine"))) fails e
      and e.message == "Only a steward can start a contest."
    expect anonymous().send(Server.contests.list()) fails e and e.kind is :signed_out
  })
}
