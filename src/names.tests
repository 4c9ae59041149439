// What a new name has to be. test/invisible_names.py tries those that are already saved.
import calls { Edit }
import test_tabs
import server/scenarios { anonymous }
import ./account
import ./contests { Details }
import ./main { play }
import ./oils { Entry }
import ./rerun
import ./village { closed_prize, details, empty_prize, entry, new_prize }

with scenarios

const refusal = "Enter a name of up to 100 characters."

test "a name that shows nothing is refused for an oil, a grower, a contest, a press and a person" {
  blank = each("\u{200f}", "\u{61c} ")
  play(() => {
    (last, _, _) = closed_prize()
    (salma, good, amber) = (copy last.steward, details("Cup"), entry("Amber"))
    prize = new_prize(salma, "Cup")
    _ = prize.register("Amber")
    for bad in [Entry { ..amber, name: blank }, Entry { ..amber, grower: blank }] {
      expect prize.enter(bad) fails e and e.message == refusal
      expect prize.correct(0, bad) fails e and e.message == refusal
    }

    for bad in [Details { ..good, name: blank }, Details { ..good, press: blank }] {
      expect salma.send(Server.contests.start(bad)) fails e and e.message == refusal
      expect salma.send(Server.rerun.start(last.id, bad)) fails e and e.message == refusal
      expect salma.send(Server.contests.correct(prize.id, Edit.of(good, bad))) fails e
        and e.message == refusal
    }

    // These two take a NewName, so the test can't make their calls as the page would.
    ann = "\"name\":\"{blank}\",\"email\":\"ann@example.com\""
    for reply in [
      anonymous().post("/_calls/account/join", "\{{ann},\"password\":\"a-password\"}"),
      salma.post("/_calls/people/invite", "\{{ann},\"role\":\"member\"}"),
    ] {
      expect reply.status() == 400 and reply.contains(refusal)
    }

    expect salma.send(Server.account.rename(Edit.of("Salma", blank))) fails e
      and e.message == refusal
  })
}

test "a name has up to 100 characters, however many bytes, and is saved as it was typed" {
  play(() => {
    prize = empty_prize()
    longest = Entry { name: "ز".repeat(100), grower: "\u{e9}".repeat(100), grower_id: none }
    _ = prize.enter(longest)

    // A Name can't be this long, so the test can't make these calls as the page would.
    for (name, grower) in [
      (longest.name + "ز", copy longest.grower),
      (copy longest.name, longest.grower + "\u{e9}"),
    ] {
      sent = "\{\"name\":\"{name}\",\"grower\":\"{grower}\"}"
      body = "\{\"contest_id\":\"{prize.id}\",\"entry\":{sent}}"
      reply = prize.steward.post("/_calls/oils/register", body)
      expect reply.status() == 400 and reply.contains(refusal)
    }

    _ = prize.register("\u{200f}Chams")
    expect prize.listed_oils().map(oil => oil.entry) == [longest, entry("\u{200f}Chams")]
  })
}

test "the forms say which name is blank" with test_tabs {
  play(() => {
    prize = empty_prize()
    tab = prize.open(prize.steward, "/oils")
    tab.click("Register an oil")
    tab.type("Oil", "Amber")
    tab.type("Grower", "\u{200f}")
    tab.click("Register")
    expect tab.is_visible(refusal) and tab.attribute("Grower", "aria-invalid") == "true"

    for (path, field, button) in [
      ("/contests/{prize.id}/settings", "Press", "Save"),
      ("/people", "Their name", "Invite"),
      ("/account", "Your name", "Save name"),
    ] {
      other = prize.steward.open_tab(path)
      if path == "/people" { other.type("Their email", "ann@example.com") }
      other.type(field, "\u{200f}")
      other.click(button)
      expect other.is_visible(refusal)
    }
  })
}
