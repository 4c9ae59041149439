// Anyone can join under any name, so a steward has only the address to go by.
import calls { Edit }
import test_tabs { BrowserTab, css }
import server/scenarios
import ./account
import ./main { play }
import ./oils
import ./panel
import ./people
import ./scoring
import ./village { empty_prize, Prize, prize_with, Taster, taster }

with scenarios, test_tabs

// Returns the account of someone who has been invited, and hasn't accepted.
fn invite_as(prize: Prize, name: Str, email: Str) -> Text {
  prize.steward.send(Server.people.invite(name, email, :member))
  prize.steward.send(Server.people.list()).first_where(it => it.email == email)?.id else never
}

// Seats someone whose address begins with `login`, and who then takes this name.
fn seat_as(prize: Prize, login: Str, name: Str) -> Taster {
  judge = prize.seat(login)
  _ = judge.client.send(Server.account.rename(Edit.of(login, name)))
  judge
}

// Each of the fields in which an account is chosen, after the screen that it's on.
const pickers = [("/oils", "Grower's account"), ("/panel", "Judge")]

fn go_to_picker(tab: BrowserTab, prize: Prize, screen: Str) {
  tab.visit("/contests/{prize.id}{screen}")
  if screen == "/oils" { tab.click("Register an oil") }
}

fn is_in_sight(tab: BrowserTab, target: Str, width: Int) -> Bool {
  tab.bounding_boxes(target).all(box => box.x >= 0.0 and box.x + box.width <= F64(width))
}

test "a stranger who is named after Habib's address is offered under their own, and after him" {
  set_time_limit(2m)
  pretense = "Habib (habib@example.com)"
  name = each(pretense + "\u{2003}".repeat(70), "\u{202e}" + pretense, ".".repeat(70) + pretense)

  play(() => {
    prize = empty_prize()
    _ = invite_as(prize, name, "stranger@example.org")
    _ = invite_as(prize, "Habib", "habib@example.com")
    tab = prize.open(prize.steward)
    for width in [390, 1100] {
      tab.resize(width, 800)
      for (screen, field) in pickers {
        go_to_picker(tab, prize, screen)
        tab.type(field, "habib@example.com")
        lines = tab.texts(css("[role=option]"))
        expect lines.size == 2 and lines[0] == "habib@example.com (Habib)"
        expect lines[1].starts_with("stranger@example.org (")
        expect is_in_sight(tab, css("[role=option]"), width)
        expect not tab.overflows_horizontally(css("[role=listbox]"))

        tab.click(css("[role=option]", showing: "stranger@example.org"))
        expect tab.value(field).starts_with("stranger@example.org (")
        if screen == "/oils" { tab.click("Cancel") }
      }
    }
  })
}

test "two judges with one name are told apart by their addresses, which only the steward is sent" {
  play(() => {
    (prize, habib) = (prize_with(2, repeats: 1), taster("Habib"))
    _ = prize.register("Zitouna", grower_id: habib.id)
    judges = ["m1", "m2"].map(login => seat_as(prize, login, "Mohamed Trabelsi"))
    prize.open_tasting()
    for i, judge in judges {
      for code in prize.codes()[..i + 1] {
        judge.client.send(Server.scoring.score(prize.id, code, 12))
      }
    }

    tab = prize.open(prize.steward)
    for screen in ["/panel", ""] {
      tab.visit("/contests/{prize.id}{screen}")
      expect tab.texts(css(".judges li")).map(line => line.replace("MT ", "")).sorted() == [
        "m1@example.com Mohamed Trabelsi 1 of 4 Excuse",
        "m2@example.com Mohamed Trabelsi 2 of 4 Excuse",
      ]
    }

    for person in [judges[0].client, habib.client] {
      other = prize.open(person)
      for screen in ["/card", "/panel", "/oils"] { other.visit("/contests/{prize.id}{screen}") }
      other.visit("/people")
      expect other.received_text().contains("Harvest Prize")
      expect not other.received_text().contains("@example.com")
    }

    tab.click("Excuse m2@example.com")
    expect tab.is_visible("Excuse m2@example.com (Mohamed Trabelsi)?")
    tab.click("Excuse them")
    expect prize.steward.send(Server.panel.list(prize.id)).map(it => it.id) == [judges[0].id]
  })
}
