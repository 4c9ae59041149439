// Anyone can join under any name, so a steward has only the address to go by.
import calls { Edit }
import test_tabs { BrowserTab, css }
import server/scenarios
import ./account
import ./main { play }
import ./panel
import ./people { invite_only }
import ./scoring
import ./village { empty_prize, new_prize, Prize, prize_with, Taster, taster }

with scenarios, test_tabs

// Seats someone whose address begins with `login`, and who then takes this name.
fn seat_as(prize: Prize, login: Str, name: Str) -> Taster {
  judge = prize.seat(login)
  rename(judge, name)
  judge
}

fn rename(person: Taster, name: Str) {
  saved = person.client.send(Server.account.my_name())
  _ = person.client.send(Server.account.rename(Edit.of(saved, name)))
}

// Each of the fields in which an account is chosen, after the screen that it's on.
const pickers = [("/oils", "Grower's account"), ("/panel", "Judge")]

fn go_to_picker(tab: BrowserTab, prize: Prize, screen: Str) {
  tab.visit("/contests/{prize.id}{screen}")
  if screen == "/oils" { tab.click("Register an oil") }
}

fn is_in_sight(tab: BrowserTab, target: Str, width: Int) -> Bool {
  tab.bounding_boxes(target).all(box => {
    box.x >= 0.0
      and box.x + box.width <= F64(width)
      and box.y >= 0.0
      and box.y + box.height <= 800.0
  })
}

test "a stranger who is named after Habib's address is offered under their own, and after him" {
  set_time_limit(2m)
  pretense = "Habib (habib@example.com)"
  name = each(pretense + "\u{2003}".repeat(70), "\u{202e}" + pretense, ".".repeat(70) + pretense)

  play(() => {
    prize = empty_prize()
    _ = invite_only(prize.steward, name, email: "stranger@example.org")
    _ = invite_only(prize.steward, "Habib", email: "habib@example.com")
    tab = prize.open(prize.steward)
    for width in [390, 1100] {
      tab.resize(width, 800)
      for (screen, field) in pickers {
        go_to_picker(tab, prize, screen)
        tab.type(field, "habib@example.com")
        lines = tab.texts(css("[role=option]"))
        expect lines.size == 2 and lines[0] == "habib@example.com (Habib)"
        expect lines[1].starts_with("stranger@example.org (")
        expect is_in_sight(tab, css("[role=option]"), width)
        expect not tab.overflows_horizontally(css("[role=listbox]"))

        tab.click(css("[role=option]", showing: "stranger@example.org"))
        expect tab.value(field).starts_with("stranger@example.org (")
        if screen == "/oils" { tab.click("Cancel") }
      }
    }
  })
}

test "two judges with one name are told apart by their addresses, which only the steward is sent" {
  play(() => {
    (prize, habib) = (prize_with(2, repeats: 1), taster("Habib"))
    _ = prize.register("Zitouna", grower_id: habib.id)
    judges = ["m1", "m2"].map(login => seat_as(prize, login, "Mohamed Trabelsi"))
    prize.open_tasting()
    for i, judge in judges {
      for code in prize.codes()[..i + 1] {
        judge.client.send(Server.scoring.score(prize.id, code, 12))
      }
    }

    tab = prize.open(prize.steward)
    for screen in ["/panel", ""] {
      tab.visit("/contests/{prize.id}{screen}")
      expect tab.texts(css(".judges li")).map(line => line.replace("MT ", "")).sorted() == [
        "m1@example.com Mohamed Trabelsi 1 of 4 Excuse",
        "m2@example.com Mohamed Trabelsi 2 of 4 Excuse",
      ]
    }

    for person in [judges[0].client, habib.client] {
      other = prize.open(person)
      for screen in ["/card", "/panel", "/oils"] { other.visit("/contests/{prize.id}{screen}") }
      other.visit("/people")
      expect other.received_text().contains("Harvest Prize")
      expect not other.received_text().contains("@example.com")
    }

    tab.click("Excuse m2@example.com")
    expect tab.texts(css("dialog .account")) == ["m2@example.com Mohamed Trabelsi"]
    tab.click("Excuse them")
    expect prize.steward.send(Server.panel.list(prize.id)).map(it => it.id) == [judges[0].id]
  })
}

// What a name could use to push an address away, turn it round, or stand in for it.
const tricks: List<Text> = [
  "habib@example.com",
  "(Habib)",
  ") ",
  "حبيب",
  "\u{202e}",
  "\u{2067}",
  "\u{2069}",
  "\u{200f}",
  "\n",
  "\u{2029}",
  "\u{2003}".repeat(19),
  "\u{2800}".repeat(19),
  ".".repeat(19),
  "W".repeat(19),
  "\u{fdfd}".repeat(19),
]

fn draw_name() -> Text {
  List.filled_by(5, _ => copy tricks[Random.below(tricks.size)]).join("") + "x"
}

// A line break or a change of direction could put something else first.
fn leads_with(line: Str, address: Str) -> Bool {
  line.starts_with("{address} ") and line.chars.all(c => {
    c is not '\n' | '\u{2029}' | '\u{200f}' | '\u{202a}'..='\u{202e}' | '\u{2066}'..='\u{2069}'
  })
}

test "whatever someone is named, their own address comes first wherever they're chosen or excused" {
  set_time_limit(5m)
  play(() => {
    (prize, address) = (prize_with(2, repeats: 1), "mal@example.com")
    (mal, _) = (prize.seat("Mal"), prize.seat("Ali"))
    prize.open_tasting()
    mal.client.send(Server.scoring.score(prize.id, prize.codes()[0], 12))
    unseated = new_prize(prize.steward, "Other")
    tab = prize.open(prize.steward)
    for i in 0..16 {
      width = if i % 2 == 0 { 390 } else { 1100 }
      tab.resize(width, 800)
      rename(mal, draw_name())
      for (screen, field) in pickers {
        go_to_picker(tab, unseated, screen)
        tab.type(field, address)
        expect leads_with(tab.texts(css("[role=option]"))[0], address)
        expect is_in_sight(tab, css("[role=option]"), width)
        expect not tab.overflows_horizontally(css("[role=listbox]"))
        tab.click(css("[role=option]"))
        expect leads_with(tab.value(field), address)
        if screen == "/oils" { tab.click("Cancel") }
      }

      for path in ["/people", "/contests/{prize.id}/panel", "/contests/{prize.id}"] {
        tab.visit(path)
        expect leads_with(tab.texts(css(".list li > div", showing: address))[0], address)
        shown = css(".list li bdi", text: address)
        expect is_in_sight(tab, shown, width) and not tab.overflows_horizontally(shown)
        expect not tab.overflows_horizontally(css("html"))
      }

      tab.click("Excuse {address}")
      expect leads_with(tab.texts(css("dialog .account"))[0], address)
      expect is_in_sight(tab, css("dialog bdi", text: address), width)
      expect not tab.overflows_horizontally(css("dialog"))
      tab.click("Cancel")
    }
  })
}

test "an Arabic name is kept from running together with an Arabic address" {
  play(() => {
    prize = empty_prize()
    _ = invite_only(prize.steward, "حبيب", email: "زيت@مثال.تونس")
    tab = prize.open(prize.steward, "/panel")
    tab.type("Judge", "حبيب")
    expect tab.texts(css("[role=option]")) == ["زيت@مثال.تونس\u{200e} (حبيب)"]
  })
}

test "a disabled account isn't offered until it's enabled" {
  play(() => {
    (prize, habib) = (empty_prize(), taster("Habib"))
    prize.steward.send(Server.people.set_disabled(habib.id, true))
    tab = prize.open(prize.steward)
    for (screen, field) in pickers {
      go_to_picker(tab, prize, screen)
      tab.type(field, "habib")
      expect tab.texts(css("[role=option]")) == []
    }

    tab.visit("/people")
    tab.click("Enable habib@example.com")
    go_to_picker(tab, prize, "/panel")
    tab.type("Judge", "habib")
    expect tab.texts(css("[role=option]")) == ["habib@example.com (Habib)"]
  })
}
