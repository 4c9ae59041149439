import calls { Edit }
import test_tabs { css }
import server/scenarios
import ./account { signed_in }
import ./main { play }
import ./oils
import ./village { column, empty_prize, entry, ready_prize }

with scenarios

test "a tasting needs two oils, a repeat and two judges" with test_tabs {
  play(() => {
    prize = empty_prize()
    amber = prize.register("Amber")
    _ = prize.seat("Ali")
    expect prize.open_tasting() fails e and e.message == "Register at least two oils first."
    _ = prize.register("Baraka")
    expect prize.open_tasting() fails e and e.message == "Choose at least one oil to pour twice."
    prize.steward.send(Server.oils.set_repeat(prize.id, amber, true))
    _ = prize.register("Chams")
    expect prize.open_tasting() fails e and e.message == "Seat at least two judges first."

    tab = prize.open(prize.steward)
    expect tab.texts(css(".checklist .muted")) == ["3 registered", "1 chosen", "1 seated"]
    expect tab.count(css(".checklist .done")) == 2 and tab.is_disabled("Open the tasting")
    _ = prize.seat("Bechir")
    scenarios.wait(2s)
    expect tab.has_text(css(".checklist"), "A panel of two gets places and no scores.")
    tab.click("Open the tasting")
    expect tab.is_visible("Open the tasting with 4 glasses?")
    tab.click("Open it")
    expect tab.texts(css(".contest-title .badge")) == ["Tasting"]
  })
}

test "the pouring sheet and the labels have every glass, in the order of their codes"
    with test_tabs {
  play(() => {
    (prize, _, _) = ready_prize()
    var expected = List<(Int, Text)>()
    for oil in prize.listed_oils() {
      for code in oil.codes { expected.push((code, oil.entry.name)) }
    }

    expected.sort()
    codes = expected.map(it => Text("{it.0}"))
    tab = prize.open(prize.steward, "/pouring")
    expect column(tab, 1) == codes and column(tab, 2) == expected.map(it => it.1)
    expect column(tab, 3) == expected.map(it => Text("{it.1}'s grower"))
    amber = prize.listed_oils()[0].codes.sorted()
    expect tab.texts(css("td .badge")) == ["Same as {amber[1]}", "Same as {amber[0]}"]

    tab.click("Labels")
    expect tab.texts(css(".labels li")) == codes + codes and not tab.has_text(css("main"), "Amber")
  })
}

test "a tasting doesn't open if the glasses have changed since the steward saw them" {
  play(() => {
    (prize, _, _) = ready_prize()
    seen = prize.steward.send(Server.tasting.lineup(prize.id))
    _ = prize.register("Late")
    expect prize.steward.send(Server.tasting.open(prize.id, Seen.of(seen.codes))) fails e
      and e.code == "changed_elsewhere"
  })
}

test "once the tasting is open the glasses are fixed, but a name can be corrected" {
  play(() => {
    (prize, _, _) = ready_prize()
    prize.open_tasting()
    (salma, amber) = (copy prize.steward, copy prize.listed_oils()[0])
    refusal = "The tasting has opened, so the glasses can't change."
    expect prize.register("Late") fails e and e.message == refusal
    expect salma.send(Server.oils.set_repeat(prize.id, amber.id, false)) fails e
      and e.message == refusal
    expect salma.send(Server.oils.withdraw(prize.id, Seen.of(amber))) fails e
      and e.message == refusal
    expect prize.open_tasting() fails e and e.message == "The tasting is already open."

    _ = salma.send(Server.oils.correct(prize.id, amber.id, Edit.of(amber.entry, entry("Ambre"))))
    expect prize.listed_oils()[0].entry.name == "Ambre"
  })
}

test "only the contest's steward can see the pouring sheet or open the tasting" {
  play(() => {
    (prize, ali, _) = ready_prize()
    seen = prize.steward.send(Server.tasting.lineup(prize.id))
    for other in [copy ali.client, signed_in("admin")] {
      expect other.send(Server.tasting.pouring_sheet(prize.id)) fails e and e.kind is :forbidden
      expect other.send(Server.tasting.lineup(prize.id)) fails e and e.kind is :forbidden
      expect other.send(Server.tasting.open(prize.id, Seen.of(seen.codes))) fails e
        and e.kind is :forbidden
    }
  })
}

test "the pouring sheet tells apart a grower's two varieties from one grove" with test_tabs {
  play(() => {
    prize = empty_prize()
    for variety in [Variety.chemlali, Variety.chetoui] {
      _ = prize.steward.send(Server.oils.register(prize.id, oils.Entry {
        ..entry("Amber"),
        variety,
      }))
    }

    tab = prize.open(prize.steward, "/pouring")
    for oil in prize.listed_oils() {
      expect tab.has_text(css("tbody tr", showing: "{oil.codes[0]}"), oil.entry.variety.label)
    }
  })
}
