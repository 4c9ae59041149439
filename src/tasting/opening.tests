import test_tabs { css }
import server/scenarios
import ../account { signed_in }
import ../main { play }
import ../village { empty_prize, entry, prize_with, ready_prize }

with scenarios

test "a tasting needs two oils, a repeat and two judges" with test_tabs {
  play(() => {
    prize = empty_prize()
    amber = prize.register("Amber")
    _ = prize.seat("Ali")
    expect prize.open_tasting() fails e and e.message == "Register at least two oils first."
    _ = prize.register("Baraka")
    expect prize.open_tasting() fails e and e.message == "Choose at least one oil to pour twice."
    prize.set_repeat(amber, true)
    _ = prize.register("Chams")
    expect prize.open_tasting() fails e and e.message == "Seat at least two judges first."

    tab = prize.open(prize.steward)
    expect tab.texts(css(".checklist .muted")) == ["3 registered", "1 chosen", "1 seated"]
    expect tab.count(css(".checklist .done")) == 2 and tab.is_disabled("Open the tasting")
    _ = prize.seat("Bechir")
    scenarios.wait(2s)
    expect tab.has_text(css(".checklist"), "A panel of two gets places and no scores.")
    tab.click("Open the tasting")
    expect tab.is_visible("Open the tasting with 4 glasses?")
    tab.click("Open it")
    expect tab.texts(css(".contest-title .badge")) == ["Tasting"]
  })
}

test "a tasting doesn't open if the glasses have changed since the steward saw them" {
  play(() => {
    (prize, _, _) = ready_prize()
    seen = prize.lineup()
    _ = prize.register("Late")
    expect prize.steward.send(Server.tasting.open(prize.id, Seen.of(seen.codes))) fails e
      and e.code == "changed_elsewhere"
  })
}

test "a tasting doesn't open if the flights have changed since the steward saw them" {
  play(() => {
    prize = prize_with(12, repeats: 3)
    _ = (prize.seat("Ali"), prize.seat("Bechir"))
    one_sitting = prize.lineup()
    prize.choose_flights(6)
    seen = prize.lineup()
    expect prize.open_as_seen(one_sitting) fails e and e.code == "changed_elsewhere"
    match each(0..4) {
      0 => _ = prize.register("Oil 13")
      1 => prize.choose_flights(4)
      2 => prize.choose_flights(none)
      else => for limit in [4, 6] { prize.choose_flights(limit) }
    }

    expect prize.open_as_seen(seen) fails e and e.code == "changed_elsewhere"
    latest = prize.lineup()
    prize.open_as_seen(latest)
    expect prize.lineup() == latest
  })
}

test "a checklist that was open as the flights changed stops the steward once" with test_tabs {
  play(() => {
    (prize, _, _) = ready_prize()
    prize.choose_flights(6)
    tab = prize.open(prize.steward)
    if each(true, false) { prize.choose_flights(4) } else { _ = prize.register("Late") }
    scenarios.wait(2s)
    for stage in ["Taking entries", "Tasting"] {
      tab.click("Open the tasting")
      tab.click("Open it")
      scenarios.wait(2s)
      expect tab.texts(css(".contest-title .badge")) == [stage]
    }
  })
}

test "once the tasting is open the glasses are fixed, but a name can be corrected" {
  play(() => {
    (prize, _, _) = ready_prize()
    prize.open_tasting()
    amber = copy prize.listed_oils()[0]
    refusal = "The tasting has opened, so the glasses can't change."
    expect prize.register("Late") fails e and e.message == refusal
    expect prize.set_repeat(amber.id, false) fails e and e.message == refusal
    expect prize.withdraw(0) fails e and e.message == refusal
    expect prize.open_tasting() fails e and e.message == "The tasting is already open."

    prize.correct(0, entry("Ambre"))
    expect prize.listed_oils()[0].entry.name == "Ambre"
  })
}

test "only the contest's steward can see the pouring sheet or open the tasting" {
  play(() => {
    (prize, ali, _) = ready_prize()
    seen = prize.lineup()
    for other in [copy ali.client, signed_in("admin")] {
      expect other.send(Server.tasting.pouring_sheet(prize.id)) fails e and e.kind is :forbidden
      expect other.send(Server.tasting.lineup(prize.id)) fails e and e.kind is :forbidden
      expect other.send(Server.tasting.open(prize.id, Seen.of(seen.codes))) fails e
        and e.kind is :forbidden
    }
  })
}
