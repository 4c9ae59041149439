import calls { Edit }
import test_tabs { css }
import server/scenarios
import ../main { play }
import ../oils
import ../village { column, empty_prize, entry, Prize, ready_prize }

with scenarios

test "the pouring sheet and the labels have every glass, in the order of their codes"
    with test_tabs {
  play(() => {
    (prize, _, _) = ready_prize()
    var expected = List<(Int, Text)>()
    for oil in prize.listed_oils() {
      for code in oil.codes { expected.push((code, oil.entry.name)) }
    }

    expected.sort()
    codes = expected.map(it => Text("{it.0}"))
    tab = prize.open(prize.steward, "/pouring")
    expect column(tab, 1) == codes and column(tab, 2) == expected.map(it => it.1)
    expect column(tab, 3) == expected.map(it => Text("{it.1}'s grower"))
    amber = prize.listed_oils()[0].codes.sorted()
    expect tab.texts(css("td .badge")) == ["Same as {amber[1]}", "Same as {amber[0]}"]

    tab.click("Labels")
    expect tab.texts(css(".labels li")) == codes + codes and not tab.has_text(css("main"), "Amber")
  })
}

test "the pouring sheet tells apart a grower's two varieties from one grove" with test_tabs {
  play(() => {
    prize = empty_prize()
    for variety in [Variety.chemlali, Variety.chetoui] {
      _ = prize.enter(oils.Entry { ..entry("Amber"), variety })
    }

    tab = prize.open(prize.steward, "/pouring")
    for oil in prize.listed_oils() {
      expect tab.has_text(css("tbody tr", showing: "{oil.codes[0]}"), oil.entry.variety.label)
    }
  })
}

// ## A sheet that's out of date

const reprint_warning =
  "changing the oils or the repeats means printing the pouring sheet and the labels again"

test "until the tasting opens, the steward is warned that her sheet can go out of date"
    with test_tabs {
  limit = each(none, some(FlightLimit(3)))
  play(() => {
    (prize, _, _) = ready_prize()
    prize.choose_flights(limit)
    tab = prize.open(prize.steward, "/oils")
    expect tab.has_text(css("main"), reprint_warning)
    tab.click("Pouring")
    expect tab.has_text(css("main"), reprint_warning)
    expect tab.has_text(css("main"), "will draw the flights again") == (limit is not none)

    tab.click("Overview")
    tab.click("Open the tasting")
    expect tab.has_text(css("dialog"), "Check that your pouring sheet and labels are the latest.")
    tab.click("Open it")
    for screen in ["Oils", "Pouring"] {
      tab.click(screen)
      expect tab.texts(css("h2")).size == 1 and tab.count(css(".alert")) == 0
    }
  })
}

type Change = register | withdraw | add_repeat | drop_repeat | correct | new_limit | open

// The change may be refused.
fn try_change(prize: Prize, change: Change, turn: Int) {
  oil = copy prize.listed_oils().last() else panic("three oils are never all withdrawn")
  (salma, id) = (prize.steward, prize.id)
  _ = match change {
    :register => salma.post_call(Server.oils.register(id, entry("New {turn}")))
    :withdraw => salma.post_call(Server.oils.withdraw(id, Seen.of(oil)))
    :add_repeat => salma.post_call(Server.oils.set_repeat(id, oil.id, true))
    :drop_repeat => salma.post_call(Server.oils.set_repeat(id, oil.id, false))
    :correct =>
      salma.post_call(Server.oils.correct(id, oil.id, Edit.of(oil.entry, entry("Oil {turn}"))))
    :new_limit => salma.post_call(prize.choosing(prize.lineup().flights.map(_ => FlightLimit(4))))
    :open => return prize.open_tasting() catch _ {}
  }
}

test "no change to the glasses finds a screen without the warning, which goes once none can happen"
    with test_tabs {
  set_time_limit(2m)
  limit = each(none, some(FlightLimit(3)))
  play(() => {
    (prize, _, _) = ready_prize()
    prize.choose_flights(limit)
    tabs = ["/oils", "/pouring"].map(screen => prize.open(prize.steward, screen))
    for turn, change in Change.all[..] + Change.all {
      warned = tabs.map(tab => tab.has_text(css("main"), reprint_warning))
      printed = prize.lineup()
      try_change(prize, change, turn)
      if prize.lineup() != printed { expect warned == [true, true] }
      if turn >= Change.all.size { expect warned == [false, false] }
      scenarios.wait(2s)
    }
  })
}
