import test_tabs { css }
import server/scenarios
import ./account { signed_in }
import ./main { play }
import ./scoring
import ./village { ready_prize, taster }

with scenarios

test "a judge's flavors belong to one glass, and can be taken off again" with test_tabs {
  play(() => {
    (prize, ali, _) = ready_prize()
    prize.open_tasting()
    tab = prize.open(ali.client, "/card")
    for flavor in ["Peppery", "Rancid", "Cut grass", "Rancid"] { tab.click(flavor) }
    tab.click("Next glass")
    expect tab.count(css(".flavors [aria-pressed=true]")) == 0
    tab.reload()
    expect tab.texts(css(".flavors [aria-pressed=true]")) == ["Cut grass", "Peppery"]

    noting = Server.scoring.note(prize.id, prize.codes()[0], :musty, true)
    expect prize.steward.send(noting) fails e and e.kind is :forbidden
    prize.hand_in(ali, [10, 10, 10, 10])
    expect ali.client.send(noting) fails e and e.message.contains("You've handed in your card.")
  })
}

test "only the grower and the steward read an oil's notes, with each judge counted once"
    with test_tabs {
  play(() => {
    ((prize, ali, bechir), habib) = (ready_prize(), taster("Habib"))
    _ = prize.register("Zitouna", is_repeat: true, grower_id: habib.id)
    prize.open_tasting()
    (amber, zitouna) = (copy prize.listed_oils()[0].codes, copy prize.listed_oils()[3].codes)
    for code in zitouna {
      ali.client.send(Server.scoring.note(prize.id, code, :almond, true))
    }

    ali.client.send(Server.scoring.note(prize.id, zitouna[0], :musty, true))
    bechir.client.send(Server.scoring.note(prize.id, zitouna[1], :musty, true))
    bechir.client.send(Server.scoring.note(prize.id, amber[0], :rancid, true))
    for judge in [copy ali, bechir] { prize.hand_in(judge, [8, 8, 16, 12, 14, 14]) }
    prize.close()

    tab = prize.open(habib.client)
    expect tab.texts(css(".feedback h3")) == ["Zitouna"]
    expect tab.texts(css(".noticed > :first-child")) == ["Musty (fault)", "Green almond"]
    expect tab.texts(css(".noticed > :last-child")) == ["2 of 2", "1 of 2"]
    expect tab.attribute(css(".noticed:last-child i"), "style") == "width: 50%;"
    expect prize.open(prize.steward).count(css(".feedback h3")) == 4
    for other in [ali.client, signed_in("admin")] {
      expect prize.ranking_for(other).standings.all(it => it.noticed is none)
    }
  })
}
