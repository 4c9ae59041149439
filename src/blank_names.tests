// A new name has to show something.
import calls { Edit }
import server/scenarios { anonymous }
import ./account
import ./contests { details, Details }
import ./main { play }
import ./oils { Entry }
import ./people
import ./rerun
import ./village { closed_prize, entry, Prize }

with scenarios

const refusal = "Enter a name of up to 100 characters."

test "a name that shows nothing is refused for an oil, a grower, a contest, a press and a person" {
  blank = each("\u{200f}", "\u{61c} ")
  play(() => {
    (last, _, _) = closed_prize()
    (salma, good, amber) = (copy last.steward, details("Cup"), entry("Amber"))
    prize = Prize { ..last, id: salma.send(Server.contests.start(good)) }
    oil_id = prize.register("Amber")
    for bad in [Entry { ..amber, name: blank }, Entry { ..amber, grower: blank }] {
      expect salma.send(Server.oils.register(prize.id, bad)) fails e and e.message == refusal
      expect salma.send(Server.oils.correct(prize.id, oil_id, Edit.of(amber, bad))) fails e
        and e.message == refusal
    }

    for bad in [Details { ..good, name: blank }, Details { ..good, press: blank }] {
      expect salma.send(Server.contests.start(bad)) fails e and e.message == refusal
      expect salma.send(Server.rerun.start(last.id, bad)) fails e and e.message == refusal
      expect salma.send(Server.contests.correct(prize.id, Edit.of(good, bad))) fails e
        and e.message == refusal
    }

    joining = Server.account.join(blank, "ann@example.com", "a-password", none)
    expect anonymous().send(joining) fails e and e.message == refusal
    expect salma.send(Server.people.invite(blank, "ann@example.com", :member)) fails e
      and e.message == refusal
    expect salma.send(Server.account.rename(Edit.of("Salma", blank))) fails e
      and e.message == refusal
  })
}
