// Each of these plays a scene twice, changing only a secret. The outsiders then try every query and
// every mutation, and the test fails if they're sent anything different in the two runs.
import calls { Edit, Seen }
import server/scenarios { Reply, anonymous }
import server/two_worlds
import ./account { signed_in }
import ./main { play }
import ./oils
import ./panel
import ./people { invite_only }
import ./scoring
import ./secrecy
import ./village {
  ali_card, four_oils, Prize, prize_with, Taster, empty_prize, entry, new_prize, open_prize,
  ready_prize, taster,
}

with scenarios

test "only the steward can tell which oil is poured twice, and not even its grower" {
  set_time_limit(10m)
  two_worlds.run(play, worlds => {
    (prize, habib) = (empty_prize(), taster("Habib"))
    (amber, baraka) = (prize.register("Amber", grower_id: habib.id), prize.register("Baraka"))
    (ali, bechir) = (prize.seat("Ali"), prize.seat("Bechir"))
    _ = worlds.secretly_either(
      owner: prize.steward,
      outsiders: [copy ali.client, habib.client, signed_in("admin"), anonymous()],
      () => prize.steward.post_call(Server.oils.set_repeat(prize.id, amber, true)),
      () => prize.steward.post_call(Server.oils.set_repeat(prize.id, baraka, true)),
    )
    prize.open_tasting()
    for code in prize.codes() { ali.client.send(Server.scoring.score(prize.id, code, 12)) }
    ali.client.send(prize.handing_in(ali.client))
    run_another_contest(prize, [ali, bechir])
  })
}

// The same codes are drawn in both runs, so the two oils trade glasses.
fn register_in_order(prize: Prize, first: oils.Entry, second: oils.Entry) -> Reply {
  _ = prize.enter(first)
  prize.steward.post_call(Server.oils.register(prize.id, second))
}

test "only the steward can tell which glass holds which oil" {
  set_time_limit(10m)
  two_worlds.run(play, worlds => {
    (prize, habib) = (empty_prize(), taster("Habib"))
    (amber, baraka) = (entry("Amber", habib.id), entry("Baraka"))
    _ = prize.register("Chams", is_repeat: true)
    (ali, bechir) = (prize.seat("Ali"), prize.seat("Bechir"))
    _ = worlds.secretly_either(
      owner: prize.steward,
      outsiders: [copy ali.client, habib.client, signed_in("admin")],
      () => register_in_order(prize, amber, baraka),
      () => register_in_order(prize, baraka, amber),
    )
    prize.open_tasting()
    prize.hand_in(ali, [12, 14, 9, 17])
    run_another_contest(prize, [ali, bechir])
  })
}

// Outsiders only try a mutation once arguments have been found that make it work. Some can't work
// on the contest that has the secret, so this has the steward send them for something else.
fn run_another_contest(prize: Prize, judges: [Taster]) {
  other = new_prize(prize.steward, "Other")
  for name in ["Dalia", "Emna", "Farah"] { _ = other.register(name, is_repeat: name == "Emna") }
  other.withdraw(0)
  other.correct(0, entry("Amna"))
  for judge in judges { other.steward.send(Server.panel.seat(other.id, judge.id)) }
  other.choose_flights(3)
  other.open_tasting()
  for judge in judges { other.hand_in(judge, [10, 11, 12]) }
  other.serve(2)
  for judge in judges { other.hand_in(judge, [10, 11, 12]) }
  other.close()

  ghazi_id = invite_only(other.steward, "Ghazi")
  other.steward.send(Server.people.withdraw(ghazi_id))
}

test "during the tasting, nobody else can tell what a judge has scored" {
  set_time_limit(10m)
  two_worlds.run(play, worlds => {
    (prize, ali, bechir) = open_prize()
    code = prize.codes()[0]
    _ = worlds.secretly_either(
      owner: ali.client,
      outsiders: [copy prize.steward, bechir.client, signed_in("admin")],
      () => ali.client.post_call(Server.scoring.score(prize.id, code, 4)),
      () => ali.client.post_call(Server.scoring.score(prize.id, code, 19)),
    )
    expect prize.close() fails _
    run_another_contest(prize, [ali, bechir])
  })
}

fn hand_in_with_repeat(prize: Prize, judge: Taster, first: Int, second: Int) -> Reply {
  prize.hand_in(judge, [first, second, 9, 17])
  judge.client.post_call(prize.handing_in(judge.client))
}

// Ali has three votes or one, which moves the repeat's score and not its place. That score is 12.5
// or 11.75 from two judges, and 13.67 or 13.57 from three.
test "after closing, nobody else can tell how consistent a judge was" {
  set_time_limit(10m)
  has_third_judge = each(false, true)
  two_worlds.run(play, worlds => {
    (prize, ali, bechir) = open_prize()
    prize.hand_in(bechir, [11, 11, 9, 17])
    if has_third_judge { prize.hand_in(prize.seat("Dorra"), [16, 16, 9, 17]) }
    _ = worlds.secretly_either(
      owner: ali.client,
      outsiders: [copy prize.steward, bechir.client, signed_in("admin")],
      () => hand_in_with_repeat(prize, ali, 14, 14),
      () => hand_in_with_repeat(prize, ali, 10, 18),
    )
    prize.close()
    expect prize.withdraw(0) fails _
    run_another_contest(prize, [ali, bechir])
  })
}

test "during the tasting, nobody else can tell what a judge has noticed, not even the grower" {
  set_time_limit(10m)
  two_worlds.run(play, worlds => {
    ((prize, ali, bechir), habib) = (ready_prize(), taster("Habib"))
    _ = prize.register("Zitouna", grower_id: habib.id)
    prize.open_tasting()
    code = prize.listed_oils()[3].codes[0]
    _ = worlds.secretly(
      owner: ali.client,
      outsiders: [copy prize.steward, copy bechir.client, habib.client, signed_in("admin")],
      () => ali.client.post_call(Server.scoring.note(prize.id, code, :rancid, true)),
    )
    expect prize.close() fails _
    run_another_contest(prize, [ali, bechir])
  })
}

test "after closing, only its grower and the steward can tell what the panel noticed in an oil" {
  set_time_limit(10m)
  two_worlds.run(play, worlds => {
    ((prize, ali, bechir), habib, rival) = (ready_prize(), taster("Habib"), taster("Rival"))
    _ = prize.register("Zitouna", grower_id: habib.id)
    _ = prize.register("Yasmine", grower_id: rival.id)
    prize.open_tasting()
    code = prize.listed_oils()[3].codes[0]
    _ = worlds.secretly_either(
      owner: habib.client,
      outsiders: [copy bechir.client, rival.client, signed_in("admin"), anonymous()],
      () => ali.client.post_call(Server.scoring.note(prize.id, code, :rancid, true)),
      () => ali.client.post_call(Server.scoring.note(prize.id, code, :almond, true)),
    )
    for judge in [ali, bechir] { prize.hand_in(judge, [12, 14, 9, 17, 11, 13]) }
    prize.close()
  })
}

// ## Flights

test "before closing, a grower or an onlooker can't tell which glasses are in a flight" {
  set_time_limit(10m)
  two_worlds.run(play, worlds => {
    (prize, habib) = (prize_with(4, repeats: 2), taster("Habib"))
    _ = prize.register("Zitouna", grower_id: habib.id)
    judges = [prize.seat("Ali"), prize.seat("Bechir")]
    _ = worlds.secretly_either(
      owner: prize.steward,
      outsiders: [habib.client, signed_in("admin"), anonymous()],
      () => prize.steward.post_call(prize.choosing(3)),
      () => prize.steward.post_call(prize.choosing(4)),
    )
    prize.open_tasting()
    for judge in judges { prize.hand_in(judge, [12; 7]) }
    prize.serve(2)
  })
}

// The secret has no owner by the end, so this compares the judge's replies itself.
test "once a judge has been shown flight 2, no reply to them has anything of flight 1" {
  play(() => {
    (prize, judges) = four_oils(["Ali", "Bechir"], limit: 3)
    (ali, first) = (copy judges[0].client, copy prize.flights()[0])
    ali.send(Server.scoring.note(prize.id, first[0], :rancid, true))
    for judge in judges { prize.hand_in(judge, ali_card) }
    right = prize.card(ali)
    prize.serve(2)
    for judge in judges { prize.hand_in(judge, ali_card) }

    for query in secrecy.Query.all {
      for argument in ["id", "contest_id"] {
        reply = ali.post("/_calls/{query.path}", "\{\"{argument}\":\"{prize.id}\"}")
        expect not reply.contains("rancid") and first.all(code => not reply.contains(":{code},"))
        if query is :card and argument == "contest_id" {
          expect reply.contains(":{prize.flights()[1][0]},")
        }
      }
    }

    // Handing in compares a card with what's saved, so it mustn't confirm a guess.
    wrong = right.marks.map(mark => scoring.Mark { ..mark, score: 0 })
    for flight in [right.flight, prize.card(ali).flight] {
      replies = [right.marks, wrong].map(marks => {
        ali.post_call(Server.scoring.hand_in(prize.id, marks, flight)).text_at("message")
      })

      expect replies[0] == replies[1] and not replies[0].is_empty()
    }
  })
}
