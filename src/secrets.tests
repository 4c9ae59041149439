// Each of these plays a scene twice, changing only a secret. The outsiders then try every query and
// every mutation, and the test fails if they're sent anything different in the two runs.
import calls { Seen }
import server/scenarios { Reply, anonymous }
import server/two_worlds
import ./account { signed_in }
import ./main { play }
import ./oils
import ./scoring
import ./village { Prize, Taster, empty_prize, entry, open_prize, taster }

with scenarios

test "only the steward can tell which oil is poured twice, and not even its grower" {
  set_time_limit(10m)
  two_worlds.run(play, worlds => {
    (prize, habib) = (empty_prize(), taster("Habib"))
    (amber, baraka) = (prize.register("Amber", grower_id: habib.id), prize.register("Baraka"))
    (ali, _) = (prize.seat("Ali"), prize.seat("Bechir"))
    _ = worlds.secretly_either(
      owner: prize.steward,
      outsiders: [copy ali.client, habib.client, signed_in("admin"), anonymous()],
      () => prize.steward.post_call(Server.oils.set_repeat(prize.id, amber, true)),
      () => prize.steward.post_call(Server.oils.set_repeat(prize.id, baraka, true)),
    )
    prize.open_tasting()
    for code in prize.codes() { ali.client.send(Server.scoring.score(prize.id, code, 12)) }
    ali.client.send(Server.scoring.hand_in(prize.id))
  })
}

// The same codes are drawn in both runs, so the two oils trade glasses.
fn register_in_order(prize: Prize, first: oils.Entry, second: oils.Entry) -> Reply {
  _ = prize.steward.send(Server.oils.register(prize.id, first))
  prize.steward.post_call(Server.oils.register(prize.id, second))
}

test "only the steward can tell which glass holds which oil" {
  set_time_limit(10m)
  two_worlds.run(play, worlds => {
    (prize, habib) = (empty_prize(), taster("Habib"))
    (amber, baraka) = (entry("Amber", habib.id), entry("Baraka"))
    _ = prize.register("Chams", is_repeat: true)
    (ali, _) = (prize.seat("Ali"), prize.seat("Bechir"))
    _ = worlds.secretly_either(
      owner: prize.steward,
      outsiders: [copy ali.client, habib.client, signed_in("admin")],
      () => register_in_order(prize, amber, baraka),
      () => register_in_order(prize, baraka, amber),
    )
    prize.open_tasting()
    prize.hand_in(ali, [12, 14, 9, 17])
  })
}

test "during the tasting, nobody else can tell what a judge has scored" {
  set_time_limit(10m)
  two_worlds.run(play, worlds => {
    (prize, ali, bechir) = open_prize()
    code = prize.codes()[0]
    _ = worlds.secretly_either(
      owner: ali.client,
      outsiders: [copy prize.steward, bechir.client, signed_in("admin")],
      () => ali.client.post_call(Server.scoring.score(prize.id, code, 4)),
      () => ali.client.post_call(Server.scoring.score(prize.id, code, 19)),
    )
    expect prize.close() fails _
  })
}

fn hand_in_with_repeat(prize: Prize, judge: Taster, first: Int, second: Int) -> Reply {
  prize.hand_in(judge, [first, second, 9, 17])
  judge.client.post_call(Server.scoring.hand_in(prize.id))
}

// Both judges average 14 for the repeat in both runs, so the ranking is the same, whether Ali has
// three votes or one.
test "after closing, nobody else can tell how consistent a judge was" {
  set_time_limit(10m)
  two_worlds.run(play, worlds => {
    (prize, ali, bechir) = open_prize()
    prize.hand_in(bechir, [13, 15, 9, 17])
    _ = worlds.secretly_either(
      owner: ali.client,
      outsiders: [copy prize.steward, bechir.client, signed_in("admin")],
      () => hand_in_with_repeat(prize, ali, 14, 14),
      () => hand_in_with_repeat(prize, ali, 10, 18),
    )
    prize.close()
    withdrawing = Server.oils.withdraw(prize.id, Seen.of(prize.listed_oils()[0]))
    expect prize.steward.send(withdrawing) fails _
  })
}
