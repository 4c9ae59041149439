import server/access_test { Customer }
import server/scenarios { TestClient, anonymous, checkpoint }
import server/two_worlds
import ../share/flavors { Flavor }
import ./account { joined, signed_in }
import ./main { play }
import ./people { invited }
import ./state { Stage }
import ./village { Prize, Taster, entry, new_prize, taster }
import ./panel
import ./scoring
import ./oils
import ./tasting

// This fails if a user can see or change what's another's, or use what's only for staff. It finds
// each export by itself, so only what the app means to share is listed.
test "each route keeps users apart" with scenarios {
  set_time_limit(5m)
  access_test.run(play_and_check_the_log, set_up_users, [
    :shared("/_calls/account/join"),
    :shared("/_calls/reset/*"),
    :shared("/_calls/contests/list"),
    :shared("/_calls/contests/get"),
    :shared("/_calls/overview/get"),
    :shared("/_calls/results/ranking"),
  ])
}

// Whoever reads the log may be a judge. So it shows which contest, oil or account a call was about
// only for these, where that tells nothing about the glasses or the cards.
const logged_with_their_id = [
  "closing/close",
  "contests/cancel",
  "contests/correct",
  "oils/correct",
  "oils/withdraw",
  "people/set_disabled",
  "people/set_role",
  "people/withdraw",
  "tasting/open",
]

// The access test calls every mutation, including any that's added later.
fn play_and_check_the_log(scene: fn()) {
  play(() => {
    since = checkpoint()
    scene()
    var routes = Map<Text, Text>()  // by request
    var with_an_id = Set<Text>()
    for line in since.log_lines() {
      match line.words().list() {
        ["audit:", "attempt", request, "POST", route, ..] => routes[request] = route
        ["audit:", "target", request, ..] => with_an_id.add(routes[request].replace("/_calls/", ""))
        else => {}
      }
    }

    expect with_an_id.has("tasting/open")  // so that a change in the log's wording is noticed
    for route in with_an_id { expect logged_with_their_id.has(route) }
  })
}

// The access test lets a `:shared` route send anything. This one plays a scene twice, changing only
// a secret, and fails if any route then sends an outsider something different.
test "only a steward can tell what a member's email address is" with scenarios {
  set_time_limit(5m)
  two_worlds.run(play, worlds => {
    (admin, (bo, _)) = (signed_in("admin"), invited("bo"))
    _ = worlds.secretly_either(
      owner: admin,
      outsiders: [copy bo, anonymous()],
      () => admin.post_call(Server.people.invite("Ann", "ann@example.com", :member)),
      () => admin.post_call(Server.people.invite("Ann", "amy@example.com", :member)),
    )

    // The test can't make up a card or a lineup by itself.
    opening = Server.tasting.open("no-contest", calls.Seen.of([]), calls.Seen.of(none))
    expect bo.send(opening) fails e and e.kind is :not_found
    expect bo.send(Server.scoring.hand_in("no-contest", [])) fails e and e.kind is :not_found
  })
}

const only_for_stewards = """
  /_calls/contests/* /_calls/oils/* /_calls/panel/* /_calls/tasting/* /_calls/closing/*
  /_calls/rerun/* except /_calls/contests/list /_calls/contests/get
  """

// List what a lower role may use after `except`, so that a route that's added later is refused too.
const only_for_admins = """
  /_calls/people/* except /_calls/people/list /_calls/people/invite /_calls/people/withdraw
  /_calls/people/set_disabled
  """

// This is called for each of two users, on one server. If the test can't make an export work, it
// prints a line to add here, and a release waits for that.
fn set_up_users(name: Str) -> Customer {
  (user, signed_out, admin) = (joined(name), joined("old-{name}"), signed_in("admin"))
  expect signed_out.post("/_calls/sign_out", "").status() == 204
  ((clerk, _), (leaver, leaver_id)) =
    (invited("clerk-{name}", :steward), invited("left-{name}", :steward))
  Customer {
    people: set_up_contests(admin, name) + [user],
    staff: [copy admin, copy clerk],  // secrets.tests checks what's hidden even from them.
    staff_only: ["/_calls/people/*", only_for_stewards],
    refused: [(signed_out, "/_calls/account/my_name"), (clerk, only_for_admins)],
    leavers: [(leaver, admin.new_call(Server.people.set_disabled(leaver_id, true)))],
  }
}

// Leaves a contest at each stage, so that every export has something to work on.
fn set_up_contests(steward: TestClient, name: Str) -> List<TestClient> {
  judges = ["first", "second"].map(which => taster("{which}-{name}"))
  grower = taster("grower-{name}")
  var prizes = List<(Stage, Prize)>()
  for stage in Stage.all {
    prize = new_prize(steward, "Prize")
    _ = prize.register("Amber", is_repeat: true, grower_id: grower.id)
    oil_id = prize.register("Baraka")
    _ = steward.send(
      Server.oils.correct(prize.id, oil_id, calls.Edit.of(entry("Baraka"), entry("Chams")))
    )
    for judge in judges { steward.send(Server.panel.seat(prize.id, judge.id)) }
    prizes.push((stage, prize))
  }

  serve_in_flights(steward, judges)

  // A tasting opens only once, and the test tries that only as people whom the set-up is done with.
  // So the opening comes last, and nothing after it lists the oils, which would name the grower.
  for (stage, prize) in prizes {
    if stage is :preparing {
      for limit in [3, 4] { prize.choose_flights(limit) }
      continue
    }

    prize.open_tasting()
    for judge in judges {
      for code in prize.codes() { judge.client.send(Server.scoring.score(prize.id, code, 12)) }
      judge.client.send(prize.handing_in(judge.client))
    }

    if stage is :closed { prize.close() } else { hand_in_each_flavor(prize, judges[0].client) }
  }

  new_prize(steward, "Spare").cancel()
  [judges[0].client, grower.client]
}

// The test can't make up a card that matches what's saved, so this hands one in with each flavor,
// and one with two. It leaves the judge holding their card.
fn hand_in_each_flavor(prize: Prize, judge: TestClient) {
  code = prize.codes()[0]
  judge.send(Server.scoring.take_back(prize.id))
  var choices: List<List<Flavor>> = [[:grass, :musty]]
  for flavor in Flavor.all { choices.push([flavor]) }
  for flavors in choices {
    for flavor in flavors {
      judge.send(Server.scoring.note(prize.id, code, flavor, true))
    }

    judge.send(prize.handing_in(judge))
    judge.send(Server.scoring.take_back(prize.id))
    for flavor in flavors {
      judge.send(Server.scoring.note(prize.id, code, flavor, false))
    }
  }
}

// Leaves a tasting in which flight 2 of 3 has been handed in, and can be taken back or followed.
fn serve_in_flights(steward: TestClient, judges: [Taster]) {
  prize = new_prize(steward, "Flights")
  for i in 0..4 { _ = prize.register("Oil {i}", is_repeat: true) }
  for judge in judges { steward.send(Server.panel.seat(prize.id, judge.id)) }
  prize.choose_flights(3)
  prize.open_tasting()
  for flight in 1..=2 {
    if flight > 1 { prize.serve(flight) }
    for judge in judges { prize.hand_in(judge, [12; 8]) }
  }

  judge = judges[0].client
  judge.send(Server.scoring.take_back(prize.id, prize.card(judge).flight))
  judge.send(prize.handing_in(judge))
}
