import tasks
import server/scenarios
import ./account { joined, signed_in }
import ./main { play }
import ./village { empty_prize, entry }

with scenarios

test "an oil has one glass, and a repeat has a second that stays the same" {
  play(() => {
    prize = empty_prize()
    (_, id) = (prize.register("Amber"), prize.register("Zitouna", is_repeat: true))
    before = prize.listed_oils()
    expect before.map(oil => oil.codes.size) == [1, 2]

    prize.steward.send(Server.oils.set_repeat(prize.id, id, true))
    expect prize.listed_oils() == before
    prize.steward.send(Server.oils.set_repeat(prize.id, id, false))
    expect prize.listed_oils()[1].codes == [before[1].codes[0]]
  })
}

test "oils that are registered at once get different codes, in no particular order" {
  play(() => {
    prize = empty_prize()
    _ = tasks.map_index(20, i => prize.register("Oil {i}", is_repeat: true))
    codes = prize.listed_oils().flat_map(oil => oil.codes)
    expect Set.of(codes).size == 40 and codes != codes.sorted()
  })
}

test "only the contest's steward can see or change its oils" {
  play(() => {
    prize = empty_prize()
    id = prize.register("Amber")
    seen = copy prize.listed_oils()[0]
    for other in [joined("ali"), signed_in("admin")] {
      expect other.send(Server.oils.list(prize.id)) fails e and e.kind is :forbidden
      expect other.send(Server.oils.register(prize.id, entry("Mine"))) fails e
        and e.kind is :forbidden
      expect other.send(Server.oils.set_repeat(prize.id, id, true)) fails e and e.kind is :forbidden
      expect other.send(
        Server.oils.correct(prize.id, id, Edit.of(seen.entry, entry("Mine")))
      ) fails e and e.kind is :forbidden
      expect other.send(Server.oils.withdraw(prize.id, Seen.of(seen))) fails e
        and e.kind is :forbidden
    }
  })
}

test "a screen that's behind can't withdraw an oil that has changed, or repeat one that's gone" {
  play(() => {
    prize = empty_prize()
    (salma, id) = (copy prize.steward, prize.register("Amber"))
    seen = copy prize.listed_oils()[0]
    _ = salma.send(Server.oils.correct(prize.id, id, Edit.of(seen.entry, entry("Gold"))))
    expect salma.send(Server.oils.withdraw(prize.id, Seen.of(seen))) fails e
      and e.code == "changed_elsewhere"

    salma.send(Server.oils.withdraw(prize.id, Seen.of(prize.listed_oils()[0])))
    expect salma.send(Server.oils.set_repeat(prize.id, id, true)) fails e
      and e.message == "That oil has been withdrawn."
  })
}

test "an oil can't name an account that doesn't exist" {
  play(() => {
    expect empty_prize().register("Amber", grower_id: "nobody") fails e
      and e.message == "That account no longer exists."
  })
}
