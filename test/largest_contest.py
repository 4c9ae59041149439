#!/usr/bin/env python3
"""Runs the largest contest through the built server, and checks its ranking with exact fractions.

It has 450 oils that are all poured twice, which uses every glass code. It's run in one sitting,
and then in 75 flights of 12, which are drawn again as each glass is added. Each is then run
again, and opened.
"""
import math
import random
import re
import tempfile
import time
from fractions import Fraction

from built_server import PASSWORD, Person, serving, signed_in, wait_for

OILS = 450

# With an oil's number, this is as long as a name can be. Such names are the slowest to compare.
LONG_NAME = ("زَيْت Été " * 10)[:97]

# The most that each judge's second score for an oil is off by, and the votes that this earns.
JUDGES = [(1, 3), (4, 2), (10, 1)]


def invite_judge(steward, email, log):
    def mailed_codes():
        with open(log) as lines:
            return re.findall(r"/reset#([\w-]+)", lines.read())

    earlier = len(mailed_codes())
    steward.call("people/invite", name="Judge", email=email, role="member")
    code = wait_for(lambda: mailed_codes()[earlier:])[0]
    Person().call("reset/set_password", code=code, password=PASSWORD)
    judge_id = next(it["id"] for it in steward.call("people/list") if it["email"] == email)
    return judge_id, signed_in(email)


def register_oils(steward, contest_id, name):
    for number in range(OILS):
        entry = {"name": f"{name}{number:03}", "grower": name, "grower_id": None}
        oil_id = steward.call("oils/register", contest_id=contest_id, entry=entry)
        steward.call("oils/set_repeat", contest_id=contest_id, oil_id=oil_id, is_repeat=True)
    one_more = entry | {"name": "One too many"}
    steward.call("oils/register", expected_status=400, contest_id=contest_id, entry=one_more)
    return steward.call("oils/list", contest_id=contest_id)


def make_card(oils, wobble):
    """Returns a judge's score for each glass."""
    card = {}
    for oil in oils:
        first = random.randint(0, 20 - wobble)
        card.update(zip(oil["codes"], [first, first + random.randint(0, wobble)]))
    return card


def hand_in(judge, contest_id, card, codes):
    for code in codes:
        judge.call("scoring/score", contest_id=contest_id, code=code, score=card[code])
    shown = judge.call("scoring/card", contest_id=contest_id)
    assert [mark["code"] for mark in shown["marks"]] == codes
    flight = {"flight": shown["flight"]} if shown.get("flight") else {}
    judge.call("scoring/hand_in", contest_id=contest_id, shown=shown["marks"], **flight)


def open_tasting(steward, contest_id, oils, limit):
    """Returns the glasses in each flight, where one sitting is a single flight."""
    codes = list(range(100, 1000))
    if not limit:
        steward.call("tasting/open", id=contest_id, seen_codes=codes)
        return [codes]

    draw = steward.call("tasting/lineup", contest_id=contest_id)["flights"]
    flights = draw["glasses"]
    oil_in = {code: oil["id"] for oil in oils for code in oil["codes"]}
    assert sorted(code for flight in flights for code in flight) == codes
    assert [len({oil_in[code] for code in flight}) for flight in flights] == [12] * 75
    steward.call("tasting/open", id=contest_id, seen_codes=codes, seen_flights=draw)
    return flights


def run_contest(steward, panel, limit, name):
    details = {"name": "Prize", "press": "Press", "day": "2027-03-06"}
    contest_id = steward.call("contests/start", details=details)
    if limit:
        change = {"was": {}, "now": {"limit": limit}}
        steward.call("tasting/choose_flights", contest_id=contest_id, change=change)
    oils = register_oils(steward, contest_id, name)
    for judge_id, _ in panel:
        steward.call("panel/seat", contest_id=contest_id, judge_id=judge_id)

    judges = [judge for _, judge in panel]
    cards = [make_card(oils, wobble) for wobble, _ in JUDGES]
    for number, codes in enumerate(open_tasting(steward, contest_id, oils, limit), start=1):
        if number > 1:
            steward.call("tasting/serve", contest_id=contest_id, number=number)
        for judge, card in zip(judges, cards):
            hand_in(judge, contest_id, card, codes)

    expected = {oil["id"]: 0 for oil in oils}
    for card, (_, votes) in zip(cards, JUDGES):
        for oil in oils:
            average = Fraction(sum(card[code] for code in oil["codes"]), 2)
            expected[oil["id"]] += average * votes / sum(votes for _, votes in JUDGES)

    started = time.monotonic()
    steward.call("closing/close", id=contest_id)
    standings = steward.call("results/ranking", contest_id=contest_id)["standings"]
    print(f"Closing and ranking {OILS} oils took {time.monotonic() - started:.2f} s.")

    assert sorted(it["id"] for it in standings) == sorted(expected)
    for standing in standings:
        score = expected[standing["id"]]
        assert standing["place"] == 1 + sum(other > score for other in expected.values())
        assert standing["score"] == math.floor(score + Fraction(1, 2))
    for judge, (_, votes) in zip(judges, JUDGES):
        report = judge.call("consistency/mine", contest_id=contest_id)
        gap = Fraction(str(report["average_gap"]))
        assert report["votes"] == votes == (3 if gap <= 1 else 2 if gap <= 3 else 1)
        assert [oil["grower"] for oil in report["oils"]] == [name] * OILS
    return contest_id


def run_again(steward, last_id, limit):
    details = {"name": "Again", "press": "Press", "day": "2028-03-04"}
    started = time.monotonic()
    contest_id = steward.call("rerun/start", contest_id=last_id, details=details)["id"]
    print(f"Running {OILS} oils again took {time.monotonic() - started:.2f} s.")

    old_oils, oils = (steward.call("oils/list", contest_id=id) for id in [last_id, contest_id])
    assert [oil["entry"] for oil in oils] == [oil["entry"] for oil in old_oils]
    assert sum(new["codes"][0] == old["codes"][0] for new, old in zip(oils, old_oils)) < 15
    open_tasting(steward, contest_id, oils, limit)


random.seed(1)
with tempfile.TemporaryDirectory() as folder, serving(folder) as log:
    steward = signed_in("admin@example.com")
    panel = [invite_judge(steward, f"{n}@example.com", log) for n in range(len(JUDGES))]
    for limit, name in [(None, "Oil "), (12, LONG_NAME)]:
        run_again(steward, run_contest(steward, panel, limit, name), limit)
