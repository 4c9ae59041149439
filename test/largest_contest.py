#!/usr/bin/env python3
"""Runs the largest contest through the built server, and checks its ranking with exact fractions.

It has 450 oils that are all poured twice, which uses every glass code.
"""
import http.client
import json
import math
import os
import random
import re
import subprocess
import tempfile
import time
import uuid
from fractions import Fraction

OILS = 450
PORT = int(os.environ["PORT"])
PASSWORD = "a-long-password"

# The most that each judge's second score for an oil is off by, and the votes that this earns.
JUDGES = [(1, 3), (4, 2), (10, 1)]


def wait_for(find):
    deadline = time.monotonic() + 60
    while not (found := find()):
        assert time.monotonic() < deadline, "the server took too long"
        time.sleep(0.05)
    return found


class Person:
    cookie = ""

    def call(self, export, expected_status=200, **arguments):
        connection = http.client.HTTPConnection("127.0.0.1", PORT, timeout=60)
        headers = {
            "Content-Type": "application/json",
            "Cookie": self.cookie,
            "Idempotency-Key": uuid.uuid4().hex,
            "Origin": f"http://127.0.0.1:{PORT}",
        }
        connection.request("POST", f"/_calls/{export}", json.dumps(arguments), headers)
        reply = connection.getresponse()
        body = reply.read()
        connection.close()
        assert reply.status == expected_status, (export, reply.status, body)
        self.cookie = (reply.getheader("Set-Cookie") or self.cookie).split(";")[0]
        return json.loads(body or "null")


def is_serving():
    try:
        connection = http.client.HTTPConnection("127.0.0.1", PORT, timeout=5)
        connection.request("GET", "/healthz")
        return connection.getresponse().status == 200
    except OSError:
        return False


def signed_in(email):
    person = Person()
    person.call("account/sign_in", email=email, password=PASSWORD)
    return person


def seat_judge(steward, contest_id, email, log):
    def mailed_codes():
        with open(log) as lines:
            return re.findall(r"/reset#([\w-]+)", lines.read())

    earlier = len(mailed_codes())
    steward.call("people/invite", name="Judge", email=email, role="member")
    code = wait_for(lambda: mailed_codes()[earlier:])[0]
    Person().call("reset/set_password", code=code, password=PASSWORD)
    judge_id = next(it["id"] for it in steward.call("people/list") if it["email"] == email)
    steward.call("panel/seat", contest_id=contest_id, judge_id=judge_id)
    return signed_in(email)


def register_oils(steward, contest_id):
    for number in range(OILS):
        entry = {"name": f"Oil {number}", "grower": "Grower", "grower_id": None}
        oil_id = steward.call("oils/register", contest_id=contest_id, entry=entry)
        steward.call("oils/set_repeat", contest_id=contest_id, oil_id=oil_id, is_repeat=True)
    one_more = entry | {"name": "One too many"}
    steward.call("oils/register", expected_status=400, contest_id=contest_id, entry=one_more)
    return steward.call("oils/list", contest_id=contest_id)


def hand_in(judge, contest_id, oils, wobble):
    """Returns the judge's average for each oil."""
    averages = {}
    for oil in oils:
        first = random.randint(0, 20 - wobble)
        scores = [first, first + random.randint(0, wobble)]
        for code, score in zip(oil["codes"], scores):
            judge.call("scoring/score", contest_id=contest_id, code=code, score=score)
        averages[oil["id"]] = Fraction(sum(scores), 2)
    shown = judge.call("scoring/card", contest_id=contest_id)["marks"]
    judge.call("scoring/hand_in", contest_id=contest_id, shown=shown)
    return averages


def run_contest(log):
    steward = signed_in("admin@example.com")
    details = {"name": "Prize", "press": "Press", "day": "2027-03-06"}
    contest_id = steward.call("contests/start", details=details)
    oils = register_oils(steward, contest_id)
    judges = [seat_judge(steward, contest_id, f"{n}@example.com", log) for n in range(len(JUDGES))]
    steward.call("tasting/open", id=contest_id, seen_codes=list(range(100, 1000)))

    expected = {oil["id"]: 0 for oil in oils}
    for judge, (wobble, votes) in zip(judges, JUDGES):
        for oil_id, average in hand_in(judge, contest_id, oils, wobble).items():
            expected[oil_id] += average * votes / sum(votes for _, votes in JUDGES)

    started = time.monotonic()
    steward.call("closing/close", id=contest_id)
    standings = steward.call("results/ranking", contest_id=contest_id)["standings"]
    print(f"Closing and ranking {OILS} oils took {time.monotonic() - started:.2f} s.")

    assert sorted(it["id"] for it in standings) == sorted(expected)
    for standing in standings:
        score = expected[standing["id"]]
        assert standing["place"] == 1 + sum(other > score for other in expected.values())
        assert standing["score"] == math.floor(score + Fraction(1, 2))
    for judge, (_, votes) in zip(judges, JUDGES):
        assert judge.call("consistency/mine", contest_id=contest_id)["votes"] == votes


random.seed(1)
with tempfile.TemporaryDirectory() as folder, open(f"{folder}/log", "w") as log:
    settings = {
        "ADMIN_EMAIL": "admin@example.com",
        "ADMIN_PASSWORD": PASSWORD,
        "DATA": f"{folder}/data",
        "SMTP": "log",
    }
    server = subprocess.Popen(
        [os.environ["PROGRAM"]], env=os.environ | settings, stdout=log, stderr=log
    )
    try:
        wait_for(is_serving)
        run_contest(log.name)
    finally:
        server.terminate()
        server.wait()
