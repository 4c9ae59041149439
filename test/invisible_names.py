#!/usr/bin/env python3
"""Starts the built server on names that can no longer be saved, and runs their contest twice.

invisible_names.zip is the data folder that commit 3e956bc saved. Its one contest is taking entries,
and has the three oils in NAMES, all by Habib, with the last poured twice. Ali and Bechir are seated.
The contest, its press and Bechir are each named with a right-to-left mark alone.
"""
import os
import tempfile
import zipfile

from built_server import serving, signed_in

MARK = "\u200f"
REFUSAL = "Enter a name of up to 100 characters."
NAMES = ["زيتونة", MARK + "زيتونة", MARK]


def register_again(steward, contest_id):
    entry = {"name": "زيت\u200bونة", "grower": "Habib", "grower_id": None}
    reply = steward.call("oils/register", expected_status=400, contest_id=contest_id, entry=entry)
    assert reply["message"].startswith("This oil is already entered.")


def correct_around_the_blanks(steward, contest, oil):
    change = {"was": contest["details"], "now": contest["details"] | {"day": "2027-03-07"}}
    assert steward.call("contests/correct", id=contest["id"], change=change) == change["now"]
    change = {"was": oil["entry"], "now": oil["entry"] | {"variety": "chetoui"}}
    saved = steward.call("oils/correct", contest_id=contest["id"], id=oil["id"], change=change)
    assert saved == change["now"]


def correct_to_another_blank(steward, contest_id, oil):
    change = {"was": oil["entry"], "now": oil["entry"] | {"name": "\u200e"}}
    reply = steward.call(
        "oils/correct", expected_status=400, contest_id=contest_id, id=oil["id"], change=change
    )
    assert reply["message"] == REFUSAL


def taste_and_close(steward, contest_id, judges):
    codes = steward.call("tasting/lineup", contest_id=contest_id)["codes"]
    steward.call("tasting/open", id=contest_id, seen_codes=codes)
    for judge in judges:
        for code in codes:
            judge.call("scoring/score", contest_id=contest_id, code=code, score=12)
        shown = judge.call("scoring/card", contest_id=contest_id)["marks"]
        judge.call("scoring/hand_in", contest_id=contest_id, shown=shown)
    steward.call("closing/close", id=contest_id)
    standings = steward.call("results/ranking", contest_id=contest_id)["standings"]
    assert sorted(it["oil"] for it in standings) == sorted(NAMES)


def run_again_with_the_saved_press(steward, last):
    details = last["details"] | {"name": "Again"}
    assert details["press"] == MARK
    reply = steward.call("rerun/start", expected_status=400, contest_id=last["id"], details=details)
    assert reply["message"] == REFUSAL
    assert [it["id"] for it in steward.call("contests/list")] == [last["id"]]


def run_again(steward, last_id):
    details = {"name": "Again", "press": "Press", "day": "2028-03-04"}
    started = steward.call("rerun/start", contest_id=last_id, details=details)
    oils = steward.call("oils/list", contest_id=started["id"])
    assert started["matching_oils"] == [NAMES[1]]
    assert [(oil["entry"]["name"], len(oil["codes"])) for oil in oils] == [(NAMES[0], 2), (MARK, 2)]


with tempfile.TemporaryDirectory() as folder:
    zipfile.ZipFile(os.path.join(os.path.dirname(__file__), "invisible_names.zip")).extractall(folder)
    with serving(folder):
        steward, ali, bechir = (signed_in(f"{it}@example.com") for it in ["admin", "ali", "bechir"])
        [contest] = steward.call("contests/list")
        oils = steward.call("oils/list", contest_id=contest["id"])
        assert [oil["entry"]["name"] for oil in oils] == NAMES
        register_again(steward, contest["id"])
        correct_to_another_blank(steward, contest["id"], oils[2])
        correct_around_the_blanks(steward, contest, oils[2])
        taste_and_close(steward, contest["id"], [ali, bechir])
        run_again_with_the_saved_press(steward, contest)
        run_again(steward, contest["id"])
        assert bechir.call("account/rename", name={"was": MARK, "now": "Bechir"}) == "Bechir"
