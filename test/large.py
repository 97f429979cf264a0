#!/usr/bin/env python3
"""Fills the built server with a reference far larger than a unit's, and checks and times its answers.

There are 13 generations of 10 kinds, and each kind converts to every kind of the next generation.
That makes 1,200 confirmed entries with 40 findings each, and 10^11 shortest chains. Each conversion
is then tested again, and loses everything. Before that, COLLECTIONS collections are each given 30
parts with five targets, and a run is started on every part. The ready parts are also timed with
their program out of use. Last, the tests that lose everything are objected to, and a third round
tests one new feature alone, so that every step of a chain warns of 40 losses in other tests.
"""
import os, sys, time
from concurrent.futures import ThreadPoolExecutor

sys.dont_write_bytecode = True
from client import add_term, call, confirmed, two_testers, with_server

COLLECTIONS = int(os.environ.get("COLLECTIONS", 2))


def convert_all(ann, bo, kinds, program, findings):
    """Returns the new entries' versions."""
    def add(pair):
        return confirmed(ann, bo, from_id=pair[0], program_id=program, to_id=pair[1],
                         findings=findings, method="Save as. " * 100)

    pairs = [(a, b) for g in range(12) for a in kinds[g] for b in kinds[g + 1]]
    with ThreadPoolExecutor(4) as pool:
        return list(pool.map(add, pairs))


def fill(ann, bo):
    kinds = [[add_term(ann, "kind", f"Kind {g}.{i}") for i in range(10)] for g in range(13)]
    features = [add_term(ann, "feature", f"Feature {i}") for i in range(40)]
    program = add_term(ann, "program", "Converter")
    findings = [{"feature_id": id, "outcome": "lost" if id == features[-1] else "kept"}
                for id in features]
    convert_all(ann, bo, kinds, program, findings)
    return kinds, program, features


def timed(what, cookie, export, **arguments):
    start = time.monotonic()
    result = call(cookie, export, **arguments)[0]
    print(f"{what}: {time.monotonic() - start:.3f} s")
    return result


def check_outage(bo, program, collection_id):
    reason = "x" * 200
    timed("marking a program", bo, "catalogue/mark_out_of_use", id=program, seen=None, reason=reason)
    shown = timed("30 parts that aren't runnable", bo, "collections/one", id=collection_id)
    assert [chain["outages"] for it in shown["parts"]
            for chain in it["prospect"]["ready"]["best"]] == [[reason] * 12] * 150
    assert [it["outage"] for it in shown["programs"]] == [reason]
    timed("putting it back", bo, "catalogue/put_back_in_use", id=program, seen=reason)


def start_runs(bo, kinds, program, features, steps):
    """Returns the id of one collection, whose runs are as long as any can be."""
    part = {"from_id": kinds[0][0], "files": 1_000_000, "target_ids": kinds[12][:5],
            "must_keep": features[:-1]}

    def add_collection(_):
        id = call(bo, "collections/add", title="Disks")[0]
        return id, [call(bo, "parts/add", collection_id=id, part=part)[0] for _ in range(30)]

    def start_all(collection):
        for part_id in collection[1]:
            call(bo, "runs/start", collection_id=collection[0], part_id=part_id,
                 seen={"part": part, "steps": steps})

    with ThreadPoolExecutor(4) as pool:
        added = list(pool.map(add_collection, range(COLLECTIONS)))
        shown = timed("30 ready parts", bo, "collections/one", id=added[0][0])
        assert [len(it["prospect"]["ready"]["best"]) for it in shown["parts"]] == [5] * 30
        assert {"stage": "ready", "files": 30_000_000} in shown["totals"]
        assert len(timed("ready collections", bo, "collections/list")) == COLLECTIONS
        check_outage(bo, program, added[0][0])
        list(pool.map(start_all, added))
    return added[0][0]


def check_runs(bo, id, in_doubt):
    assert timed("the count in doubt", bo, "runs/count_in_doubt") == 30 * COLLECTIONS * in_doubt
    listed = timed("collections with runs", bo, "collections/list")
    assert [it["runs_in_doubt"] for it in listed] == [30 * in_doubt] * COLLECTIONS
    runs = [it["prospect"]["live_run"] for it in timed("30 runs", bo, "collections/one", id=id)["parts"]]
    assert [len(run["today"]["doubts"]) for run in runs] == [12 * in_doubt] * 30


def check_held_losses(ann, bo, kinds, program, losers):
    with ThreadPoolExecutor(4) as pool:
        list(pool.map(lambda seen: call(bo, "reviews/object", seen=seen, reason="No."), losers))
    assert len(timed("disagreements after objections", bo, "queue/to_settle")) == 1200

    feature = add_term(ann, "feature", "New")
    convert_all(ann, bo, kinds, program, [{"feature_id": feature, "outcome": "kept"}])
    part = {"from_id": kinds[0][0], "files": 1, "target_ids": kinds[12][:5], "must_keep": [feature]}
    id = call(ann, "collections/add", title="Disks")[0]
    for _ in range(30):
        call(ann, "parts/add", collection_id=id, part=part)
    shown = timed("30 parts with others' losses", ann, "collections/one", id=id)
    assert [sorted(len(it["feature_ids"]) for it in step["other_losses"])
            for it in shown["parts"] for chain in it["prospect"]["ready"]["best"]
            for step in chain["steps"]] == [[1, 40]] * 30 * 5 * 12


def check():
    ann, bo = two_testers()
    kinds, program, features = fill(ann, bo)
    question = {"from_id": kinds[0][0], "to_id": kinds[12][0], "must_keep": features[:-1]}
    _, best, _, _ = timed("a chain", bo, "finder/ask", question=question)["found"]
    assert [len(chain["steps"]) for chain in best] == [12] * 5
    assert [trail["fate"] for trail in best[0]["trails"]].count("preserved") == 39

    impossible = {**question, "must_keep": features}
    dead_end = timed("a dead end", bo, "finder/ask", question=impossible)["dead_end"]
    assert [(it["name"], it["count"]) for it in dead_end["obstacles"]] == [("Feature 39", 12)]

    steps = [step["version"] for step in best[0]["steps"]]
    for _ in range(20):
        call(bo, "plans/save", question=question, steps=steps, title="Letters")
    assert [plan["health"] for plan in timed("plans", bo, "plans/list")] == ["holds"] * 20
    assert len(timed("all entries", bo, "entries/list")) == 1200
    assert timed("the queue's count", bo, "queue/count") == 0
    collection_id = start_runs(bo, kinds, program, features, steps)
    check_runs(bo, collection_id, in_doubt=False)

    losers = convert_all(ann, bo, kinds, program,
                         [{"feature_id": id, "outcome": "lost"} for id in features])
    dead_end = timed("a disputed chain", bo, "finder/ask", question=question)["dead_end"]
    assert [len(it["features"]) for it in dead_end["disagreements"]] == [39] * 12
    assert [plan["health"] for plan in timed("disputed plans", bo, "plans/list")] == ["broken"] * 20
    assert len(timed("all disagreements", bo, "queue/to_settle")) == 1200
    check_runs(bo, collection_id, in_doubt=True)
    timed("deleting 30 runs", bo, "collections/delete", id=collection_id)
    check_held_losses(ann, bo, kinds, program, losers)


if __name__ == "__main__":
    with_server(check)
