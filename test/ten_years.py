#!/usr/bin/env python3
# Gives the built server ten years of decisions, restarts it, and checks that the screens'
# queries still answer promptly and in full. Then it overrules as many decisions as one case can,
# and closes as many again in heavy months of routine cases.
import random, tempfile
import used_up
from built_server import running

DECISIONS, OPEN_CASES, ROUTINE_CASES, FACTORS_A_SIDE = 1000, 30, 100, 12


def open_case(marta):
    ticks = lambda first: random.sample(range(first, first + FACTORS_A_SIDE), random.randint(1, 4))
    facts = {"favorable": ticks(1), "unfavorable": ticks(1 + FACTORS_A_SIDE)}
    typed = {"title": "A case", "uf": "sp", "amount": "1.000,00", "summary": "x" * 1000, "facts": facts}
    return marta.call("cases/open", typed=typed)


def fill(marta):
    for side in ["favorable", "unfavorable"]:
        for i in range(FACTORS_A_SIDE):
            marta.call("factors/add", side=side, wording={"name": f"{side} {i}", "guidance": ""})
    for _ in range(DECISIONS):
        marta.decide(open_case(marta), random.choice(["approve", "refuse"]))
    for _ in range(OPEN_CASES):
        open_case(marta)


def read_back(marta):
    assert len(marta.timed("decisions/list")) == DECISIONS
    assert len(marta.timed("docket/open_cases")) == OPEN_CASES
    file = marta.timed("cases/one", number=DECISIONS + 1)
    shown = sorted(earlier["number"] for earlier in file["findings"]["governing"])
    assert shown == file["review"]["ballot"]["governing"]

    # As many ticks as fit in a request mustn't each be compared with every decision.
    search = lambda ticks: marta.timed("precedents/search", facts={"favorable": ticks, "unfavorable": []})
    assert search([1] * 600_000) == search([1]), "a factor counted more than once"


# Each of these follows all that came before it, so one reconsideration overrules them all.
def overrule_everything(marta):
    history = used_up.History(marta, title="é" * 120)
    for _ in range(DECISIONS):
        history.approve_one()

    number = marta.timed("cases/reconsider", number=1, grounds="é" * 5000)
    ballot = marta.call("cases/one", number=number)["review"]["ballot"]
    marta.call("votes/cast", seen=ballot, outcome="refuse", reason="")
    file = marta.timed("cases/one", number=number)
    followers = list(range(2, DECISIONS + 1))
    assert [credit["number"] for credit in file["doubted"]] == followers
    marta.timed("closing/close", seen=file["review"], outcome="refuse", reason="Because")
    closed = marta.timed("decisions/list")
    assert [case["number"] for case in closed if case["ruling"]["is_in_doubt"]] == followers


# Each of these follows every decision so far, and all that come before it in the same go.
def close_routine(marta):
    history = used_up.History(marta, title="é" * 120, summary="é" * 5000)
    history.approve_one()
    for decided in range(1, DECISIONS + ROUTINE_CASES, ROUTINE_CASES):
        history.add_routine_cases(ROUTINE_CASES, decided)
        assert all(case["may_close_as_routine"] for case in marta.timed("docket/open_cases"))
        ticks = used_up.all_ticks(marta.timed("routine/list"))
        proposals = [tick["proposal"] for tick in ticks]
        assert len(marta.timed("routine/why_unticked", seen=proposals)) == ROUTINE_CASES
        verdicts = marta.timed("routine/close", ticks=ticks, reason="é" * 2000)
        assert [verdict.get("obstacle") for verdict in verdicts] == [None] * ROUTINE_CASES
        last = decided + ROUTINE_CASES
        assert len(marta.call("cases/one", number=last)["findings"]["governing"]) == last - 1


random.seed(1)
with tempfile.TemporaryDirectory() as folder:
    for step, data in [
        (fill, "varied"), (read_back, "varied"), (overrule_everything, "alike"), (close_routine, "routine"),
    ]:
        with running(f"{folder}/{data}") as marta:
            step(marta)
