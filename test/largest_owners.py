#!/usr/bin/env python3
"""Reads a notice that reaches 300,000 jobs of 500 owners, who take turns along one chain."""
from harness import Server, call, log_in
from helpers import add_user, counts, job, post_notice, upload

JOBS = 300_000
OWNERS = 500
CHECKERS = 70  # That's more than one batch of searches. Each takes an account, which is slow to make.


def job_in_turn(n):
    return job(str(n), f"user{n % OWNERS}", "cn1", n, n + 1, [str(n - 1)] if n else [])


def check(root, user, notice):
    """User n checks the notice on their job number n, which leaves it open on the n before."""
    token = add_user(root, f"user{user}")
    entry = {"job": str(user * OWNERS + user), "checked": [notice]}
    call(token, "POST", "/answers", {"answers": [entry]})
    return token


def entry_of(user):
    direct = int(user == 0)
    return {"owner": f"user{user}", "direct_jobs": direct, "downstream_jobs": JOBS // OWNERS - direct,
            "open_jobs": user if user < CHECKERS else JOBS // OWNERS}


with Server():
    root = log_in("root")
    upload(root, JOBS, job_in_turn)
    notice = post_notice(root, "cn1", 0, 1)
    tokens = [check(root, user, notice) for user in range(CHECKERS)]

    expected = sorted(map(entry_of, range(OWNERS)), key=lambda e: (-e["open_jobs"], e["owner"]))
    assert call(root, "GET", f"/notices/{notice}")["owners"] == expected

    own = entry_of(CHECKERS - 1)
    assert call(tokens[-1], "GET", f"/notices/{notice}")["owners"] == [own]
    inbox = call(tokens[-1], "GET", f"/inbox?notice={notice}&limit=1")
    assert counts(inbox) == counts(own)
