#!/usr/bin/env python3
"""Reads a notice that reaches 300,000 jobs of 500 owners, who take turns along one chain."""
import time

from harness import PASSWORD, Server, call, log_in

JOBS = 300_000
OWNERS = 500
CHECKERS = 70  # That's more than one batch of searches. Each takes an account, which is slow to make.


def at(second):
    return time.strftime("%Y-%m-%dT%H:%M:%SZ", time.gmtime(1_700_000_000 + second))


def upload(root, first):
    jobs = [{"id": str(n), "owner": f"user{n % OWNERS}", "project": "p", "machines": "cn1",
             "start": at(n), "end": at(n + 1), "inputs": [str(n - 1)] if n else []}
            for n in range(first, first + 10_000)]
    call(root, "POST", "/jobs", {"jobs": jobs})


def check(root, user, notice):
    """User n checks the notice on their job number n, which leaves it open on the n before."""
    name = f"user{user}"
    call(root, "POST", "/accounts", {"name": name, "password": PASSWORD, "role": "researcher"}, 201)
    token = log_in(name)
    entry = {"job": str(user * OWNERS + user), "checked": [notice]}
    call(token, "POST", "/answers", {"answers": [entry]})
    return token


def entry_of(user):
    direct = int(user == 0)
    return {"owner": f"user{user}", "direct_jobs": direct, "downstream_jobs": JOBS // OWNERS - direct,
            "open_jobs": user if user < CHECKERS else JOBS // OWNERS}


with Server():
    root = log_in("root")
    for first in range(0, JOBS, 10_000):
        upload(root, first)
    fault = {"summary": "Bad memory", "machines": "cn1", "start": at(0), "end": at(1)}
    notice = call(root, "POST", "/notices", fault, 201)["id"]
    tokens = [check(root, user, notice) for user in range(CHECKERS)]

    expected = sorted(map(entry_of, range(OWNERS)), key=lambda e: (-e["open_jobs"], e["owner"]))
    assert call(root, "GET", f"/notices/{notice}")["owners"] == expected

    own = entry_of(CHECKERS - 1)
    assert call(tokens[-1], "GET", f"/notices/{notice}")["owners"] == [own]
    inbox = call(tokens[-1], "GET", f"/inbox?notice={notice}&limit=1")
    assert all(inbox[count] == own[count] for count in ("direct_jobs", "downstream_jobs", "open_jobs"))
