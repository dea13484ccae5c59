#!/usr/bin/env python3
"""Reads reports on 300,000 jobs of 130 inputs each. The server takes about 3 GB."""
from harness import Server, log_in
from helpers import add_user, chained_job, counts, post_notice, read, upload

with Server():
    root = log_in("root")
    operator, user3 = add_user(root, "olga", "operator"), add_user(root, "user3")
    upload(root, 300_000, lambda n: chained_job(n, range(1, 131)), at_once=3_000)
    notice = post_notice(root, "cn0", 0, 1)

    owners = read(operator, f"/notices/{notice}", 10)["owners"]
    assert [entry["owner"] for entry in owners] == sorted(f"user{n}" for n in range(500))
    assert [counts(entry) for entry in owners] == [(1, 599, 600)] + [(0, 600, 600)] * 499

    [own] = read(user3, f"/notices/{notice}", 10)["owners"]
    assert own["owner"] == "user3" and counts(own) == (0, 600, 600)
    assert counts(read(user3, "/inbox", 10)) == (0, 600, 600)
    verdict = read(user3, "/jobs/10299503", 10)
    assert verdict["status"] == "downstream" and len(verdict["affected_inputs"]) == 130
