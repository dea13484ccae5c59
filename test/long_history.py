#!/usr/bin/env python3
"""Reads the inbox of a researcher who has 2,000 jobs in a chain of a million."""
from harness import Server, log_in
from helpers import add_user, chained_job, counts, post_notice, read, upload


def check_inbox(user3, notice):
    assert counts(read(user3, "/inbox?limit=1", 5)) == (0, 2_000, 2_000)
    jobs = read(user3, "/inbox?limit=200", 5)["jobs"]
    assert [int(job["id"]) for job in jobs] == list(range(10_999_503, 10_900_002, -500))
    for job in jobs:
        assert job["status"] == "downstream"
        assert job["upstream_notices"] == job["open_notices"] == [notice]


with Server():
    root = log_in("root")
    user3 = add_user(root, "user3")
    upload(root, 1_000_000, lambda n: chained_job(n, [1]))
    notice = post_notice(root, "cn0", 0, 1)
    check_inbox(user3, notice)

    upload(root, 1_000_000, lambda n: chained_job(n, [1, 2, 1_000]), replace=True)
    check_inbox(user3, notice)
