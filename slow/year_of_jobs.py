#!/usr/bin/env python3
"""Has an operator read notices when 3,500,000 jobs are stored."""
from harness import Server, call, log_in
from helpers import add_user, counts, job, post_notice, read, upload

JOBS = 3_500_000


def id_of(n):
    return f"{10_000_000 + n}.pbs-server01"


def later_job(n):
    inputs = [id_of(n - 500)] if n >= 500 and n % 10 else []
    return job(id_of(n), f"user{n % 500}", f"cn{n % 5000:05}", 100 + n, 101 + n, inputs)


def owners_of(operator, notice):
    owners = read(operator, f"/notices/{notice}", 10)["owners"]
    return [(entry["owner"], counts(entry)) for entry in owners]


with Server():
    root = log_in("root")
    operator = add_user(root, "olga", "operator")
    upload(root, 1, lambda _: job("seed", "user1", "cn00001", 0, 10))
    standing, withdrawn = (post_notice(root, "cn00001", 0, 5) for _ in range(2))
    call(root, "POST", f"/notices/{withdrawn}/withdraw")
    upload(root, JOBS, later_job)

    assert owners_of(operator, standing) == [("user1", (1, 0, 1))]
    assert owners_of(operator, withdrawn) == []

    widest = post_notice(root, "cn[00000-04999]", 100, 100 + JOBS)
    assert owners_of(operator, widest) == sorted((f"user{n}", (7_000, 0, 7_000)) for n in range(500))
