#!/usr/bin/env python3
"""Reads reports on 100,000 wide jobs, whose machines were first named in no particular order."""
from harness import Server, call, log_in
from helpers import add_user, counts, job, post_notice, read, upload

END = 10_000_000
USED = 15_360_000_000


def small_job(n):
    return job(f"small{n}", "bob", f"cn{n * 7919 % 10_000:04}", -86_400, -86_399, project="q")


def wide_job(n):
    first, second = 256 * (n % 39), 600 * (n // 39)
    return job(str(n), "ann", f"cn[{first:04}-{first + 255:04}]", second, second + 600)


def check_reports(root, ann, exposed):
    assert counts(read(ann, "/inbox", 5)) == (100_000, 0, 100_000)
    totals = read(root, "/projects/p/totals", 5)
    assert totals["direct_jobs"] == 100_000
    assert totals["machine_seconds"] == {
        "exposed": exposed, "direct": USED, "downstream": 0, "total": USED, "discarded": 0,
    }


def withdraw(root, notices):
    for notice in notices:
        call(root, "POST", f"/notices/{notice}/withdraw")


with Server() as server:
    root = log_in("root")
    ann = add_user(root, "ann")
    upload(root, 10_000, small_job)
    upload(root, 100_000, wide_job, at_once=780)
    call(root, "PUT", "/racks/all", {"machines": "cn[0000-9999]"})
    notices = [post_notice(root, "@all", 0, END)]
    check_reports(root, ann, USED)

    server.restart()
    check_reports(root, ann, USED)

    withdraw(root, notices)
    notices = [post_notice(root, f"cn{n:04}", 0, END) for n in range(0, 10_000, 50)]
    check_reports(root, ann, 307_692_600)

    # These notices' machines are as scattered as the jobs'.
    withdraw(root, notices)
    for n in range(0, 10_000, 50):
        post_notice(root, f"cn[{n:04}-{n + 49:04}]", 0, END)
    check_reports(root, ann, USED)
