#!/usr/bin/env python3
"""Runs the built server on the largest requests to POST /answers, and on a long answered chain."""
from harness import Server, call, log_in
from helpers import add_user, job, post_notice, upload

JOBS = 100_000
NOTICES = 300
ENTRIES = 10_000


def anns_job(n, project="p"):
    """Job n runs in second n, on the results of the one before."""
    return job(str(n), "ann", "cn1", n, n + 1, [str(n - 1)] if n else [], project)


def post_notices(root):
    """Each hits the first half of the chain."""
    return [post_notice(root, "cn1", 0, JOBS // 2) for _ in range(NOTICES)]


def send(ann, entries, status=200):
    return call(ann, "POST", "/answers", {"answers": entries}, status)


def answer_the_latest(ann, notices):
    """The first 30 entries check all the notices between them, and the later half discard.

    So each notice stays open on 90,000 jobs. The request is at both limits, and just under 8 MB.
    """
    entries = [{"job": str(JOBS - ENTRIES + n), "checked": notices[n % 30 * 10:][:10],
                "discarded": n >= ENTRIES // 2, "note": "n" * 370} for n in range(ENTRIES)]
    send(ann, entries + [{"job": "0"}], 413)
    send(ann, [dict(entries[0], checked=notices[:11])] + entries[1:], 413)
    send(ann, [{"job": "0", "checked": [""] * 1_990_000}], 413)
    send(ann, [{"job": ""}] * 600_000, 413)
    before = call(ann, "GET", "/inbox?limit=200")
    assert before["open_jobs"] == JOBS and len(before["jobs"]) < 200
    assert send(ann, entries) == {"saved": ENTRIES}

    # The page ends early, and just where it did.
    after = call(ann, "GET", "/inbox?limit=200")
    assert [job["id"] for job in after["jobs"]] == [job["id"] for job in before["jobs"]]
    assert after["next"] == before["next"]


def check_reports(root, ann, notices):
    open_jobs = JOBS - ENTRIES + 29
    latest = call(ann, "GET", "/inbox?limit=200")
    assert latest["open_jobs"] == open_jobs and latest["jobs"][0]["answer"]["discarded"]
    still_open = call(ann, "GET", "/inbox?show=open&limit=200")["jobs"]
    assert still_open[0]["id"] == str(open_jobs - 1)
    assert [job["open_notices"] for job in still_open[:2]] == [notices[-10:], notices[-20:]]
    assert [job["id"] for job in call(ann, "GET", "/inbox?show=first")["jobs"]] == ["0"]
    assert call(root, "GET", f"/jobs/{JOBS - ENTRIES - 1}")["open_notices"] == notices
    assert call(root, "GET", "/projects/p/totals")["machine_seconds"]["discarded"] == ENTRIES // 2


def replace_the_answered(root, ann):
    saved = upload(root, ENTRIES, lambda n: anns_job(JOBS - ENTRIES + n, "q"), replace=True)
    assert saved["replaced"] == ENTRIES
    assert call(ann, "GET", "/inbox")["open_jobs"] == JOBS


with Server() as server:
    root = log_in("root")
    ann = add_user(root, "ann")
    upload(root, JOBS, anns_job)
    notices = post_notices(root)
    answer_the_latest(ann, notices)
    check_reports(root, ann, notices)

    server.restart()
    check_reports(root, ann, notices)
    replace_the_answered(root, ann)
