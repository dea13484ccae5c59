#!/usr/bin/env python3
"""Runs the built server at its limits, and with a busy center's jobs, and then kills it.

JOBS sets how many jobs to upload.
"""
import os
from concurrent.futures import ThreadPoolExecutor

from harness import Server, call, log_in
from helpers import add_user, job, post_notice, send_notice, upload

JOBS = int(os.environ.get("JOBS", 100_000))
MACHINES = 10_000
HOUR = 3600


def own_job(id, owner, machines, start, end, inputs=()):
    """Each owner has a project of their own."""
    return job(id, owner, machines, start, end, inputs, project=f"{owner}-project")


def try_largest_requests(root):
    """Lists of 100,000 names, one of which has no two neighbors, and uploads at both limits."""
    bo = add_user(root, "bo")
    whole = "big[000001-100000]"
    odd = "big[" + ",".join(f"{n:06}" for n in range(1, 100_000, 2)) + "]"
    assert call(root, "PUT", "/racks/big", {"machines": whole})["machines"] == whole
    posted = send_notice(root, "@big", -100, -50)
    assert posted["machines"] == posted["machines_without_jobs"] == whole
    assert send_notice(root, odd, -60, -40)["machines"] == odd
    send_notice(root, "@big,cn00000", -100, -50, status=400)

    wide = [own_job(f"wide{n}", "bo", whole, -100, 0) for n in range(4)]
    wide += [own_job(f"odd{n}", "bo", odd, -100, 0) for n in range(2)]
    call(root, "POST", "/jobs", {"jobs": wide[:2] + [own_job("one", "bo", "big000001", 0, 1)]}, 413)
    for first in range(0, 6, 2):
        assert call(root, "POST", "/jobs", {"jobs": wide[first:first + 2]})["added"] == 2

    small = [own_job(f"small{n}", "cy", "cn00000", 0, 1) for n in range(10_001)]
    call(root, "POST", "/jobs", {"jobs": small}, 413)
    many = [own_job(f"many{n}", "cy", f"new{n}-[01-20]", 0, 1) for n in range(10_000)]
    assert call(root, "POST", "/jobs", {"jobs": many})["added"] == 10_000

    moved = [dict(record, owner="di", machines="cn00000") for record in many]
    assert len(call(root, "POST", "/jobs", {"jobs": moved}, 409)["names"].split()) == 10_000

    # This body is just under 8 MB.
    inputs = [f"{n:06}x" for n in range(720_000)]
    call(root, "POST", "/jobs", {"jobs": [own_job("gather", "cy", "cn00000", -9, -8, inputs)]})
    assert call(root, "GET", "/jobs/gather")["missing_inputs"] == inputs

    exposed = 100_000 * 50 + 50_000 * 10
    verdict = call(bo, "GET", "/jobs/wide0")
    assert verdict["exposed_machine_seconds"] == exposed
    assert [exposure["machines"] for exposure in verdict["exposures"]] == [whole, odd]
    assert call(bo, "GET", "/inbox")["direct_jobs"] == 6
    assert call(root, "GET", "/projects/bo-project/totals")["machine_seconds"]["exposed"] == exposed


def center_job(n):
    """One researcher fills the center with hour-long jobs of 10 machines, all in one chain."""
    hour, machine = divmod(n * 10, MACHINES)
    machines = f"cn[{machine:05}-{machine + 9:05}]"
    inputs = [str(n - 1)] if n else []
    return own_job(str(n), "ann", machines, hour * HOUR, (hour + 1) * HOUR, inputs)


def load_center(root):
    upload(root, JOBS, center_job)

    # 200 notices cover the first 101 machines for 48 hours, and most of that time more than once.
    for n in range(100):
        post_notice(root, f"cn[{n:05}-{n + 1:05}]", 0, 30 * HOUR)
        post_notice(root, f"cn[{n:05}-{n + 1:05}]", 20 * HOUR, 48 * HOUR)


def check_center(root, ann):
    direct = 11 * 48
    inbox = call(ann, "GET", "/inbox?limit=200")
    assert (inbox["direct_jobs"], inbox["downstream_jobs"]) == (direct, JOBS - direct)
    assert inbox["jobs"][0]["status"] == "downstream"
    assert len(inbox["jobs"][0]["upstream_notices"]) == 200
    assert call(root, "GET", "/projects/ann-project/totals")["machine_seconds"] == {
        "exposed": 101 * 48 * HOUR,
        "direct": direct * 10 * HOUR,
        "downstream": (JOBS - direct) * 10 * HOUR,
        "total": JOBS * 10 * HOUR,
        "discarded": 0,
    }


def repeat_a_notice(root):
    """150 more notices each cover every one of the center's jobs, and the totals count it once."""
    for n in range(150):
        post_notice(root, "@all", 0, JOBS * HOUR + n)
    used = JOBS * 10 * HOUR
    assert call(root, "GET", "/projects/ann-project/totals")["machine_seconds"] == {
        "exposed": used, "direct": used, "downstream": 0, "total": used, "discarded": 0,
    }


def follow_short_pages(root):
    """10,000 chained jobs are downstream of 250 notices, so 200 verdicts don't fit in a page."""
    eve = add_user(root, "eve")
    jobs = [own_job(f"link{n}", "eve", "cn09999", n - 50_000, n - 49_999,
                    [f"link{n - 1}"] if n else []) for n in range(10_000)]
    call(root, "POST", "/jobs", {"jobs": jobs})
    notices = [post_notice(root, "cn09999", -50_000, -49_999) for _ in range(250)]

    pages = [call(eve, "GET", "/inbox?limit=200")]
    while "next" in pages[-1]:
        pages.append(call(eve, "GET", f"/inbox?limit=200&cursor={pages[-1]['next']}"))
    assert 0 < len(pages[0]["jobs"]) < 200
    verdicts = [verdict for page in pages for verdict in page["jobs"]]
    assert [verdict["id"] for verdict in verdicts] == [record["id"] for record in reversed(jobs)]
    assert all(verdict["upstream_notices"] == notices for verdict in verdicts[:-1])


def name_the_longest(root):
    """100,000 names of 253 bytes that don't compact, first unknown and then in a rack."""
    longest = "x" * 245 + "[00000-99999]-a0"
    assert send_notice(root, longest, 0, 1, status=400)["error"] == "unknown_machines"
    posted = send_notice(root, longest, 0, 1, allow_unknown_machines=True)
    assert len(posted["machines"]) > 25_000_000
    assert posted["machines_without_jobs"] == posted["machines"]
    assert send_notice(root, longest, 0, 1, status=400)["error"] == "unknown_machines"
    call(root, "PUT", "/racks/longest", {"machines": longest})
    assert send_notice(root, longest, 0, 1)["machines_without_jobs"] == posted["machines"]


def post_during_corrections(root):
    """A machine without jobs takes a look at every job, while the job that's found first moves."""
    call(root, "PUT", "/racks/idle", {"machines": "idle1"})

    def correct():
        for n in range(200):
            moved = own_job("!first", "fay", f"cn0000{n % 2}", 0, 1)
            call(root, "POST", "/jobs", {"jobs": [moved], "replace": True})

    with ThreadPoolExecutor(1) as pool:
        corrections = pool.submit(correct)
        for _ in range(10):
            assert send_notice(root, "cn00000,@idle", 0, 1)["machines_without_jobs"] == "idle1"
        corrections.result()


def fill_machines(root):
    """The service has already seen 410,001 names, and this takes it to its million."""
    call(root, "PUT", "/racks/spare", {"machines": "spare-[1-9999]"})
    for n in range(58):
        call(root, "PUT", f"/racks/spare{n}", {"machines": f"spare{n}-[1-10000]"})
    refusal = call(root, "PUT", "/racks/more", {"machines": "one-more"}, 409)
    assert refusal["error"] == "too_many_machines"
    call(root, "PUT", "/racks/more", {"machines": "spare57-10000"})

    # This machine is in the last rack, and is unknown once no rack has it.
    assert send_notice(root, "spare9-1", 0, 1)["machines_without_jobs"] == "spare9-1"
    call(root, "PUT", "/racks/spare9", {"machines": "spare9-2"})
    assert send_notice(root, "spare9-[1-2]", 0, 1, status=400)["names"] == "spare9-1"


with Server() as server:
    root = log_in("root")
    ann = add_user(root, "ann")
    call(root, "PUT", "/racks/all", {"machines": f"cn[00000-{MACHINES - 1:05}]"})
    try_largest_requests(root)
    load_center(root)
    with ThreadPoolExecutor(8) as pool:
        list(pool.map(lambda _: check_center(root, ann), range(8)))

    server.restart()
    check_center(root, ann)
    follow_short_pages(root)
    repeat_a_notice(root)
    name_the_longest(root)
    post_during_corrections(root)
    fill_machines(root)
    server.stop_cleanly()
