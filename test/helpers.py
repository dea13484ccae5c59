"""Makes the scripts' times, jobs, notices and accounts. Seconds count from the start of 2027."""
import time
from collections import Counter

from harness import PASSWORD, call, log_in


def at(second):
    return time.strftime("%Y-%m-%dT%H:%M:%SZ", time.gmtime(1_798_761_600 + second))


def job(id, owner, machines, start, end, inputs=(), project="p"):
    return {"id": id, "owner": owner, "project": project, "machines": machines,
            "start": at(start), "end": at(end), "inputs": list(inputs)}


def upload(root, count, job_numbered, at_once=10_000, **more):
    """Uploads `count` jobs, numbered from 0, and returns the sums of the replies' counts."""
    saved = Counter()
    for first in range(0, count, at_once):
        jobs = [job_numbered(n) for n in range(first, min(first + at_once, count))]
        saved.update(call(root, "POST", "/jobs", dict(more, jobs=jobs)))
    return saved


def new_notice(machines, start, end, **more):
    return dict(more, summary="Bad memory", machines=machines, start=at(start), end=at(end))


def send_notice(root, machines, start, end, status=201, **more):
    """Returns the whole reply, which has to have this status."""
    return call(root, "POST", "/notices", new_notice(machines, start, end, **more), status)


def post_notice(root, machines, start, end):
    """Returns the notice's id."""
    return send_notice(root, machines, start, end)["id"]


def new_account(name, role="researcher"):
    return {"name": name, "password": PASSWORD, "role": role}


def add_user(root, name, role="researcher"):
    """Returns the new account's token."""
    call(root, "POST", "/accounts", new_account(name, role), 201)
    return log_in(name)


def read(token, path, seconds):
    began = time.monotonic()
    reply = call(token, "GET", path)
    assert time.monotonic() - began < seconds, f"{path} took over {seconds} s"
    return reply


def counts(reply):
    return reply["direct_jobs"], reply["downstream_jobs"], reply["open_jobs"]


def chained_job(n, distances):
    """500 owners take turns, and each job uses those that are these distances before it."""
    inputs = [str(10_000_000 + n - back) for back in distances if back <= n]
    return job(str(10_000_000 + n), f"user{n % 500}", f"cn{n % 1000}", n, n + 1, inputs)
