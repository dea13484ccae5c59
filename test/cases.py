"""What the scripts about a busy center's data share. Seconds count from the start of 2027."""
import time

from harness import PASSWORD, call, log_in


def at(second):
    return time.strftime("%Y-%m-%dT%H:%M:%SZ", time.gmtime(1_798_761_600 + second))


def job(id, owner, machines, start, end, inputs=(), project="p"):
    return {"id": id, "owner": owner, "project": project, "machines": machines,
            "start": at(start), "end": at(end), "inputs": list(inputs)}


def upload(root, count, job_numbered, at_once=10_000, **more):
    for first in range(0, count, at_once):
        jobs = [job_numbered(n) for n in range(first, min(first + at_once, count))]
        call(root, "POST", "/jobs", dict(more, jobs=jobs))


def post_notice(root, machines, start, end):
    notice = {"summary": "Bad memory", "machines": machines, "start": at(start), "end": at(end)}
    return call(root, "POST", "/notices", notice, 201)["id"]


def add_user(root, name, role="researcher"):
    call(root, "POST", "/accounts", {"name": name, "password": PASSWORD, "role": role}, 201)
    return log_in(name)


def read(token, path, seconds):
    began = time.monotonic()
    reply = call(token, "GET", path)
    assert time.monotonic() - began < seconds, f"{path} took over {seconds} s"
    return reply


def counts(reply):
    return reply["direct_jobs"], reply["downstream_jobs"], reply["open_jobs"]


def chained_job(n, distances):
    """500 owners take turns, and each job uses those that are these distances before it."""
    inputs = [str(10_000_000 + n - back) for back in distances if back <= n]
    return job(str(10_000_000 + n), f"user{n % 500}", f"cn{n % 1000}", n, n + 1, inputs)
