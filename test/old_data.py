#!/usr/bin/env python3
"""Starts the built server on old-data/, which the build at commit 270a954 saved.

Never save that folder again with a later build, since it would agree with that build's mistakes.
It has the accounts in ROLES, of which root came from ADMIN_NAME, and job 1, which is ann's and ran
on cn1. Rack r1 was cn7 and is now cn007, and a notice names cn8.
"""
import os
import shutil
from pathlib import Path

from harness import PASSWORD, Server, call, log_in
from helpers import job, new_account, new_notice, send_notice

ROLES = {"root": "admin", "ann": "researcher", "bob": "researcher", "slurm": "scheduler",
         "olga": "operator", "ada": "admin"}
START, END = 34 * 3600, 35 * 3600  # That's from 10:00 to 11:00 on 2027-01-02.


def check_roles():
    """Each account shows the role that it had, and has that role's rights and no others."""
    for name, role in ROLES.items():
        account = call(None, "POST", "/login", {"name": name, "password": PASSWORD})
        assert account["role"] == role, (name, account["role"])

        def expect(is_allowed, method, path, body=None, status=200, refusal=403):
            call(account["token"], method, path, body, status if is_allowed else refusal)

        operates = role in ("operator", "admin")
        record = job(f"by-{name}", "cy", "cn2", START, END, project="fusion")
        expect(name != "bob", "GET", "/jobs/1", refusal=404)
        expect(role in ("scheduler", "admin"), "POST", "/jobs", {"jobs": [record]})
        expect(operates, "GET", "/projects/climate/totals", refusal=404)
        expect(operates, "POST", "/notices", new_notice("cn1", START, END), 201)
        expect(operates, "PUT", "/racks/r2", {"machines": "cn2"})
        expect(role == "admin", "GET", "/accounts")
        expect(role == "admin", "POST", "/accounts", new_account(f"by-{name}"), 201)


def check_machines():
    """Only the machines of saved jobs and racks are known, though the others have numbers."""
    olga = log_in("olga")
    assert send_notice(olga, "cn[1,7-8],cn007", START, END, 400)["names"] == "cn[7-8]"
    assert send_notice(olga, "cn1,cn007", START, END)["machines_without_jobs"] == "cn007"


def check_answers():
    """The saved job has no answer until its owner gives one."""
    ann = log_in("ann")
    verdict = call(ann, "GET", "/jobs/1")
    assert "answer" not in verdict and verdict["open_notices"]
    call(ann, "POST", "/answers", {"answers": [{"job": "1", "checked": verdict["open_notices"]}]})
    assert call(ann, "GET", "/jobs/1")["open_notices"] == []


def disable(admin, name, status):
    call(log_in(admin), "PATCH", f"/accounts/{name}", {"disabled": True}, status)


os.environ["DATA"] = str(shutil.copytree(Path(__file__).parent / "old-data", "data"))
with Server() as server:
    check_roles()
    check_machines()
    check_answers()

    # The saved admins are equals, and one who's made at a start outranks them both.
    disable("root", "ada", 403)
    disable("ada", "root", 403)
    server.restart("rescue")
    disable("rescue", "ada", 200)
    disable("rescue", "root", 200)
