# Notes

## Open questions about the spec
None.

## Rules that must always hold
1. My job is called directly affected if it shared both a machine and a moment with a fault, and
   never otherwise.
2. If my job used an affected job's results, however indirectly, my inbox says so. If it didn't, and
   wasn't exposed itself, it isn't listed.
3. No machine-second is counted twice in my project's totals, and none is left out.
4. A compacted list of names expands to exactly the original set.
5. The answer is the same whether the notice, my job or its inputs arrived first, and nothing that
   was acknowledged is lost.
6. No other researcher sees my jobs, and only my project's leaders and the operators see its totals.
7. Only operators post or withdraw notices, and only the scheduler writes job records. (An admin may
   do both.)
8. Whoever starts the service can shut out any admin, and no admin can edit an admin whom they don't
   outrank.
9. An operator who posts a notice is told of every machine in it on which no stored job ran.
10. Data saved by an earlier version gives every account the role that it had.
11. Every notice that reaches my job is open on it, unless I've discarded the job, or checked that
    notice somewhere on every chain by which it comes.
12. Answers change no status, no list that leaves out `show`, and no count or total other than
    `open_jobs` and `discarded`.
13. No other researcher can change my answers, or learn anything of them, apart from a leader's
    `discarded` total.
14. An entry in a notice's `owners` has the three counts that its owner's inbox gives with `?notice=`
    for that notice.
15. `owners` names nobody twice, and leaves out nobody whom the notice reaches, except that a
    researcher isn't shown anyone else (rules 6 and 13).
16. A report gives the same answer whether the racks or the jobs arrived first.
17. Rules 3 and 15 hold however large the store is. A report is whole, or it's refused.
18. A project's totals say `no_jobs` exactly when no stored job has that project.

## Other rules that a user would notice
- Users' names ignore case, as machines' and racks' do. Jobs' ids and projects' names don't.
- Accounts are disabled, and never renamed or removed, so nobody inherits another's jobs.
- An admin made at a start outranks every admin made through the API or at an earlier start. Other
  admins are equals, as are all those in data from before admins had standings.
- A `PATCH` of an admin whom the caller doesn't outrank gets 403 `outranked`, even if it's empty, or
  of the caller's own account. They can still change their own password.
- A role that's given through the API, even `admin`, makes the account an ordinary holder of it.
- A start with a name that's been used adds nobody, and changes nobody's standing.
- An admin who sets someone's password can sign in as them.
- A job or a project can name a user who has no account yet. They see it once they have one.
- An upload is saved whole or not at all. A record that's sent again changes nothing. One that
  differs from the stored record gets 409, unless the upload sets `replace`.
- A job's id is 1 to 128 printable ASCII characters that a path can hold. So it has no space, slash
  or leading dot, and no `.` or `..` that's set off by `\` or `;`.
- An id stands for one job for good. A scheduler that reuses ids, or reruns a job under its old one,
  has to tell the runs apart, as by adding the start time. Jobs are never removed.
- A job's record needs its end, can't name racks, and can't list the job as its own input. Its
  inputs needn't have ended before it began.
- All of a job's results count as affected, even if the fault covered only its last second.
- A job that's both exposed and downstream is `direct`, and still shows its affected inputs.
- A verdict says which of the job's inputs are affected, even those that are someone else's jobs.
- To correct a notice, post a new one and withdraw the old. A withdrawal is final.
- A machine may be in several racks.
- A machine is known only while a rack has it or a stored job ran on it. A notice doesn't make it
  known, and matches jobs whether or not its machines are known.
- A job that's uploaded while a notice is being posted may be too late to make a machine known, or
  to take it out of `machines_without_jobs`. It's matched all the same.
- Every name ever seen counts toward the million machines, even if it's no longer known.
- A notice names the machines that are in a rack when it's posted, and keeps them. If one moved
  between the fault and the notice, name it by itself.
- No total counts a machine-second twice, whether notices or jobs overlap.
- A job that starts and ends in the same second ran for that one second.
- "Used their results" reaches to any depth, across owners and projects.
- Owners are told by their inbox alone. No mail is sent, and reading a verdict closes nothing.
- An empty `note` is no note. A notice id counts toward a request's 100,000 each time it's sent.
- `saved` counts every entry, even one that changes nothing.
- A 404 from `POST /answers` doesn't say which entry it's about. A request that's too large gets 413
  first, and one that gives a job twice gets 400 before any 404.
- A check on a discarded job still counts for the jobs that used its results.
- Replacing a job's record removes only that job's answer. Checks on later jobs stay, and count.
- Nothing that drew on an open job in a cycle is first, so `show=first` can be empty while jobs are
  open. `show=open` lists them.
- `answer` and `open_notices` don't count toward the megabyte at which a page ends early, so that
  answering never moves a page's end. A page with very long answers needs a smaller `limit`.
- Leading a project doesn't show a researcher its members' entries in `owners`.
- Times are from 1970 to 9999, and may be in the future.
- Someone else's job or project gets 404, as does a project that has no jobs and was never `PUT`.
