# Notes

## Rules that must always hold
1. My job is called directly affected if it shared both a machine and a moment with a fault, and
   never otherwise.
2. If my job used an affected job's results, however indirectly, my inbox says so. If it didn't, and
   wasn't exposed itself, it isn't listed.
3. No total counts a machine-second twice or leaves one out, whether notices or jobs overlap, and
   however large the store is. A report is whole, or it's refused.
4. A compacted list of names expands to exactly the original set.
5. A report is the same whether the racks, the notice, my job or its inputs arrived first.
6. Nothing that was acknowledged is lost, and an account has the role that it was saved with,
   whichever version saved it.
7. No other researcher sees my jobs or changes my answers. None learns anything of my answers, apart
   from a leader's `discarded` total. Only my project's leaders and the operators see its totals.
8. Only operators post or withdraw notices, and only the scheduler writes job records. (An admin may
   do both.)
9. Whoever starts the service can shut out any admin, and no admin can edit an admin whom they don't
   outrank.
10. An operator who posts a notice is told of every machine in it on which no stored job ran.
11. Every notice that reaches my job is open on it, unless I've discarded the job, or checked that
    notice somewhere on every chain by which it comes.
12. Answers change no status, no list that leaves out `show`, and no count or total other than
    `open_jobs` and `discarded`.
13. However large the store is, a notice's `owners` names everyone whom it reaches, once each, with
    the three counts that their inbox gives with `?notice=`. A researcher is shown nobody else.
14. A project's totals say `no_jobs` exactly when no stored job has that project.

## Other rules that a user would notice
These are the ones that neither SPEC.md nor README.md gives.

### Accounts
- Users' names ignore case, and jobs' ids don't.
- Accounts are disabled, and never renamed or removed, so nobody inherits another's jobs.
- A `PATCH` of an admin whom the caller doesn't outrank gets 403 `outranked`, even if it's empty, or
  of the caller's own account.
- An admin made at a start loses that standing once the API gives them a role, even `admin`.
- An admin who sets someone's password can sign in as them, and give answers that look like their
  own.
- A job or a project can name a user who has no account yet. They see it once they have one.

### Jobs
- An upload is saved whole or not at all. A record that's sent again changes nothing. One that
  differs from the stored record gets 409, unless the upload sets `replace`.
- A job's id is 1 to 128 printable ASCII characters that a path can hold. So it has no space, slash
  or leading dot, and no `.` or `..` that's set off by `\` or `;`.
- An id stands for one job for good. A scheduler that reuses ids, or reruns a job under its old one,
  has to tell the runs apart, as by adding the start time. Jobs are never removed, but `replace`
  with a reused id overwrites the earlier job, which leaves its owner's inbox without a word.
- A job's record needs its end, can't name racks, and can't list the job as its own input. Its
  inputs needn't have ended before it began.
- A job that starts and ends in the same second ran for that one second.
- Times are from 1970 to 9999, and may be in the future.

### Racks and notices
- A machine may be in several racks.
- A notice names the machines that are in a rack when it's posted, and keeps them. If one moved
  between the fault and the notice, name it by itself, since nothing warns that its jobs are missed.
- A rack's name becomes a known machine if it's listed before that rack exists, as in the new rack's
  own list. A notice that leaves out its `@` is then accepted, and misses the rack's machines. Only
  `machines_without_jobs` hints at that.
- Only a name's last number is compacted, so `cn[0001-5000]-ib0` comes back as 5,000 separate names.
- A job that's uploaded while a notice is being posted may be too late to make a machine known, or
  to take it out of `machines_without_jobs`. It's matched all the same, since a notice matches jobs
  whether or not its machines were known.
- To correct a notice, post a new one and withdraw the old. A withdrawal is final.

### Reports
- All of a job's results count as affected, even if the fault covered only its last second.
- A job that's both exposed and downstream is `direct`, and still shows its affected inputs.
- Results are followed across owners and projects, so a verdict says which of the job's inputs are
  affected even if they're someone else's jobs.
- Owners are told by their inbox alone. No mail is sent, and reading a verdict closes nothing.
- A project that has no jobs and was never `PUT` gets 404, even for an operator.
- A leader can narrow the `discarded` total to one second with `from` and `to`, and so learn whether
  a single job was discarded.

### Answers
- An empty `note` is no note. A notice id counts toward a request's 100,000 each time it's sent.
- A 404 from `POST /answers` doesn't say which entry it's about. A request that's too large gets 413
  first, and one that gives a job twice gets 400 before any 404.
- A check on a discarded job still counts for the jobs that used its results.
- Replacing a job's record removes only that job's answer. Checks on later jobs stay, and count.
- Nothing that drew on an open job in a cycle is first, so `show=first` can be empty while jobs are
  open. `show=open` lists them.
- Long answers don't end an inbox's page early, so a page that has them needs a smaller `limit`.
