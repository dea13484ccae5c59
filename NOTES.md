# Notes

## Open questions about the spec
- **Who can remove an admin?** Here nobody can, not even an admin who's added at a restart. So one
  who has left, or was promoted by mistake, or whose password was stolen, keeps every right for
  good. The admin from `ADMIN_NAME` could outrank the others, or admins could edit each other, in
  which case one stolen session could shut out the rest.
- **Should a mistyped machine ever be forgotten?** Here a name stays known once any rack, job or
  notice has had it, even a withdrawn one. So after a rack or a notice has had `cn7` for `cn007`, a
  notice about `cn7` is accepted, and warns nobody. Such names also count toward the million for
  good. A notice's reply could list the machines that no job has run on.
- **What if a machine moves to another rack?** A notice names the machines that are in the rack when
  it's posted, and keeps them. If one moved between the fault and the notice, name it by itself.
- **Do two jobs that shared a machine count its time twice?** The spec only speaks of overlapping
  notices. Here no total counts a machine-second twice, whether notices or jobs overlap.
- **Did a job that starts and ends in the same second run at all?** Here it ran for that one second,
  so that its owner is warned.
- **How far does "used their results" reach?** Here to any depth, across owners and projects.
- **How are owners told?** Only by their inbox. No mail is sent, and nothing is marked as read.

## Rules that must always hold
1. My job is called directly affected if it shared both a machine and a moment with a fault, and
   never otherwise.
2. If my job used an affected job's results, however indirectly, my inbox says so. If it didn't, and
   wasn't exposed itself, it isn't listed.
3. No machine-second is counted twice in my project's totals, and none is left out.
4. A compacted list of names expands to exactly the original set.
5. The answer is the same whether the notice, my job or its inputs arrived first, and nothing that
   was acknowledged is lost.
6. No other researcher sees my jobs, and only my project's leaders and the operators see its totals.
7. Only operators post or withdraw notices, and only the scheduler writes job records. (An admin may
   do both.)

## Other rules that a user would notice
- Users' names ignore case, as machines' and racks' do. Jobs' ids and projects' names don't.
- Accounts are disabled, and never renamed or removed, so nobody inherits another's jobs. An admin
  can't edit an admin's account, even their own, other than by changing their own password.
- An admin who sets someone's password can sign in as them.
- A job or a project can name a user who has no account yet. They see it once they have one.
- An upload is saved whole or not at all. A record that's sent again changes nothing. One that
  differs from the stored record gets 409, unless the upload sets `replace`.
- A job's id is 1 to 128 printable ASCII characters that a path can hold. So it has no space, slash
  or leading dot, and no `.` or `..` that's set off by `\` or `;`.
- An id stands for one job for good. A scheduler that reuses ids, or reruns a job under its old one,
  has to tell the runs apart, as by adding the start time. Jobs are never removed.
- A job's record needs its end, can't name racks, and can't list the job as its own input. Its
  inputs needn't have ended before it began.
- All of a job's results count as affected, even if the fault covered only its last second.
- A job that's both exposed and downstream is `direct`, and still shows its affected inputs.
- A verdict says which of the job's inputs are affected, even those that are someone else's jobs.
- To correct a notice, post a new one and withdraw the old. A withdrawal is final.
- A machine may be in several racks.
- Times are from 1970 to 9999, and may be in the future.
- Someone else's job or project gets 404, as does a project that has no jobs and was never `PUT`.
