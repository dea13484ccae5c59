# Reviews

## 2027-01-07, at aea2589
Two bugs, both in large stores. I found no wrong verdict, count or total, no lost data and no leak.

### Bugs
**1. Past about three million jobs, no operator can read any notice.**
- Input: a job `seed` of `user1` on `cn00001`, and two notices that hit it alone, of which one is
  withdrawn. Then 3,500,000 later jobs that no notice reaches. Job n has the id
  `{10000000+n}.pbs-server01`, the owner `user{n%500}` and one of 5,000 machines, and nine in ten
  have job n-500 as their only input. As an admin, send `GET /notices/:id` for each notice.
- Right answer: 200, with the one entry for `user1`, and `[]` for the withdrawn notice. The ticket
  promises both. Jobs are never removed, so a center that runs 10,000 a day is there in a year.
- What it did: 507 `over_memory`, "ask for less at a time", for both notices and on a retry. With
  3,000,000 jobs it gave 200 in 3.5 s. README.md's cure for a 507 is `notice`, `from` or `to`, but
  this route takes none of them, so nothing shows who has yet to answer. The server itself held
  0.9 GB on a 24 GiB machine. `GET /notices`, the totals, and `user1`'s inbox and read of the same
  notice all still answered within 0.1 s.

**2. An inbox page takes many times what README.md says, or times out, if its jobs have a long
history.**
- Input: the chain of test/largest_owners.py, made a million long. Job n is `user{n%500}`'s, runs on
  `cn{n%1000}` in second n, and has job n-1 as its input. One notice hits job 0, and nobody has
  answered. `user3`, who has 2,000 jobs, sends `GET /inbox` on an idle server.
- Right answer: the page, in about the 1.5 s that README.md gives for a report on a million jobs.
  Nothing that it names as slow applies: there's one notice, one machine a job, and no answer.
- What it did: `?limit=200` got 504 after 30 s, both times. A smaller `limit` or a later `from` gets
  an answer. Other shapes are slow too:

  | Jobs | `limit=1` | The default, 50 | `limit=200` |
  |-|-|-|-|
  | That chain, a million | 2.5 s | 14 s | 504 |
  | That chain, 300,000 | 0.5 s | 2.9 s | 9.6 s |
  | A million, each with 3 inputs from the 1,000 before it | 2.0 s | 5.4 s | 14 to 16 s |
  | 300,000 of one owner, in rounds of 80 that each use the whole last round | 1.6 s | 4.1 s | 13 s |

### For the owner to decide
I saw each of these. They follow README.md or NOTES.md, but could hurt a user.
1. **A check also closes what's learned later.** ann checks N on b, which used her exposed job a.
   The record of b's other input then arrives, and N hit that too. b stays closed, though she
   couldn't have known of that exposure.
2. **A rack is taken as it is when the notice is posted.** `cn21` leaves `r1` after the fault, as a
   faulty machine well might. A notice on `@r1` then leaves the job that ran on `cn21` `clear`, and
   nothing warns the operator.
3. **A job whose input has no record is `clear`,** and isn't in the inbox. Only `GET /jobs/:id`
   shows its `missing_inputs`, so a mistyped input id goes unnoticed.
4. **`replace` with a reused id erases an exposed job.** It leaves its owner's inbox without a word.
5. **`show=first` is empty while jobs are open,** if those jobs are in a cycle.
6. **A leader can narrow `discarded` to one second** with `from` and `to`, and so learn whether a
   single job was discarded.
7. **An admin who sets a researcher's password can answer their jobs,** and the answers look like
   the researcher's own.
8. **A rack's name becomes a known machine if it's listed before that rack exists.** After a new
   `PUT /racks/r9` with `r9` among its machines, a notice on `r9`, without the `@`, is accepted and
   misses the rack's machines. Only `machines_without_jobs` hints at it.
9. **Only a name's last number is compacted.** `cn[0001-5000]-ib0` comes back as 5,000 separate
   names, in 55 KB. The set is right.

### What I tried, and found sound
- A model of my own against the built server, for 25 random histories of uploads, corrections,
  racks, notices, withdrawals, answers and kills: verdicts, paging, counts, totals and `owners`.
- Odd lists, names, notes, times and cursors, misspelled fields, and repeated idempotency keys.
- Strangers and wrong roles, demoted and disabled admins, and a start's admin among 12,000 accounts.
- Kills during four uploads at once, a second server on the same data, and a data file cut short.
- 300,000 jobs of 500 owners who had each checked the notice, which an operator read in 0.4 s. Eight
  reports at once all succeeded. With 40 at once, a quarter got 504, 429 or, once, 500 `over_cpu`,
  and every upload meanwhile was accepted.

## 2027-01-07, second review, at 5aca25a
Two bugs, in each of which a report runs out of memory. I found no wrong verdict, count or total, no
lost data and no leak. The code is as it was for the review above.

### Bugs
**1. A project's totals get 507 if jobs arrived before the racks.**
- Input: on a fresh server, upload 10,000 jobs of another project, of which job n ran on the one
  machine `cn{n*7919%10000:04}`. So each machine is first seen out of order, as when small jobs are
  uploaded as they end. Then upload 100,000 ten-minute jobs of project `p`, with no inputs. Each is
  on 256 consecutive machines, such as `cn[0256-0511]`, and 39 run at a time. Then `PUT /racks/all`
  with `cn[0000-9999]`, post one notice on `@all` for the whole time, and send
  `GET /projects/p/totals`.
- Right answer: 200, with a `total` of 15,360,000,000. That's what the very same requests give, in
  0.16 s, if the rack is sent first, and README.md gives 0.15 s for 100,000 jobs. Nothing says that
  racks have to come first, or that a center needs any. No job's machines are scattered.
- What it did: 507 `over_memory`, also with `?notice=` and after a restart. So did 25,000 jobs of
  1,000 machines each. Half of the period, by `to`, got an answer. With that notice withdrawn, and
  200 others on one machine each, the owner's inbox took 9.9 s, against 0.3 s with the rack first.

**2. With 300,000 jobs that have many inputs, neither a notice nor a late job can be read.** This is
the symptom of bug 1 in the review above, but at the ticket's own size, and for researchers too.
- Input: 300,000 jobs, of which job n has the id `{10000000+n}` and the owner `user{n%500}`, runs on
  `cn{n%1000}` in second n, and has the 130 jobs before it as inputs. One notice hits job 0.
- Right answer: the notice with its `owners`, in under two seconds, as the ticket asks of 300,000
  jobs of 500 owners. An owner also gets their job's verdict.
- What it did: 507 `over_memory` for `GET /notices/:id`, as an admin and as `user3`, and for a
  withdrawn notice too. `user3`'s `GET /jobs/10299503` got the same. Neither route can be narrowed.
  With 80 inputs each, the admin's read took 1.5 to 2.1 s, and with 50, about 1 s.

### For the owner to decide
I saw each of these, and none is in the list above.
1. **A misspelled project shows its leader totals of zero.** The jobs say `climate`, and an operator
   sends `PUT /projects/Climate`. Its leader gets 200 with no affected jobs, though two are, and
   nobody is warned.
2. **A job that spells a machine another way is `clear`.** A notice on `cn007` misses a job on
   `cn007.hpc`. If any other job ran on `cn007`, `machines_without_jobs` gives no hint.
3. **Adding a note removes a check and a discard.** After `{"job": "a", "note": "rerun as 205"}`,
   the job is open again, and no longer discarded. The reply is just `saved: 1`.
4. **Any correction erases an answer,** even one that only adds an input. The owner's note is gone,
   and the project's `discarded` total drops.
5. **The million names can be used up for good.** Withdrawn notices that set
   `allow_unknown_machines` keep their 100,000 names each, and nothing frees any. At the limit, an
   upload with one new machine gets 409, and its other jobs aren't saved either.
6. **A correction can hide a job from someone who's paging.** If `replace` moves its start past
   their cursor, it's on none of their pages. A new first page has it.
7. **A token can end long before README.md's 30 days.** After 20 more logins to its account, it gets
   401. A scheduler that shares its account with scripts that log in each time could be shut out.
8. **`owners` doesn't say who has no account.** A mistyped owner, whom no inbox tells, looks like
   anyone else who has yet to answer.
9. **A retried notice can lose `machines_without_jobs`.** If the first reply was over about 1 MB, as
   for `n[00001-50000]-ib0`, a repeat of its key gets 409 `already_done`. No other reply has it.
10. **`GET /healthz` says `ok` while every write gets 503,** as after the data folder is replaced
    under a running server.

### What I tried, and found sound
- A memory limit of 1 GB, with 32 callers at once, and then filled with jobs and restarted. A disk
  that refuses writes, and a data folder that's replaced while in use or reached through a link.
  Each acknowledged upload that I looked for was there, and no refused one.
- Uploads near 8 MB of many shapes, 200,000 new names while reports ran, and huge malformed bodies.
- A notice on 3,000 racks, one that reaches 200,000 owners, 20,000 checked notices on one chain,
  paging through those after a restart, and a leader's two projects among 12,000.
- 300,000 jobs in cycles, whose 500 owners had each answered about half of theirs. The notice took
  0.6 s, and the 20 entries that I compared matched their inboxes.
- One idempotency key from 16 callers at once and from two accounts, someone else's cursor, ids with
  `%`, `?` and `#`, leap seconds, the year 9999, and tokens after a logout or a new password.
