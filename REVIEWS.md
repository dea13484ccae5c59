# Reviews

## 2027-01-07, at aea2589
Two bugs, both in large stores. I found no wrong verdict, count or total, no lost data and no leak.

### Bugs
**1. Past about three million jobs, no operator can read any notice.**
- Input: a job `seed` of `user1` on `cn00001`, and two notices that hit it alone, of which one is
  withdrawn. Then 3,500,000 later jobs that no notice reaches. Job n has the id
  `{10000000+n}.pbs-server01`, the owner `user{n%500}` and one of 5,000 machines, and nine in ten
  have job n-500 as their only input. As an admin, send `GET /notices/:id` for each notice.
- Right answer: 200, with the one entry for `user1`, and `[]` for the withdrawn notice. The ticket
  promises both. Jobs are never removed, so a center that runs 10,000 a day is there in a year.
- What it did: 507 `over_memory`, "ask for less at a time", for both notices and on a retry. With
  3,000,000 jobs it gave 200 in 3.5 s. README.md's cure for a 507 is `notice`, `from` or `to`, but
  this route takes none of them, so nothing shows who has yet to answer. The server itself held
  0.9 GB on a 24 GiB machine. `GET /notices`, the totals, and `user1`'s inbox and read of the same
  notice all still answered within 0.1 s.

**2. An inbox page takes many times what README.md says, or times out, if its jobs have a long
history.**
- Input: the chain of test/largest_owners.py, made a million long. Job n is `user{n%500}`'s, runs on
  `cn{n%1000}` in second n, and has job n-1 as its input. One notice hits job 0, and nobody has
  answered. `user3`, who has 2,000 jobs, sends `GET /inbox` on an idle server.
- Right answer: the page, in about the 1.5 s that README.md gives for a report on a million jobs.
  Nothing that it names as slow applies: there's one notice, one machine a job, and no answer.
- What it did: `?limit=200` got 504 after 30 s, both times. A smaller `limit` or a later `from` gets
  an answer. Other shapes are slow too:

  | Jobs | `limit=1` | The default, 50 | `limit=200` |
  |-|-|-|-|
  | That chain, a million | 2.5 s | 14 s | 504 |
  | That chain, 300,000 | 0.5 s | 2.9 s | 9.6 s |
  | A million, each with 3 inputs from the 1,000 before it | 2.0 s | 5.4 s | 14 to 16 s |
  | 300,000 of one owner, in rounds of 80 that each use the whole last round | 1.6 s | 4.1 s | 13 s |

### For the owner to decide
I saw each of these. They follow README.md or NOTES.md, but could hurt a user.
1. **A check also closes what's learned later.** ann checks N on b, which used her exposed job a.
   The record of b's other input then arrives, and N hit that too. b stays closed, though she
   couldn't have known of that exposure.
2. **A rack is taken as it is when the notice is posted.** `cn21` leaves `r1` after the fault, as a
   faulty machine well might. A notice on `@r1` then leaves the job that ran on `cn21` `clear`, and
   nothing warns the operator.
3. **A job whose input has no record is `clear`,** and isn't in the inbox. Only `GET /jobs/:id`
   shows its `missing_inputs`, so a mistyped input id goes unnoticed.
4. **`replace` with a reused id erases an exposed job.** It leaves its owner's inbox without a word.
5. **`show=first` is empty while jobs are open,** if those jobs are in a cycle.
6. **A leader can narrow `discarded` to one second** with `from` and `to`, and so learn whether a
   single job was discarded.
7. **An admin who sets a researcher's password can answer their jobs,** and the answers look like
   the researcher's own.
8. **A rack's name becomes a known machine if it's listed before that rack exists.** After a new
   `PUT /racks/r9` with `r9` among its machines, a notice on `r9`, without the `@`, is accepted and
   misses the rack's machines. Only `machines_without_jobs` hints at it.
9. **Only a name's last number is compacted.** `cn[0001-5000]-ib0` comes back as 5,000 separate
   names, in 55 KB. The set is right.

### What I tried, and found sound
- A model of my own against the built server, for 25 random histories of uploads, corrections,
  racks, notices, withdrawals, answers and kills: verdicts, paging, counts, totals and `owners`.
- Odd lists, names, notes, times and cursors, misspelled fields, and repeated idempotency keys.
- Strangers and wrong roles, demoted and disabled admins, and a start's admin among 12,000 accounts.
- Kills during four uploads at once, a second server on the same data, and a data file cut short.
- 300,000 jobs of 500 owners who had each checked the notice, which an operator read in 0.4 s. Eight
  reports at once all succeeded. With 40 at once, a quarter got 504, 429 or, once, 500 `over_cpu`,
  and every upload meanwhile was accepted.
