# Notes

## Open questions about the spec
- **What if a machine moves to another rack?** A notice names the machines that are in the rack when
  it's posted, and keeps them. If one moved between the fault and the notice, name it by itself.
- **Do two jobs that shared a machine count its time twice?** The spec only speaks of overlapping
  notices. Here no total counts a machine-second twice, whether notices or jobs overlap.
- **Did a job that starts and ends in the same second run at all?** Here it ran for that one second,
  so that its owner is warned.
- **How far does "used their results" reach?** Here to any depth, across owners and projects.
- **How are owners told?** Only by their inbox. No mail is sent, and nothing is marked as read.

## Rules that must always hold
1. My job is called directly affected if it shared both a machine and a moment with a fault, and
   never otherwise.
2. If my job used an affected job's results, however indirectly, my inbox says so. If it didn't, and
   wasn't exposed itself, it isn't listed.
3. No machine-second is counted twice in my project's totals, and none is left out.
4. A compacted list of names expands to exactly the original set.
5. The answer is the same whether the notice, my job or its inputs arrived first, and nothing that
   was acknowledged is lost.
6. No other researcher sees my jobs, and only my project's leaders and the operators see its totals.
7. Only operators post or withdraw notices, and only the scheduler writes job records. (An admin may
   do both.)
