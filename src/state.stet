// The stored data, and the rules that it follows.
import json { Json }
import server/saved_state { Tx }
import server/store
import ./blocks { Block, Machine }
import ./names
import ./roles
import ./validity { is_valid }

pub data Project { leaders: List<Text> }

pub data Rack { list: Text }  // Its machines, as a compact list.

pub data MachineIndexes { number: store.Index<Int> }

pub MachineIndexes is store.Indexes<Text, Machine> {
  fn add_keys(edit self, _name: Text, machine: Machine) { @number.add_unique(machine) }
}

pub type Summary = Text where not it.is_blank() and it.size <= 4_000, "must have 1 to 4,000 bytes"

// `list` names the machines of `fault`.
pub data Notice {
  summary: Summary,
  fault: Block,
  list: Text,
  posted_at: Moment,
  withdrawn_at: Moment? = none,
}

// `inputs` are the ids of jobs, sorted and without repeats. Their records may not have come yet.
pub data Job { owner: Text, project: Text, run: Block, inputs: List<Text> }

// Each of these keys ends with the job's start.
pub data JobIndexes { owner: store.Index<(Text, Int)>, project: store.Index<(Text, Int)> }

pub JobIndexes is store.Indexes<Text, Job> {
  fn add_keys(edit self, _id: Text, job: Job) {
    @owner.add((job.owner, job.run.time.start))
    @project.add((job.project, job.run.time.start))
  }
}

pub type Note = Text where it.size <= 500, "can't have more than 500 bytes"

// What a job's owner has said of it. `checked` are the ids of notices, sorted and without repeats.
pub data Answer { checked: List<Text>, discarded: Bool, note: Note? }
pub Answer is Json

pub type State {
  pub projects: store.Table<Text, Project> = store.Table(),
  pub racks: store.Table<Text, Rack> = store.Table(),
  pub machines: store.Table<Text, Machine, store.InMemory, MachineIndexes> = store.Table(),
  pub notices: store.Table<Text, Notice> = store.Table(),
  pub jobs: store.Table<Text, Job, store.InMemory, JobIndexes> = store.Table(),
  pub answers: store.Table<Text, Answer> = store.Table(),  // Each is under its job's id.
}

pub State is store.Tables

pub const database = saved_state.Database<State>.new()

pub State is saved_state.Stored {
  keeps_members = true

  // This runs after every change, whichever route made it. If a rule is broken, nothing is saved.
  fn rules(before: State, after: State, edit tx: Tx) {
    // A new table won't compile until it's listed here.
    State { projects, racks, machines, notices, jobs, answers } = after
    by_operator = roles.operates(tx.role)

    leaders_guarded = projects.all_changes(before.projects, (_, _, _) => by_operator)
    tx.guard_rule("only an operator names a project's leaders", leaders_guarded)

    racks_guarded = racks.all_changes(before.racks, (_, _, _) => by_operator)
    tx.guard_rule("only an operator changes a rack", racks_guarded)

    numbers_fixed = machines.all_old_rows(before.machines, _ => false)
    kept_numbers_fixed = tx.keeps_rule("a machine keeps its number", numbers_fixed)
    proved require kept_numbers_fixed

    notices_guarded = notices.all_changes(before.notices, (_, _, _) => by_operator)
    tx.guard_rule("only an operator posts or withdraws a notice", notices_guarded)

    only_withdrawn = notices.all_changes(before.notices, (_, earlier, later) => {
      posted = earlier else return true
      posted.withdrawn_at is none
        and later is some(edited)
        and Notice { ..edited, withdrawn_at: none } == posted
    })

    kept_only_withdrawn =
      tx.keeps_rule("a notice can only be withdrawn, and that's final", only_withdrawn)
    proved require kept_only_withdrawn

    jobs_guarded =
      jobs.all_changes(before.jobs, (_, _, later) => roles.uploads(tx.role) and later is not none)
    tx.guard_rule("only the scheduler writes a job, and none is removed", jobs_guarded)

    // A record can be megabytes long, so an owner's change doesn't copy it.
    caller = tx.members.get(tx.user_id).map(member => names.user_key(member.name))
    answers_guarded = answers.all_changes(before.answers, (id, _, later) => {
      (jobs.read(id, job => caller == some(job.owner)) else false)
        or (later is none and before.jobs.get(id) != jobs.get(id))
    })

    tx.guard_rule("only its owner answers a job", answers_guarded)

    none_stale =
      jobs.all_changes(before.jobs, (id, earlier, _) => earlier is none or not answers.has(id))
    kept_none_stale = tx.keeps_rule("a job whose record changes loses its answer", none_stale)
    proved require kept_none_stale

    if not tx.skips_proof {
      proved require if is_valid(before) { is_valid(after) }
    }
  }
}
