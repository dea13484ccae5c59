// What's true of the stored rows, which joins machines' names to the numbers that are matched.
// `State.rules` proves that every change keeps it true. Nothing checks it as the server runs.
import server/store
import ./affected { met }
import ./blocks { Machine, Range, includes }
import ./notation { is_list, is_plain_name, machines_in, racks_in }
import ./state { MachineIndexes, Notice, Rack, State }

pub type Machines = store.Table<Text, Machine, store.InMemory, MachineIndexes>

// No two names have one number, and the next number to be given out is free.
pub spec fn are_numbered(machines: Machines) -> Bool {
  opaque

  (every name: Text {
    if machines.contents().get(name) is some(number) {
      number < machines.size() and is_plain_name(name)
    }
  })
    and every name: Text, other: Text {
      if machines.contents().get(name) is some(number)
          and machines.contents().get(other) == some(number) {
        name == other
      }
    }
}

pub spec fn keeps_numbers(before: Machines, after: Machines) -> Bool {
  every name: Text {
    if before.contents().get(name) is some(number) { after.contents().get(name) == some(number) }
  }
}

// No name that stood only for a rack has become a machine's.
pub spec fn keeps_racks_apart(before: State, after: State) -> Bool {
  every name: Text {
    if before.racks.contents().has(name) and after.machines.contents().has(name) {
      before.machines.contents().has(name)
    }
  }
}

pub spec fn has_machine(machines: Machines, ranges: [Range], name: Str) -> Bool {
  machines.contents().get(name) is some(number) and includes(ranges, number)
}

// The job `id` is stored, and ran on this machine.
pub spec fn ran_on(state: State, id: Text, name: Text) -> Bool {
  state.jobs.contents().get(id) is some(job) and has_machine(state.machines, job.run.machines, name)
}

pub spec fn has_job(state: State, name: Text) -> Bool {
  any id: Text { ran_on(state, id, name) }
}

pub spec fn is_in_a_rack(state: State, name: Text) -> Bool {
  any rack: Text {
    state.racks.contents().get(rack) is some(stored) and machines_in(stored.list).has(name)
  }
}

// This is what a caller means by a known machine. Its having a number isn't enough.
pub spec fn is_known(state: State, name: Text) -> Bool {
  has_job(state, name) or is_in_a_rack(state, name)
}

// The ranges have the numbers of these names, and no others.
pub spec fn stand_for(machines: Machines, ranges: [Range], names: [Text]) -> Bool {
  opaque

  (every name in names { has_machine(machines, ranges, name) }) and every number: Int {
    if includes(ranges, number) {
      any name in names { machines.contents().get(name) is some(n) and n == number }
    }
  }
}

// Each of these numbers has been given out, so none can go to a machine that's named later.
pub spec fn are_given_out(machines: Machines, ranges: [Range]) -> Bool {
  opaque

  every number: Int {
    if includes(ranges, number) {
      any name: Text { machines.contents().get(name) is some(n) and n == number }
    }
  }
}

// A well-formed list without racks.
pub spec fn is_machine_list(list: [u8]) -> Bool { is_list(list) and racks_in(list).size == 0 }

// The list names just the machines that have these numbers.
pub spec fn shows(machines: Machines, list: [u8], ranges: [Range]) -> Bool {
  opaque

  every name: Text {
    machines_in(list).has(name) == has_machine(machines, ranges, name)
  }
}

pub spec fn is_valid_notice(machines: Machines, notice: Notice) -> Bool {
  is_machine_list(notice.list)
    and are_given_out(machines, notice.fault.machines)
    and shows(machines, notice.list, notice.fault.machines)
}

pub spec fn is_valid_rack(machines: Machines, rack: Rack) -> Bool {
  is_machine_list(rack.list) and every name: Text {
    if machines_in(rack.list).has(name) { machines.contents().has(name) }
  }
}

pub spec fn is_valid(state: State) -> Bool {
  are_numbered(state.machines)
    and (every id: Text {
      if state.notices.contents().get(id) is some(notice) {
        is_valid_notice(state.machines, notice)
      }
    })
    and (every name: Text {
      if state.racks.contents().get(name) is some(rack) { is_valid_rack(state.machines, rack) }
    })
    and every id: Text {
      if state.jobs.contents().get(id) is some(job) {
        are_given_out(state.machines, job.run.machines)
      }
    }
}

pub proof fn new_state_is_valid() { claim is_valid(State {}) }

// The spec's first rule, in the words of the notice that a researcher reads.
pub proof fn met_means_named(state: State, id: Text, notice_id: Text) {
  require is_valid(state)
  claim if state.jobs.row(id) is some(job) and state.notices.row(notice_id) is some(notice) {
    (ran, failed) = (job.run.time, notice.fault.time)
    met(state, none, id, notice_id)
      == (notice.withdrawn_at is none
        and ran.start < failed.end
        and failed.start < ran.end
        and any name: Text {
          machines_in(notice.list).has(name) and has_machine(state.machines, job.run.machines, name)
        })
  }

  if state.jobs.row(id) is some(job) and state.notices.row(notice_id) is some(notice) {
    prove is_valid_notice(state.machines, notice)
    second = max(job.run.time.start, notice.fault.time.start)
    prove every name: Text {
      if state.machines.contents().get(name) is some(number)
          and job.run.covers(number, second)
          and notice.fault.covers(number, second) {
        blocks.share_a_moment_on_a_machine(job.run, notice.fault)
      }
    }
  }
}

// Numbering more machines changes the meaning of no stored ranges.
pub proof fn ranges_keep_meaning(before: Machines, after: Machines, ranges: [Range]) {
  require keeps_numbers(before, after), are_numbered(after), are_given_out(before, ranges)
  claim are_given_out(after, ranges)
  claim every name: Text {
    has_machine(after, ranges, name) == has_machine(before, ranges, name)
  }
}

pub proof fn stays_valid(before: State, after: State) {
  require is_valid(before),
    keeps_numbers(before.machines, after.machines),
    are_numbered(after.machines)
  require identical(after.notices, before.notices),
    identical(after.racks, before.racks),
    identical(after.jobs, before.jobs)
  claim is_valid(after)

  // A stored notice only has numbers that were already given out, so it gains no machine.
  prove every id: Text {
    if before.notices.contents().get(id) is some(notice) { is_valid_notice(after.machines, notice) }
  } by {
    if before.notices.contents().get(id) is some(notice) {
      // Those numbers still stand for the same names.
      ranges_keep_meaning(before.machines, after.machines, notice.fault.machines)
    }
  }

  // Nor does a stored job.
  prove every id: Text {
    if before.jobs.contents().get(id) is some(job) {
      are_given_out(after.machines, job.run.machines)
    }
  } by {
    if before.jobs.contents().get(id) is some(job) {
      // For the same reason.
      ranges_keep_meaning(before.machines, after.machines, job.run.machines)
    }
  }
}

pub proof fn just_those_names(machines: Machines, ranges: [Range], names: [Text]) {
  require are_numbered(machines), stand_for(machines, ranges, names)
  claim are_given_out(machines, ranges)
  claim every name: Text { has_machine(machines, ranges, name) == names.has(name) }
}
