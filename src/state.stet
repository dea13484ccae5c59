// The stored data, and the rules that it follows.
import server/saved_state { Tx }
import server/store
import ./blocks { Machine }
import ./roles

pub data Project { leaders: List<Text> }

pub data Rack { list: Text }  // Its machines, as a compact list.

pub data MachineIndexes { number: store.Index<Int> }

pub MachineIndexes is store.Indexes<Text, Machine> {
  fn add_keys(edit self, _name: Text, machine: Machine) { @number.add_unique(machine) }
}

pub type State {
  pub projects: store.Table<Text, Project> = store.Table(),
  pub racks: store.Table<Text, Rack> = store.Table(),
  pub machines: store.Table<Text, Machine, store.InMemory, MachineIndexes> = store.Table(),
}

pub State is store.Tables

pub const database = saved_state.Database<State>.new()

pub State is saved_state.Stored {
  keeps_members = true

  // This runs after every change, whichever route made it. If a rule is broken, nothing is saved.
  fn rules(before: State, after: State, edit tx: Tx) {
    // A new table won't compile until it's listed here.
    State { projects, racks, machines } = after
    by_operator = roles.operates(tx.role)

    leaders_guarded = projects.all_changes(before.projects, (_, _, _) => by_operator)
    tx.guard_rule("only an operator names a project's leaders", leaders_guarded)

    racks_guarded = racks.all_changes(before.racks, (_, _, _) => by_operator)
    tx.guard_rule("only an operator changes a rack", racks_guarded)

    numbers_fixed = machines.all_old_rows(before.machines, _ => false)
    tx.guard_rule("a machine keeps its number", numbers_fixed)
  }
}
