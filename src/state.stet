// The stored data, and the rules that it follows.
import server/saved_state { Tx }
import server/store
import ./roles

pub data Project { leaders: List<Text> }

pub type State { pub projects: store.Table<Text, Project> = store.Table() }
pub State is store.Tables

pub const database = saved_state.Database<State>.new()

pub State is saved_state.Stored {
  keeps_members = true

  // This runs after every change, whichever route made it. If a rule is broken, nothing is saved.
  fn rules(before: State, after: State, edit tx: Tx) {
    State { projects } = after  // A new table won't compile until it's listed here.
    by_operator = roles.operates(tx.role)

    leaders_guarded = projects.all_changes(before.projects, (_, _, _) => by_operator)
    tx.guard_rule("only an operator names a project's leaders", leaders_guarded)
  }
}
