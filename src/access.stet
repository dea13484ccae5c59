// Who may do what. Handlers don't test the caller themselves.
import error
import server/http { SignedIn }
import server/verbs { NoDatabase }
import ./roles { Role }

// An operator or an admin.
pub check Operator { pub caller: SignedIn<Text> }

pub Operator is verbs.Caller<Text> {
  checks = ["operator"]
  role = Role.operator.rank
  fn admit(take by: SignedIn<Text>, _given: (), edit _tx: NoDatabase) -> Operator {
    Operator { caller: by }
  }
}

// The scheduler or an admin.
pub check Scheduler { pub caller: SignedIn<Text> }

pub Scheduler is verbs.Caller<Text> {
  checks = ["scheduler"]
  fn admit(take by: SignedIn<Text>, _given: (), edit _tx: NoDatabase) -> Scheduler {
    if not roles.uploads(by.role) { fail error.forbidden() }
    Scheduler { caller: by }
  }
}
