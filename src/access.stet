// Who may do what. Anyone who is signed in may read, and a handler that writes takes one of the
// callers below.
import error
import json { Json }
import server/http { SignedIn }
import server/verbs { NoDatabase }

// An account stores its role's `level`, so those numbers can't change. A higher level doesn't
// include the lower ones: a designer doesn't record repairs. The owner is the first account,
// which outranks the admins so that it can remove one.
pub table Role | level: Int | designs: Bool | repairs: Bool {
  reader       | 0          | false         | false
  service      | 1          | false         | true
  designer     | 2          | true          | false
  admin        | 3          | true          | true
  owner        | 4          | true          | true
}

pub Role is Json

pub fn role_at(level: Int) -> Role? { Role.all.first_where(role => role.level == level) }

pub fn may_design(level: Int) -> Bool { role_at(level) is some(role) and role.designs }
pub fn may_repair(level: Int) -> Bool { role_at(level) is some(role) and role.repairs }

pub check Designer { pub caller: SignedIn<Text> }

pub Designer is verbs.Caller<Text> {
  checks = ["designer"]

  fn admit(take by: SignedIn<Text>, _given: (), edit _tx: NoDatabase) -> Designer {
    if not may_design(by.role) { fail error.forbidden("Only a designer may do that.") }

    Designer { caller: by }
  }
}

pub check Technician { pub caller: SignedIn<Text> }

pub Technician is verbs.Caller<Text> {
  checks = ["service"]

  fn admit(take by: SignedIn<Text>, _given: (), edit _tx: NoDatabase) -> Technician {
    if not may_repair(by.role) { fail error.forbidden("Only service staff may do that.") }

    Technician { caller: by }
  }
}
