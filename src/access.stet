// Who may do what. Everyone who has an account may read everything, and each kind of write belongs
// to one role.
import error
import json { Json }
import server/http { SignedIn }
import server/verbs

// `number` is the role that server/members stores, so don't renumber these. It isn't a rank: an
// admin can't do a purchasing manager's work, and nor can a purchasing manager do an engineer's.
pub table Role       | number: Int {
  viewer             | 0
  engineer           | 1
  purchasing_manager | 2
  admin              | 3
}

pub Role is Json

pub fn role_numbered(number: Int) -> Role {
  Role.all.first_where(role => role.number == number) else panic("every account is given a Role")
}

fn require_role(caller: SignedIn<Text>, role: Role) {
  if caller.role != role.number { fail error.forbidden(code: "wrong_role") }
}

pub check Engineer { pub readonly caller: SignedIn<Text> }

pub Engineer is verbs.Caller<Text> {
  checks = ["engineer"]
  fn admit(take by: SignedIn<Text>, _given: (), edit _tx: verbs.NoDatabase) -> Engineer {
    require_role(by, :engineer)
    Engineer { caller: by }
  }
}

pub check PurchasingManager { pub readonly caller: SignedIn<Text> }

pub PurchasingManager is verbs.Caller<Text> {
  checks = ["purchasing_manager"]
  fn admit(take by: SignedIn<Text>, _given: (), edit _tx: verbs.NoDatabase) -> PurchasingManager {
    require_role(by, :purchasing_manager)
    PurchasingManager { caller: by }
  }
}
