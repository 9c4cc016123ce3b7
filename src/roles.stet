// Who may do what. Each member has one role, and a handler's first parameter says which it needs.
import error
import json { Json }
import server/http { SignedIn }
import server/verbs { NoDatabase }

// An account stores its role's position here, so never reorder these. The admin has to stay last,
// since the library counts any higher rank as staff too.
pub type Role = operator | engineer | asset_manager | admin
pub Role is Json

pub fn Role.of_rank(rank: Int) -> Role {
  Role.all.get(rank) else panic("an account's rank is the position of a role")
}

// Someone who may ask for a permit, withdraw one or hand one over.
pub check OperatorOrEngineer { pub readonly id: Text, pub readonly is_engineer: Bool }

pub OperatorOrEngineer is verbs.Caller<Text> {
  checks = names_except([:operator, :engineer])
  fn admit(take by: SignedIn<Text>, _given: (), edit _tx: NoDatabase) -> OperatorOrEngineer {
    claim if succeeds {
      (by.role == Int(Role.operator) or by.role == Int(Role.engineer)) and result.id == by.id
    }

    claim if succeeds { result.is_engineer == (by.role == Int(Role.engineer)) }

    check_role(by, [:operator, :engineer])
    OperatorOrEngineer { id: by.id, is_engineer: Role.of_rank(by.role) == :engineer }
  }
}

pub check Engineer { pub readonly id: Text }

pub Engineer is verbs.Caller<Text> {
  checks = names_except([:engineer])
  fn admit(take by: SignedIn<Text>, _given: (), edit _tx: NoDatabase) -> Engineer {
    claim if succeeds { by.role == Int(Role.engineer) and result.id == by.id }

    check_role(by, [:engineer])
    Engineer { id: by.id }
  }
}

pub check AssetManager { pub readonly id: Text }

pub AssetManager is verbs.Caller<Text> {
  checks = names_except([:asset_manager])
  fn admit(take by: SignedIn<Text>, _given: (), edit _tx: NoDatabase) -> AssetManager {
    claim if succeeds { by.role == Int(Role.asset_manager) and result.id == by.id }

    check_role(by, [:asset_manager])
    AssetManager { id: by.id }
  }
}

// A role doesn't include those that rank below it, so an admin is no engineer.
fn check_role(caller: SignedIn<Text>, allowed: [Role]) {
  if not allowed.has(Role.of_rank(caller.role)) { fail error.forbidden(code: "wrong_role") }
}

fn names_except(allowed: [Role]) -> List<Str> {
  Role.all.filter(role => not allowed.has(role)).map(role => role.name)
}
