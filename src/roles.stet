// Who may do what. Each member has one role.
import json { Json }

// An account stores its role's position here, so never reorder these. The admin has to stay last,
// since the library only lets staff manage those who rank below them.
pub type Role = operator | engineer | asset_manager | admin
pub Role is Json

pub fn Role.of_rank(rank: Int) -> Role {
  Role.all.get(rank) else panic("an account's rank is the position of a role")
}
