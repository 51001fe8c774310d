// What each role may do. Someone who has only signed up is still a guest.

import server/members { Members }

// `level` is the role as the library stores it with an account, so it must never change.
pub table Role | level: Int {
  guest        | 0
  collector    | 1
  researcher   | 2
  admin        | 3
}

pub fn may_collect(level: Int) -> Bool {
  // The route and the rule on every change both ask this, so a slip here would get past both.
  claim every role: Role {
    if level == role.level { result == (role is :collector | :admin) }
  }

  level == Role.collector.level or level == Role.admin.level
}

pub fn may_research(level: Int) -> Bool {
  level == Role.researcher.level or level == Role.admin.level
}

pub fn is_admin(everyone: Members, id: Str) -> Bool { everyone.get(id)?.role == Role.admin.level }
