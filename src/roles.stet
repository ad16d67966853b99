// Who is a harbor master. The library stores each member's role as a number, which is 0 for
// everyone else.

import server/members { Members }

pub const harbor_master_role = 1

pub fn is_harbor_master(role: Int) -> Bool { role >= harbor_master_role }

pub fn count_harbor_masters(everyone: Members) -> Int {
  everyone.list().items.count(member => is_harbor_master(member.role))
}
