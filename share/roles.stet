// Each account has one role, which is saved as its rank (`user.role`). A higher rank manages the
// accounts of lower ones, but doesn't do their work. access.stet says what each role may do.

pub type Role = newcomer | stagehand | floor_manager | producer

// The gaps are for later roles, since a saved rank can't change its meaning.
pub table Role.rank(self) -> Int {
  :newcomer      => 0
  :stagehand     => 10
  :floor_manager => 20
  :producer      => 30
}

pub fn with_rank(rank: Int) -> Role {
  claim every role: Role {
    if role.rank() == rank { result == role }
  }

  claim result is :newcomer or result.rank() == rank

  match rank {
    10 => :stagehand
    20 => :floor_manager
    30 => :producer
    else => :newcomer
  }
}

pub table Role.label(self) -> Str {
  :newcomer      => "Newcomer"
  :stagehand     => "Stagehand"
  :floor_manager => "Floor manager"
  :producer      => "Producer"
}
