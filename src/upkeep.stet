// The wear on a tower. It's kept apart from the tower's works, so that it can't change what was
// built.

pub const max_soot = 8

pub type Soot = Int where 0 <= it <= max_soot

// A tower that's as good as new has the defaults.
pub data Condition { soot: Soot = 0 }
