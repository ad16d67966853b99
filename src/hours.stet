// A tower's hours of work for one day, which pay for both restoration and upkeep.

pub const hours_per_day = 6

pub type Hours = Int where 0 <= it <= hours_per_day

pub data NotEnoughHours { needed: Int, left: Int }

pub fn spend(edit hours_left: Hours, needed: Int) {
  if needed > hours_left { fail NotEnoughHours { needed, left: hours_left } }
  hours_left -= needed
}
