// Makes the values that several modules' tests need. Text that isn't well formed is a mistake in
// the test, so it panics.

import ./harbors { Harbor }
import ./pattern { Beats, Pattern, read_beats }
import ./point { Point }
import ./title { Title }
import ./voyage { Ship }

pub fn pattern(text: Str) -> Pattern { Pattern.read(text) else panic("not a pattern") }
pub fn beats(text: Str) -> Beats { read_beats(text) else panic("not beats") }
pub fn title(text: Str) -> Title { Title.read(text) else panic("not a title") }

// The smack Tern. Her navigator is bold, and knows just where she starts.
pub fn tern(bound_for: Harbor, start: Point) -> Ship {
  Ship { name: "Tern", vessel: :smack, temper: :bold, bound_for, start, reckoning: start }
}
