// Which names of aircraft and fluids are fit for a printed report.
import unicode

fn is_visible(c: Char) -> Bool { not c.is_space() and not unicode.is_default_ignorable(c) }

// Whether it shows something, and has no control character or mark that reorders text. Other
// invisible characters may be among visible ones, since Persian and emoji need joiners.
pub fn prints_as_written(name: Str) -> Bool {
  chars = name.char_list()
  chars.any(c => is_visible(c)) and not chars.any(c => c.is_unsafe_to_print())
}
