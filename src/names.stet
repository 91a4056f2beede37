// Which names are fit for a printed report, and which a reader would take for each other.
import unicode

fn is_visible(c: Char) -> Bool { not c.is_space() and not unicode.is_default_ignorable(c) }

// Whether it shows something, and has no control character or mark that reorders text. Other
// invisible characters may be among visible ones, since Persian and emoji need joiners.
pub fn prints_as_written(name: Str) -> Bool {
  chars = name.char_list()
  chars.any(c => is_visible(c)) and not chars.any(c => c.is_unsafe_to_print())
}

// A name that was saved before `prints_as_written` was asked of it may have control characters.
fn is_invisible(c: Char) -> Bool {
  not c.is_space() and (unicode.is_default_ignorable(c) or c.is_unsafe_to_print())
}

// Aircraft's keys are saved, so a change to this needs a migration that has them made again.
pub fn likeness_key(name: Str) -> Text {
  // Invisible characters go first, since one may be among spaces, or between a letter and its
  // accent.
  var shown = ""
  for c in name.chars {
    if not is_invisible(c) { shown.push_char(c) }
  }

  unicode.name_key(unicode.words(shown).join(" "))
}

// Whether they differ only in case, in white space at their ends or between their words, in
// invisible characters, or in whether an accented letter is one character or two.
pub fn are_alike(a: Str, b: Str) -> Bool { likeness_key(a) == likeness_key(b) }

fn has_letter_of(name: Str, script: unicode.Script) -> Bool {
  name.char_list().any(c => unicode.is_letter(c) and unicode.script(c) == script)
}

// Whether it has a Latin letter and also a Cyrillic or a Greek one, many of which look Latin.
pub fn mixes_scripts(name: Str) -> Bool {
  has_letter_of(name, :latin) and (has_letter_of(name, :cyrillic) or has_letter_of(name, :greek))
}
