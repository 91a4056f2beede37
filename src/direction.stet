// Puts a name on a page so that it can't change the order in which the text around it is laid out.
import markup

// The code points whose Bidi_Class is R, AL, RLE, RLO or RLI in Unicode 15, including those that
// are set aside for such letters. Stet's library doesn't have that property. A signed page's bytes
// depend on this, so never edit it.
const right_to_left: List<(Int, Int)> = [
  (0x590, 0x590),
  (0x5be, 0x5be),
  (0x5c0, 0x5c0),
  (0x5c3, 0x5c3),
  (0x5c6, 0x5c6),
  (0x5c8, 0x5ff),
  (0x608, 0x608),
  (0x60b, 0x60b),
  (0x60d, 0x60d),
  (0x61b, 0x64a),
  (0x66d, 0x66f),
  (0x671, 0x6d5),
  (0x6e5, 0x6e6),
  (0x6ee, 0x6ef),
  (0x6fa, 0x710),
  (0x712, 0x72f),
  (0x74b, 0x7a5),
  (0x7b1, 0x7ea),
  (0x7f4, 0x7f5),
  (0x7fa, 0x7fc),
  (0x7fe, 0x815),
  (0x81a, 0x81a),
  (0x824, 0x824),
  (0x828, 0x828),
  (0x82e, 0x858),
  (0x85c, 0x88f),
  (0x892, 0x897),
  (0x8a0, 0x8c9),
  (0x200f, 0x200f),
  (0x202b, 0x202b),
  (0x202e, 0x202e),
  (0x2067, 0x2067),
  (0xfb1d, 0xfb1d),
  (0xfb1f, 0xfb28),
  (0xfb2a, 0xfd3d),
  (0xfd50, 0xfdce),
  (0xfdf0, 0xfdfc),
  (0xfe70, 0xfefe),
  (0x10800, 0x1091e),
  (0x10920, 0x10a00),
  (0x10a04, 0x10a04),
  (0x10a07, 0x10a0b),
  (0x10a10, 0x10a37),
  (0x10a3b, 0x10a3e),
  (0x10a40, 0x10ae4),
  (0x10ae7, 0x10b38),
  (0x10b40, 0x10d23),
  (0x10d28, 0x10d2f),
  (0x10d3a, 0x10e5f),
  (0x10e7f, 0x10eaa),
  (0x10ead, 0x10efc),
  (0x10f00, 0x10f45),
  (0x10f51, 0x10f81),
  (0x10f86, 0x10fff),
  (0x1e800, 0x1e8cf),
  (0x1e8d7, 0x1e943),
  (0x1e94b, 0x1eeef),
  (0x1eef2, 0x1efff),
]

fn is_right_to_left(c: Char) -> Bool {
  right_to_left.any(((first, last)) => first <= Int(c) <= last)
}

const end_of_isolate: Str = "\u{2069}"

// Returns a name that has no right-to-left character just as it is.
pub fn isolated(name: Str) -> Html {
  if name.is_ascii() or not name.char_list().any(c => is_right_to_left(c)) { return "{name}" }

  // A name that an earlier release saved may have controls that would get out of a <bdi>. Those
  // are an isolate that's never ended, the end of one that never began, and the end of a paragraph.
  var inside = "", open_isolates = 0
  for c in name.chars {
    match c {
      '\u{2066}'..='\u{2068}' => open_isolates += 1
      '\u{2069}' if open_isolates == 0 => continue
      '\u{2069}' => open_isolates -= 1
      else => {}
    }

    inside.push_char(if c is '\u{1c}'..='\u{1e}' | '\u{85}' | '\u{2029}' { ' ' } else { c })
  }

  "<bdi>{inside}{end_of_isolate.repeat(open_isolates)}</bdi>"
}

expect isolated("José <٧>\u{2066}").text() == "José &lt;٧&gt;\u{2066}"
expect isolated("<שרה>").text() == "<bdi>&lt;שרה&gt;</bdi>"
expect isolated("\u{2069}ש\u{2029}ר\u{2067}ה").text() == "<bdi>ש ר\u{2067}ה\u{2069}</bdi>"
