import sim

test "a name can't have a control character, a line break or a mark that reorders text" {
  // The last five ranges are Unicode's Bidi_Control characters, and its two separators.
  (first, last) = each(
    (0x0, 0x1f),
    (0x7f, 0x9f),
    (0x61c, 0x61c),
    (0x200e, 0x200f),
    (0x202a, 0x202e),
    (0x2066, 0x2069),
    (0x2028, 0x2029),
  )

  for code in first..=last {
    c = Char.of(u32(code)) else panic("none of these is a surrogate")
    for name in ["{c}N1", "N{c}1", "N1{c}"] { expect not prints_as_written(name) }
  }
}

test "a name has to show something" {
  unseen = each(" ", "\u{a0}", "\u{ad}", "\u{34f}", "\u{200b}", "\u{3164}", "\u{fe0f}", "\u{e0041}")
  expect not prints_as_written(unseen) and not prints_as_written("{unseen} {unseen}")
}

test "a name may be in any script" {
  expect prints_as_written(
    each(
      "N12345",
      "G-ABCD (s/n 17)",
      "huile\u{a0}moteur",
      "Ö",
      "O\u{308}l",
      "燃料",
      "שמן",
      "روغن\u{200c}ها",
      "🛩\u{fe0f}",
    )
  )
}

// ## Alike names

// Each row has ways to type one letter, and no two rows are the same letter.
const letters: List<List<Text>> = [
  ["o", "O"],
  ["ö", "Ö", "o\u{308}", "O\u{308}", "O\u{200b}\u{308}"],
  ["ó", "Ó", "o\u{301}"],
  ["ệ", "Ệ", "e\u{323}\u{302}", "ê\u{323}", "E\u{302}\u{34f}\u{323}"],
  ["о", "О"],  // Cyrillic
  ["й", "Й", "И\u{306}"],
  ["σ", "ς", "Σ"],
  ["ß", "ẞ", "ss", "SS"],
  ["i", "I"],
  ["ı"],
  ["한", "\u{1112}\u{1161}\u{11ab}"],
  ["2"],
  ["²"],
]

const gaps: [Str] = [" ", "  ", "\u{a0}", "\u{3000}", "\t", " \u{200b} "]
const invisibles: [Str] = ["", "", "\u{200b}", "\u{ad}", "\u{feff}\u{200d}", "\u{200e}", "\u{8}"]

// Words whose letters are positions in `letters`.
type Word = List<Int> where not it.is_empty()

fn any_word() -> Word {
  List.filled_by(1 + Sim.below(3), _ => Sim.below(letters.size))
}

// One of the ways that someone might type these words.
fn typed(words: [Word]) -> Text {
  var name = ""
  for at, word in words {
    if at > 0 or Sim.below(2) == 0 { name.add(sim.one_of(gaps)) }
    for letter in word {
      name.add("{sim.one_of(invisibles)}{sim.one_of(letters[letter])}")
    }
  }

  "{name}{sim.one_of(["", sim.one_of(gaps)])}{sim.one_of(invisibles)}"
}

test "names are alike just when they have the same words, however each is typed" (size: u8) {
  words = List.filled_by(1 + size % 3, _ => any_word())
  expect are_alike(typed(words), typed(words))

  var other = copy words
  other[Sim.below(words.size)] = any_word()
  expect are_alike(typed(words), typed(other)) == (other == words)
  expect are_alike(typed(words), typed([words.flat_map(word => word)])) == (words.size == 1)
}

test "an accent counts, and so does any other difference between letters" {
  for i, ways in letters {
    for j, others in letters {
      expect ways.all(a => others.all(b => are_alike(a, b) == (i == j)))
    }
  }
}

fn chars_with(property: Str) -> List<Char> {
  ranges = unicode.property_ranges(property) else panic("Unicode has that property")
  var chars = List<Char>()
  for range in ranges.chunks(2) {
    for code in range[0]..=range[1] {
      chars.push(Char.of(u32(code)) else panic("none of these is a surrogate"))
    }
  }

  chars
}

test "every kind of space, invisible character and case is alike to the plain one" {
  for c in chars_with("White_Space") {
    expect are_alike("{c}a{c}{c}b{c}", "a b") and not are_alike("a{c}b", "ab")
  }

  for c in chars_with("Default_Ignorable_Code_Point") {
    expect are_alike("{c} a{c}b {c} c{c}", "ab c")
  }

  // By Unicode's default rules the dotless ı is a letter of its own, though its capital is I.
  for c in chars_with("Cased").filter(c => c != 'ı') {
    expect [unicode.upper("{c}"), unicode.lower("{c}"), unicode.nfd("{c}")].all(
      other => are_alike("{c}", other)
    )
  }
}

// A database has keys like these, so its reports wouldn't be found under any others.
expect likeness_key(" G-O\u{308}L\u{a0} Stra\u{200b}ße ") == "g-öl strasse"

// ## Mixed scripts

test "any Latin letter mixes with any Cyrillic or Greek one, wherever each is" {
  for c in chars_with("Latin").filter(c => unicode.is_letter(c)) {
    expect mixes_scripts("{c}ж") and mixes_scripts("λ 2 {c}") and not mixes_scripts("{c}a")
  }

  for c in (chars_with("Cyrillic") + chars_with("Greek")).filter(c => unicode.is_letter(c)) {
    expect mixes_scripts("{c}da") and mixes_scripts("i{c}a") and mixes_scripts("é 田 {c}")
    expect not mixes_scripts("{c}жλ")
  }
}

// The last three have a Roman numeral, a Cyrillic thousands sign and a micro sign.
test "other scripts, and what isn't a letter of those three, may go with any name" {
  expect not mixes_scripts(
    each("", "Jose\u{301}", "Иван-2", "田中 Ken", "Dana דנה", "Иван Ⅷ", "ida \u{482}", "\u{b5}a")
  )
}
