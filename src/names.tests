test "a name can't have a control character, a line break or a mark that reorders text" {
  // The last five ranges are Unicode's Bidi_Control characters, and its two separators.
  (first, last) = each(
    (0x0, 0x1f),
    (0x7f, 0x9f),
    (0x61c, 0x61c),
    (0x200e, 0x200f),
    (0x202a, 0x202e),
    (0x2066, 0x2069),
    (0x2028, 0x2029),
  )

  for code in first..=last {
    c = Char.of(u32(code)) else panic("none of these is a surrogate")
    for name in ["{c}N1", "N{c}1", "N1{c}"] { expect not prints_as_written(name) }
  }
}

test "a name has to show something" {
  unseen = each(" ", "\u{a0}", "\u{ad}", "\u{34f}", "\u{200b}", "\u{3164}", "\u{fe0f}", "\u{e0041}")
  expect not prints_as_written(unseen) and not prints_as_written("{unseen} {unseen}")
}

test "a name may be in any script" {
  expect prints_as_written(
    each(
      "N12345",
      "G-ABCD (s/n 17)",
      "huile\u{a0}moteur",
      "Ö",
      "O\u{308}l",
      "燃料",
      "שמן",
      "روغن\u{200c}ها",
      "🛩\u{fe0f}",
    )
  )
}
