// Which names a draft takes. Its fluids and each list of its items follow one rule, in different
// words.
part of report

// This isn't part of `Name`, which saved rows have to fit too. A signed report has to go on
// loading, whatever names it has.
fn check_name(name: Str, of: Literal) {
  if names.prints_as_written(name) { return }
  fail error.new(
    422,
    "the {of}'s name has to be visible, with no control characters or direction marks",
    code: "unprintable_name",
  )
}

// A weighing can have this many fluids, and an amendment this many items in each list.
const max_entries = 100

table EntryKind | noun: Literal | holder: Literal | full_code: Literal | alike_code: Literal {
  fluid         | "fluid"       | "a weighing"    | "too_many_fluids"  | "similar_fluid"
  item          | "item"        | "a list"        | "too_many_items"   | "similar_item"
}

table alike_sentence(kind: EntryKind) -> Literal {
  :fluid => `the draft already has a fluid named "{typed_name}", so set or remove it by that name`
  :item  => `that list already has an item named "{typed_name}", so set or clear it by that name`
}

// A saved entry is replaced by exactly its name. A new name is refused if it's alike to a saved
// one, so that entering something twice doesn't count it twice.
fn check_entry_name<T>(entries: Map<Text, T>, name: Str, kind: EntryKind) {
  check_name(name, of: kind.noun)
  if entries.has(name) { return }
  if entries.size >= max_entries {
    fail error.new(
      422,
      "{kind.holder} can have {max_entries} {kind.noun}s",
      code: "{kind.full_code}",
    )
  }

  // An older weighing may have several alike fluids, and then this is the first that's shown.
  alike = entries.keys().filter(saved => names.are_alike(saved, name)).min() else return
  fail errors.giving_name(error.new(422, code: "{kind.alike_code}"), alike_sentence(kind), alike)
}
