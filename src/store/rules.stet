// What any change to a report has to keep true. These functions do nothing but make the change,
// and are here for their claims.
part of store

// Every write goes through here, so these claims are proved for every route.
fn keep_rules(edit group: Report, change: pure fn(edit Report) fails error.Error) {
  // A signed report never changes.
  claim if succeeds and (old group).sheet is some(before) and before.status == :signed {
    identical(group, old group)
  }

  claim if succeeds and (old group).readings_agree() { group.readings_agree() }

  // Only a draft is edited. So a report's figures stay beside what they were worked out from.
  claim if succeeds and (old group).sheet is some(before) and before.status != :draft {
    group.sheet is some(after)
      and after.tolerance_lb == before.tolerance_lb
      and after.pitch_deg == before.pitch_deg
      and (after.status == :draft or after.figures == before.figures)
      and identical(group.reactions, (old group).reactions)
      and identical(group.fluids, (old group).fluids)
      and identical(after.equipment, before.equipment)
  }

  // A change of base is a move, and this is all that it changes. So it never loses, adds or alters
  // an item, a draft stays a draft, and a finished amendment stays finished.
  claim if succeeds and (old group).sheet is some(before) and group.sheet is some(after) {
    if after.base != before.base {
      Sheet { base, aircraft: name, totals, revision, .. } = after
      identical(after, Sheet { ..before, base, aircraft: name, totals, revision })
        and revision > before.revision
        and identical(group.reactions, (old group).reactions)
        and identical(group.fluids, (old group).fluids)
    } else {
      // Otherwise only a draft weighing's aircraft changes, and finished totals stay as they are.
      (after.aircraft == before.aircraft or (old group).is_draft_of(:weighing))
        and (after.totals == before.totals or before.status == :draft or after.status == :draft)
    }
  }

  // A revision always stands for the same entries, so an inspector signs what they looked at.
  claim if succeeds and (old group).sheet is some(before) and group.sheet is some(after) {
    after.revision > before.revision
      or (after.revision == before.revision and before.status != :draft)
  }

  claim if succeeds and (old group).is_balanced() { group.is_balanced() }

  // A report's figures are those of the readings, pitch and fluids that are saved with them, or of
  // an amendment's base and items.
  claim if succeeds and (old group).figures_match_entries() { group.figures_match_entries() }

  // It stays the kind that it was opened as, and always names who opened it, and when.
  claim if succeeds and (old group).sheet is some(before) and group.sheet is some(after) {
    after.kind() == before.kind()
      and after.mechanic == before.mechanic
      and after.opened_at == before.opened_at
  }

  // Only a finished report is signed, and that changes nothing but its status and its signature.
  claim if succeeds and group.sheet is some(after) and after.status == :signed {
    (old group).sheet is some(before)
      and before.status != :draft
      and after == Sheet { ..before, status: :signed, signature: after.signature }
  }

  // The page prints whatever has a signature, so nothing has one unless it's signed.
  claim if succeeds and (old group).signature_matches_status() { group.signature_matches_status() }

  // No route enters a name that would print as something else. One that's already saved may stay,
  // and an amendment is given its base's.
  claim if succeeds and group.sheet is some(after) {
    names.prints_as_written(after.aircraft)
      or ((old group).sheet is some(before) and before.aircraft == after.aircraft)
      or after.kind() == :amendment
  }

  claim if succeeds {
    every name: Text {
      if group.fluids.has(name) {
        names.prints_as_written(name) or (old group).fluids.has(name)
      }
    }
  }

  // No fluid is counted twice under alike names. Two that are both already saved may stay.
  claim if succeeds {
    every name: Text, other: Text {
      if group.fluids.has(name) and group.fluids.has(other) and names.are_alike(name, other) {
        name == other or ((old group).fluids.has(name) and (old group).fluids.has(other))
      }
    }
  }

  // An item's name prints as it's written, and no item is counted twice under alike names.
  claim if succeeds {
    every list: ItemList, name: Text {
      if group.items(list).has(name) and not (old group).items(list).has(name) {
        names.prints_as_written(name) and every other: Text {
          if group.items(list).has(other) and names.are_alike(name, other) { name == other }
        }
      }
    }
  }

  // A new table won't compile until it's listed here. Decide what its rules are then.
  Report { sheet: _, reactions: _, fluids: _ } = group
  change(edit group)
}

// Every write but a move or a signing goes through here too.
fn edit_as_mechanic(edit group: Report, change: pure fn(edit Report) fails error.Error) {
  // No edit leaves a report signed.
  claim if succeeds and group.sheet is some(after) { after.status != :signed }

  // No edit changes a base. Only `rebase` does, and it doesn't come through here.
  claim if succeeds and (old group).sheet is some(before) and group.sheet is some(after) {
    after.base == before.base
  }

  change(edit group)
}
