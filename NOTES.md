# Notes

## Open questions about the spec

None.

## Rules that must always hold

1. A reading counts as its gross minus its tare, and one that would be negative is refused.
2. Repeat readings are accepted only if they're all within the tolerance of each other, and their
   average is rounded half to even.
3. The empty weight has every fluid that counts toward it, and none that doesn't.
4. An amendment's weight and moment are exactly its base's, plus what was installed, less what was
   removed.
5. A report's balance point is always between the smallest and largest arms of its three reactions.
   An amendment's are those of the weighing that its chain began with.
6. No entry gives a draft a new fluid whose name is alike to another of its fluids, or an item whose
   name is alike to another in the same list.
7. Nobody else can see or change a mechanic's draft, and it's still there when they come back on
   another device.
8. Only an inspector signs, and only the finished report that they looked at.
9. Even when several inspectors sign at once, an amendment is signed only while its base is the
   aircraft's current report, and a weighing never replaces a report that was signed after it was
   opened unless its inspector names that report.
10. A signed report never changes, whatever names it has, and even once it's no longer current.
11. Neither a move nor a rejection loses, adds or alters an entry, and a move changes no other report.
12. An amendment isn't moved while one of its items has a name alike to one in the same list of an
    amendment of that aircraft that was signed after its base.
13. A move, a signing or a rejection that's refused changes nothing.
14. No name changes the order in which the text around it is laid out on a page, even on a report that
    was signed long ago.
15. No caller can disable the admin whom ADMIN_NAME names. Starting the service never enables an account
    or changes a password.

## Other rules that a user would notice

Those that are marked "(owner)" were open questions, which the owner decided.

### Accounts

- An account's role is for good once it has joined, so no account signs its own work.
- An invitation's code works once, for seven days, and disabling its account ends it. Inviting a name
  again before it has joined keeps its `id`, and replaces its role as well as its code.
- A letter's script is the one that Unicode gives it, so the micro sign "µ" and the mathematical "𝐢"
  aren't Greek or Latin. An older invitation of a name that mixes scripts works until it runs out, but
  can't be sent again. ADMIN_NAME isn't an invitation, so it may mix them.
- Admins come only from ADMIN_NAME and ADMIN_PASSWORD. Accounts can be disabled, but not removed.
- ADMIN_NAME names an account in any case of letters, as signing in does. If it's unset, or names a
  mechanic or an inspector, nobody manages admins, and that account can be disabled like any other.
- A session lasts 30 days. An account can have 20, and one more ends the least recently used.

### Drafts and figures

- A draft lasts until its mechanic discards it. There's no quota on drafts, or on the replies that are
  kept for a day under idempotency keys (owner).
- If two devices set the same scale or fluid, the later one wins.
- One reading is a valid set. A rejected set isn't saved, and the scale keeps what it had.
- The mechanic sets each weighing's tolerance, with no shop's limit, and the inspector judges it
  (owner). It can't be tightened so far that saved readings would disagree.
- The tolerance applies to net readings, so 310 lb with a tare of 10 agrees with 400 lb with a tare
  of 100 (owner).
- A scale may bear 0 lb, and the inspector judges that (owner). Together, the scales have to bear more
  than the fluids that are taken out, whatever is added back.
- A `PATCH` with a `pitch_deg` of null clears the pitch.
- A corrected arm is rounded to a hundredth before it's used, so a printout can be checked by hand.
- `cg_height_in` is for the aircraft as it stood on the scales. A fluid's arm isn't corrected for
  pitch, since it's applied once the aircraft has been reduced to level.
- A report's arm is rounded before it's compared with the three corrected arms, and is never clamped to
  them (owner). At a steep pitch, an accepted one can be outside the arms as they were entered.
- Nothing checks that a removed item was ever installed. The inspector judges that.
- A number with too many decimal places is refused, not rounded.
- The limits are 1,000,000 lb for a weight, ±10,000 in for an arm, 0 to 1,000 in for a height, ±45°
  of pitch, 100 readings at a scale, 100 fluids, 100 items in each list, and 100 characters for a name.

### Names

- An aircraft's, a fluid's or an item's name has to show something, and can't have a control character
  or a mark that changes the text's direction. One that's already saved stays until its mechanic
  changes it, and an amendment takes its base's aircraft just as that's spelled.
- By Unicode's default rules of case, "Straße" is alike to "STRASSE", but the Turkish "ı" isn't alike
  to "I". "m²" isn't alike to "m2", nor a Cyrillic letter to the Latin one that it looks like.
- The invisible characters are Unicode's default ignorable ones, and any control character in an
  older name. One of them alone isn't a space between words.
- If several saved fluids are alike to a new one, the error names the first that the draft shows. Once
  one of two alike fluids is removed, it can't be entered again beside the other.
- Fluids are shown in the order of their names' code points, as in "TKS", "oil", "Öl". Items are too,
  but with A to Z taken as lower case, as in "oil", "TKS", "Öl". An amendment's page lists what was
  removed and then what was installed.
- A right-to-left character is one of Unicode 15's classes R and AL, or a mark that begins right-to-left
  text. Arabic digits aren't. A name that has none is printed just as it's saved. In an older name that
  has one, a control that ends a paragraph is printed as a space, and the marks that begin and end an
  isolate are made to pair up.

### Signing, moving and rejecting

- "Signed last" goes by the order in which signings are saved, whatever the clocks say. Among reports
  that were signed before there were amendments it goes by their times of signing, and then by number.
- A weighing was opened when its draft was, even if it's since been reopened or given another aircraft.
  A report that shows the very same time wasn't signed after that.
- `replaces` has to be a whole number or null, even where it's ignored.
- A base can have any number of unsigned amendments. One that's superseded can still be edited, still
  shows its figures, and stays in the inspectors' list while it's finished.
- An item is repeated by its name alone, whatever its weight and arm, and even if a later amendment
  undid it or the aircraft has since been weighed. If several amendments repeat items, the error gives
  the one with the lowest number.
- A rejection keeps no reason and no inspector's name, and needs no `revision`.

### Replies

- Another mechanic who tries to edit, reopen, move or discard a signed report gets 404, though they can
  read it.
- An edit of a finished or signed report gets `finished` or `signed`, and not `wrong_kind`. Clearing
  a scale, a fluid or an item that a draft can't have gets `wrong_kind`, and not 404.
- An empty `aircraft=` in a list is the same as leaving it out.
- Gaps in the reports' numbers aren't private, and nor is a finished report's `revision`, which
  shows how many edits its draft had (owner).
