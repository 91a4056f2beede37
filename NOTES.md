# Notes

## Open questions about the spec

None.

## Rules that must always hold

1. A reading counts as its gross minus its tare, and one that would be negative is refused.
2. Repeat readings are accepted only if they're all within the tolerance of each other, and their
   average is rounded half to even.
3. The empty weight has every fluid that counts toward it, and none that doesn't.
4. A report's balance point is always between the smallest and largest arms of its three reactions.
   An amendment's are those of the weighing that its chain began with.
5. A signed report never changes, whatever names it has, and even once it's no longer current.
6. Only an inspector signs, and only the finished report that they looked at.
7. Nobody else can see or change my draft, and it's still there when I come back on another device.
8. No entry gives a draft a new fluid whose name is alike to another of its fluids, or an item whose
   name is alike to another in the same list.
9. An amendment is signed only while its base is the aircraft's current report, even when several
   inspectors sign at once.
10. An amendment's weight and moment are exactly its base's, plus what was installed, less what was
    removed.
11. A move never loses, adds or alters an item.
12. A move changes no other report, and one that's refused changes nothing.
13. A weighing never replaces a report that was signed after it was opened unless its inspector names
    that report, even when several sign at once. A refused signing changes nothing.
14. An amendment isn't moved while one of its items has a name alike to one in the same list of an
    amendment of that aircraft that was signed after its base.
15. No caller can disable the admin whom ADMIN_NAME names. Starting the service never enables an account
    or changes a password.
16. No name changes the order in which the text around it is laid out on a page, even on a report that
    was signed long ago. A page with no right-to-left character stays byte for byte as it was.
17. A rejection alters no entry, and one that's refused changes nothing.

## Other rules that a user would notice

- An account's role is for good once it has joined. Inspectors don't weigh, mechanics don't sign, and
  admins see no weighings. So no account signs its own work.
- An invitation's code works once, for seven days. Whoever holds it can use it, including the admin.
  Inviting the same name again, or disabling its account, ends the code.
- A letter's script is the one that Unicode gives it, so the micro sign "µ" and the mathematical "𝐢"
  aren't Greek or Latin. An older invitation of a name that mixes scripts works until it runs out, but
  can't be sent again. ADMIN_NAME isn't an invitation, so it may mix them.
- Admins come only from ADMIN_NAME and ADMIN_PASSWORD. Accounts can be disabled, but not removed.
- ADMIN_NAME names an account in any case of letters, as signing in does. If it's unset, or names a
  mechanic or an inspector, nobody manages admins, and that account can be disabled like any other.
- A session lasts 30 days. An account can have 20, and one more ends the least recently used.
- A draft lasts until its mechanic discards it.
- One reading is a valid set. A rejected set isn't saved, and the scale keeps what it had.
- If two devices set the same scale or fluid, the later one wins.
- The tolerance can't be tightened so far that saved readings would disagree.
- A corrected arm is rounded to a hundredth before it's used, so a printout can be checked by hand.
- `cg_height_in` is for the aircraft as it stood on the scales. A fluid's arm isn't corrected for
  pitch, since it's applied once the aircraft has been reduced to level.
- A fluid's or an item's name can't have a slash.
- By Unicode's default rules of case, "Straße" is alike to "STRASSE", but the Turkish "ı" isn't alike
  to "I". "m²" isn't alike to "m2", nor a Cyrillic letter to the Latin one that it looks like.
- The invisible characters are Unicode's default ignorable ones, and any control character in an
  older name. One of them alone isn't a space between words.
- If several saved fluids are alike to a new one, the error names the first that the draft shows. Once
  one of two alike fluids is removed, it can't be entered again beside the other.
- An aircraft's, a fluid's or an item's name has to show something, and can't have a control character
  or a mark that changes the text's direction. One that's already saved stays until its mechanic
  changes it, and an amendment takes its base's aircraft just as that's spelled.
- A right-to-left character is one of Unicode 15's classes R and AL, or a mark that begins right-to-left
  text. Arabic digits aren't. In an older name that has one, a control that ends a paragraph is printed
  as a space, and the marks that begin and end an isolate are made to pair up.
- The scales have to bear more than the fluids that are taken out, whatever is added back.
- A number with too many decimal places is refused, not rounded.
- The limits are 1,000,000 lb for a weight, ±10,000 in for an arm, 0 to 1,000 in for a height, ±45°
  of pitch, 100 readings at a scale, 100 fluids, 100 items in each list, and 100 characters for a name.
- "Signed last" goes by the order in which signings are saved, whatever the clocks say. Among reports
  that were signed before there were amendments it goes by their times of signing, and then by number.
- A weighing was opened when its draft was, even if it's since been reopened or given another aircraft.
  A report that shows the very same time wasn't signed after that.
- `replaces` has to be a whole number or null, even where it's ignored.
- Another mechanic who tries to edit, reopen, move or discard a signed report gets 404, though they can
  read it.
- An empty `aircraft=` in a list is the same as leaving it out.
- An edit of a finished or signed report gets `finished` or `signed`, and not `wrong_kind`. Clearing
  a scale, a fluid or an item that a draft can't have gets `wrong_kind`, and not 404.
- A base can have any number of unsigned amendments. One that's superseded can still be edited, still
  shows its figures, and stays in the inspectors' list while it's finished.
- Only its mechanic moves a superseded amendment, and only onto the current report. Its chain is then
  that report's, so a new weighing's arms replace the earlier one's.
- A move makes a new revision, even of a finished amendment, so an inspector who read it before has to
  read it again.
- An item is repeated by its name alone, whatever its weight and arm, and even if a later amendment
  undid it or the aircraft has since been weighed. If several amendments repeat items, the error gives
  the one with the lowest number.
- A rejection keeps no reason and no inspector's name, and needs no `revision`. Its mechanic just finds
  the report as a draft again.
- Nothing checks that a removed item was ever installed. The inspector judges that.
- An amendment's arm is compared with the three corrected arms after it's rounded, as a weighing's is.
- An amendment's page lists what was removed and then what was installed, each in order of name.

### Decided by the owner

- The attitude correction is `arm − cg_height × tan(pitch)`, with nose up positive.
- A weighing whose fluids put its balance point outside the three corrected arms is refused, and the
  arm is never clamped. At a steep pitch, an accepted one can be outside the arms as they were entered.
- The mechanic sets each weighing's tolerance, with no shop's limit, and the inspector judges it.
- The tolerance applies to net readings, so 310 lb with a tare of 10 agrees with 400 lb with a tare
  of 100.
- A scale may bear 0 lb, and the inspector judges that.
- A finished amendment that would have an obstacle on the current report isn't moved. It gets 422 with
  that obstacle's code, after any 409.
- An admin never resets a password.
- Gaps in the weighings' numbers aren't private, and nor is a finished report's `revision`, which
  shows how many edits its draft had.
- The service owns its tables, and is their only writer. Signing doesn't work the figures out again.
- There's no quota on drafts, or on the replies that are kept for a day under idempotency keys.
- `/healthz` doesn't check the database.
