# Reviews

## 2027-01-07, of ec76983

**No bug found.** The gaps below are for the owner to decide.

I ran two copies of the built server on one database, and tried:

- Strangers, each role on others' reports, and a disabled account across a restart.
- Odd names, numbers, ids and queries, the largest amendment, and the ticket's cases 1 and 3.
- Writes sent again with an idempotency key, and up to 32 callers weighing, moving and signing at once.
- 37 kills and 19 drops of the database's connections, while nine callers amended, moved and signed.
  Each of the 3,310 amendments was signed once, and the three aircraft's weights came out exact.
- Lists and startup with 200,000 reports, and an upgrade from the build before amendments.

The printed page was read as HTML, and not in a browser.

### For the owner to decide

Worst first. None of the first six gives a warning. W is a signed, level weighing with 300 lb on the
nose at −10 in and 600 lb on each main wheel at 55 in, which is 1,500.0 lb at 42.00 in.

1. **Signing an older weighing drops later amendments.** Finish a second weighing like W and leave it
   unsigned. Amend W to install 30 lb at 130 in, and sign that: 1,530.0 lb at 43.73 in. Now sign the
   waiting weighing, and `/current` goes back to 1,500.0 lb at 42.00 in, with the item still aboard.
   NOTES.md allows this. Should the inspector be told of reports signed since it was opened?
2. **A move can count one change twice.** Two mechanics each amend W to remove "battery", 27 lb at
   −5 in. Sign one, then move and sign the other. The aircraft is 1,473.0 lb at 42.86 in, but `/current`
   gives 1,446.0 lb at 43.76 in. The page shows only the new base's totals, so the first removal
   isn't on it. NOTES.md leaves removed items to the inspector. Is that enough, now that moves exist?
3. **A move keeps its arms when the datum has changed.** Finish an amendment of W that installs 30 lb
   at 14.25 in. Sign a new weighing with the same loads at 90, 155 and 155 in. The amendment moves,
   stays finished and is signed at 139.50 in, though from the new datum the item is at 114.25 in and
   the aircraft balances at 141.46 in. No report names its datum. Should it?
4. **One aircraft can have two current reports.** "N600" and "N-600" are different aircraft, as is
   "Ν600" with a Greek Nu. After a new weighing of "N-600" at 1,600.0 lb, "N600" still gives 1,500.0 lb.
   A report that's signed under another aircraft's name becomes that one's current report, and only
   a new weighing undoes it. Should aircraft be registered before they're weighed?
5. **A superseded report prints as if it were current.** W's page doesn't say that a later report
   replaced it. That follows from rule 5 in NOTES.md, but a pilot could be handed old figures.
6. **Some names still pass for others.** Beside the inspector "Mary Ann", the admin can invite
   "Mary  Ann" with two spaces, which HTML shows as one. Beside "ida", "ıda" and "ｉｄａ" can be invited.
   The blank braille character U+2800 is accepted as a whole name, and "oil" followed by it is counted
   as a second fluid beside "oil". README.md and NOTES.md allow these.
7. **A finished amendment can't always be moved.** One that installs 150 lb at 130 in on W gets 422
   `arm_outside_reactions` when it's moved onto a weighing of 100, 700 and 700 lb. The ticket lists no
   such refusal. This is the open question in NOTES.md, and refusing is the safe answer.
8. **"NAV/COM" can't be an item's name.** NOTES.md rules out a slash, but radios are often named with
   one, and the reply is 400 `odd_path`, which README.md doesn't list.
