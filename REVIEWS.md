# Reviews

## 2027-01-07, of ec76983

**No bug found.** The gaps below are for the owner to decide.

I ran two copies of the built server on one database, and tried:

- Strangers, each role on others' reports, and a disabled account across a restart.
- Odd names, numbers, ids and queries, the largest amendment, and the ticket's cases 1 and 3.
- Writes sent again with an idempotency key, and up to 32 callers weighing, moving and signing at once.
- 37 kills and 19 drops of the database's connections, while nine callers amended, moved and signed.
  Each of the 3,310 amendments was signed once, and the three aircraft's weights came out exact.
- Lists and startup with 200,000 reports, and an upgrade from the build before amendments.

The printed page was read as HTML, and not in a browser.

### For the owner to decide

Worst first. None of the first six gives a warning. W is a signed, level weighing with 300 lb on the
nose at −10 in and 600 lb on each main wheel at 55 in, which is 1,500.0 lb at 42.00 in.

1. **Signing an older weighing drops later amendments.** Finish a second weighing like W and leave it
   unsigned. Amend W to install 30 lb at 130 in, and sign that: 1,530.0 lb at 43.73 in. Now sign the
   waiting weighing, and `/current` goes back to 1,500.0 lb at 42.00 in, with the item still aboard.
   NOTES.md allows this. Should the inspector be told of reports signed since it was opened?
2. **A move can count one change twice.** Two mechanics each amend W to remove "battery", 27 lb at
   −5 in. Sign one, then move and sign the other. The aircraft is 1,473.0 lb at 42.86 in, but `/current`
   gives 1,446.0 lb at 43.76 in. The page shows only the new base's totals, so the first removal
   isn't on it. NOTES.md leaves removed items to the inspector. Is that enough, now that moves exist?
3. **A move keeps its arms when the datum has changed.** Finish an amendment of W that installs 30 lb
   at 14.25 in. Sign a new weighing with the same loads at 90, 155 and 155 in. The amendment moves,
   stays finished and is signed at 139.50 in, though from the new datum the item is at 114.25 in and
   the aircraft balances at 141.46 in. No report names its datum. Should it?
4. **One aircraft can have two current reports.** "N600" and "N-600" are different aircraft, as is
   "Ν600" with a Greek Nu. After a new weighing of "N-600" at 1,600.0 lb, "N600" still gives 1,500.0 lb.
   A report that's signed under another aircraft's name becomes that one's current report, and only
   a new weighing undoes it. Should aircraft be registered before they're weighed?
5. **A superseded report prints as if it were current.** W's page doesn't say that a later report
   replaced it. That follows from rule 5 in NOTES.md, but a pilot could be handed old figures.
6. **Some names still pass for others.** Beside the inspector "Mary Ann", the admin can invite
   "Mary  Ann" with two spaces, which HTML shows as one. Beside "ida", "ıda" and "ｉｄａ" can be invited.
   The blank braille character U+2800 is accepted as a whole name, and "oil" followed by it is counted
   as a second fluid beside "oil". README.md and NOTES.md allow these.
7. **A finished amendment can't always be moved.** One that installs 150 lb at 130 in on W gets 422
   `arm_outside_reactions` when it's moved onto a weighing of 100, 700 and 700 lb. The ticket lists no
   such refusal. This is the open question in NOTES.md, and refusing is the safe answer.
8. **"NAV/COM" can't be an item's name.** NOTES.md rules out a slash, but radios are often named with
   one, and the reply is 400 `odd_path`, which README.md doesn't list.

## 2027-01-07, a second review, of bcf4f20

**One small bug, in how the page prints a date.** I found no wrong weight or arm, lost data or panic.

I looked where the review above didn't, on the built server:

- The page's text with right-to-left names, markup in names, and the largest and smallest numbers.
- Joining while being invited again or disabled, three joins with one code, replacing an admin, and the
  limit of 20 sessions. A use of a session just 2 s after the others began didn't count as more recent,
  though one after 70 s did.
- `PATCH` with nulls and with misspelled or repeated fields, and about 55 names with punctuation or odd
  characters in paths and queries.
- Paging to the end with filters, past a discarded draft and across copies. Keys that were used again
  for other requests, and retries with the largest replies.
- A database with another time zone, date style and client encoding, and a dump and restore.
- Another program's writes to a signed report: racing the signing at each isolation level, by `merge`
  and upsert, and behind a temporary table. All were refused.
- README.md's example, and the ticket's cases 2 and 4, with most of the refusals in 5 and 6.

There was no browser to use, so the page's layout and its page breaks are still unseen.

### Bug

1. **The date of signing prints backwards if the inspector's name is in Arabic script.**
   - Input: invite the inspector "سارة", who signs any weighing on 2027-01-07. Get its `/report`.
   - Right answer: the date reads `2027-01-07`, as the date of opening on the line above does. It
     shouldn't depend on who signed, and README.md lets such a name be invited.
   - What it did: the line is laid out, from left to right, as `07-01-2027 ,NAME (UTC)`. An American
     would read that as July 1, on a signed record. The JSON and the HTML's bytes have the right date,
     so comparing text doesn't show it. I saw it by laying out the served line with ICU, left to right
     as the page is, and by drawing it with Pango. Both follow Unicode's rules of direction, as browsers
     do. With a Hebrew name the date keeps its order, but comes before the name.

### For the owner to decide

These are besides the eight above, and worst first. W is the same weighing.

9. **An admin can never be shut out.** Restart with a new ADMIN_PASSWORD, and the old password still
   works while the new one gets 401, with no warning at startup. Add "admin2" by the settings, and their
   disabling of "admin" gets 403 `outranked`. The old admin then invited an inspector, joined as them,
   signed a report, and disabled the real inspector. The code means this, but neither README.md nor
   NOTES.md says it. What should a shop do when its admin leaves, or that password leaks?
10. **A rejected set of readings leaves no trace.** In a draft like W, enter 300 lb on the nose, and then
    the repeats 300 and 340 lb, which get 422 `readings_disagree`. The draft can still be finished and
    signed on the one reading, and its page says that the readings at each scale agree. NOTES.md allows
    this. Should the inspector be told, or each scale need two readings?
11. **Restoring a backup gives out report numbers again.** Dump the database, sign report 305, and
    restore the dump. The next weighing, of another aircraft, is signed as 305 too, so two printouts
    share a number. A session that was signed out after the dump works again. README.md says nothing of
    backups, and `stet doc SQL-OPERATIONS.backups` has steps for both. Should it give them?
12. **A mechanic can finish entries that they haven't seen.** Read a draft like W on one device, set its
    nose to 30 lb on another, and finish it on the first. It's finished at 1,230.0 lb, even if the body
    gives the `revision` that was read. The reply shows the new figures. NOTES.md lets the later entry
    win. Should finishing check a revision, as signing does?
13. **A disabled mechanic's finished report can't be withdrawn.** Inspectors and the admin get 403 for
    reopening or discarding it, and other mechanics 404. It stays in the inspectors' list and can be
    signed, with nothing to show that its mechanic was shut out. Signing an old one is gap 1. Should an
    inspector be able to reject a report?
