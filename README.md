# Weighing Report Service

This service keeps the record of what an aircraft weighs when it's empty, and where it balances. It's
an HTTP API, and it keeps its data in Postgres.

A mechanic stands the aircraft on three scales, one under the nose and one under each main wheel, and
enters the readings in a draft. The service works out the empty weight and the arm of the centre of
gravity. An inspector then signs the finished report, which can be printed and never changes. When
equipment is installed or removed later, a mechanic amends that report without weighing again.

## The words that it uses

- The **datum** is a fixed point on the aircraft, chosen by its maker, that distances are measured from.
- An **arm** is a distance behind the datum, in inches, and is negative in front of it. The arm of the
  centre of gravity is where the aircraft balances.
- A **moment** is a weight times its arm. The total moment over the total weight is the aircraft's arm.
- A **reading** has a gross weight, which is what the scale showed, and a **tare**, which is the weight
  of whatever was on the scale besides the aircraft, such as chocks. The gross less the tare is its net.
- The **tolerance** is the most that repeat readings at one scale may differ by.
- A **reaction** is the weight that one wheel bears, at that wheel's arm.
- The **pitch** is how far the nose pointed up on the scales. The wheels' arms are corrected for it.
- The **empty weight** has some fluids, such as oil, and not others, such as usable fuel. One that counts
  but was drained is added back, and one that doesn't count but was aboard is taken out.
- A **report** is either a **weighing** or an **amendment**. An amendment lists the **items** that were
  installed and removed since an earlier report, which is its **base**.

## Running it

The service needs an empty database in Postgres 14 or later. It makes its own tables, which no other
program should write to. Put your database's address in the second line:

```sh
stet build
export DATABASE_URL=postgres://app:secret@localhost/weighings
ADMIN_NAME=admin ADMIN_PASSWORD='choose a long one' tmp/main
```

It listens on 127.0.0.1:8080, unless HOST and PORT say otherwise. HOSTS lists the names that it
answers to. Any number of copies can share the database.

This example goes from no accounts to a printed report and an amendment. Run it in bash, in another
terminal. It needs Python 3, and curl 7.82 or later.

```sh
api() { curl -s -X "$2" "127.0.0.1:8080$3" -H "Authorization: Bearer $1" ${4:+--json "$4"}; echo; }
field() { python3 -c "import json, sys; print(json.load(sys.stdin)['$1'])"; }
login() { curl -s 127.0.0.1:8080/login --json "{\"name\": \"$1\", \"password\": \"$2\"}" | field token; }

# The admin invites a mechanic and an inspector, who each choose a password.
admin=$(login admin 'choose a long one')
for person in max:mechanic ida:inspector; do
  code=$(api $admin POST /accounts "{\"name\": \"${person%:*}\", \"role\": \"${person#*:}\"}" | field code)
  api '' POST /join "{\"code\": \"$code\", \"password\": \"three level scales\"}"
done
max=$(login max 'three level scales'); ida=$(login ida 'three level scales')

# The mechanic weighs the aircraft, with its oil drained.
w=/weighings/$(api $max POST /weighings '{"aircraft": "N12345", "tolerance_lb": 2, "pitch_deg": 2}' | field id)
api $max PUT $w/scales/nose '{"arm_in": -10, "cg_height_in": 40, "readings":
  [{"gross_lb": 310.0, "tare_lb": 10}, {"gross_lb": 310.1, "tare_lb": 10}]}'
for side in left right; do
  api $max PUT $w/scales/${side}_main '{"arm_in": 55, "cg_height_in": 40, "readings": [{"gross_lb": 610, "tare_lb": 10}]}'
done
api $max PUT $w/fluids/oil '{"state": "drained", "counts_in_empty_weight": true, "weight_lb": 15, "arm_in": -14}'
api $max POST $w/finish

# The inspector reads it, and signs the revision that they read.
revision=$(api $ida GET $w | field revision)
api $ida POST $w/sign "{\"revision\": $revision}"
api $ida GET $w/report > report.html

# Later, the mechanic installs an emergency beacon, and starts an amendment.
base=/weighings/$(api $max GET '/current?aircraft=n12345' | field id)
a=/weighings/$(api $max POST $base/amend | field id)
api $max PUT $a/installed/ELT '{"weight_lb": 3, "arm_in": 130}' | field figures
```

Open report.html to print the weighing, which comes to 1,515.0 lb at 40.06 in. The last line prints the
amendment's figures, and it's finished and signed just as the weighing was:

    {'empty_weight_lb': 1518.0, 'moment_lb_in': 61080.0, 'arm_in': 40.24}

### Upgrading

Stop every copy of the old build before you start the new one, which updates the database by itself.
An older copy that's left running goes by its own rules, so it skips any newer refusal, such as
`newer_report` or `repeated_item`, and nothing warns you. Only a build from before amendments is shut
out, and can neither start nor sign on the updated database.

### Restoring a backup

Back up the database with Postgres's own tools, such as `pg_dump`. A restored database has forgotten
all that happened since. So it would give out report numbers that are already on printouts, and
sessions that have ended would work again. Before you start any copy on it, run these two statements:

```sql
update public.st_origin set is_copy = true;
select setval('weighing_id_seq', greatest(100000, last_value)) from weighing_id_seq;
```

The first has the next start end every session and invitation. The second has new reports numbered
after 100,000. In its place, put a number that's well above any that the lost database gave out.

Then do again what was lost. Disable the accounts that had been disabled since the backup, and have
people change the passwords that they had changed, since the old ones work again. Enter and sign the
lost reports again, in order, or `/current` will give an aircraft's older figures.

## The API

Bodies are JSON. Weights are pounds with one decimal place, arms are inches aft of the datum with
two, and pitch is degrees with two, where nose up is positive. `cg_height_in` is how far the centre
of gravity is above that wheel's contact point, and a corrected arm is
`arm_in − cg_height_in × tan(pitch_deg)`.

| Route | Who | What it does |
|-|-|-|
| `POST /login` | anyone | Takes `name` and `password`, and returns a bearer `token` |
| `POST /join` | anyone | Takes an invitation's `code`, and the `password` to set |
| `POST /logout`, `POST /password` | signed in | Ends this session, or takes `old_password` and `password` and ends them all |
| `POST /accounts` | admin | Takes `name` and `role` (`mechanic` or `inspector`), and returns a `code` |
| `GET /accounts`, `POST /accounts/:id/disable`, `…/enable` | admin | Lists accounts, shuts one out, or lets it back in. Only the admin whom ADMIN_NAME names does that to another admin |
| `POST /weighings` | mechanic | Opens a draft with `aircraft`, `tolerance_lb` and, if it's known, `pitch_deg` |
| `PATCH`, `DELETE /weighings/:id` | its mechanic | Changes any of those three, or discards the draft |
| `PUT`, `DELETE /weighings/:id/scales/:scale` | its mechanic | Sets or clears `nose`, `left_main` or `right_main`, with all of its readings |
| `PUT`, `DELETE /weighings/:id/fluids/:name` | its mechanic | Sets or removes a fluid, whose `state` is `drained` or `aboard` |
| `POST /weighings/:id/amend` | mechanic | Opens their own draft amendment of that signed report, if it's current |
| `PUT`, `DELETE /weighings/:id/installed/:name`, `…/removed/:name` | its mechanic | Sets or clears an amendment's item, with `weight_lb` and `arm_in` |
| `POST /weighings/:id/rebase` | its mechanic | Moves a superseded amendment, a draft or a finished one, onto the current report |
| `POST /weighings/:id/finish`, `…/reopen` | its mechanic | Hands it to the inspectors, or takes it back if it's unsigned |
| `POST /weighings/:id/sign` | inspector | Signs it, if `revision` is still its current one. A weighing may also need `replaces` |
| `POST /weighings/:id/reject` | inspector | Sends a finished report back, just as if its mechanic had reopened it, and answers 204 |
| `GET /weighings` | mechanic, inspector | Lists them, newest first. Takes `aircraft`, `status`, `limit`, and a page's `next` as `after` |
| `GET /weighings/:id` | mechanic, inspector | Shows it, with its `figures` or else the `obstacle` to them |
| `GET /weighings/:id/report` | mechanic, inspector | The signed report, as a page to print |
| `GET /current?aircraft=NAME` | mechanic, inspector | Shows that aircraft's current report, or gets 404 |
| `GET /healthz` | anyone | Says whether this copy takes requests. It doesn't check the database |

A report is a weighing or an amendment, and its `status` is `draft`, `finished` or `signed`.
Inspectors don't see drafts. A mechanic reads their own reports and anyone's signed ones, but lists
only their own unless they give an `aircraft`. The /weighings routes are for both kinds of report.

A refusal has an `error`, and these have a `code` too:

- 400 for an invitation: `bad_name`, as when a name has both a Latin letter and a Cyrillic or Greek one.
- 400 for a path: `odd_path`. A fluid's or an item's name can't have a slash, even as `%2F`, so write
  "NAV/COM" another way, such as "NAV-COM".
- 403 for disabling or enabling an admin: `outranked`.
- 422 for an entry: `negative_net`, `readings_disagree`, `too_many_fluids`, `unprintable_name`,
  `similar_fluid`, `too_many_items`, `similar_item`.
- 422 for finishing or moving, and as a draft's `obstacle`: `needs_pitch`, `needs_readings`,
  `needs_items`, `no_weight`, `too_heavy`, `arm_outside_reactions`.
- 409: `finished`, `signed`, `not_finished`, `not_signed`, `stale_revision`, `wrong_kind`, `superseded`,
  `not_superseded`, `newer_report`, `repeated_item`.

A fluid's name is saved as it was typed, and it's set again or removed by exactly that name. A new
name that's alike to a saved one gets `similar_fluid`, after any other refusal, and the `error` gives
the saved name. Names are alike if they differ only in case, in white space at their ends, in the
kind or amount of it between words, in invisible characters, or in whether an accented letter is one
character or two. A weighing that already has two alike names keeps and counts both.

A write to a report that's sent again with the same `idempotency-key` header isn't done twice.

## Amendments and the current report

Reports are of the same aircraft if their aircraft's names are alike, and its current report is the
one that was signed last. So a new weighing replaces everything before it, once it's signed. Spell an
aircraft's name the same way each time, since "N600" and "N-600" aren't alike.

A superseded report's page doesn't say that it's superseded, because a signed page never changes.
Before you rely on a printout, check that its number is the `id` that `GET /current` gives.

If the current report was signed after a weighing was opened, only a person knows which of them is
right. So signing that weighing gets `newer_report`, after any other refusal, and the `error` ends with
the current report's number. To sign it anyway, give that number as `replaces`. Otherwise reject it.
`replaces` is ignored where it isn't needed, as on an amendment.

An amendment has its base's aircraft, and shows its base's number as `amends`. In place of a
tolerance, a pitch, scales and fluids it has two lists, `installed` and `removed`, and an entry of the
other kind gets `wrong_kind`. Each list follows the fluids' rules and limits, and a name may be in both.

Its `empty_weight_lb` and `moment_lb_in` are the base's, plus what's installed, less what's removed.
Its `arm_in` is that moment over that weight, rounded half to even. Or else its `obstacle` is the
first of these:

1. `needs_items`: both lists are empty.
2. `no_weight`: the removed items weigh at least the base's empty weight.
3. `too_heavy`: the empty weight is over 1,000,000 lb.
4. `arm_outside_reactions`: the arm is outside the corrected arms of the weighing that its chain of
   amendments began with.

Opening, finishing or signing an amendment whose base is no longer current gets `superseded`, after
any other refusal, and the `error` ends with the current report's number. Its mechanic can then
move it onto that report, with `rebase`. Nothing moves by itself.

A move gives the amendment the current report's number, aircraft and figures as its base, and a new
`revision`. It keeps its items and its status, so an inspector can read a finished one again and sign
it. A move gets `signed`, `wrong_kind` for a weighing, `not_superseded` or `repeated_item`, in that
order. After those, a finished amendment that would have an obstacle on the current report gets 422
with that code. Reopen it, and it moves as a draft that shows the obstacle.

`repeated_item` means that one of its items has a name alike to one in the same list of an amendment of
that aircraft that was signed after its base. The `error` gives that item, as the mover spelled it, and
that amendment's number. If the change really was made twice, clear the item, move, and enter it again.

`newer_report` and `repeated_item` have limits, which are left to the mechanic and the inspector:

- The service can't tell what was aboard at a weighing. An amendment that's moved onto a new weighing
  counts its items again if they'd already been installed or removed by then.
- It can't tell which datum an arm is from. A move keeps its items' arms, even onto a weighing that was
  measured from another datum.
- It can't tell that two unlike names, such as "battery" and "main battery", are one item.
- "After" goes by the times that the reports show, so keep every copy's clock right.

## Accounts and trust

The admin is trusted, since they can invite an inspector, use the code themselves, and sign. A report
prints only its inspector's name. A name that has both a Latin letter and a Cyrillic or Greek letter
can't be invited, though an account that already has one goes on working. Other names can still look
alike, such as "Ida" and "lda", or "TOM" and the wholly Cyrillic "ТОМ".

An admin never resets a password. If someone forgets theirs, disable the account and invite them under
a new name. That leaves the old account's drafts behind, since nobody else can reach them. Inspectors
still see its finished and signed reports, and can reject the finished ones.

### When an admin leaves, or their password leaks

The admin whom ADMIN_NAME names may disable and enable any other admin. Any other such call on an admin
gets `outranked`, including on oneself. Starting the service never enables an account or changes a
password, so a new ADMIN_PASSWORD for the same name does nothing. An admin who can still sign in can
change a leaked password by `POST /password`, and go on from step 4. Otherwise:

1. Stop every copy. Each goes by its own ADMIN_NAME, so on one that's left running, the old admin could
   disable the new one.
2. Start them with an ADMIN_NAME that no account has, and a new ADMIN_PASSWORD.
3. Sign in as that admin, find the old one in `GET /accounts`, and disable them. That ends their sessions.
4. Go through `GET /accounts`, since the accounts and invitations that they made go on working.
   Disable any account that you don't know, and invite again anyone who hasn't joined yet, which ends
   their old code. Reports that such an account signed stay signed, so weigh those aircraft again.

Leave ADMIN_NAME at the new name. If it names a disabled admin, nobody can enable them or manage any
other admin until it's changed again.

## What's proved, and what's only tested

A proof covers every input, and a test covers only those that it tries. `stet prove --thorough` checks
the proofs, and `stet test --thorough --scripts` runs the tests. In short, these things are proved:

- Readings that disagree, or that have a negative net weight, are refused.
- Given the wheels' corrected arms, a report's weight, moment and arm are what its entries come to, and
  no route saves an arm that's outside the wheels'.
- No route changes a signed report, and a report is signed only at the revision that its inspector gave.
- An amendment is signed only on the report that the database says is current, and a move alters none
  of its items.

These things are only tested:

- The arms are corrected rightly for pitch.
- The database loads and saves reports, and knows which is current, even when several people act at once.
- The JSON and the printed page show the right numbers, and a signed page stays the same.
- Drafts are private, each route is for the right role, and accounts and sessions work as described.
- The right names count as alike, and a move that repeats an item is refused.

The rest of this section gives the details.

### What's proved

The proofs cover what happens to a report between loading it and saving it, and they share these
limits:

- The steps on either side are only tested. Those are loading and saving, a route calling the right
  operation with what it was sent, and each number reaching its place in the JSON or on the page.
- "No route" covers any route that's added later too. It doesn't cover a migration, another program's
  writes, or a report that already broke the rule when it was loaded.
- They don't show that a request gets an answer, or that what was entered is true of the aircraft.

#### A weighing's figures

- A set of readings is accepted exactly when no net weight is negative and all are within the
  tolerance of each other. No route can leave a weighing with any other set.
- A scale's weight is the average of its net readings, rounded half to even.
- The empty weight is the three scales' weights, plus drained fluids that count, less fluids aboard
  that don't. Its arm is the total moment over that weight, rounded half to even. The moment uses the
  arms that were corrected for pitch, and that correction is only tested.
- A draft shows its figures, and can be finished, exactly when it has a pitch and three scales, the
  scales bear more than the fluids that are taken out, and the arm is between the three corrected
  arms. Otherwise it shows an obstacle that's true of it.
- Without fluids, the arm always comes out between the three corrected arms. Fluids can push it
  outside, so it's checked each time, and no route can save an arm that's outside.

#### An amendment's figures

- An amendment keeps a copy of its base's figures, date of signing and aircraft, and of the outermost
  corrected arms of the weighing that its chain began with. Opening or moving it copies those exactly,
  and no other route changes them.
- Its weight and moment are exactly the base's, plus what's installed, less what's removed. Its arm is
  rounded half to even, and no route can save one that's outside those outermost arms.
- A draft shows those figures, or else the first obstacle that applies.

#### The figures of both

- No route can save figures other than those of the report's entries. A finished or signed report
  shows its saved figures, which aren't worked out again.
- The weights and the moments in the rows of the printed weight and balance table add up to the
  report's totals.

#### Editing

- A valid change to a draft's details, scales, fluids or items is accepted, takes effect, and leaves
  the other entries alone. The details count as one entry here, so it's only tested that a `PATCH` of
  the aircraft, the tolerance or the pitch keeps the other two.
- A weighing refuses items, and an amendment refuses details, scales and fluids.
- A draft can always be discarded, and a finished report reopened. A rejection reopens that one report,
  which alters no entry.
- No route changes a signed report, or edits a finished one's entries without reopening it. While a
  report is finished, only a move changes its figures or its aircraft.
- No route changes a report's mechanic or the time that it was opened.
- Unless it repeats an item, an amendment can be moved exactly when it's unsigned and superseded, and, if
  it's finished, has no obstacle on the new base. Which refusal it gets otherwise is only tested.
- Comparing two amendments finds an item exactly when they have alike names in the same list. Finding
  those that were signed after a move's base, and refusing the move, are only tested.
- A move keeps the status, and never loses, adds or alters an item. It changes no other report, and
  one that's refused changes nothing.

#### Signing

- Every edit or move makes a new revision. A report is signed only if it's finished and the inspector
  gives its latest revision.
- A weighing replaces a current report that shows a later time of signing than its own opening only if
  the inspector names that report. That it isn't refused otherwise is only tested.
- An amendment is opened, finished or signed only while its base is the current report, and is moved
  only onto the current report. A report becomes current when it's signed, and through no other route.
  The proofs show that the database is asked which report is current, and is told of each signing.
  That it answers rightly, even when several inspectors sign at once, is only tested.
- Signing changes only a report's status and its signature, which has the id of the inspector who
  signed. Finding their name, and the date of signing, are only tested.
- Nothing that a mechanic does signs a report, or gives it a signature.

#### Names and roles

- No route enters an unprintable name for a weighing's aircraft, a fluid or an item.
- No route adds a fluid to a weighing, or an item to a list, that already has one with an alike name.
- No route invites a name that mixes Latin letters with Cyrillic or Greek ones.
- For those three rules, what's proved is that no name gets past the check. Which names it finds
  unprintable, alike or mixed is only tested.
- Only the account that was found for ADMIN_NAME gets past the library's rule that an admin manages no
  admin, and never for itself. Finding that account, and the library's rule, are only tested.
- A route for inspectors lets in only inspectors, one for mechanics only mechanics, and one for both
  nobody else. Which route is for whom, and which role a session has, are only tested.

### What's checked as it runs, and tested

- Each save tests again that the weighing's readings agree.
- The database refuses another program's `insert`, `update`, `delete` or `truncate` that would change
  a signed report. These rules are triggers, so they don't stop a superuser or the tables' owner from
  turning them off, or from altering or dropping a table. They don't protect an unsigned report, or
  the tables of aircraft's names and current reports.

### What's only tested

- The correction for pitch uses a floating-point tangent. It's compared with the lever rule on a tilted
  body.
- The JSON and the printed page have the right entries, figures and rows. test/service.py compares the
  built server's with exact fractions, up to the largest weighing and amendment allowed.
- The right report is current, and the right ones are listed as an aircraft's, including those that an
  earlier release saved. An amendment of the current report isn't refused as superseded.
- Of several rival reports that are signed at once, only one succeeds. test/races.py races signings,
  moves and rejections on two copies of the server.
- A refused signing or rejection changes nothing. That rests on its transaction being undone.
- No name reorders the text around it. test/direction.py lays out pages with ICU, with every character
  and with drawn names, and is skipped without ICU or psql. No browser is used.
- A signed report goes on printing as it did. The page is made afresh each time, so src/golden/ holds a
  weighing and an amendment as they were first saved, each with its whole page and its JSON.
- Drafts are private. Another mechanic and an inspector call every route with a draft there and with it
  discarded, and get the same replies. How long a reply takes isn't compared.
- Only a report's own mechanic edits, reopens, moves or discards it, and only the right people read a
  finished or a signed one.
- Sessions and invitations work, and last as long as they should. Only an admin manages accounts, a role
  is for good, and starting the service enables no account and changes no password.
- Reports are loaded, saved and locked rightly, through races, retries and restarts.
