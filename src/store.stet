// Loads and saves reports. Only this module can name their tables, and each function takes the
// caller whose reports it may reach.
part store/rules

import error
import json { Json }
import sql { Row }
import server/auth
import server/db { Tx }
import server/db_group
import server/owned
import server/row_ids { Id }
import server/tables
import ./access { Inspector, Mechanic, Reader }
import ./aircraft
import ./amendment { Base, Equipment, ItemList }
import ./errors
import ./names
import ./reduction { Fluid }
import ./report { ReactionRow, Report, Sheet, Signature, Status }

// The table is older than amendments, but like the /weighings routes, it has both kinds of report.
pub type Sheets {}

Sheets is tables.OfMember {
  name = "weighing"
  member_column = "mechanic_id"
}

pub Sheets is row_ids.Table {
  Key = Int
  fn column() -> row_ids.Column { Sheets.whole().ids_in("id") }
}

pub type ReportId = Id<Sheets>

type Reactions {}

Reactions is tables.OfMember {
  name = "reaction"
  member_column = "mechanic_id"
}

type Fluids {}

Fluids is tables.OfMember {
  name = "fluid"
  member_column = "mechanic_id"
}

// These have no owner. Only src/aircraft.stet writes to them.
pub const plain_tables = tables.plain(["aircraft_name", "current_report"])

// The columns that a list is made from.
data Listed is Row {
  id: ReportId,
  aircraft: Text,
  mechanic: Text,
  opened_at: Moment,
  status: Status,
  base: json.AsText<Base>?,
}

// Inspectors see every mechanic's finished and signed reports, and nobody's drafts.
fn reports() -> sql.Rows<Listed> { Sheets.whole().any_owner_read<Listed>("status <> 'draft'") }

// Of other mechanics' work, a mechanic sees only these.
fn signed_reports() -> sql.Rows<Listed> {
  Sheets.whole().any_owner_read<Listed>("status = 'signed'")
}

// Fails with 404 unless that report is `among` those that the caller may reach.
fn owner_of_report(edit tx: Tx, id: ReportId, among: sql.Rows<Listed>) -> auth.Owner {
  _ = error.found(tx.find<Listed>(among, id))
  error.found(owned.owner_by_row_in(edit tx, Sheets.whole(), "id", id))
}

// ## Writing

fn group_tables(edit group: Report, edit stored: db_group.Tables) {
  stored.row("weighing (mechanic_id, id)", edit group.sheet)
  stored.rows_by_text("reaction (mechanic_id, weighing_id, scale)", edit group.reactions)
  stored.rows_by_text("fluid (mechanic_id, weighing_id, name)", edit group.fluids)
}

fn group_key(owner: auth.Owner, id: ReportId) -> db_group.Key {
  db_group.owned_tables(Sheets.writable(owner))
    .with_table(Reactions.writable(owner))
    .with_table(Fluids.writable(owner))
    .key(["{id.value}"])
}

pub fn new_id(edit tx: Tx) -> ReportId { ReportId(db_group.next_id(edit tx, "weighing (id)")) }

// Locks a report, edits it, and returns it as it's now stored.
fn update_owned(
  edit tx: Tx,
  owner: auth.Owner,
  id: ReportId,
  change: pure fn(edit Report) fails error.Error,
) -> Report {
  claim if succeeds { keep_rules returned _ }

  (has_new_name, saved) = db_group.update(
    edit tx,
    group_key(owner, id),
    Report {},
    group_tables,
    Report.readings_agree,
    group => {
      before = copy group.sheet?.aircraft
      keep_rules(edit group, change)
      group.sheet?.aircraft != before
    },
  )

  if has_new_name and saved.sheet is some(sheet) { aircraft.add_names(edit tx, [sheet.aircraft]) }

  saved
}

pub fn update(
  edit tx: Tx,
  mechanic: Mechanic,
  id: ReportId,
  change: pure fn(edit Report) fails error.Error,
) -> Report {
  claim if succeeds { edit_as_mechanic returned _ }

  update_owned(edit tx, mechanic.owner, id, group => edit_as_mechanic(edit group, change))
}

// ## Opening and moving an amendment

// The current report's number, for an aircraft that's known to have a signed one.
fn current_number(edit tx: Tx, aircraft_name: Str) -> Int {
  aircraft.current_report(edit tx, aircraft_name)
    else panic("an aircraft that has a signed report has a current one")
}

// Fails with 409 unless that signed report is still its aircraft's current one.
fn check_is_current(edit tx: Tx, aircraft_name: Str, id: Int) {
  current = current_number(edit tx, aircraft_name)
  if current == id { return }
  fail error.conflict(
    "the base has been superseded, and the current report is number {current}",
    code: "superseded",
  )
}

// Opens a draft amendment of a report that the mechanic may read.
pub fn amend(edit tx: Tx, mechanic: Mechanic, base_id: ReportId) -> (ReportId, Report) {
  // It starts from the report that was asked for, exactly as that was signed, and only if it's
  // current.
  claim before Report.open_amendment(_, base, aircraft_name, _, _) {
    base.id == base_id.value
      and (any load_as_mechanic(_, _, loaded_id) returned loaded {
        loaded_id == base_id and loaded.is_copied_in(base, aircraft_name)
      })
      and any aircraft.current_report(_, asked) returned current {
        asked == aircraft_name and current == some(base.id)
      }
  }

  (base, of_aircraft) = load_as_mechanic(edit tx, mechanic.owner, base_id).as_base(base_id.value)
  check_is_current(edit tx, of_aircraft, base.id)

  (id, name, now) = (new_id(edit tx), access.name_of(edit tx, mechanic.id), Clock.now())
  (id, update(edit tx, mechanic, id, draft => draft.open_amendment(base, of_aircraft, name, now)))
}

data SignedAmendment is Row {
  id: ReportId,
  aircraft: Text,
  signature: json.AsText<Signature>?,
  equipment: json.AsText<Equipment>,
}

// Fails with 409 if an amendment that was signed after `base` has one of the mover's items, which
// would then count twice.
fn check_nothing_repeats(edit tx: Tx, mover: Sheet, base: Base) {
  amendments =
    Sheets.whole().any_owner_read<SignedAmendment>("status = 'signed' and base is not null")
  later = tx.all<ReportId>("""
    select id from {amendments} amendment
    where aircraft in (select name from {aircraft.spellings_of(mover.aircraft)} alike)
      and (signature ->> 'signed_at')::timestamptz > {base.signed_at}
    order by id
    """)

  // There may be any number, so only one's items are held at a time.
  for id in later {
    other = tx.find<SignedAmendment>(amendments, id) else panic("a signed report is never removed")
    name = mover.equipment.value.item_also_in(other.equipment.value) else continue
    fail errors.giving_name(
      error.conflict(code: "repeated_item"),
      `amendment {number} was signed after its base and has the same item, so clear "{typed_name}" first`,
      name,
      others: [("number", "{id.value}")],
    )
  }
}

// Moves the mechanic's own amendment onto its aircraft's current report.
pub fn rebase(edit tx: Tx, mechanic: Mechanic, id: ReportId) -> Report {
  // Its new base is the report that was found to be current, exactly as that was signed.
  claim before Report.rebase(_, base, aircraft_name) {
    (any load_among(_, _, loaded_id) returned loaded {
      loaded_id.value == base.id and loaded.is_copied_in(base, aircraft_name)
    })
      and any aircraft.current_report(_, asked) returned current {
        current == some(base.id) and any load_sheet(_, _, own_id) returned found {
          own_id == id and found?.aircraft == some(asked)
        }
      }
  }

  // It updates no other report, and leaves signing to an inspector.
  claim before update_owned(_, _, updated_id, _) { updated_id == id }
  claim Report.sign never called

  own = error.found(load_sheet(edit tx, mechanic.owner, id))
  left = own.base_to_leave()  // A weighing's aircraft may have no current report to look up.
  base_id = current_number(edit tx, own.aircraft)

  // `Report.rebase` refuses an amendment whose base is current, and that has to come before
  // `repeated_item`. Both can apply, since once a clock has been put back, an older amendment can
  // show a later time than the current report does.
  is_superseded = left.id != base_id
  if is_superseded { check_nothing_repeats(edit tx, own, left) }

  (base, of_aircraft) = load_among(edit tx, signed_reports(), ReportId(base_id)).as_base(base_id)
  update_owned(edit tx, mechanic.owner, id, superseded => superseded.rebase(base, of_aircraft))
}

// ## Finishing, signing and rejecting

// A refusal here undoes the edit that came before it, along with the rest of the transaction.
// That's how it comes after any of the edit's own.
fn check_base_is_current(edit tx: Tx, sheet: Sheet) {
  if sheet.base is some(base) { check_is_current(edit tx, sheet.aircraft, base.value.id) }
}

pub fn finish(edit tx: Tx, mechanic: Mechanic, id: ReportId) -> Report {
  claim if succeeds and result.sheet is some(sheet) and sheet.base is some(base) {
    any aircraft.current_report(_, asked) returned current {
      asked == sheet.aircraft and current == some(base.value.id)
    }
  }

  finished = update(edit tx, mechanic, id, draft => draft.finish())
  check_base_is_current(edit tx, finished.sheet else panic("a report that was finished exists"))
  finished
}

// Only a person knows whether a weighing takes in a report that was signed while it waited, so its
// inspector has to name that report.
fn check_nothing_newer(edit tx: Tx, sheet: Sheet, replaces: Int?) {
  number = aircraft.current_report(edit tx, sheet.aircraft) else return
  if replaces == some(number) { return }
  current = load_among(edit tx, signed_reports(), ReportId(number))
  signature = current.sheet?.signature?.value else panic("a current report is signed")
  if signature.signed_at <= sheet.opened_at { return }
  fail error.conflict(
    "the current report was signed after this weighing was opened, so to replace it, set replaces to {number}",
    code: "newer_report",
  )
}

// Whether the report with that number was loaded, and shows that it was signed no later than
// `time`.
spec fn was_signed_by(number: Int?, time: Moment) -> Bool {
  any load_among(_, _, id) returned report {
    number == some(id.value)
      and report.sheet?.signature is some(signature)
      and signature.value.signed_at <= time
  }
}

pub fn sign(
  edit tx: Tx,
  inspector: Inspector,
  id: ReportId,
  revision: Int,
  replaces: Int?,
) -> Report {
  // It's signed in the caller's own name, and only at the revision that they gave.
  claim before Report.sign(_, signed_revision, signature) {
    signed_revision == revision
      and signature.inspector_id == inspector.id
      and any access.name_of(_, member_id) returned name {
        member_id == inspector.id and name == signature.inspector
      }
  }

  // An amendment is signed only if its base was found to be current, in this same transaction.
  claim if succeeds and result.sheet is some(saved) and saved.base is some(base) {
    any aircraft.current_report(_, asked) returned current {
      asked == saved.aircraft and current == some(base.value.id)
    }
  }

  // A weighing never replaces a report that was signed after it was opened, unless its inspector
  // names that report.
  claim before aircraft.make_current(_, name, _) {
    any update_owned(_, _, _, _) returned report {
      report.sheet is some(saved)
        and (saved.base is not none or any aircraft.current_report(_, asked) returned current {
          asked == name
            and (current is none or current == replaces or was_signed_by(current, saved.opened_at))
        })
    }
  }

  // Whatever is signed becomes its aircraft's current report.
  claim if succeeds {
    any aircraft.make_current(_, name, made) returned _ {
      made == id.value and result.sheet is some(saved) and name == saved.aircraft
    }
  }

  owner = owner_of_report(edit tx, id, among: reports())
  signature = Signature {
    inspector_id: inspector.id,
    inspector: access.name_of(edit tx, inspector.id),
    signed_at: Clock.now(),
  }

  signed = update_owned(edit tx, owner, id, report => report.sign(revision, signature))
  sheet = signed.sheet else panic("a report that was signed exists")
  check_base_is_current(edit tx, sheet)
  if sheet.kind() == :weighing { check_nothing_newer(edit tx, sheet, replaces) }
  aircraft.make_current(edit tx, sheet.aircraft, id.value)
  signed
}

// Sends a finished report back to its mechanic, whether or not they can still sign in.
pub fn reject(edit tx: Tx, _inspector: Inspector, id: ReportId) {
  // It reopens that report as its mechanic would, so it neither signs it nor changes its base.
  claim if succeeds { Report.reopen returned _ and edit_as_mechanic returned _ }
  claim before update_owned(_, _, updated_id, _) { updated_id == id }

  owner = owner_of_report(edit tx, id, among: reports())
  _ = update_owned(
    edit tx,
    owner,
    id,
    group => edit_as_mechanic(edit group, report => report.reopen()),
  )
}

// ## Starting up

data Unindexed is Row { id: Int, aircraft: Text, signature: json.AsText<Signature>? }

// Lets reports be found by their aircraft if an earlier release saved them. It only needs the one
// that was signed last under each name, or any one if none was.
pub fn index_earlier_reports(edit tx: Tx) {
  unindexed = Sheets.whole().any_owner_read<Unindexed>(
    "not exists (select 1 from aircraft_name known where known.name = weighing.aircraft)"
  )

  latest = tx.all<aircraft.Earlier>("""
    select distinct on (aircraft) id, aircraft, (signature ->> 'signed_at')::timestamptz as signed_at
    from {unindexed} earlier order by aircraft, signed_at desc nulls last, id desc
    """)
  aircraft.add_earlier(edit tx, latest)
}

// ## Reading

data NamedReaction is Row { scale: Text, row: ReactionRow }
data NamedFluid is Row { name: Text, fluid: Fluid }

fn load_sheet(edit tx: Tx, owner: auth.Owner, id: ReportId) -> Sheet? {
  tx.one<Sheet>("select * from {Sheets.readable(owner)} where id = {id}")
}

fn load_owned(edit tx: Tx, owner: auth.Owner, id: ReportId) -> Report? {
  sheet = try load_sheet(edit tx, owner, id)
  reactions =
    tx.all<NamedReaction>("select * from {Reactions.readable(owner)} where weighing_id = {id}")
  fluids = tx.all<NamedFluid>("select * from {Fluids.readable(owner)} where weighing_id = {id}")
  Report {
    sheet,
    reactions: Map.of(reactions, named => (named.scale, named.row)),
    fluids: Map.of(fluids, named => (named.name, named.fluid)),
  }
}

fn load_among(edit tx: Tx, among: sql.Rows<Listed>, id: ReportId) -> Report {
  owner = owner_of_report(edit tx, id, among)
  error.found(load_owned(edit tx, owner, id))
}

fn load_as_mechanic(edit tx: Tx, mechanic: auth.Owner, id: ReportId) -> Report {
  load_owned(edit tx, mechanic, id) else load_among(edit tx, signed_reports(), id)
}

// One that the reader may not see gets 404, as if it didn't exist.
pub fn load(edit tx: Tx, reader: Reader, id: ReportId) -> Report {
  mechanic = reader.mechanic else return load_among(edit tx, reports(), id)
  load_as_mechanic(edit tx, mechanic, id)
}

// Any reader may see it, since it's signed.
pub fn load_current(edit tx: Tx, _reader: Reader, aircraft_name: Str) -> (ReportId, Report) {
  id = ReportId(error.found(aircraft.current_report(edit tx, aircraft_name)))
  (id, load_among(edit tx, signed_reports(), id))
}

pub data Summary is Json, Row {
  id: ReportId,
  aircraft: Text,
  mechanic: Text,
  opened_at: Moment,
  status: Status,
  amends: Int?,
}

// A mechanic lists their own, or among one aircraft's reports, all that they may read.
fn listed_for(reader: Reader, is_of_one_aircraft: Bool) -> sql.Rows<Listed> {
  owner = reader.mechanic else return reports()
  if not is_of_one_aircraft { return "select * from {Sheets.readable(owner)}" }
  Sheets.whole().any_owner_read<Listed>("status = 'signed' or mechanic_id = {owner.id}")
}

// The newest comes first.
pub fn list(
  edit tx: Tx,
  reader: Reader,
  aircraft_name: Str?,
  status: Status?,
  wanted: db.PageRequest,
) -> db.Page<Summary> {
  var rows = listed_for(reader, is_of_one_aircraft: aircraft_name is not none)
  if aircraft_name is some(name) {
    rows = rows.where("aircraft in (select name from {aircraft.spellings_of(name)} alike)")
  }

  if status is some(only) { rows = rows.where("status = {only}") }
  summaries: sql.Rows<Summary> = "select *, (base ->> 'id')::bigint as amends from {rows} listed"
  tx.page<Summary>(summaries, "id desc", wanted)
}
