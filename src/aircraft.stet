// Which names stand for the same aircraft, and which report is its current one. SQL can't tell
// which names are alike, and a signed report's row never changes, so these are in tables of their
// own.
import sql
import server/db { Tx }
import ./names

// A name stays once no report has it. That's harmless, since these are never shown.
pub fn add_names(edit tx: Tx, spellings: [Text]) {
  keys = spellings.map(name => names.likeness_key(name))
  tx.execute("""
    insert into aircraft_name (name, aircraft_key)
    select * from unnest({spellings}::text[], {keys}::text[])
    on conflict do nothing
    """)
}

pub data Spelling is sql.Row { name: Text }

// Every saved name that's alike to this one.
pub fn spellings_of(name: Str) -> sql.Rows<Spelling> {
  key = names.likeness_key(name)
  "select known.name from aircraft_name known where known.aircraft_key = {key}"
}

// Returns the number of the report that was signed last.
pub fn current_report(edit tx: Tx, name: Str) -> Int? {
  key = names.likeness_key(name)
  tx.one<Int>("select weighing_id from current_report where aircraft_key = {key}")
}

// Every signing of an aircraft's reports writes this one row. So of two that overlap, one is run
// again and sees the other, and no clock has a say in which was last.
pub fn make_current(edit tx: Tx, name: Str, id: Int) {
  tx.execute("""
    insert into current_report (aircraft_key, weighing_id) values ({names.likeness_key(name)}, {id})
    on conflict (aircraft_key) do update set weighing_id = excluded.weighing_id
    """)
}

pub data Earlier is sql.Row { id: Int, aircraft: Text, signed_at: Moment? }

// Takes in reports that an earlier release saved. Only their times say which was signed last.
pub fn add_earlier(edit tx: Tx, reports: [Earlier]) {
  add_names(edit tx, reports.map(report => report.aircraft))

  var latest = Map<Text, Int>()
  signings = reports.filter_map(report => (try report.signed_at, report.id, report.aircraft))
  for (_, id, name) in signings.sorted() { latest[names.likeness_key(name)] = id }
  tx.execute("""
    insert into current_report (aircraft_key, weighing_id)
    select * from unnest({latest.keys()}::text[], {latest.values()}::bigint[])
    on conflict do nothing
    """)
}
