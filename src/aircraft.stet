// Which names stand for the same aircraft. SQL can't tell which names are alike, and a signed
// report's row can't be given a key, so each name's key is kept in a table of its own.
import server/db { Tx }
import ./names

// A name stays once no report has it. That's harmless, since these are never shown.
pub fn add_names(edit tx: Tx, spellings: [Text]) {
  keys = spellings.map(name => names.likeness_key(name))
  tx.execute("""
    insert into aircraft_name (name, aircraft_key)
    select * from unnest({spellings}::text[], {keys}::text[])
    on conflict do nothing
    """)
}
