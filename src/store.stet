// Loads and saves weighings. Only this module can name their tables, and each function takes the
// caller whose weighings it may reach.
import error
import json { Json }
import sql { Row }
import server/auth
import server/db { Tx }
import server/db_group
import server/row_ids { Id }
import server/tables
import ./access { Mechanic }
import ./weighing { Sheet, Weighing }

pub type Sheets {}

Sheets is tables.OfMember {
  name = "weighing"
  member_column = "mechanic_id"
}

pub Sheets is row_ids.Table {
  Key = Int
  fn column() -> row_ids.Column { Sheets.whole().ids_in("id") }
}

pub type WeighingId = Id<Sheets>

// ## Writing

fn group_tables(edit group: Weighing, edit stored: db_group.Tables) {
  stored.row("weighing (mechanic_id, id)", edit group.sheet)
}

fn group_key(owner: auth.Owner, id: WeighingId) -> db_group.Key {
  db_group.owned_tables(Sheets.writable(owner)).key(["{id.value}"])
}

pub fn new_id(edit tx: Tx) -> WeighingId { WeighingId(db_group.next_id(edit tx, "weighing (id)")) }

// Locks one of the mechanic's weighings, edits it, and returns it as it's now stored.
pub fn update(
  edit tx: Tx,
  mechanic: Mechanic,
  id: WeighingId,
  change: pure fn(edit Weighing) fails error.Error,
) -> Weighing {
  db_group.update(
    edit tx,
    group_key(mechanic.owner, id),
    Weighing {},
    group_tables,
    _ => true,
    change,
  ).1
}

// ## Reading

// Someone else's weighing gets 404, as if it didn't exist.
pub fn load(edit tx: Tx, mechanic: Mechanic, id: WeighingId) -> Weighing {
  sheet =
    error.found(tx.one<Sheet>("select * from {Sheets.readable(mechanic.owner)} where id = {id}"))
  Weighing { sheet }
}

pub data Summary is Json, Row { id: WeighingId, aircraft: Text, mechanic: Text, opened_at: Moment }

// The newest comes first.
pub fn list(edit tx: Tx, mechanic: Mechanic, wanted: db.PageRequest) -> db.Page<Summary> {
  tx.page<Summary>(Sheets.readable(mechanic.owner), "id desc", wanted)
}
