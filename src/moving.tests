// Draws histories of an aircraft, and compares each move with a plain list of what was signed.
import keys
import time
import server/scenarios { TestClient, move_clock }
import ./amendment { ItemList }
import ./scenes {
  amend, complete_draft, current, finished, joined, number_of, path_of, refusal, signed, try_move,
  try_replace, with_server,
}

with scenarios
with Keys, KeyChecks = scenes.database_keys()

type Part = battery | radio

// One change to the aircraft, which either of two mechanics' spellings may stand for.
data Change { list: ItemList, part: Part, is_in_capitals: Bool }

fn Change.name(self) -> Text {
  if @is_in_capitals { "{@part.name.upper_ascii()} " } else { copy @part.name }
}

fn Change.is_same_as(self, other: Change) -> Bool { @list == other.list and @part == other.part }

data Amended { path: Text, changes: List<Change> }

// If `second` is the same change as `first`, it's left out.
data Work { first: Change, second: Change? }

fn Work.enter(self, mechanic: TestClient, base: Str) -> Amended {
  var changes: List<Change> = [@first]
  if @second is some(second) and not second.is_same_as(@first) { changes.push(second) }
  path = amend(mechanic, base)
  for change in changes {
    item = "{path}/{change.list.name}/{change.name().percent_encode()}"
    expect mechanic.put(item, `{"weight_lb": 2, "arm_in": 40}`).status() == 200
  }

  Amended { path, changes }
}

type Event =
  | sign_amendment(Work)
  | leave_draft(Work)
  | leave_finished(Work)
  | amend_other_aircraft(Work)
  | weigh_again
  | put_clock_back

type History = List<Event> where it.size <= 8

fn sign_now(mechanic: TestClient, inspector: TestClient, path: Str, replaced: Str) {
  expect try_replace(inspector, path, finished(mechanic, path), replaced).status() == 200
}

fn time_of_signing(reader: TestClient, path: Str) -> Moment {
  time.parse(reader.get(path).text_at("signature.signed_at")) else panic("it's a time")
}

test "a move is refused just when it has a change that was signed after its base" (
  first: Work,
  history: History,
  last: Work,
) {
  with_server(() => {
    (max, ida) = (joined("max"), joined("ida", "inspector"))
    for name in ["N100", "N200"] { _ = signed(max, ida, complete_draft(max, name)) }

    var waiting = List<Amended>(), amendments = List<Amended>()
    for event in [Event.leave_draft(first)] + history + [Event.sign_amendment(last)] {
      base = path_of(current(max, "N100"))
      match event {
        :sign_amendment(work) => {
          amended = work.enter(max, base)
          sign_now(max, ida, amended.path, base)
          amendments.push(amended)
        }
        :leave_draft(work) | :leave_finished(work) => {
          amended = work.enter(max, base)
          if event is :leave_finished(_) { _ = finished(max, amended.path) }
          waiting.push(amended)
        }
        :amend_other_aircraft(work) => {
          _ = signed(max, ida, work.enter(max, path_of(current(max, "N200"))).path)
        }
        :weigh_again => sign_now(max, ida, complete_draft(max, "n100"), base)
        :put_clock_back => move_clock(-1h)
      }
    }

    for mover in waiting {
      before = max.get(mover.path)
      since = time_of_signing(max, "/weighings/{before.int_at("amends")}")
      var repeats = List<(Text, Text)>()
      for other in amendments.filter(other => time_of_signing(max, other.path) > since) {
        for change in mover.changes {
          if other.changes.any(theirs => theirs.is_same_as(change)) {
            repeats.push(("\"{change.name()}\"", "amendment {number_of(other.path)} "))
          }
        }
      }

      reply = try_move(max, mover.path)
      expect reply.status() == if repeats.is_empty() { 200 } else { 409 }
      if repeats.is_empty() { continue }

      expect refusal(reply) == "409 repeated_item" and max.get(mover.path).body == before.body
      said = reply.text_at("error")
      expect repeats.any(((name, number)) => said.contains(name) and said.contains(number))
    }
  })
}
