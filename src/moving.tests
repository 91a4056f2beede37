// A superseded amendment is moved onto its aircraft's current report.
import keys
import tasks
import time
import server/scenarios { Reply, TestClient, move_clock }
import ./amendment { ItemList }
import ./scenes {
  Shop, amend, amend_with, complete_draft, conflicts_with, current, finished, in_shop, install,
  joined, listed, number_of, path_of, refit, refusal, remove, signed, signed_in, try_move,
  try_replace, try_sign, weigh, weight_and_arm, with_server,
}

with scenarios
with Keys, KeyChecks = scenes.database_keys()

// ## Moving

// Opens an amendment that installs a GPS, and returns its path. On A it's 1,506.5 lb at 41.88 in.
fn amend_with_gps(mechanic: TestClient, base: Str) -> Text {
  amend_with(mechanic, base, "GPS", "6.5", "14.25")
}

test "a superseded draft is moved onto the current report, and is signed from there" {
  in_shop((Shop { max, ann, ida, a }) => {
    g = amend_with_gps(ann, a)
    before = ann.get(g)
    b = signed(max, ida, amend_with(max, a))
    move_clock(1h)

    moved = try_move(ann, g)
    expect moved.status() == 200 and moved.body == ann.get(g).body
    for field in ["id", "status", "mechanic", "opened_at", "installed", "removed"] {
      expect moved.json_at(field) == before.json_at(field)
    }

    expect moved.json_at("amends") == number_of(b)
    expect moved.int_at("revision") == before.int_at("revision") + 1
    expect moved.json_at("figures")
      == `{"empty_weight_lb":1509.5,"moment_lb_in":63482.625,"arm_in":42.06}`
    expect path_of(current(ann, "N100")) == b and ida.get(g).status() == 404

    _ = signed(ann, ida, g)
    expect path_of(current(ann, "N100")) == g
  })
}

test "nothing moves by itself, and one move passes over every report that was signed in between" {
  in_shop((Shop { max, ann, ida, a }) => {
    g = amend_with_gps(ann, a)
    c = amend(max, signed(max, ida, amend_with(max, a)))
    _ = remove(max, c, "battery", "27.0", "-5")
    _ = signed(max, ida, c)
    expect ann.get(g).json_at("amends") == number_of(a)
    expect weight_and_arm(ann.get(g)) == "1506.5 at 41.88"

    moved = try_move(ann, g)
    expect moved.json_at("amends") == number_of(c) and moved.json_at("removed") == "\{}"
    expect moved.json_at("figures")
      == `{"empty_weight_lb":1482.5,"moment_lb_in":63617.625,"arm_in":42.91}`
    expect ann.get("/weighings").json_at("items.0.amends") == number_of(c)
  })
}

test "an amendment is moved again onto a new weighing, and takes its aircraft as that's spelled" {
  in_shop((Shop { max, ann, ida, a }) => {
    g = amend_with_gps(ann, a)
    b = signed(max, ida, amend_with(max, a))
    expect try_move(ann, g).status() == 200

    fresh = complete_draft(max, "n100")
    _ = weigh(max, fresh, "nose", "-10", ["330"])
    _ = signed(max, ida, fresh)
    expect conflicts_with(ann.post("{g}/finish", ""), "superseded", fresh)

    moved = try_move(ann, g)
    expect moved.text_at("aircraft") == "n100" and moved.json_at("amends") == number_of(fresh)
    expect moved.json_at("figures")
      == `{"empty_weight_lb":1526.5,"moment_lb_in":62892.625,"arm_in":41.20}`
    expect listed(ann, "aircraft=N100") == [fresh, b, g, a]
  })
}

test "an amendment whose base is current isn't moved" {
  is_finished = each(false, true)
  in_shop((Shop { max, ann, ida, a }) => {
    g = amend_with_gps(ann, a)
    if is_finished { _ = finished(ann, g) }
    before = ann.get(g).body
    expect refusal(try_move(ann, g)) == "409 not_superseded" and ann.get(g).body == before

    _ = signed(max, ida, amend_with(max, a))
    moved = try_move(ann, g)
    expect moved.status() == 200
    expect refusal(try_move(ann, g)) == "409 not_superseded" and ann.get(g).body == moved.body
  })
}

test "only its own mechanic moves an amendment, and never a weighing or a signed report" {
  in_shop((Shop { max, ann, ida, a }) => {
    g = amend_with_gps(ann, a)
    b = signed(max, ida, amend_with(max, a))
    before = [a, b, g].map(path => ann.get(path).body)

    for path in [g, "/weighings/99"] { expect try_move(max, path).status() == 404 }
    for client in [ida, signed_in("admin")] { expect try_move(client, g).status() == 403 }
    for path in [a, b] {
      expect refusal(try_move(max, path)) == "409 signed" and try_move(ann, path).status() == 404
    }

    // N200 has no current report.
    for aircraft in ["N100", "N200"] {
      weighing = complete_draft(ann, aircraft)
      expect refusal(try_move(ann, weighing)) == "409 wrong_kind"
      _ = finished(ann, weighing)
      expect refusal(try_move(ann, weighing)) == "409 wrong_kind"
    }

    expect [a, b, g].map(path => ann.get(path).body) == before
  })
}

test "a finished amendment stays finished as it's moved, and is signed once it's been read again" {
  in_shop((Shop { max, ann, ida, a }) => {
    g = amend(ann, a)
    draft = refit(ann, g)
    seen = finished(ann, g)
    b = signed(max, ida, amend_with(max, a))
    others = [a, "{a}/report", b, "{b}/report"]
    before = others.map(path => ida.get(path).body)

    moved = try_move(ann, g)
    expect moved.text_at("status") == "finished" and moved.json_at("amends") == number_of(b)
    for list in ["installed", "removed"] { expect moved.json_at(list) == draft.json_at(list) }
    expect moved.json_at("figures")
      == `{"empty_weight_lb":1505.5,"moment_lb_in":63502.625,"arm_in":42.18}`
    expect ida.get("/weighings?status=finished").json_at("items.0.amends") == number_of(b)
    expect refusal(try_sign(ida, g, seen)) == "409 stale_revision"

    read = ida.get(g)
    expect read.body == moved.body
    report = try_sign(ida, g, read.int_at("revision"))
    expect report.json_at("figures") == moved.json_at("figures")
    expect current(ida, "N100").body == report.body
    expect others.map(path => ida.get(path).body) == before
  })
}

// Each item is fine on A, but not once the aircraft has been weighed with that on its nose.
test "a finished amendment isn't moved to a base that leaves it no figures, but a draft is" {
  (list, pounds, inches, nose_gross, obstacle) = each(
    ("installed", "500", "94", "309", "arm_outside_reactions"),
    ("installed", "998500", "42", "310.1", "too_heavy"),
    ("removed", "1400", "42", "210", "no_weight"),
  )

  in_shop((Shop { max, ann, ida, a }) => {
    hers = amend(ann, a)
    _ = ann.put("{hers}/{list}/x", "\{\"weight_lb\": {pounds}, \"arm_in\": {inches}}")
    before = ann.post("{hers}/finish", "")
    expect before.status() == 200
    fresh = complete_draft(max, "n100")
    _ = weigh(max, fresh, "nose", "-10", [nose_gross])
    _ = signed(max, ida, fresh)

    refused = try_move(ann, hers)
    expect refusal(refused) == "422 {obstacle}" and refused.text_at("error").contains("reopen")
    expect ann.get(hers).body == before.body

    _ = ann.post("{hers}/reopen", "")
    moved = try_move(ann, hers)
    expect moved.text_at("obstacle") == obstacle and not moved.contains("figures")
    expect moved.json_at("amends") == number_of(fresh)
      and moved.json_at(list) == before.json_at(list)
  })
}

// Pitched up by 2°, the wheels are at −11.40 in and 53.60 in, and the aircraft is at 40.60 in.
test "a moved amendment keeps to the corrected arms of its new chain, and not of its old one" {
  in_shop((Shop { max, ann, ida, a }) => {
    hers = amend(ann, a)
    tilted = complete_draft(max, "N100")
    _ = max.patch(tilted, `{"pitch_deg": 2}`)
    _ = signed(max, ida, amend_with(max, signed(max, ida, tilted), "seat", "500", "40.60"))

    expect try_move(ann, hers).text_at("obstacle") == "needs_items"
    expect weight_and_arm(install(ann, hers, "ballast", "2000", "-63.40")) == "4000.0 at -11.40"
    expect install(ann, hers, "ballast", "2000", "66.62").text_at("obstacle")
      == "arm_outside_reactions"
  })
}

test "a retry of a move gets the first reply, and doesn't move it onto a later report" {
  in_shop((Shop { max, ann, ida, a }) => {
    (g, retrying) = (amend_with_gps(ann, a), ann.with_header("idempotency-key", "k"))
    b = signed(max, ida, amend_with(max, a))
    moved = try_move(retrying, g)
    _ = signed(max, ida, amend_with(max, b))
    expect try_move(retrying, g).body == moved.body and ann.get(g).body == moved.body
  })
}

test "when two devices move a draft as a third enters an item, it moves once and has that item" {
  in_shop((Shop { max, ann, ida, a }) => {
    g = amend_with_gps(ann, a)
    _ = signed(max, ida, amend_with(max, a))
    replies = simulate(only: [], () => tasks.map_index(3, i => {
      if i < 2 { try_move(ann, g) } else { remove(ann, g, "battery", "27.0", "-5") }
    }))

    (won, lost) = if replies[0].status() == 200 { (0, 1) } else { (1, 0) }
    expect replies[won].status() == 200 and refusal(replies[lost]) == "409 not_superseded"
    expect replies[2].status() == 200 and weight_and_arm(ann.get(g)) == "1482.5 at 42.91"
  })
}

test "when an inspector signs an amendment as it's moved, it isn't signed on a base they didn't see" {
  in_shop((Shop { max, ann, ida, a }) => {
    g = amend_with_gps(ann, a)
    seen = finished(ann, g)
    b = signed(max, ida, amend_with(max, a))
    replies = simulate(only: [], () => tasks.map_index(2, i => {
      if i == 0 { try_move(ann, g) } else { try_sign(ida, g, seen) }
    }))

    expect conflicts_with(replies[1], "superseded", b)
      or refusal(replies[1]) == "409 stale_revision"
    expect replies[0].text_at("status") == "finished" and ida.get(g).body == replies[0].body
    expect path_of(current(ida, "N100")) == b
  })
}

test "when another report is signed during a move, the amendment is signed only on top of that one" {
  in_shop((Shop { max, ann, ida, a }) => {
    g = amend_with_gps(ann, a)
    _ = finished(ann, g)
    b = signed(max, ida, amend_with(max, a))
    c = amend(max, b)
    _ = remove(max, c, "battery", "27.0", "-5")
    revision = finished(max, c)
    replies = simulate(only: [], () => tasks.map_index(2, i => {
      if i == 0 { try_move(ann, g) } else { try_sign(ida, c, revision) }
    }))

    expect replies.all(reply => reply.status() == 200)
    var moved = replies[0]
    if moved.json_at("amends") == number_of(b) {
      expect weight_and_arm(moved) == "1509.5 at 42.06"
      expect conflicts_with(try_sign(ida, g, moved.int_at("revision")), "superseded", c)
      moved = try_move(ann, g)
    }

    expect weight_and_arm(try_sign(ida, g, moved.int_at("revision"))) == "1482.5 at 42.91"
  })
}

// ## A move that would count one change twice

// Opens an amendment that removes a 27 lb battery, and returns its path. On A it's 1,473 lb.
fn amend_without(mechanic: TestClient, base: Str, name: Str = "battery") -> Text {
  path = amend(mechanic, base)
  expect remove(mechanic, path, name, "27.0", "-5").status() == 200
  path
}

// Whether it's refused, with that item's name and the number of the amendment at that path.
fn repeats(reply: Reply, name: Str, amendment: Str) -> Bool {
  refusal(reply) == "409 repeated_item"
    and reply.text_at("error").contains("amendment {number_of(amendment)} ")
    and reply.text_at("error").contains("\"{name}\"")
}

test "when two mechanics each remove the battery, it isn't taken off twice" {
  in_shop((Shop { max, ann, ida, a }) => {
    hers = amend_without(ann, a)
    _ = finished(ann, hers)
    before = ann.get(hers).body
    his = signed(max, ida, amend_without(max, a))

    expect repeats(try_move(ann, hers), "battery", his) and ann.get(hers).body == before
    expect weight_and_arm(current(ida, "N100")) == "1473.0 at 42.86"
  })
}

test "a repeated item is found behind a later amendment, and is cleared, moved and entered again" {
  in_shop((Shop { max, ann, ida, a }) => {
    g = amend_without(ann, a, "Battery")
    _ = install(ann, g, "GPS", "6.5", "14.25")
    before = ann.post("{g}/finish", "").body
    b = signed(max, ida, amend_without(max, a))
    c = signed(max, ida, amend_with(max, b))
    expect repeats(try_move(ann, g), "Battery", b) and ann.get(g).body == before

    _ = ann.post("{g}/reopen", "")
    _ = ann.delete("{g}/removed/Battery")
    moved = try_move(ann, g)
    expect moved.json_at("amends") == number_of(c)
    expect moved.json_at("figures")
      == `{"empty_weight_lb":1482.5,"moment_lb_in":63617.625,"arm_in":42.91}`
    expect remove(ann, g, "Battery", "27.0", "-5").status() == 200
  })
}

test "an item is repeated past a new weighing, but not from the other list or from its own base" {
  in_shop((Shop { max, ann, ida, a }) => {
    (g, h) = (amend_with(ann, a, "battery", "23.0", "-5"), amend_without(ann, a))
    b = signed(max, ida, amend_without(max, a))
    expect weight_and_arm(try_move(ann, g)) == "1496.0 at 42.13"

    k = amend_without(ann, b)
    _ = signed(max, ida, complete_draft(max, "N100"))
    expect repeats(try_move(ann, h), "battery", b)
    expect weight_and_arm(try_move(ann, k)) == "1473.0 at 42.86"
  })
}

test "of several amendments that repeat an item, the error gives the one with the lowest number" {
  in_shop((Shop { max, ann, ida, a }) => {
    g = amend_without(ann, a, "Battery")
    _ = install(ann, g, "gps", "2.0", "10")
    (b, c) = (amend_with_gps(max, a), amend_without(max, a))
    _ = signed(max, ida, c)
    expect try_move(max, b).status() == 200
    undoing = amend(max, signed(max, ida, b))
    _ = remove(max, undoing, "GPS", "6.5", "14.25")
    expect weight_and_arm(max.get(signed(max, ida, undoing))) == "1473.0 at 42.86"

    expect repeats(try_move(ann, g), "gps", b)
    _ = ann.delete("{g}/installed/gps")
    expect repeats(try_move(ann, g), "Battery", c)
  })
}

test "a repeated item is refused after a move's other conflicts, and before an obstacle" {
  in_shop((Shop { max, ann, ida, a }) => {
    (hers, his) = (amend(ann, a), amend(max, a))
    for (mechanic, path) in [(ann, hers), (max, his)] {
      _ = remove(mechanic, path, "x", "800", "42")
    }

    _ = finished(ann, hers)
    _ = signed(max, ida, his)
    expect repeats(try_move(ann, hers), "x", his) and refusal(try_move(max, his)) == "409 signed"

    // Now `his` shows a later time than the current report does.
    move_clock(-1h)
    again = amend(ann, signed(max, ida, amend_with(max, his)))
    _ = remove(ann, again, "x")
    expect refusal(try_move(ann, again)) == "409 not_superseded"
  })
}

test "a repeated item's name is given as it was typed, whatever it looks like" {
  in_shop((Shop { max, ann, ida, a }) => {
    name = ` {number} "{name}" {typed_name} \ <b>`
    hers = amend_with(ann, a, name)
    his = signed(max, ida, amend_with(max, a, name.upper_ascii()))
    expect repeats(try_move(ann, hers), name, his)
  })
}

test "when the same change is signed during a move, it's still not counted twice" {
  in_shop((Shop { max, ann, ida, a }) => {
    g = amend_without(ann, a)
    _ = finished(ann, g)
    c = amend_without(max, signed(max, ida, amend_with(max, a)))
    revision = finished(max, c)
    replies = simulate(only: [], () => tasks.map_index(2, i => {
      if i == 0 { try_move(ann, g) } else { try_sign(ida, c, revision) }
    }))

    expect replies[1].status() == 200
    expect replies[0].status() == 200 or repeats(replies[0], "battery", c)
    expect conflicts_with(try_sign(ida, g, ida.get(g).int_at("revision")), "superseded", c)
    expect repeats(try_move(ann, g), "battery", c)
  })
}

// ## Drawn histories, where each move is compared with a plain list of what was signed

type Part = battery | radio

// One change to the aircraft, which either of two mechanics' spellings may stand for.
data Change { list: ItemList, part: Part, is_in_capitals: Bool }

fn Change.name(self) -> Text {
  if @is_in_capitals { "{@part.name.upper_ascii()} " } else { copy @part.name }
}

fn Change.is_same_as(self, other: Change) -> Bool { @list == other.list and @part == other.part }

data Amended { path: Text, changes: List<Change> }

// If `second` is the same change as `first`, it's left out.
data Work { first: Change, second: Change? }

fn Work.enter(self, mechanic: TestClient, base: Str) -> Amended {
  var changes: List<Change> = [@first]
  if @second is some(second) and not second.is_same_as(@first) { changes.push(second) }
  path = amend(mechanic, base)
  for change in changes {
    item = "{path}/{change.list.name}/{change.name().percent_encode()}"
    expect mechanic.put(item, `{"weight_lb": 2, "arm_in": 40}`).status() == 200
  }

  Amended { path, changes }
}

type Event =
  | sign_amendment(Work)
  | leave_draft(Work)
  | leave_finished(Work)
  | amend_other_aircraft(Work)
  | weigh_again
  | put_clock_back

type History = List<Event> where it.size <= 8

fn sign_now(mechanic: TestClient, inspector: TestClient, path: Str, replaced: Str) {
  expect try_replace(inspector, path, finished(mechanic, path), replaced).status() == 200
}

fn time_of_signing(reader: TestClient, path: Str) -> Moment {
  time.parse(reader.get(path).text_at("signature.signed_at")) else panic("it's a time")
}

test "a move is refused just when it has a change that was signed after its base" (
  first: Work,
  history: History,
  last: Work,
) {
  with_server(() => {
    (max, ida) = (joined("max"), joined("ida", "inspector"))
    for name in ["N100", "N200"] { _ = signed(max, ida, complete_draft(max, name)) }

    var waiting = List<Amended>(), amendments = List<Amended>()
    for event in [Event.leave_draft(first)] + history + [Event.sign_amendment(last)] {
      base = path_of(current(max, "N100"))
      match event {
        :sign_amendment(work) => {
          amended = work.enter(max, base)
          sign_now(max, ida, amended.path, base)
          amendments.push(amended)
        }
        :leave_draft(work) | :leave_finished(work) => {
          amended = work.enter(max, base)
          if event is :leave_finished(_) { _ = finished(max, amended.path) }
          waiting.push(amended)
        }
        :amend_other_aircraft(work) => {
          _ = signed(max, ida, work.enter(max, path_of(current(max, "N200"))).path)
        }
        :weigh_again => sign_now(max, ida, complete_draft(max, "n100"), base)
        :put_clock_back => move_clock(-1h)
      }
    }

    for mover in waiting {
      before = max.get(mover.path)
      since = time_of_signing(max, "/weighings/{before.int_at("amends")}")
      var repeats = List<(Text, Text)>()
      for other in amendments.filter(other => time_of_signing(max, other.path) > since) {
        for change in mover.changes {
          if other.changes.any(theirs => theirs.is_same_as(change)) {
            repeats.push(("\"{change.name()}\"", "amendment {number_of(other.path)} "))
          }
        }
      }

      reply = try_move(max, mover.path)
      expect reply.status() == if repeats.is_empty() { 200 } else { 409 }
      if repeats.is_empty() { continue }

      expect refusal(reply) == "409 repeated_item" and max.get(mover.path).body == before.body
      said = reply.text_at("error")
      expect repeats.any(((name, number)) => said.contains(name) and said.contains(number))
    }
  })
}
