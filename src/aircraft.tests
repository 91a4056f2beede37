// An aircraft's list of reports, and which of them is current.
import keys
import sql
import server/scenarios { anonymous, kill, move_clock, start }
import ./scenes {
  complete_draft, current, earlier_weighing, finished, joined, listed, open_draft, path_of, signed,
  signed_in, try_replace, with_earlier_rows, with_server,
}

with scenarios
with Keys, KeyChecks = scenes.database_keys()

// ## Lists

test "an aircraft's list has all of its reports that the caller may read, and no others" {
  with_server(() => {
    (max, ann, ida) = (joined("max"), joined("ann"), joined("ida", "inspector"))
    a = signed(max, ida, complete_draft(max, "N100"))
    (his, hers) = (complete_draft(max, "n100 "), open_draft(ann, "N1\u{200b}00"))
    _ = finished(max, his)
    other = signed(max, ida, complete_draft(max, "N-100"))

    expect listed(ann, "aircraft=n100") == [hers, a]
    expect listed(max, "aircraft=n100") == [his, a] and listed(ida, "aircraft=n100") == [his, a]
    expect listed(ann, "aircraft=N-100") == [other] and listed(ann, "aircraft=N10").is_empty()
    expect listed(ann, "") == [hers] and listed(ann, "aircraft=") == [hers]
  })
}

test "an aircraft's list works with a status, and with paging" {
  with_server(() => {
    (max, ann, ida) = (joined("max"), joined("ann"), joined("ida", "inspector"))
    reports =
      ["N100", "N200", "n100", "N100"].map(name => signed(max, ida, complete_draft(max, name)))
    (hers, _) = (open_draft(ann, "N100"), open_draft(max, "N100"))
    expect listed(ann, "aircraft=N100&status=draft") == [hers]
    expect listed(ida, "aircraft=N100&status=draft").is_empty()

    query = "aircraft=N100&status=signed&limit=2"
    expect listed(ann, query) == [reports[3], reports[2]]
    expect listed(ann, "{query}&after={ann.get("/weighings?{query}").text_at("next")}")
      == [reports[0]]
  })
}

test "a draft is listed under the aircraft that it names now" {
  with_server(() => {
    max = joined("max")
    path = open_draft(max, "N100")
    expect max.patch(path, `{"aircraft": "G-ÖL 1"}`).status() == 200
    expect listed(max, "aircraft=N100").is_empty()
    expect listed(max, "aircraft={" g-o\u{308}l\u{a0}1\u{0}".percent_encode()}") == [path]
  })
}

test "a report that an earlier release saved is listed under its aircraft" {
  with_earlier_rows([earlier_weighing], () => {
    ivo = joined("ivo", "inspector")
    expect listed(ivo, "aircraft=n4821k") == ["/weighings/7001"]
    kill()
    start([])
    expect listed(ivo, "aircraft=n4821k") == ["/weighings/7001"]
  })
}

// ## The current report

test "the current report is the one that was signed last, under any alike name" {
  with_server(() => {
    (max, ann, ida) = (joined("max"), joined("ann"), joined("ida", "inspector"))
    (older, newer) = (complete_draft(max, "N100"), complete_draft(max, "n100"))
    revision = finished(max, older)
    expect current(max, "N100").status() == 404

    _ = signed(max, ida, newer)
    _ = signed(max, ida, complete_draft(max, "N200"))
    expect path_of(current(ann, "N100")) == newer

    report = try_replace(ida, older, revision, newer)
    for client in [max, ann, ida] {
      for name in ["N100", "n100", " N100{" ".repeat(100)}"] {
        expect current(client, name).body == report.body
      }
    }

    for name in ["N-100", "", "\u{0}"] { expect current(ann, name).status() == 404 }
    expect ann.get("/current").status() == 400
    expect current(signed_in("admin"), "N100").status() == 403
    expect current(anonymous(), "N100").status() == 401
  })
}

test "the report that was signed last is current even if the clock went back, and after a restart" {
  with_server(() => {
    (max, ida) = (joined("max"), joined("ida", "inspector"))
    (first, second) = (complete_draft(max, "N100"), complete_draft(max, "n100"))
    _ = signed(max, ida, second)
    move_clock(-1h)
    expect try_replace(ida, first, finished(max, first), second).status() == 200
    expect path_of(current(max, "N100")) == first

    kill()
    start([])
    expect path_of(current(max, "N100")) == first
  })
}

// 7002 was signed last of N200's, though its time isn't last as text. 7005 and 7006 were signed
// together, by a clock that was far ahead.
pub const five_signed_copies: Sql = """
  insert into weighing
    (id, mechanic_id, mechanic, opened_at, revision, aircraft, tolerance_lb, pitch_deg, status, figures, signature)
  select number, mechanic_id, mechanic, opened_at, revision, name, tolerance_lb, pitch_deg, 'signed', figures,
    jsonb_build_object('inspector_id', 'm-ida', 'inspector', 'ida', 'signed_at', at)
  from weighing, (values
    (7002, 'N200', '2027-01-04T00:15:17.5Z'),
    (7003, 'n200', '2027-01-04T00:15:17Z'),
    (7004, 'N200', '2027-01-04T00:15:17Z'),
    (7005, 'N4821K', '2099-01-01T00:00:00Z'),
    (7006, 'n4821k', '2099-01-01T00:00:00Z')) signings (number, name, at)
  """

test "of the reports that an earlier release signed, the latest is current until another is signed" {
  with_earlier_rows([earlier_weighing, five_signed_copies], () => {
    ivo = joined("ivo", "inspector")
    for name in ["N200", "n200"] { expect current(ivo, name).int_at("id") == 7002 }
    expect current(ivo, "N4821K").int_at("id") == 7006

    expect try_replace(ivo, "/weighings/7001", 9, "/weighings/7006").status() == 200
    expect current(ivo, "N4821K").int_at("id") == 7001
  })
}
