#!/usr/bin/env python3
# Runs two copies of the built server on one database, and compares their reports with exact
# fractions.
import html
import random
import re
from concurrent.futures import ThreadPoolExecutor
from fractions import Fraction
from urllib.parse import quote

from exact import SCALES, expected_amendment, expected_amendment_rows, expected_figures, expected_rows
from harness import PORTS, call, joined, log_in, start, stop_all

amendments = []  # Those that amend_and_sign has signed, in order.


def printed_rows(page):
    rows = [re.findall("<td.*?>(.*?)</td>", row) for row in re.findall("<tr.*?</tr>", page)]
    return [[html.unescape(row[0])] + [Fraction(cell.replace(",", "")) for cell in row[1:]] for row in rows if row]


def finished_weighing(aircraft, pitch, scales, fluids):
    """Enters a weighing through both copies at once, and returns its path and its revision."""
    details = {"aircraft": aircraft, "tolerance_lb": 2, "pitch_deg": pitch}
    path = f"/weighings/{call(mechanic, 'POST', '/weighings', details, 201)['id']}"
    entries = [(f"{path}/scales/{name}", scale) for name, scale in zip(SCALES, scales)]
    entries += [(f"{path}/fluids/{quote(name)}", fluid) for name, fluid in fluids.items()]
    with ThreadPoolExecutor(4) as pool:
        list(pool.map(lambda i: call(mechanic, "PUT", *entries[i], copy=i % 2), range(len(entries))))
    if len(fluids) == 100:
        assert call(mechanic, "PUT", f"{path}/fluids/extra", entries[-1][1], 422)["code"] == "too_many_fluids"

    revision = call(mechanic, "POST", f"{path}/finish")["revision"]
    assert revision == len(entries) + 2
    return path, revision


def weigh_and_sign(aircraft, pitch, scales, fluids):
    """Checks its JSON and its page, and returns its path."""
    path, revision = finished_weighing(aircraft, pitch, scales, fluids)
    report = call(inspector, "POST", f"{path}/sign", {"revision": revision}, copy=1)
    entered = {"aircraft": aircraft, "tolerance_lb": 2, "pitch_deg": pitch, "mechanic": "max",
               "scales": dict(zip(SCALES, scales)), "fluids": fluids}
    assert {name: report[name] for name in entered} == entered, report
    assert report["figures"] == expected_figures(pitch, scales, fluids), report

    page = call(mechanic, "GET", f"{path}/report")
    assert printed_rows(page) == expected_rows(pitch, scales, fluids), page
    return path


def random_weighing(rng):
    def between(low, high, steps):
        return Fraction(rng.randint(low * steps, high * steps), steps)

    def scale(weight, arm):
        tares = [between(0, 20, 10) for _ in range(rng.randint(1, 4))]
        readings = [{"gross_lb": weight + tare + between(0, 2, 10), "tare_lb": tare} for tare in tares]
        return {"arm_in": arm + between(-2, 2, 100), "cg_height_in": between(30, 50, 100), "readings": readings}

    def fluid():
        return {"state": rng.choice(["drained", "aboard"]), "counts_in_empty_weight": rng.random() < 0.5,
                "weight_lb": between(0, 40, 10), "arm_in": between(-20, 60, 100)}

    fluids = {f"fluid {n}": fluid() for n in range(rng.randint(0, 4))}
    return "N12345", between(-10, 10, 100), [scale(400, -30), scale(600, 55), scale(600, 55)], fluids


def largest_weighing():
    readings = [{"gross_lb": 1_000_000, "tare_lb": Fraction(n % 21, 10)} for n in range(100)]
    scales = [{"arm_in": arm, "cg_height_in": 1_000, "readings": readings} for arm in [-10_000, 10_000, 10_000]]
    fluid = {"state": "drained", "counts_in_empty_weight": True, "weight_lb": 1_000_000, "arm_in": 10_000}
    return "🛩" * 100, -45, scales, {f"{n:02}" + "🛢" * 98: fluid for n in range(100)}


def check_largest_rejection():
    path, _ = finished_weighing(*largest_weighing())
    before = call(inspector, "GET", path)
    call(inspector, "POST", f"{path}/reject", status=204)
    assert call(mechanic, "GET", path) == {**before, "status": "draft"}


def current(aircraft):
    return call(mechanic, "GET", f"/current?aircraft={quote(aircraft)}")


def draft_amendment(base, installed, removed):
    """Enters the items through both copies at once, and returns its path."""
    amendment = call(mechanic, "POST", f"/weighings/{base['id']}/amend", status=201)
    path = f"/weighings/{amendment['id']}"
    entries = [(f"{path}/installed/{quote(name)}", item) for name, item in installed.items()]
    entries += [(f"{path}/removed/{quote(name)}", item) for name, item in removed.items()]
    with ThreadPoolExecutor(4) as pool:
        list(pool.map(lambda i: call(mechanic, "PUT", *entries[i], copy=i % 2), range(len(entries))))
    return path


def amend_and_sign(weighing, installed, removed):
    """Amends that aircraft's current report, checks its JSON and its page, and returns its status or its obstacle."""
    base = current(weighing["aircraft"])
    arms = [weighing["figures"][scale]["arm_in"] for scale in SCALES]
    expected = expected_amendment(base["figures"], arms, installed, removed)
    path = draft_amendment(base, installed, removed)
    draft = call(mechanic, "GET", path)
    assert (draft.get("figures") or draft["obstacle"]) == expected, (draft, expected)
    if "obstacle" in draft:
        assert call(mechanic, "POST", f"{path}/finish", status=422)["code"] == expected
        return expected

    revision = call(mechanic, "POST", f"{path}/finish")["revision"]
    report = call(inspector, "POST", f"{path}/sign", {"revision": revision}, copy=1)
    entered = {"aircraft": base["aircraft"], "amends": base["id"], "installed": installed, "removed": removed}
    assert {name: report[name] for name in entered} == entered and report["figures"] == expected, report
    assert current(weighing["aircraft"]) == report

    page = call(mechanic, "GET", f"{path}/report")
    assert printed_rows(page) == expected_amendment_rows(base, installed, removed, expected), page
    paths.append(path)
    amendments.append(report)
    return report["status"]


def move_and_sign(aircraft, installed, removed, is_finished, supersede):
    """Opens an amendment, has `supersede` sign later reports, and moves it. `supersede` returns the weighing
    that their chain began with. Returns whether it was finished, and its status, its obstacle or its refusal."""
    path = draft_amendment(current(aircraft), installed, removed)
    if is_finished:
        call(mechanic, "POST", f"{path}/finish", status=[200, 422])
    before = call(mechanic, "GET", path)
    is_finished = before["status"] == "finished"
    earlier = len(amendments)
    weighing = supersede()
    repeats = [(name, other["id"]) for other in amendments[earlier:] for side in ["installed", "removed"]
               for name in before[side] if name in other[side]]
    if repeats:
        refusal = call(mechanic, "POST", f"{path}/rebase", status=409)
        assert any(f'"{name}"' in refusal["error"] and f" {id} " in refusal["error"] for name, id in repeats), refusal
        assert call(mechanic, "GET", path) == before
        return is_finished, refusal["code"]

    base = current(aircraft)
    arms = [weighing["figures"][scale]["arm_in"] for scale in SCALES]
    expected = expected_amendment(base["figures"], arms, installed, removed)
    has_figures = isinstance(expected, dict)
    if is_finished and not has_figures:
        assert call(mechanic, "POST", f"{path}/rebase", status=422)["code"] == expected
        assert call(mechanic, "GET", path) == before
        return is_finished, expected

    moved = call(mechanic, "POST", f"{path}/rebase", copy=1)
    kept = {name: before[name] for name in ["id", "status", "mechanic", "opened_at"]}
    assert moved == call(mechanic, "GET", path) == {
        **kept, "installed": installed, "removed": removed, "revision": before["revision"] + 1,
        "aircraft": base["aircraft"], "amends": base["id"], "figures" if has_figures else "obstacle": expected,
    }, (moved, expected)
    assert current(aircraft) == base
    if not has_figures:
        return is_finished, expected

    revision = (moved if is_finished else call(mechanic, "POST", f"{path}/finish"))["revision"]
    report = call(inspector, "POST", f"{path}/sign", {"revision": revision})
    page = call(mechanic, "GET", f"{path}/report")
    assert printed_rows(page) == expected_amendment_rows(base, installed, removed, expected), page
    paths.append(path)
    return is_finished, report["status"]


def check_random_moves(rng):
    def supersede():
        weighing = call(mechanic, "GET", weigh_and_sign(rng.choice(["N7 x", "n7  X "]), *random_weighing(rng)[1:]))
        for _ in range(rng.randint(0, 2)):
            amend_and_sign(weighing, random_items(rng), random_items(rng))
        return weighing

    supersede()
    outcomes = {move_and_sign("N7 x", random_items(rng), random_items(rng), n % 2, supersede) for n in range(40)}
    assert outcomes >= {(True, "signed"), (False, "signed"), (False, "arm_outside_reactions"),
                        (True, "repeated_item"), (False, "repeated_item")}, outcomes


def random_items(rng):
    def item():
        heaviest = rng.choice([30] * 12 + [3_000, 1_000_000, 1_000_000])
        return {"weight_lb": Fraction(rng.randint(0, heaviest * 10), 10), "arm_in": Fraction(rng.randint(-9_000, 15_000), 100)}

    return {f"item {n}": item() for n in rng.sample(range(8), rng.randint(0, 3))}


def check_largest_amendment():
    """No amendment can take enough off the largest weighing, so one with three fewer fluids is amended too."""
    def items(weight, arm):
        return {f"{n:02}" + "📻" * 98: {"weight_lb": weight, "arm_in": arm} for n in range(100)}

    assert amend_and_sign(current("🛩" * 100), items(1_000_000, -10_000), items(1_000_000, 10_000)) == "too_heavy"
    aircraft, pitch, scales, fluids = largest_weighing()
    weigh_and_sign(aircraft, pitch, scales, dict(list(fluids.items())[:97]))
    installed, removed = items(1_000, -10_000), items(995_000, 9_850)
    assert amend_and_sign(current(aircraft), installed, removed) == "signed"

    def weigh_with(fluid_count):
        return call(mechanic, "GET", weigh_and_sign(aircraft, pitch, scales, dict(list(fluids.items())[:fluid_count])))

    weigh_with(97)
    assert move_and_sign(aircraft, installed, removed, True, lambda: weigh_with(100)) == (True, "too_heavy")
    weigh_with(97)
    assert move_and_sign(aircraft, installed, removed, True, lambda: weigh_with(97)) == (True, "signed")

    def amend_first(other_installed, other_removed):
        assert amend_and_sign(weigh_with(97), other_installed, other_removed) == "signed"
        return weigh_with(97)

    def renamed(items):
        return {name.replace("📻", "🔋"): item for name, item in items.items()}

    weigh_with(97)
    assert move_and_sign(aircraft, installed, removed, True, lambda: amend_first(renamed(installed), removed)) == (True, "repeated_item")
    assert move_and_sign(aircraft, installed, removed, True, lambda: amend_first(renamed(installed), renamed(removed))) == (True, "signed")


try:
    for port in PORTS:
        start(port)
    admin = log_in("admin")
    mechanic, inspector = joined(admin, "max", "mechanic"), joined(admin, "ida", "inspector")

    rng = random.Random(1)
    paths = [weigh_and_sign(*random_weighing(rng)) for _ in range(40)] + [weigh_and_sign(*largest_weighing())]

    outcomes = set()
    for chain in range(10):
        aircraft = f'N{chain}, "NULL" {{\\}}'  # These mean something in an array of Postgres's.
        weigh_and_sign(aircraft, *random_weighing(rng)[1:])
        weighing = current(aircraft.lower())
        outcomes |= {amend_and_sign(weighing, random_items(rng), random_items(rng)) for _ in range(12)}
    assert outcomes == {"signed", "needs_items", "no_weight", "too_heavy", "arm_outside_reactions"}, outcomes
    check_random_moves(rng)
    check_largest_amendment()
    check_largest_rejection()

    pages = [call(inspector, "GET", f"{path}/report") for path in paths]

    # The sessions and the reports outlast both copies.
    stop_all()
    start(PORTS[0])
    assert [call(mechanic, "GET", f"{path}/report") for path in paths] == pages
finally:
    stop_all()
