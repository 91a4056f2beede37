#!/usr/bin/env python3
# Runs two copies of the built server on one database, and compares their reports with exact
# fractions. It tries drawn reports, and the largest that are allowed.
import html
import random
import re
from fractions import Fraction

from exact import SCALES, expected_amendment, expected_amendment_rows, expected_figures, expected_rows
from harness import PORTS, call, start, stop_all
from shop import Shop, Weighing, path_of

# ## Checking one report


def printed_rows(page):
    rows = [re.findall("<td.*?>(.*?)</td>", row) for row in re.findall("<tr.*?</tr>", page)]
    return [[html.unescape(row[0])] + [Fraction(cell.replace(",", "")) for cell in row[1:]] for row in rows if row]


def weigh_and_sign(shop, weighing):
    """Checks its JSON and its page, and returns its JSON."""
    aircraft, pitch, scales, fluids = weighing
    report = shop.sign(shop.finished_weighing(weighing), copy=1)
    expected = {"aircraft": aircraft, "tolerance_lb": 2, "pitch_deg": pitch, "mechanic": "max",
                "scales": dict(zip(SCALES, scales)), "fluids": fluids, "figures": expected_figures(pitch, scales, fluids)}
    assert {name: report[name] for name in expected} == expected, report

    page = shop.page(report)
    assert printed_rows(page) == expected_rows(pitch, scales, fluids), page
    return report


def corrected_arms(weighing):
    return [weighing["figures"][scale]["arm_in"] for scale in SCALES]


def sign_amendment(shop, finished, base, installed, removed, figures, copy):
    """Checks its JSON and its page, and that it becomes current. Returns its status."""
    report = shop.sign(finished, copy=copy)
    expected = {"aircraft": base["aircraft"], "amends": base["id"], "installed": installed, "removed": removed, "figures": figures}
    assert {name: report[name] for name in expected} == expected, report
    assert shop.current(base["aircraft"]) == report

    page = shop.page(report)
    assert printed_rows(page) == expected_amendment_rows(base, installed, removed, figures), page
    return report["status"]


def amend_and_sign(shop, weighing, installed, removed):
    """Amends the current report, whose chain began with `weighing`. Returns its status or its obstacle."""
    base = shop.current(weighing["aircraft"])
    expected = expected_amendment(base["figures"], corrected_arms(weighing), installed, removed)
    draft = shop.draft_amendment(base, installed, removed)
    assert (draft.get("figures") or draft["obstacle"]) == expected, (draft, expected)
    if "obstacle" in draft:
        assert shop.finish(draft, status=422)["code"] == expected
        return expected
    return sign_amendment(shop, shop.finish(draft), base, installed, removed, expected, copy=1)


def refused_move(shop, amendment, status):
    """Checks that it changes nothing, and returns the refusal."""
    refusal = shop.move(amendment, status)
    assert shop.show(amendment) == amendment
    return refusal


def move_and_sign(shop, aircraft, installed, removed, is_finished, supersede):
    """Opens an amendment, has `supersede` sign later reports, and moves it. `supersede` returns the weighing
    that their chain began with. Returns whether it was finished, and its status, its obstacle or its refusal."""
    draft = shop.draft_amendment(shop.current(aircraft), installed, removed)
    if is_finished:
        shop.finish(draft, status=[200, 422])
    before = shop.show(draft)
    is_finished = before["status"] == "finished"

    earlier = len(shop.signed)
    weighing = supersede()
    repeats = [(name, other["id"]) for other in shop.signed[earlier:] for side in ["installed", "removed"]
               for name in before[side] if name in other.get(side, {})]
    if repeats:
        refusal = refused_move(shop, before, 409)
        assert any(f'"{name}"' in refusal["error"] and f" {id} " in refusal["error"] for name, id in repeats), refusal
        return is_finished, refusal["code"]

    base = shop.current(aircraft)
    expected = expected_amendment(base["figures"], corrected_arms(weighing), installed, removed)
    has_figures = isinstance(expected, dict)
    if is_finished and not has_figures:
        assert refused_move(shop, before, 422)["code"] == expected
        return is_finished, expected

    moved = shop.move(before, copy=1)
    kept = {name: before[name] for name in ["id", "status", "mechanic", "opened_at"]}
    assert moved == shop.show(before) == {
        **kept, "installed": installed, "removed": removed, "revision": before["revision"] + 1,
        "aircraft": base["aircraft"], "amends": base["id"], "figures" if has_figures else "obstacle": expected,
    }, (moved, expected)
    assert shop.current(aircraft) == base
    if not has_figures:
        return is_finished, expected

    finished = moved if is_finished else shop.finish(moved)
    return is_finished, sign_amendment(shop, finished, base, installed, removed, expected, copy=0)


# ## Drawn reports


def random_weighing(rng, aircraft):
    def between(low, high, steps):
        return Fraction(rng.randint(low * steps, high * steps), steps)

    def scale(weight, arm):
        tares = [between(0, 20, 10) for _ in range(rng.randint(1, 4))]
        readings = [{"gross_lb": weight + tare + between(0, 2, 10), "tare_lb": tare} for tare in tares]
        return {"arm_in": arm + between(-2, 2, 100), "cg_height_in": between(30, 50, 100), "readings": readings}

    def fluid():
        return {"state": rng.choice(["drained", "aboard"]), "counts_in_empty_weight": rng.random() < 0.5,
                "weight_lb": between(0, 40, 10), "arm_in": between(-20, 60, 100)}

    fluids = {f"fluid {n}": fluid() for n in range(rng.randint(0, 4))}
    return Weighing(aircraft, between(-10, 10, 100), [scale(400, -30), scale(600, 55), scale(600, 55)], fluids)


def random_items(rng):
    def item():
        heaviest = rng.choice([30] * 12 + [3_000, 1_000_000, 1_000_000])
        return {"weight_lb": Fraction(rng.randint(0, heaviest * 10), 10), "arm_in": Fraction(rng.randint(-9_000, 15_000), 100)}

    return {f"item {n}": item() for n in rng.sample(range(8), rng.randint(0, 3))}


def check_random_weighings(shop, rng):
    for _ in range(40):
        weigh_and_sign(shop, random_weighing(rng, "N12345"))


def check_random_amendments(shop, rng):
    outcomes = set()
    for chain in range(10):
        aircraft = f'N{chain}, "NULL" {{\\}}'  # These mean something in an array of Postgres's.
        weighing = weigh_and_sign(shop, random_weighing(rng, aircraft))
        assert shop.current(aircraft.lower()) == weighing
        outcomes |= {amend_and_sign(shop, weighing, random_items(rng), random_items(rng)) for _ in range(12)}
    assert outcomes == {"signed", "needs_items", "no_weight", "too_heavy", "arm_outside_reactions"}, outcomes


def check_random_moves(shop, rng):
    def supersede():
        weighing = weigh_and_sign(shop, random_weighing(rng, rng.choice(["N7 x", "n7  X "])))
        for _ in range(rng.randint(0, 2)):
            amend_and_sign(shop, weighing, random_items(rng), random_items(rng))
        return weighing

    supersede()
    outcomes = {move_and_sign(shop, "N7 x", random_items(rng), random_items(rng), n % 2, supersede) for n in range(40)}
    assert outcomes >= {(True, "signed"), (False, "signed"), (False, "arm_outside_reactions"),
                        (True, "repeated_item"), (False, "repeated_item")}, outcomes


# ## The largest reports

LONGEST_AIRCRAFT = "🛩" * 100

# No amendment can take enough off a weighing with all 100 of the heaviest fluids.
AMENDABLE_FLUIDS = 97


def largest_weighing(fluid_count=100):
    readings = [{"gross_lb": 1_000_000, "tare_lb": Fraction(n % 21, 10)} for n in range(100)]
    scales = [{"arm_in": arm, "cg_height_in": 1_000, "readings": readings} for arm in [-10_000, 10_000, 10_000]]
    fluid = {"state": "drained", "counts_in_empty_weight": True, "weight_lb": 1_000_000, "arm_in": 10_000}
    return Weighing(LONGEST_AIRCRAFT, -45, scales, {f"{n:02}" + "🛢" * 98: fluid for n in range(fluid_count)})


def most_items(weight, arm, letter="📻"):
    return {f"{n:02}" + letter * 98: {"weight_lb": weight, "arm_in": arm} for n in range(100)}


def largest_refit(installed_letter="📻", removed_letter="📻"):
    """Returns what's installed and what's removed, which leave figures on a weighing with AMENDABLE_FLUIDS."""
    return most_items(1_000, -10_000, installed_letter), most_items(995_000, 9_850, removed_letter)


def check_largest_amendments(shop):
    heaviest = weigh_and_sign(shop, largest_weighing())
    assert amend_and_sign(shop, heaviest, most_items(1_000_000, -10_000), most_items(1_000_000, 10_000)) == "too_heavy"
    amendable = weigh_and_sign(shop, largest_weighing(AMENDABLE_FLUIDS))
    assert amend_and_sign(shop, amendable, *largest_refit()) == "signed"


def check_largest_moves(shop):
    def weigh(fluid_count=AMENDABLE_FLUIDS):
        return weigh_and_sign(shop, largest_weighing(fluid_count))

    def amend_and_weigh(installed, removed):
        assert amend_and_sign(shop, weigh(), installed, removed) == "signed"
        return weigh()

    def move_past(supersede):
        return move_and_sign(shop, LONGEST_AIRCRAFT, *largest_refit(), True, supersede)

    weigh()
    assert move_past(lambda: weigh(100)) == (True, "too_heavy")
    weigh()
    assert move_past(weigh) == (True, "signed")
    weigh()
    assert move_past(lambda: amend_and_weigh(*largest_refit("🔋"))) == (True, "repeated_item")
    assert move_past(lambda: amend_and_weigh(*largest_refit("🔋", "🔋"))) == (True, "signed")


def check_largest_rejection(shop):
    path = path_of(shop.finished_weighing(largest_weighing()))
    before = call(shop.inspector, "GET", path)
    call(shop.inspector, "POST", f"{path}/reject", status=204)
    assert shop.show(before) == {**before, "status": "draft"}


# ## The whole run


def check_restart(shop):
    """The sessions and the reports outlast both copies."""
    pages = [call(shop.inspector, "GET", f"{path_of(report)}/report") for report in shop.signed]
    stop_all()
    start(PORTS[0])
    assert [shop.page(report) for report in shop.signed] == pages


def main():
    for port in PORTS:
        start(port)
    shop, rng = Shop(), random.Random(1)
    check_random_weighings(shop, rng)
    check_random_amendments(shop, rng)
    check_random_moves(shop, rng)
    check_largest_amendments(shop)
    check_largest_moves(shop)
    check_largest_rejection(shop)
    check_restart(shop)


try:
    main()
finally:
    stop_all()
