# What a report should come to, in exact fractions. This shares nothing with the server's arithmetic.
import math
from fractions import Fraction

SCALES = ["nose", "left_main", "right_main"]
TREATMENTS = {
    ("drained", True): "added back",
    ("drained", False): "doesn't count",
    ("aboard", True): "counts",
    ("aboard", False): "taken out",
}


def load(weight, arm):
    return {"weight_lb": weight, "arm_in": arm, "moment_lb_in": weight * arm}


def scale_load(pitch, scale):
    """Python rounds a Fraction half to even."""
    nets = [reading["gross_lb"] - reading["tare_lb"] for reading in scale["readings"]]
    shift = round(Fraction(scale["cg_height_in"] * math.tan(math.radians(pitch))), 2)
    return load(round(Fraction(sum(nets), len(nets)), 1), scale["arm_in"] - shift)


def fluid_load(fluid):
    sign = fluid["counts_in_empty_weight"] - (fluid["state"] == "aboard")
    return load(sign * fluid["weight_lb"], fluid["arm_in"])


def expected_figures(pitch, scales, fluids):
    at_scales = [scale_load(pitch, scale) for scale in scales]
    of_fluids = [fluid_load(fluid) for fluid in fluids.values()]
    weight = sum(each["weight_lb"] for each in at_scales + of_fluids)
    moment = sum(each["moment_lb_in"] for each in at_scales + of_fluids)
    return {
        **dict(zip(SCALES, at_scales)),
        "fluids_weight_lb": sum(each["weight_lb"] for each in of_fluids),
        "fluids_moment_lb_in": sum(each["moment_lb_in"] for each in of_fluids),
        "empty_weight_lb": weight,
        "moment_lb_in": moment,
        "arm_in": round(moment / weight, 2),
    }


def expected_rows(pitch, scales, fluids):
    """Returns the rows of the printed page's three tables, each as its title and three numbers."""
    figures = expected_figures(pitch, scales, fluids)
    readings, attitude, balance = [], [], []
    for name, title, scale in zip(SCALES, ["Nose", "Left main", "Right main"], scales):
        readings += [[title, r["gross_lb"], r["tare_lb"], r["gross_lb"] - r["tare_lb"]] for r in scale["readings"]]
        attitude.append([title, scale["arm_in"], scale["cg_height_in"], figures[name]["arm_in"]])
        balance.append([f"{title} (average net)", *figures[name].values()])
    for name, fluid in sorted(fluids.items()):
        treatment = TREATMENTS[fluid["state"], fluid["counts_in_empty_weight"]]
        title = f"{name} ({float(fluid['weight_lb']):,.1f} lb {fluid['state']}, {treatment})"
        balance.append([title, *fluid_load(fluid).values()])
    balance.append(["Empty aircraft", figures["empty_weight_lb"], figures["arm_in"], figures["moment_lb_in"]])
    return readings + attitude + balance


def expected_amendment(base, arms, installed, removed):
    """Returns its figures, or else its obstacle. `arms` are those of the weighing that its chain began with."""
    def total(items, part):
        return sum(load(item["weight_lb"], item["arm_in"])[part] for item in items.values())

    weight = base["empty_weight_lb"] + total(installed, "weight_lb") - total(removed, "weight_lb")
    moment = base["moment_lb_in"] + total(installed, "moment_lb_in") - total(removed, "moment_lb_in")
    if not installed and not removed:
        return "needs_items"
    if total(removed, "weight_lb") >= base["empty_weight_lb"]:
        return "no_weight"
    if weight > 1_000_000:
        return "too_heavy"
    if not min(arms) <= round(moment / weight, 2) <= max(arms):
        return "arm_outside_reactions"
    return {"empty_weight_lb": weight, "moment_lb_in": moment, "arm_in": round(moment / weight, 2)}


def expected_amendment_rows(base, installed, removed, figures):
    def row(title, of):
        return [title, of["empty_weight_lb"], of["arm_in"], of["moment_lb_in"]]

    items = [[f"{name} ({done})", *load(sign * item["weight_lb"], item["arm_in"]).values()]
             for done, sign, items in [("removed", -1, removed), ("installed", 1, installed)]
             for name, item in sorted(items.items())]
    return [row(f"Base (report {base['id']})", base["figures"]), *items, row("Empty aircraft", figures)]
