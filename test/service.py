#!/usr/bin/env python3
# Runs two copies of the built server on one database, and compares their reports with exact
# fractions that are worked out here. The program's path is in PROGRAM, a free port is in PORT, and
# an empty database is in DATABASE_URL.
import html
import http.client
import json
import math
import os
import random
import re
import socket
import subprocess
import time
from concurrent.futures import ThreadPoolExecutor
from fractions import Fraction
from urllib.parse import quote

PORTS = [int(os.environ["PORT"]), int(os.environ["PORT"]) + 1]
SCALES = ["nose", "left_main", "right_main"]
TREATMENTS = {
    ("drained", True): "added back",
    ("drained", False): "doesn't count",
    ("aboard", True): "counts",
    ("aboard", False): "taken out",
}
servers = []


def start(port):
    settings = {"PORT": str(port), "ADMIN_NAME": "admin", "ADMIN_PASSWORD": "the password of admin"}
    server = subprocess.Popen([os.environ["PROGRAM"]], env={**os.environ, **settings})
    servers.append(server)
    while server.poll() is None:
        try:
            return socket.create_connection(("127.0.0.1", port)).close()
        except ConnectionRefusedError:
            time.sleep(0.05)
    raise AssertionError("the server didn't start")


def stop_all():
    while servers:
        server = servers.pop()
        server.kill()
        server.wait()


def call(token, method, path, body=None, status=200, copy=0):
    """Returns the reply's JSON with its numbers exact, or else its text."""
    headers = {"Content-Type": "application/json"}
    if token:
        headers["Authorization"] = f"Bearer {token}"
    connection = http.client.HTTPConnection("127.0.0.1", PORTS[copy], timeout=60)
    connection.request(method, path, None if body is None else json.dumps(body, default=float), headers)
    response = connection.getresponse()
    text = response.read().decode()
    connection.close()
    assert response.status == status, (method, path, response.status, text)
    return json.loads(text, parse_float=Fraction) if text.startswith("{") else text


def log_in(name):
    return call(None, "POST", "/login", {"name": name, "password": f"the password of {name}"})["token"]


def joined(admin, name, role):
    code = call(admin, "POST", "/accounts", {"name": name, "role": role}, 201)["code"]
    call(None, "POST", "/join", {"code": code, "password": f"the password of {name}"})
    return log_in(name)


def load(weight, arm):
    return {"weight_lb": weight, "arm_in": arm, "moment_lb_in": weight * arm}


def scale_load(pitch, scale):
    """Python rounds a Fraction half to even."""
    nets = [reading["gross_lb"] - reading["tare_lb"] for reading in scale["readings"]]
    shift = round(Fraction(scale["cg_height_in"] * math.tan(math.radians(pitch))), 2)
    return load(round(Fraction(sum(nets), len(nets)), 1), scale["arm_in"] - shift)


def fluid_load(fluid):
    sign = fluid["counts_in_empty_weight"] - (fluid["state"] == "aboard")
    return load(sign * fluid["weight_lb"], fluid["arm_in"])


def expected_figures(pitch, scales, fluids):
    at_scales = [scale_load(pitch, scale) for scale in scales]
    of_fluids = [fluid_load(fluid) for fluid in fluids.values()]
    weight = sum(each["weight_lb"] for each in at_scales + of_fluids)
    moment = sum(each["moment_lb_in"] for each in at_scales + of_fluids)
    return {
        **dict(zip(SCALES, at_scales)),
        "fluids_weight_lb": sum(each["weight_lb"] for each in of_fluids),
        "fluids_moment_lb_in": sum(each["moment_lb_in"] for each in of_fluids),
        "empty_weight_lb": weight,
        "moment_lb_in": moment,
        "arm_in": round(moment / weight, 2),
    }


def expected_rows(pitch, scales, fluids):
    """Returns the rows of the printed page's three tables, each as its title and three numbers."""
    figures = expected_figures(pitch, scales, fluids)
    readings, attitude, balance = [], [], []
    for name, title, scale in zip(SCALES, ["Nose", "Left main", "Right main"], scales):
        readings += [[title, r["gross_lb"], r["tare_lb"], r["gross_lb"] - r["tare_lb"]] for r in scale["readings"]]
        attitude.append([title, scale["arm_in"], scale["cg_height_in"], figures[name]["arm_in"]])
        balance.append([f"{title} (average net)", *figures[name].values()])
    for name, fluid in sorted(fluids.items()):
        treatment = TREATMENTS[fluid["state"], fluid["counts_in_empty_weight"]]
        title = f"{name} ({float(fluid['weight_lb']):,.1f} lb {fluid['state']}, {treatment})"
        balance.append([title, *fluid_load(fluid).values()])
    balance.append(["Empty aircraft", figures["empty_weight_lb"], figures["arm_in"], figures["moment_lb_in"]])
    return readings + attitude + balance


def printed_rows(page):
    rows = [re.findall("<td.*?>(.*?)</td>", row) for row in re.findall("<tr.*?</tr>", page)]
    return [[html.unescape(row[0])] + [Fraction(cell.replace(",", "")) for cell in row[1:]] for row in rows if row]


def weigh_and_sign(aircraft, pitch, scales, fluids):
    """Enters a weighing through both copies at once, checks its JSON and its page, and returns its path."""
    details = {"aircraft": aircraft, "tolerance_lb": 2, "pitch_deg": pitch}
    path = f"/weighings/{call(mechanic, 'POST', '/weighings', details, 201)['id']}"
    entries = [(f"{path}/scales/{name}", scale) for name, scale in zip(SCALES, scales)]
    entries += [(f"{path}/fluids/{quote(name)}", fluid) for name, fluid in fluids.items()]
    with ThreadPoolExecutor(4) as pool:
        list(pool.map(lambda i: call(mechanic, "PUT", *entries[i], copy=i % 2), range(len(entries))))
    if len(fluids) == 100:
        assert call(mechanic, "PUT", f"{path}/fluids/extra", entries[-1][1], 422)["code"] == "too_many_fluids"

    revision = call(mechanic, "POST", f"{path}/finish")["revision"]
    assert revision == len(entries) + 2
    report = call(inspector, "POST", f"{path}/sign", {"revision": revision}, copy=1)
    entered = {**details, "mechanic": "max", "scales": dict(zip(SCALES, scales)), "fluids": fluids}
    assert {name: report[name] for name in entered} == entered, report
    assert report["figures"] == expected_figures(pitch, scales, fluids), report

    page = call(mechanic, "GET", f"{path}/report")
    assert printed_rows(page) == expected_rows(pitch, scales, fluids), page
    return path


def random_weighing(rng):
    def between(low, high, steps):
        return Fraction(rng.randint(low * steps, high * steps), steps)

    def scale(weight, arm):
        tares = [between(0, 20, 10) for _ in range(rng.randint(1, 4))]
        readings = [{"gross_lb": weight + tare + between(0, 2, 10), "tare_lb": tare} for tare in tares]
        return {"arm_in": arm + between(-2, 2, 100), "cg_height_in": between(30, 50, 100), "readings": readings}

    def fluid():
        return {"state": rng.choice(["drained", "aboard"]), "counts_in_empty_weight": rng.random() < 0.5,
                "weight_lb": between(0, 40, 10), "arm_in": between(-20, 60, 100)}

    fluids = {f"fluid {n}": fluid() for n in range(rng.randint(0, 4))}
    return "N12345", between(-10, 10, 100), [scale(400, -30), scale(600, 55), scale(600, 55)], fluids


def largest_weighing():
    readings = [{"gross_lb": 1_000_000, "tare_lb": Fraction(n % 21, 10)} for n in range(100)]
    scales = [{"arm_in": arm, "cg_height_in": 1_000, "readings": readings} for arm in [-10_000, 10_000, 10_000]]
    fluid = {"state": "drained", "counts_in_empty_weight": True, "weight_lb": 1_000_000, "arm_in": 10_000}
    return "🛩" * 100, -45, scales, {f"{n:02}" + "🛢" * 98: fluid for n in range(100)}


try:
    for port in PORTS:
        start(port)
    admin = log_in("admin")
    mechanic, inspector = joined(admin, "max", "mechanic"), joined(admin, "ida", "inspector")

    rng = random.Random(1)
    paths = [weigh_and_sign(*random_weighing(rng)) for _ in range(40)] + [weigh_and_sign(*largest_weighing())]
    pages = [call(inspector, "GET", f"{path}/report") for path in paths]

    # The sessions and the reports outlast both copies.
    stop_all()
    start(PORTS[0])
    assert [call(mechanic, "GET", f"{path}/report") for path in paths] == pages
finally:
    stop_all()
