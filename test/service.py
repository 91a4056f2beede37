#!/usr/bin/env python3
# Runs two copies of the built server on one database, and compares their reports with exact
# fractions that are worked out here. The program's path is in PROGRAM, a free port is in PORT, and
# an empty database is in DATABASE_URL.
import http.client
import json
import math
import os
import random
import socket
import subprocess
import time
from concurrent.futures import ThreadPoolExecutor
from fractions import Fraction
from urllib.parse import quote

PORTS = [int(os.environ["PORT"]), int(os.environ["PORT"]) + 1]
SCALES = ["nose", "left_main", "right_main"]
servers = []


def start(port):
    settings = {"PORT": str(port), "ADMIN_NAME": "admin", "ADMIN_PASSWORD": "the password of admin"}
    server = subprocess.Popen([os.environ["PROGRAM"]], env={**os.environ, **settings})
    servers.append(server)
    while server.poll() is None:
        try:
            return socket.create_connection(("127.0.0.1", port)).close()
        except ConnectionRefusedError:
            time.sleep(0.05)
    raise AssertionError("the server didn't start")


def stop_all():
    while servers:
        server = servers.pop()
        server.kill()
        server.wait()


def call(token, method, path, body=None, status=200, copy=0):
    """Returns the reply's JSON with its numbers exact, or else its text."""
    headers = {"Content-Type": "application/json"}
    if token:
        headers["Authorization"] = f"Bearer {token}"
    connection = http.client.HTTPConnection("127.0.0.1", PORTS[copy], timeout=60)
    connection.request(method, path, None if body is None else json.dumps(body, default=float), headers)
    response = connection.getresponse()
    text = response.read().decode()
    connection.close()
    assert response.status == status, (method, path, response.status, text)
    return json.loads(text, parse_float=Fraction) if text.startswith("{") else text


def log_in(name):
    return call(None, "POST", "/login", {"name": name, "password": f"the password of {name}"})["token"]


def joined(admin, name, role):
    code = call(admin, "POST", "/accounts", {"name": name, "role": role}, 201)["code"]
    call(None, "POST", "/join", {"code": code, "password": f"the password of {name}"})
    return log_in(name)


def expected(pitch, scales, fluids):
    """Returns the empty weight and its arm. Python rounds a Fraction half to even."""
    loads = []
    for scale in scales:
        nets = [reading["gross_lb"] - reading["tare_lb"] for reading in scale["readings"]]
        shift = round(Fraction(scale["cg_height_in"] * math.tan(math.radians(pitch))), 2)
        loads.append((round(Fraction(sum(nets), len(nets)), 1), scale["arm_in"] - shift))
    for fluid in fluids.values():
        sign = fluid["counts_in_empty_weight"] - (fluid["state"] == "aboard")
        loads.append((sign * fluid["weight_lb"], fluid["arm_in"]))
    weight = sum(weight for weight, _ in loads)
    return weight, round(sum(weight * arm for weight, arm in loads) / weight, 2)


def weigh_and_sign(aircraft, pitch, scales, fluids):
    """Enters a weighing through both copies at once, checks its figures, and returns its path."""
    details = {"aircraft": aircraft, "tolerance_lb": 2, "pitch_deg": pitch}
    path = f"/weighings/{call(mechanic, 'POST', '/weighings', details, 201)['id']}"
    entries = [(f"{path}/scales/{name}", scale) for name, scale in zip(SCALES, scales)]
    entries += [(f"{path}/fluids/{quote(name)}", fluid) for name, fluid in fluids.items()]
    with ThreadPoolExecutor(4) as pool:
        list(pool.map(lambda i: call(mechanic, "PUT", *entries[i], copy=i % 2), range(len(entries))))
    if len(fluids) == 100:
        assert call(mechanic, "PUT", f"{path}/fluids/extra", entries[-1][1], 422)["code"] == "too_many_fluids"

    revision = call(mechanic, "POST", f"{path}/finish")["revision"]
    assert revision == len(entries) + 2
    figures = call(inspector, "POST", f"{path}/sign", {"revision": revision}, copy=1)["figures"]
    assert (figures["empty_weight_lb"], figures["arm_in"]) == expected(pitch, scales, fluids), (path, figures)
    return path


def random_weighing(rng):
    def between(low, high, steps):
        return Fraction(rng.randint(low * steps, high * steps), steps)

    def scale(weight, arm):
        tares = [between(0, 20, 10) for _ in range(rng.randint(1, 4))]
        readings = [{"gross_lb": weight + tare + between(0, 2, 10), "tare_lb": tare} for tare in tares]
        return {"arm_in": arm + between(-2, 2, 100), "cg_height_in": between(30, 50, 100), "readings": readings}

    def fluid():
        return {"state": rng.choice(["drained", "aboard"]), "counts_in_empty_weight": rng.random() < 0.5,
                "weight_lb": between(0, 40, 10), "arm_in": between(-20, 60, 100)}

    fluids = {f"fluid {n}": fluid() for n in range(rng.randint(0, 4))}
    return "N12345", between(-10, 10, 100), [scale(400, -30), scale(600, 55), scale(600, 55)], fluids


def largest_weighing():
    readings = [{"gross_lb": 1_000_000, "tare_lb": Fraction(n % 21, 10)} for n in range(100)]
    scales = [{"arm_in": arm, "cg_height_in": 1_000, "readings": readings} for arm in [-10_000, 10_000, 10_000]]
    fluid = {"state": "drained", "counts_in_empty_weight": True, "weight_lb": 1_000_000, "arm_in": 10_000}
    return "🛩" * 100, -45, scales, {f"{n:02}" + "🛢" * 98: fluid for n in range(100)}


try:
    for port in PORTS:
        start(port)
    admin = log_in("admin")
    mechanic, inspector = joined(admin, "max", "mechanic"), joined(admin, "ida", "inspector")

    rng = random.Random(1)
    paths = [weigh_and_sign(*random_weighing(rng)) for _ in range(40)] + [weigh_and_sign(*largest_weighing())]
    pages = [call(inspector, "GET", f"{path}/report") for path in paths]

    # The sessions and the reports outlast both copies.
    stop_all()
    start(PORTS[0])
    assert [call(mechanic, "GET", f"{path}/report") for path in paths] == pages
finally:
    stop_all()
