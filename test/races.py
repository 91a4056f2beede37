#!/usr/bin/env python3
# Signs, moves and rejects reports at the same moment, on two copies of the built server.
from concurrent.futures import ThreadPoolExecutor
from threading import Barrier

from harness import PORTS, call, joined, start, stop_all
from shop import Shop, level_weighing, path_of


def at_once(count, act):
    """Starts act(0), act(1) and so on at the same moment, and returns their results."""
    together = Barrier(count)

    def run(i):
        together.wait()
        return act(i)

    with ThreadPoolExecutor(count) as pool:
        return list(pool.map(run, range(count)))


def try_sign(inspector, report, copy, refused=409, **more):
    body = {"revision": report["revision"], **more}
    return call(inspector, "POST", f"{path_of(report)}/sign", body, [200, refused], copy)


def sign_at_once(shop, inspectors, rivals, code, **more):
    """Just one may be signed, and the rest have to get that code. Returns the winner, and the rest."""
    replies = at_once(len(rivals), lambda i: try_sign(inspectors[i % len(inspectors)], rivals[i], i % 2, **more))
    winner = shop.current(rivals[0]["aircraft"])
    assert replies.count(winner) == 1, replies
    losers = []
    for rival, reply in zip(rivals, replies):
        if reply != winner:
            assert reply.get("code") == code and reply["error"].endswith(f" {winner['id']}"), reply
            assert shop.show(rival)["status"] == "finished"
            losers.append(rival)
    return winner, losers


def race_to_sign(shop, inspectors, aircraft, count):
    """Several amendments of the current report are signed."""
    base = shop.current(aircraft)
    sign_at_once(shop, inspectors, [shop.finished_amendment(base, "ELT", 3, 40) for _ in range(count)], "superseded")


def race_to_replace(shop, inspectors, aircraft, count):
    """Several weighings are signed, round after round until all are. After the first round they all name the report
    that's current, so only one may replace it."""
    waiting, named = [shop.finished_weighing(level_weighing(aircraft)) for _ in range(count)], {}
    while waiting:
        winner, waiting = sign_at_once(shop, inspectors, waiting, "newer_report", **named)
        named = {"replaces": winner["id"]}


def race_to_reject(shop, inspectors, aircraft):
    """One inspector signs an amendment as another rejects it, on the other copy."""
    base = shop.current(aircraft)
    report = shop.finished_amendment(base, "ELT", 3, 40)

    def act(i):
        if i == 0:
            return try_sign(inspectors[0], report, copy=0, refused=404)
        return call(inspectors[1], "POST", f"{path_of(report)}/reject", status=[204, 409], copy=1)

    signing, rejection = at_once(2, act)
    if rejection:
        assert rejection["code"] == "signed" and shop.current(aircraft) == signing, (signing, rejection)
    else:
        assert "error" in signing and shop.current(aircraft) == base, signing
        assert shop.show(report) == {**report, "status": "draft"}


def race_to_move_and_sign(shop, aircraft, count):
    """Each of several amendments is moved and signed, until all are. No item may be lost."""
    base = shop.current(aircraft)
    rivals = [shop.finished_amendment(base, f"ELT {i}", 2**i, 40) for i in range(count)]

    def land(i):
        report = rivals[i]
        for _ in range(count):  # Each of the others can supersede it only once.
            reply = try_sign(shop.inspector, report, copy=i % 2)
            if "code" not in reply:
                return
            assert reply["code"] == "superseded", reply
            report = shop.move(report, copy=(i + 1) % 2)
        raise AssertionError(f"{path_of(report)} was never signed")

    at_once(count, land)
    before, after, added = base["figures"], shop.current(aircraft)["figures"], 2**count - 1
    assert after["empty_weight_lb"] == before["empty_weight_lb"] + added, after
    assert after["moment_lb_in"] == before["moment_lb_in"] + added * 40, after


def main():
    for port in PORTS:
        start(port)
    shop = Shop()
    inspectors = [shop.inspector, joined(shop.admin, "ivo", "inspector")]
    shop.sign(shop.finished_weighing(level_weighing("N12345")))
    for n, count in enumerate([2, 6] * 10):
        race_to_replace(shop, inspectors, f"N8 {n // 3}", count)
        race_to_sign(shop, inspectors, "N12345", count)
        race_to_move_and_sign(shop, "N12345", count)
        race_to_reject(shop, inspectors, "N12345")


try:
    main()
finally:
    stop_all()
