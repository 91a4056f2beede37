# A mechanic and an inspector, and the steps that the scripts have them take. A report is given and
# returned as its JSON.
from collections import namedtuple
from concurrent.futures import ThreadPoolExecutor
from urllib.parse import quote

from exact import SCALES
from harness import call, joined, log_in, servers

Weighing = namedtuple("Weighing", "aircraft pitch scales fluids")


def level_weighing(aircraft):
    """It comes to 1,500 lb at 42 in."""
    scales = [{"arm_in": arm, "cg_height_in": 40, "readings": [{"gross_lb": net, "tare_lb": 0}]}
              for arm, net in [(-10, 300), (55, 600), (55, 600)]]
    return Weighing(aircraft, 0, scales, {})


def path_of(report):
    return f"/weighings/{report['id']}"


class Shop:
    def __init__(self):
        self.admin = log_in("admin")
        self.mechanic = joined(self.admin, "max", "mechanic")
        self.inspector = joined(self.admin, "ida", "inspector")
        self.signed = []  # What `sign` has returned, in order.

    def show(self, report):
        return call(self.mechanic, "GET", path_of(report))

    def page(self, report):
        return call(self.mechanic, "GET", f"{path_of(report)}/report")

    def current(self, aircraft):
        return call(self.mechanic, "GET", f"/current?aircraft={quote(aircraft)}")

    def enter(self, draft, entries):
        """Sends several at a time, through every copy that's running. Each is its list, its name and its body."""
        def put(i):
            among, name, body = entries[i]
            call(self.mechanic, "PUT", f"{path_of(draft)}/{among}/{quote(name)}", body, copy=i % len(servers))

        with ThreadPoolExecutor(4) as pool:
            list(pool.map(put, range(len(entries))))

    def finished_weighing(self, weighing):
        details = {"aircraft": weighing.aircraft, "tolerance_lb": 2, "pitch_deg": weighing.pitch}
        draft = call(self.mechanic, "POST", "/weighings", details, 201)
        entries = [("scales", name, scale) for name, scale in zip(SCALES, weighing.scales)]
        entries += [("fluids", name, fluid) for name, fluid in weighing.fluids.items()]
        self.enter(draft, entries)
        if len(weighing.fluids) == 100:
            extra = call(self.mechanic, "PUT", f"{path_of(draft)}/fluids/extra", entries[-1][2], 422)
            assert extra["code"] == "too_many_fluids", extra

        report = self.finish(draft)
        assert report["revision"] == len(entries) + 2, report
        return report

    def draft_amendment(self, base, installed, removed):
        draft = call(self.mechanic, "POST", f"{path_of(base)}/amend", status=201)
        self.enter(draft, [(among, name, item) for among, items in [("installed", installed), ("removed", removed)]
                           for name, item in items.items()])
        return self.show(draft)

    def finished_amendment(self, base, name, weight, arm):
        """It installs that one item."""
        return self.finish(self.draft_amendment(base, {name: {"weight_lb": weight, "arm_in": arm}}, {}))

    def finish(self, draft, status=200):
        return call(self.mechanic, "POST", f"{path_of(draft)}/finish", status=status)

    def move(self, amendment, status=200, copy=0):
        return call(self.mechanic, "POST", f"{path_of(amendment)}/rebase", status=status, copy=copy)

    def sign(self, report, inspector=None, copy=0):
        signed = call(inspector or self.inspector, "POST", f"{path_of(report)}/sign", {"revision": report["revision"]}, copy=copy)
        self.signed.append(signed)
        return signed
