#!/usr/bin/env python3
# Lays out the built server's printed pages by Unicode's rules of direction, with ICU, as a browser does.
import ctypes
import ctypes.util
import html
import os
import re
import sys
from urllib.parse import quote

from harness import PORTS, call, joined, log_in, start, stop_all

LIBRARY = ctypes.util.find_library("icuuc")
if not LIBRARY:
    with open(os.environ["SKIP_FILE"], "w") as reason:
        reason.write("it needs ICU's library")
    sys.exit(0)


def icu(name, result, *parameters):
    function = getattr(ctypes.CDLL(LIBRARY), f"{name}_{LIBRARY.split('.so.')[1]}")
    function.restype, function.argtypes = result, parameters
    return function


POINTER, INT = ctypes.c_void_p, ctypes.c_int32
LAYOUT = icu("ubidi_open", POINTER)()
set_paragraph = icu("ubidi_setPara", None, POINTER, POINTER, INT, ctypes.c_uint8, POINTER, POINTER)
get_visual_map = icu("ubidi_getVisualMap", None, POINTER, POINTER, POINTER)


def visual_order(text):
    """Returns the position of each of its UTF-16 units, from left to right on a left-to-right page."""
    units = text.encode("utf-16-le")
    order, error = (INT * (len(units) // 2))(), INT(0)
    set_paragraph(LAYOUT, units, len(order), 0, None, ctypes.byref(error))
    get_visual_map(LAYOUT, order, ctypes.byref(error))
    assert error.value <= 0, error
    return list(order)


def lines_of(page):
    """Returns the text of each block. A browser lays out a <bdi> as if it were between these two characters."""
    page = re.sub("<style>.*?</style>", "", page, flags=re.S).replace("<bdi>", "\u2068").replace("</bdi>", "\u2069")
    texts = (re.sub("[\r\n]", " ", html.unescape(text)) for text in re.split("<[^>]*>", page))
    return [text for text in texts if text.strip(" ")]


def finished_weighing(mechanic, aircraft, fluids=()):
    path = f"/weighings/{call(mechanic, 'POST', '/weighings', {'aircraft': aircraft, 'tolerance_lb': 2, 'pitch_deg': 0}, 201)['id']}"
    for scale, arm, net in [("nose", -10, 300), ("left_main", 55, 600), ("right_main", 55, 600)]:
        call(mechanic, "PUT", f"{path}/scales/{scale}", {"arm_in": arm, "cg_height_in": 40, "readings": [{"gross_lb": net, "tare_lb": 0}]})
    for name in fluids:
        call(mechanic, "PUT", f"{path}/fluids/{quote(name)}", {"state": "aboard", "counts_in_empty_weight": True, "weight_lb": 15, "arm_in": 9})
    call(mechanic, "POST", f"{path}/finish")
    return path


def finished_amendment(mechanic, base, items):
    path = f"/weighings/{call(mechanic, 'POST', f'{base}/amend', status=201)['id']}"
    for name in items:
        for side in ["installed", "removed"]:
            call(mechanic, "PUT", f"{path}/{side}/{quote(name)}", {"weight_lb": 3, "arm_in": 9})
    call(mechanic, "POST", f"{path}/finish")
    return path


def sign(inspector, path):
    """Returns its JSON and its page."""
    report = call(inspector, "POST", f"{path}/sign", {"revision": call(inspector, "GET", path)["revision"]})
    return report, call(inspector, "GET", f"{path}/report")


def check_line_of_signing(inspector, path):
    report, page = sign(inspector, path)
    lines = lines_of(page)
    line = lines[lines.index("Signed by inspector") + 1]
    shown = re.sub("[\u2068\u2069]", "", "".join(line[at] for at in visual_order(line)))
    signature = report["signature"]
    assert shown == f"{signature['inspector'][::-1]}, {signature['signed_at'][:10]} (UTC)", ascii(shown)


try:
    start(PORTS[0])
    admin = log_in("admin")
    mechanic, arabic, hebrew = joined(admin, "max", "mechanic"), joined(admin, "سارة", "inspector"), joined(admin, "שרה", "inspector")

    base = finished_weighing(mechanic, "N100")
    check_line_of_signing(arabic, base)
    check_line_of_signing(arabic, finished_amendment(mechanic, base, ["ELT"]))
    check_line_of_signing(hebrew, finished_weighing(mechanic, "N100"))
finally:
    stop_all()
