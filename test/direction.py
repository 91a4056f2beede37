#!/usr/bin/env python3
# Lays out the built server's printed pages by Unicode's rules of direction, with ICU, as a browser does.
import ctypes
import ctypes.util
import html
import json
import os
import random
import re
import shutil
import subprocess
import sys

from harness import PORTS, joined, start, stop_all
from shop import Shop, level_weighing

LIBRARY = ctypes.util.find_library("icuuc")
if not LIBRARY or not shutil.which("psql"):
    with open(os.environ["SKIP_FILE"], "w") as reason:
        reason.write("it needs ICU's library and psql")
    sys.exit(0)


def icu(name, result, *parameters):
    function = getattr(ctypes.CDLL(LIBRARY), f"{name}_{LIBRARY.split('.so.')[1]}")
    function.restype, function.argtypes = result, parameters
    return function


POINTER, INT = ctypes.c_void_p, ctypes.c_int32
LAYOUT = icu("ubidi_open", POINTER)()
set_paragraph = icu("ubidi_setPara", None, POINTER, POINTER, INT, ctypes.c_uint8, POINTER, POINTER)
get_visual_map = icu("ubidi_getVisualMap", None, POINTER, POINTER, POINTER)
class_of = icu("u_charDirection", INT, INT)
category_of = icu("u_charType", ctypes.c_int8, INT)
get_age = icu("u_charAge", None, INT, POINTER)


def is_right_to_left(char):
    return class_of(ord(char)) in [1, 13, 14, 15, 21]  # R, AL, RLE, RLO and RLI.


def is_in_unicode_15(code):
    """Leaves out what's unassigned, for private use or a surrogate."""
    age = (ctypes.c_uint8 * 4)()
    get_age(code, age)
    return category_of(code) not in [0, 17, 18] and age[0] <= 15


def visual_order(text):
    """Returns the position of each of its UTF-16 units, from left to right on a left-to-right page."""
    units = text.encode("utf-16-le")
    order, error = (INT * (len(units) // 2))(), INT(0)
    set_paragraph(LAYOUT, units, len(order), 0, None, ctypes.byref(error))
    get_visual_map(LAYOUT, order, ctypes.byref(error))
    assert error.value <= 0, error
    return list(order)


def lines_of(page):
    """Returns the text of each block. A browser lays out a <bdi> as if it were between these two characters."""
    page = re.sub("<style>.*?</style>", "", page, flags=re.S).replace("<bdi>", "\u2068").replace("</bdi>", "\u2069")
    texts = (re.sub("[\r\n]", " ", html.unescape(text)) for text in re.split("<[^>]*>", page))
    return [text for text in texts if text.strip(" ")]


def check_line_of_signing(shop, report):
    lines = lines_of(shop.page(report))
    line = lines[lines.index("Signed by inspector") + 1]
    shown = re.sub("[\u2068\u2069]", "", "".join(line[at] for at in visual_order(line)))
    signature = report["signature"]
    assert shown == f"{signature['inspector'][::-1]}, {signature['signed_at'][:10]} (UTC)", ascii(shown)


def words(text):
    return re.sub("[\u2066-\u2069]", "", text).split()


def check_name(line, before, name, after):
    """The text on each side of the name has to be laid out just as it's written."""
    assert line.startswith(before) and line.endswith(after), ascii((line, before, after))
    order = visual_order(line)
    for at in [*range(len(before)), *range(len(order) - len(after), len(order))]:
        assert order[at] == at, ascii(line)

    printed = line[len(before):len(line) - len(after)]
    if any(map(is_right_to_left, name)):
        assert words(printed) == words(name), ascii((printed, name))
    else:
        assert printed == re.sub("[\r\n]", " ", name), ascii((printed, name))


def check_names(shop, report):
    lines, signature = lines_of(shop.page(report)), report["signature"]
    for line in lines[:2]:
        check_name(line, f"{'Computed amendment' if 'amends' in report else 'Weighing report'} {report['id']}: ", report["aircraft"], "")
    check_name(lines[lines.index("Mechanic") + 1], "", report["mechanic"], f", opened {report['opened_at'][:10]} (UTC)")
    check_name(lines[lines.index("Signed by inspector") + 1], "", signature["inspector"], f", {signature['signed_at'][:10]} (UTC)")
    for field, after in [("fluids", " (15.0 lb aboard, counts)"), ("installed", " (installed)"), ("removed", " (removed)")]:
        rows = [line for line in lines if line.endswith(after)]
        for line, name in zip(rows, report.get(field, []), strict=True):
            check_name(line, "", name, after)


def save_directly(statement):
    """An earlier release could save names that no route takes today."""
    subprocess.run(["psql", "-Xq", "-v", "ON_ERROR_STOP=1", os.environ["DATABASE_URL"]], input=statement, text=True, check=True)


def jsonb(value):
    return f"$json${json.dumps(value)}$json$::jsonb"


def weighing_with_fluids(shop, names):
    report = shop.finished_weighing(level_weighing("N100"))
    save_directly(f"""
        insert into fluid (mechanic_id, weighing_id, name, state, counts_in_empty_weight, weight_lb, arm_in)
        select distinct mechanic_id, id, name, 'aboard', true, 15, 9
        from weighing, jsonb_array_elements_text({jsonb(names)}) name where id = {report['id']}""")
    return report


def random_name(rng):
    """It may have letters and digits of either direction, brackets, direction marks and ends of paragraphs."""
    kinds = ["a", "7", "سשߊ𞤀", "٧۷", "()[]", " ,-.%<&", "\u0301\u064e", "\u200e\u200f\u061c", "\u202a\u202b\u202c\u202d\u202e",
             "\u2066\u2067\u2068", "\u2069", "\n\r\x1c\x1d\x1e\x85\u2028\u2029"]
    name = "".join(rng.choice(rng.choice(kinds)) for _ in range(rng.choice([1, 2, 3, 5, 8, 100])))
    return name if name.strip() else random_name(rng)


def check_random_names(shop, rng):
    def names():
        return [random_name(rng) for _ in range(100)]

    def text():
        return f"({jsonb(random_name(rng))} #>> '{{}}')"

    base = weighing_with_fluids(shop, names())
    save_directly(f"""
        update weighing set aircraft = {text()}, mechanic = {text()} where status = 'finished';
        update st_member set name = {text()} where login_name = 'ida'""")
    check_names(shop, shop.sign(base))

    amendment = shop.finished_amendment(base, "ELT", 0, 9)
    equipment = {side: {name: {"weight_lb": 0, "arm_in": 9} for name in names()} for side in ["installed", "removed"]}
    save_directly(f"update weighing set equipment = {jsonb(equipment)}, mechanic = {text()} where status = 'finished'")
    check_names(shop, shop.sign(amendment))


def check_every_character(shop):
    """Each one that's right to left is a name by itself, and the rest are put together."""
    chars = [chr(code) for code in range(1, 0x110000) if is_in_unicode_15(code)]
    others = "".join(char for char in chars if not is_right_to_left(char))
    names = [char for char in chars if is_right_to_left(char)] + [others[at:at + 100] for at in range(0, len(others), 100)]
    for at in range(0, len(names), 100):
        check_names(shop, shop.sign(weighing_with_fluids(shop, names[at:at + 100])))


def main():
    start(PORTS[0])
    shop, rng = Shop(), random.Random(1)
    arabic, hebrew = joined(shop.admin, "سارة", "inspector"), joined(shop.admin, "שרה", "inspector")
    check_every_character(shop)
    for _ in range(30):
        check_random_names(shop, rng)

    base = shop.sign(shop.finished_weighing(level_weighing("N100")), arabic)
    check_line_of_signing(shop, base)
    check_line_of_signing(shop, shop.sign(shop.finished_amendment(base, "ELT", 0, 9), arabic))
    check_line_of_signing(shop, shop.sign(shop.finished_weighing(level_weighing("N100")), hebrew))


try:
    main()
finally:
    stop_all()
