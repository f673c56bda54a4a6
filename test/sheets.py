#!/usr/bin/env python3
"""Reads the built program's sheets with a real XML parser, up to a thousand links or so."""
import itertools
import math
import os
import random
import subprocess
import xml.etree.ElementTree as ElementTree


def sketch(links, rams={}, colors={}):
    """Returns a sheet's lines of text, its links' fills and its pins. The first link is fixed."""
    listing = "".join(f"link {name}: {' '.join(map(str, pins))}\n" for name, pins in links.items())
    listing += "".join(f"ram {name}: {a} {b}\n" for name, (a, b) in rams.items())
    listing += "".join(f"color {name}: {color}\n" for name, color in colors.items())
    listing += f"title {next(iter(links))}\nfixed {next(iter(links))}\n"
    svg = subprocess.check_output([os.environ["PROGRAM"], "-", "-o", "-"], input=listing.encode())
    assert b"nan" not in svg.lower() and b"inf" not in svg.lower()

    root = ElementTree.fromstring(svg)
    groups = {group.get("id"): group for group in root.findall(".//*[@id]")}
    texts = [text.text for text in root.findall(".//{*}text")]
    fills = [groups[f"link-{number + 1}"].get("fill") for number in range(len(links))]
    circles = [group[0] for name, group in groups.items() if name.startswith("pin-")]
    pins = [(int(circle.get("cx")), int(circle.get("cy"))) for circle in circles]

    pin_names = {str(pin) for held in links.values() for pin in held}
    assert len(pins) == len(pin_names)
    assert pin_names | set(map(str, links)) | set(rams) <= set(texts)
    assert sum(name.startswith("ram-") for name in groups) == len(rams)
    assert all(math.dist(a, b) >= 40 for a, b in itertools.combinations(pins, 2))
    return texts, fills, pins


def names_that_look_like_markup():
    sketch({"</title><script>": ["a<&>", "b]]>"], "Träger \"1\" 'a'": ["a<&>", "軸"]})
    sketch({"frame": ["a<&>", "b]]>"]}, {"</g><!--": ["a<&>", "b]]>"]})


def no_three_pins_in_line():
    rng = random.Random(1)
    for _ in range(15):
        links = {link: rng.sample(range(9), rng.choice([1, 2, 2, 3])) for link in range(8)}
        _, _, pins = sketch(links)
        for (ax, ay), (bx, by), (cx, cy) in itertools.combinations(pins, 3):
            assert (bx - ax) * (cy - ay) != (by - ay) * (cx - ax)


def planter_with_many_rows(rows=300):
    links = {"toolbar": range(2 * rows)}
    for row in range(rows):
        links[f"upper {row}"] = [2 * row, f"a{row}"]
        links[f"lower {row}"] = [2 * row + 1, f"b{row}"]
        links[f"opener {row}"] = [f"a{row}", f"b{row}", f"tip{row}"]

    texts, fills, _ = sketch(links)
    assert f"It can move: {rows} motions are left." in texts
    assert len(set(fills)) == len(links)


def boom_with_every_bay_cross_braced(bays=200):
    bay = [(0, 2), (1, 3), (2, 3), (0, 3), (1, 2)]
    bars = [[0], [0, 1]] + [[2 * at + a, 2 * at + b] for at in range(bays) for a, b in bay]
    texts, fills, _ = sketch(dict(enumerate(bars)))
    assert any(text.endswith(f"+ {bays} redundant = 1") for text in texts)
    assert len(set(fills[1:])) == 1 and fills[0] != fills[1]


def planter_with_twin_rams_on_every_row(rows=100):
    links, rams = {"toolbar": range(2 * rows)}, {}
    for row in range(rows):
        links[f"upper {row}"] = [2 * row, f"a{row}"]
        links[f"lower {row}"] = [2 * row + 1, f"b{row}"]
        links[f"opener {row}"] = [f"a{row}", f"b{row}"]
        rams[f"left {row}"] = rams[f"right {row}"] = [2 * row, f"b{row}"]

    texts, _, _ = sketch(links, rams)
    assert f"It can move: {rows} motions are left." in texts
    assert "With the rams held, 0 motions are left." in texts
    for row in range(rows):
        assert f"left {row} (moves upper {row}, lower {row}, opener {row})" in texts
        assert f"right {row} (fights left {row})" in texts


def wing_with_every_bar_colored_beside_many_tines(bays=200, tines=200):
    links = {"toolbar": ["hinge", 0]}
    links |= {f"tine {at}": ["hinge", f"tip{at}"] for at in range(tines)}
    bars = [[0, 1]] + [[at + a, at + 2] for at in range(2 * bays) for a in (0, 1)]
    links |= {f"bar {at}": pins for at, pins in enumerate(bars)}
    colors = {f"bar {at}": "yellow" for at in range(len(bars))} | {"toolbar": "brown"}

    _, fills, _ = sketch(links, colors=colors)
    assert fills[0] == "#c9a577" and set(fills[1 + tines :]) == {"#f6c550"}
    assert len(set(fills)) == tines + 2


def heap_of_plates_on_a_few_pins(plates=500):
    rng = random.Random(1)
    texts, _, _ = sketch({f"p{at}": rng.sample(range(20), 3) for at in range(plates)})
    line = " ".join(texts[texts.index("Hidden") + 1 :]).partition(" (behind other parts")[0]
    hidden = [int(name[1:]) for name in line.split(", ")]
    assert hidden == sorted(set(hidden)) and 0 not in hidden and plates / 2 < len(hidden) < plates - 1


names_that_look_like_markup()
no_three_pins_in_line()
planter_with_many_rows()
boom_with_every_bay_cross_braced()
planter_with_twin_rams_on_every_row()
wing_with_every_bar_colored_beside_many_tines()
heap_of_plates_on_a_few_pins()
