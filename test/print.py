#!/usr/bin/env python3
"""Prints the Cut step to PDF in Chromium, and reads each page back.

A page test has the print styles, but isn't split into sheets of paper.
"""
import base64
import re
import zlib

import chromium

PAPERS = {"A4": (8.27, 11.69), "Letter": (8.5, 11)}


def line_of(axis, parts):
    return parts[0] if len(parts) == 1 else {"split": [axis, parts[0], line_of(axis, parts[1:])]}


def grid(columns, rows):
    """A framed drawer of empty compartments."""
    layout = line_of("x", [
        line_of("y", [{"group": {"id": column * rows + row}} for row in range(rows)])
        for column in range(columns)
    ])
    drawer = {"width": 100 + 300 * max(columns, 20), "depth": 5000}
    return {"drawer": drawer, "board": {"has_frame": True}, "layout": layout}


def printed(tab, paper):
    size = {"paperWidth": paper[0], "paperHeight": paper[1], "preferCSSPageSize": True}
    return base64.b64decode(tab.call("Page.printToPDF", **size)["data"])


def squeezed(text):
    return re.sub(r"\s", "", text)


def pages_of(pdf):
    """Each page's text without its spaces, and its drawing commands."""
    objects = dict(re.findall(r"(?s)\n(\d+) 0 obj(.*?)\nendobj", pdf.decode("latin-1")))

    def stream(key, owner):
        body = objects[re.search(key + r" (\d+) 0 R", owner)[1]]
        return zlib.decompress(body.split("stream\n", 1)[1].encode("latin-1")).decode("latin-1")

    def characters(font):
        table, found = stream("/ToUnicode", objects[font]).split("endcodespacerange")[1], {}
        for first, last, code in re.findall(r"(?m)^<(\w+)>(?: <(\w+)>)? <(\w+)>$", table):
            for step in range(int(last or first, 16) - int(first, 16) + 1):
                found[int(first, 16) + step] = chr(int(code[:4], 16) + step)
        return found

    for page in objects.values():
        if not re.match(r"\s*<</Type /Page\s", page):
            continue
        fonts = {name: characters(font) for name, font in re.findall(r"/(F\d+) (\d+) 0 R", page)}
        commands, text, font = stream("/Contents", page), "", {}
        for name, glyphs in re.findall(r"/(F\d+) [\d.]+ Tf|<(\w+)> Tj", commands):
            font = fonts.get(name, font)
            text += "".join(font.get(int(glyph, 16), "?") for glyph in re.findall("....", glyphs))
        yield squeezed(text), commands


def faults_in(tab, paper):
    pages = list(pages_of(printed(tab, paper)))

    for total in tab.texts(".stats > div"):
        if not any(squeezed(total) in text for text, _ in pages):
            yield f"the total {total} isn't whole on any page"

    # The rest of a row that ran over would have no letter, and would read as the next strip's.
    for strip, row in zip(tab.texts(".cut-list td:first-child"), tab.texts(".cut-list tbody tr")):
        if not any(squeezed(row) in text for text, _ in pages):
            yield f"strip {strip}'s row of the cut list isn't whole on any page"

    # A board's heading, its size, "Not full size" and its letters are together.
    for number, board in enumerate(tab.texts(".board-drawing"), 1):
        if sum(squeezed(board) in text for text, _ in pages) != 1:
            yield f"board {number} isn't whole on one page"

    # The sheets come last, one to a page, and the browser hasn't shrunk them to fit.
    count = len(tab.texts(".sheet"))
    if sum(text.startswith("Sheet") for text, _ in pages) != count:
        yield "the sheets don't each begin one page"
    for number, (text, commands) in enumerate(pages[-count:], 1):
        captions = tab.texts(f".sheet:nth-child({number}) .caption")
        if not all(squeezed(part) in text for part in [f"Sheet {number} of {count}", *captions]):
            yield f"sheet {number} isn't whole on its page"

        # The first scale is the page's, in points. Inside it are the text's and the drawing's.
        outer, *inner = map(float, re.findall(r"(?m)^([\d.]+) 0 0 .* cm$", commands))
        millimeters = outer * max(inner) * 25.4 / 72
        if abs(millimeters - 1) > 0.0002:
            yield f"a millimeter of sheet {number} is printed as {millimeters:.4f} mm"


def check(tab):
    faults = []
    # Between them these have rows of many heights, up to the 41 slots that a strip can have.
    for columns, rows in [(1, 1), (3, 13), (5, 4), (8, 5), (13, 3), (20, 2), (40, 1)]:
        tab.open_cut_step(grid(columns, rows))
        assert len(tab.texts(".cut-list tbody tr")) == columns + rows + 2
        for name, paper in PAPERS.items():
            faults += [f"{columns} by {rows} on {name}: {fault}" for fault in faults_in(tab, paper)]

    # These are drawn wide, tall and thin. The last has the most strips that one board can.
    boards = [(40, 13000, 6300, 2), (20, 6300, 15000, 1), (5, 30000, 600, 2), (40, 30000, 15000, 1)]
    for columns, length, width, count in boards:
        stock = {"is_used": True, "length": length, "width": width}
        tab.open_cut_step({**grid(columns, 1), "stock": stock})
        assert len(tab.texts(".board-drawing")) == count
        for name, paper in PAPERS.items():
            faults += [f"{length} by {width} on {name}: {fault}" for fault in faults_in(tab, paper)]

    # The thickest liner in the lowest drawer leaves strips of 2 mm, and the most rows on a sheet.
    drawer = {"width": 15000, "depth": 15000, "height": 150, "liner": 100}
    tab.open_cut_step({**grid(40, 1), "drawer": drawer})
    assert tab.texts(".stats dd")[2:] == ["2 mm", "3.2 mm", "1499 × 1499 mm"]
    for name, paper in PAPERS.items():
        faults += [f"with a liner on {name}: {fault}" for fault in faults_in(tab, paper)]
    return faults


chromium.run(check)
