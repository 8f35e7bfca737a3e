#!/usr/bin/env python3
"""Prints the Cut step to PDF in Chromium, and reads each page back.

A page test has the print styles, but isn't split into sheets of paper.
"""
import base64
import functools
import http.server
import json
import os
import re
import shutil
import subprocess
import sys
import tempfile
import threading
import time
import zlib

PAPERS = {"A4": (8.27, 11.69), "Letter": (8.5, 11)}


def line_of(axis, parts):
    return parts[0] if len(parts) == 1 else {"split": [axis, parts[0], line_of(axis, parts[1:])]}


def grid(columns, rows):
    """A framed drawer of empty compartments."""
    layout = line_of("x", [
        line_of("y", [{"group": {"id": column * rows + row}} for row in range(rows)])
        for column in range(columns)
    ])
    drawer = {"width": 100 + 300 * max(columns, 20), "depth": 5000}
    return {"drawer": drawer, "board": {"has_frame": True}, "layout": layout}


class Tab:
    """A tab that's driven through Chromium's debugging pipe, which is on descriptors 3 and 4."""

    def __init__(self, process):
        self.process, self.unread, self.count, self.session = process, b"", 0, {}
        target = self.call("Target.createTarget", url="about:blank")
        self.session = self.call("Target.attachToTarget", **target, flatten=True)

    def call(self, method, **params):
        self.count += 1
        request = {"id": self.count, "method": method, "params": params, **self.session}
        self.process.stdin.write(json.dumps(request).encode() + b"\0")
        self.process.stdin.flush()
        while True:
            while b"\0" not in self.unread:
                self.unread += self.process.stdout.read1(1 << 20) or sys.exit("Chromium stopped")
            message, self.unread = self.unread.split(b"\0", 1)
            reply = json.loads(message)
            if reply.get("id") == self.count:
                return reply["result"] if "result" in reply else sys.exit(f"{method}: {reply}")

    def run(self, script):
        result = self.call("Runtime.evaluate", expression=script, returnByValue=True)["result"]
        return result.get("value")

    def wait_for(self, selector):
        deadline = time.monotonic() + 60
        while not self.run(f"!!document.querySelector({json.dumps(selector)})"):
            assert time.monotonic() < deadline, f"{selector} never appeared"
            time.sleep(0.05)

    def texts(self, selector):
        return self.run(f"[...document.querySelectorAll('{selector}')].map(it => it.textContent)")

    def open_cut_step(self, address, design):
        self.call("Page.navigate", url=address)
        self.wait_for(".arrange")
        self.run(f"localStorage.design = {json.dumps(json.dumps(design))}; document.body.remove()")
        self.call("Page.navigate", url=address)
        self.wait_for(".arrange")
        self.run("document.querySelectorAll('.top-bar [role=tab]')[1].click()")
        self.wait_for(".sheet")

    def printed(self, paper):
        size = {"paperWidth": paper[0], "paperHeight": paper[1], "preferCSSPageSize": True}
        return base64.b64decode(self.call("Page.printToPDF", **size)["data"])


def squeezed(text):
    return re.sub(r"\s", "", text)


def pages_of(pdf):
    """Each page's text without its spaces, and its drawing commands."""
    objects = dict(re.findall(r"(?s)\n(\d+) 0 obj(.*?)\nendobj", pdf.decode("latin-1")))

    def stream(key, owner):
        body = objects[re.search(key + r" (\d+) 0 R", owner)[1]]
        return zlib.decompress(body.split("stream\n", 1)[1].encode("latin-1")).decode("latin-1")

    def characters(font):
        table, found = stream("/ToUnicode", objects[font]).split("endcodespacerange")[1], {}
        for first, last, code in re.findall(r"(?m)^<(\w+)>(?: <(\w+)>)? <(\w+)>$", table):
            for step in range(int(last or first, 16) - int(first, 16) + 1):
                found[int(first, 16) + step] = chr(int(code[:4], 16) + step)
        return found

    for page in objects.values():
        if not re.match(r"\s*<</Type /Page\s", page):
            continue
        fonts = {name: characters(font) for name, font in re.findall(r"/(F\d+) (\d+) 0 R", page)}
        commands, text, font = stream("/Contents", page), "", {}
        for name, glyphs in re.findall(r"/(F\d+) [\d.]+ Tf|<(\w+)> Tj", commands):
            font = fonts.get(name, font)
            text += "".join(font.get(int(glyph, 16), "?") for glyph in re.findall("....", glyphs))
        yield squeezed(text), commands


def faults_in(tab, paper):
    pages = list(pages_of(tab.printed(paper)))

    for total in tab.texts(".stats > div"):
        if not any(squeezed(total) in text for text, _ in pages):
            yield f"the total {total} isn't whole on any page"

    # The rest of a row that ran over would have no letter, and would read as the next strip's.
    for strip, row in zip(tab.texts(".cut-list td:first-child"), tab.texts(".cut-list tbody tr")):
        if not any(squeezed(row) in text for text, _ in pages):
            yield f"strip {strip}'s row of the cut list isn't whole on any page"

    # A board's heading, its size, "Not full size" and its letters are together.
    for number, board in enumerate(tab.texts(".board-drawing"), 1):
        if sum(squeezed(board) in text for text, _ in pages) != 1:
            yield f"board {number} isn't whole on one page"

    # The sheets come last, one to a page, and the browser hasn't shrunk them to fit.
    count = len(tab.texts(".sheet"))
    if sum(text.startswith("Sheet") for text, _ in pages) != count:
        yield "the sheets don't each begin one page"
    for number, (text, commands) in enumerate(pages[-count:], 1):
        captions = tab.texts(f".sheet:nth-child({number}) .caption")
        if not all(squeezed(part) in text for part in [f"Sheet {number} of {count}", *captions]):
            yield f"sheet {number} isn't whole on its page"

        # The first scale is the page's, in points. Inside it are the text's and the drawing's.
        outer, *inner = map(float, re.findall(r"(?m)^([\d.]+) 0 0 .* cm$", commands))
        millimeters = outer * max(inner) * 25.4 / 72
        if abs(millimeters - 1) > 0.0002:
            yield f"a millimeter of sheet {number} is printed as {millimeters:.4f} mm"


def check(tab, address):
    faults = []
    # Between them these have rows of many heights, up to the 41 slots that a strip can have.
    for columns, rows in [(1, 1), (3, 13), (5, 4), (8, 5), (13, 3), (20, 2), (40, 1)]:
        tab.open_cut_step(address, grid(columns, rows))
        assert len(tab.texts(".cut-list tbody tr")) == columns + rows + 2
        for name, paper in PAPERS.items():
            faults += [f"{columns} by {rows} on {name}: {fault}" for fault in faults_in(tab, paper)]

    # These are drawn wide, tall and thin. The last has the most strips that one board can.
    boards = [(40, 13000, 6300, 2), (20, 6300, 15000, 1), (5, 30000, 600, 2), (40, 30000, 15000, 1)]
    for columns, length, width, count in boards:
        stock = {"is_used": True, "length": length, "width": width}
        tab.open_cut_step(address, {**grid(columns, 1), "stock": stock})
        assert len(tab.texts(".board-drawing")) == count
        for name, paper in PAPERS.items():
            faults += [f"{length} by {width} on {name}: {fault}" for fault in faults_in(tab, paper)]

    # The thickest liner in the lowest drawer leaves strips of 2 mm, and the most rows on a sheet.
    drawer = {"width": 15000, "depth": 15000, "height": 150, "liner": 100}
    tab.open_cut_step(address, {**grid(40, 1), "drawer": drawer})
    assert tab.texts(".stats dd")[2:] == ["2 mm", "3.2 mm", "1499 × 1499 mm"]
    for name, paper in PAPERS.items():
        faults += [f"with a liner on {name}: {fault}" for fault in faults_in(tab, paper)]
    return faults


class QuietHandler(http.server.SimpleHTTPRequestHandler):
    def log_message(self, *_):
        pass


def main():
    names = [os.environ.get("CHROME"), os.environ.get("CHROME_PATH"), "chromium", "google-chrome"]
    chromium = next(filter(shutil.which, filter(None, names)), None) or sys.exit("no Chromium")
    handler = functools.partial(QuietHandler, directory=os.environ["SITE"])
    server = http.server.ThreadingHTTPServer(("127.0.0.1", 0), handler)
    threading.Thread(target=server.serve_forever, daemon=True).start()

    with tempfile.TemporaryDirectory(ignore_cleanup_errors=True) as profile:
        flags = ["--headless", "--remote-debugging-pipe", f"--user-data-dir={profile}"]
        if os.geteuid() == 0:
            flags.append("--no-sandbox")  # It won't start as root otherwise.
        command = ["sh", "-c", 'exec "$@" 3<&0 4>&1 >/dev/null 2>&1', "sh", chromium, *flags]

        # Chromium ends when its pipe is closed.
        with subprocess.Popen(command, stdin=subprocess.PIPE, stdout=subprocess.PIPE) as process:
            faults = check(Tab(process), f"http://127.0.0.1:{server.server_port}/")

    sys.exit("\n".join(faults) or 0)


main()
