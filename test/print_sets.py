#!/usr/bin/env python3
"""Prints sets with Chromium, and measures each sheet in the PDF. It's skipped if there's none."""
import base64
import itertools
import json
import math
import os
import pathlib
import re
import shutil
import signal
import subprocess
import sys
import zlib

import program
from program import contents, one_to

PAPERS = {"Letter": (8.5, 11), "A4": (8.27, 11.69), "A4 on its side": (11.69, 8.27)}  # Inches.
MARGIN = 18  # Points, as are all lengths in a PDF.
SLACK = 1.5  # Chromium rounds the paper and its margins to whole pixels.


class Browser:
    """Chromium, which takes DevTools commands on file descriptor 3, and answers on 4."""

    def __init__(self, executable):
        flags = "--headless --no-sandbox --remote-debugging-pipe --user-data-dir=profile"
        self.process = subprocess.Popen(
            ["sh", "-c", f'exec "$0" {flags} 3<&0 4>&1 >chromium.log 2>&1', executable],
            stdin=subprocess.PIPE,
            stdout=subprocess.PIPE,
        )
        self.ids, self.unread, self.tab = itertools.count(1), b"", {}
        target = self.call("Target.createTarget", url="about:blank")
        self.tab = self.call("Target.attachToTarget", flatten=True, **target)
        self.call("Page.enable")

    def send(self, method, **params):
        command = {"id": next(self.ids), "method": method, "params": params, **self.tab}
        self.process.stdin.write(json.dumps(command).encode() + b"\0")
        self.process.stdin.flush()
        return command["id"]

    def messages(self):
        while True:
            while b"\0" not in self.unread:
                more = self.process.stdout.read1(1 << 20)
                assert more, "Chromium stopped"
                self.unread += more
            message, self.unread = self.unread.split(b"\0", 1)
            yield json.loads(message)

    def call(self, method, **params):
        sent = self.send(method, **params)
        return next(each for each in self.messages() if each.get("id") == sent)["result"]

    def open(self, path):
        self.send("Page.navigate", url=path.resolve().as_uri())
        next(each for each in self.messages() if each.get("method") == "Page.loadEventFired")

    def print(self, inches):
        pdf = self.call("Page.printToPDF", paperWidth=inches[0], paperHeight=inches[1])
        return base64.b64decode(pdf["data"])

    def close(self):
        self.process.terminate()
        self.process.wait()


def page_contents(pdf):
    """Yields the drawing commands of each page."""
    for number in re.findall(rb"/Type /Page\n.*?/Contents (\d+) 0 R", pdf, re.S):
        stream = re.search(rb"\n%s 0 obj\n.*?stream\n" % number, pdf, re.S)
        yield zlib.decompressobj().decompress(pdf[stream.end():]).decode("latin-1")


def filled_boxes(commands):
    """Yields each filled rectangle's own size, and its left, bottom, right and top on the paper."""
    saved, (across, up, x, y) = [], (1, 1, 0, 0)
    lines = [line.split() for line in commands.splitlines() if line]
    for (*numbers, operator), following in zip(lines, lines[1:]):
        if operator == "q":
            saved.append((across, up, x, y))
        elif operator == "Q":
            across, up, x, y = saved.pop()
        elif operator == "cm":
            a, _, _, d, e, f = map(float, numbers)
            across, up, x, y = across * a, up * d, x + across * e, y + up * f
        elif operator == "re" and following == ["f"]:
            left, top, width, height = map(float, numbers)
            left, top = x + across * left, y + up * top
            yield (width, height), (left, top + up * height, left + across * width, top)


def check_printing(browser, path):
    html = contents(path)
    sizes = [tuple(map(float, each)) for each in re.findall(r'viewBox="0 0 (\d+) (\d+)"', html)]
    browser.open(path)
    for paper, inches in PAPERS.items():
        print("printing", path, "on", paper)
        pages = list(page_contents(browser.print(inches)))
        assert len(pages) == len(sizes), f"{len(sizes)} sheets took {len(pages)} pages"

        room = [72 * side - 2 * MARGIN for side in inches]
        for size, commands in zip(sizes, pages):
            # A sheet's background is just as large as the sheet, and all its ink is on that.
            [(left, bottom, right, top)] = [b for own, b in filled_boxes(commands) if own == size]
            assert min(left, bottom) > MARGIN - SLACK, "it's cut off"
            assert right < MARGIN + room[0] + SLACK and top < MARGIN + room[1] + SLACK, "it's cut off"
            scale = min(room[0] / size[0], room[1] / size[1])
            largest = (size[0] * scale, size[1] * scale)
            assert math.dist((right - left, top - bottom), largest) < 2 * SLACK, "it could be larger"


chromium = shutil.which("chromium") or shutil.which("google-chrome")
if not chromium:
    pathlib.Path(os.environ["SKIP_FILE"]).write_text("Chromium isn't installed")
    sys.exit()

signal.signal(signal.SIGALRM, lambda *_: sys.exit("Chromium took too long"))
signal.alarm(300)

usual = program.save(*one_to(6), "--set", 30, "--seed", 12)
smallest = program.save(1, 2, 3, "--set", 2, "--seed", 3)

# The most weights make both wide and tall sheets, and a star makes the longest page to mark from.
largest = program.save(*one_to(20), "--set", 40, "--seed", 20, "--easy")
assert "* Two pans" in contents(largest.key), "no 40 rows had a star"

browser = Browser(chromium)
try:
    for saved in (usual, smallest, largest):
        check_printing(browser, saved.puzzle)
        check_printing(browser, saved.key)
finally:
    browser.close()
