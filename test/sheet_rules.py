"""Rebuilds a mobile from the lines and labels of its SVG, and checks a puzzle's rules.

It shares nothing with the program, so it also covers the drawing, which isn't proved.
"""
import itertools
import math
import os
import re
from typing import NamedTuple

import ink
import program
from program import showing

MIN_VISIBLE = 7  # Points that are fewer pixels apart are too close to tell apart.


class Part:
    """A pan, a rod or a length of string, each of which hangs by a string from (x, top)."""

    def __init__(self, group):
        [self.string] = group.of_class("string")
        (self.x, self.top), (end_x, self.end) = self.string.points
        assert end_x == self.x and self.top < self.end, "a string doesn't hang straight down"
        self.shapes = [each for each in group.walk() if each.tag != "g"]
        self.box = group.box
        self.tag = group.label("distance")
        self.name = group.label("arm")
        self.is_pan = bool(group.of_class("pan"))
        self.pan_box = group.of_class("pan")[0].box if self.is_pan else None
        self.weight = int(group.label("weight") or 0)
        self.below = []

        # Other parts can hang from it at height `y`, between `left` and `right`.
        self.left, self.right, self.y = self.x, self.x, self.end
        if self.name:
            [self.rod] = group.of_class("rod")
            (self.left, self.y), (self.right, right_y) = self.rod.points
            assert self.y == right_y, "a rod isn't level"
            [self.pointer] = [each for each in group.children if each.tag == "path"]
            [self.letter] = group.of_class("arm")
            self.dots = [each for each in group.children if each.tag == "circle"]

        self.check_fittings(group)

    def check_fittings(self, group):
        """A tag is on the string, the load is at its end, and a weight fits in its pan."""
        load = [each for each in group.children if each is not self.string]
        if self.tag:
            tag = load.pop()
            assert tag.label("distance") and tag.children[0].box.holds(tag.box), "a tag overflows"
            assert tag.box.left < self.x < tag.box.right and self.top < tag.box.top
            assert tag.box.bottom < min([self.end] + [each.box.top for each in load]), "a low tag"
        if load:
            assert any(each.box.holds((self.x, self.end) * 2) for each in load), "it hangs on air"
        if self.weight:
            frame, *block, _dish = load[0].children
            assert all(frame.box.holds(each.box) for each in block), "a weight sticks out"
            assert block[-2].box.holds(block[-1].box), "a weight's number overflows"


class Mobile(NamedTuple):
    top: Part
    parts: list[Part]
    pans: list[Part]


def check_nothing_collides(parts):
    """No two parts have ink in the same place, except where a string is tied to its rod."""
    nearby = []
    for part in sorted(parts, key=lambda part: part.box.left):
        nearby = [other for other in nearby if other.box.right > part.box.left]
        for other in (other for other in nearby if other.box.overlaps(part.box)):
            upper, lower = sorted([part, other], key=lambda each: each.top)
            for a, b in itertools.product(upper.shapes, lower.shapes):
                is_knot = b is lower.string and lower in upper.below and upper.name
                is_knot = is_knot and upper.rod.box.holds(a.box)
                assert is_knot or not a.box.overlaps(b.box), f"{a.box} runs into {b.box}"
        nearby.append(part)


def check_marks(rod, unit):
    """The pivot is marked where the distances start, and the dots count them off."""
    tip_x, tip_y = max(rod.pointer.points, key=lambda point: point[1])
    assert rod.rod.box.holds((tip_x, tip_y) * 2), "the pointer doesn't touch its rod"
    assert tip_x == rod.x == rod.pointer.box.middle()[0], "the pointer isn't at the pivot"
    assert math.isclose(rod.letter.box.middle()[0], tip_x), "the letter isn't over the pivot"

    positions = range(rod.hooks[0][0], rod.hooks[-1][0] + 1) if unit >= MIN_VISIBLE else []
    assert len(rod.dots) == len(positions), "there isn't a dot for each unit"
    for dot, position in zip(rod.dots, positions):
        assert math.dist(dot.box.middle(), (tip_x + position * unit, rod.y)) < 1e-6, "a stray dot"
        assert rod.shapes.index(dot) > rod.shapes.index(rod.rod), "a dot is behind its rod"
        assert dot.style["fill"] != rod.rod.style["stroke"] and rod.rod.box.holds(dot.box)


def read_mobile(page):
    """Ties each part to the one that its string touches."""
    parts = [Part(group) for group in page.of_class("part")]
    top, *hanging = sorted(parts, key=lambda part: (part.top, part.x))
    holders = {}
    for part in (part for part in parts if not part.is_pan):
        holders.setdefault(part.y, []).append(part)

    for part in hanging:
        [holder] = [each for each in holders[part.top] if each.left <= part.x <= each.right]
        assert bool(holder.name) == bool(part.tag)
        holder.below.append(part)
    check_nothing_collides(parts)

    units = set()
    rods = [part for part in parts if part.name]
    for rod in rods:
        assert (rod.below[0].x, rod.below[-1].x) == (rod.left, rod.right)
        rod.hooks = []
        for part in rod.below:
            distance = int(part.tag.strip("◄►"))
            offset = part.x - rod.x
            arrowed = f"◄{distance}" if offset < 0 else f"{distance}►"
            assert part.tag == (arrowed if abs(offset) < MIN_VISIBLE else f"{distance}")
            units.add(abs(offset) / distance)
            while not (part.name or part.is_pan):
                [part] = part.below
            rod.hooks.append((distance if offset > 0 else -distance, part))
    assert math.isclose(min(units), max(units)), "the arms aren't to one scale"
    for rod in rods:
        check_marks(rod, min(units))

    return Mobile(top, parts, [part for part in parts if part.is_pan])


def shape(load):
    if load.is_pan:
        return "pan"
    return load.name, [(position, shape(part)) for position, part in load.hooks]


def level_weight(load):
    """Returns the total weight, or None if any arm tilts."""
    if load.is_pan:
        return load.weight
    total = pull = 0
    for position, part in load.hooks:
        weight = level_weight(part)
        if weight is None:
            return None
        total += weight
        pull += weight * position
    return total if pull == 0 else None


def expected_working(arm):
    rows = {}
    for _, part in arm.hooks:
        if part.name:
            rows.update(expected_working(part))

    def side(sign):
        loads = [(level_weight(p), p.name, at * sign) for at, p in arm.hooks if at * sign > 0]
        terms = [f"{w} ({name}) × {d}" if name else f"{w} × {d}" for w, name, d in loads]
        return f"{' + '.join(terms)} = {sum(w * d for w, _, d in loads)}"

    weights = [level_weight(part) for _, part in arm.hooks]
    rows[arm.name] = [side(-1), side(1), f"{' + '.join(map(str, weights))} = {sum(weights)}"]
    return rows


def check_page(page):
    """Everything is on the paper, and the heading, the mobile and the rest keep off each other."""
    paper, *blocks = page.children
    assert paper.box == tuple(map(float, page.attributes["viewBox"].split()))
    for block in blocks:
        assert paper.box.holds(block.box), "something is off the page"
    for upper, lower in zip(blocks, blocks[1:]):
        assert upper.box.bottom < lower.box.top, "two blocks of the page overlap"

    # A table's cells and the tray's weights stay on their background, and in order.
    for row in page.of_class("working"):
        background, *cells = row.children
        assert all(background.box.holds(cell.box) for cell in cells), "a sum overflows its row"
        assert all(a.box.right < b.box.left for a, b in zip(cells, cells[1:])), "two sums overlap"
    for block in blocks:
        if block.of_class("tray"):
            background, *weights = block.children
            assert all(background.box.holds(each.box) for each in weights), "off the tray"
            assert not any(a.box.overlaps(b.box) for a, b in zip(weights, weights[1:]))


def caption(number, is_easy):
    return f"No. {number} (easy)" if is_easy else f"No. {number}"


def check_heading(page, expected):
    title, number, *_ = page.children[1].children
    assert number.text == expected
    assert title.box.right + MIN_VISIBLE < number.box.left, "the number runs into the title"


def crossed_off(puzzle):
    return {int(each.label("weight")) for each in puzzle.of_class("tray") if each.of_class("used")}


def check_key_can_be_made_again(puzzle, key_path, used_show=False):
    """Loses the key, and asks for it by what's printed on the puzzle alone.

    Naming the weights that are crossed off always works. Counting them does unless it used --show.
    """
    heading = puzzle.children[1].children[1].text
    seed, place, easy = re.fullmatch(r"No\. (\d+)(?:-(\d+))?( \(easy\))?", heading).groups()
    arguments = [each.label("weight") for each in puzzle.of_class("tray")]
    arguments += ["--seed", seed]
    arguments += ["--easy"] if easy else []
    arguments += ["--sheet", place] if place else []

    by_name = showing(crossed_off(puzzle))
    by_count = ["--hints", str(len(puzzle.of_class("used")))]
    for revealed in [by_name] if used_show else [by_name, by_count]:
        os.replace(key_path, "lost.svg")
        program.save(*arguments, *revealed)
        with open(key_path, "rb") as made_again, open("lost.svg", "rb") as lost:
            assert made_again.read() == lost.read(), "that's another puzzle's key"


def markup(element):
    return element.tag, element.attributes, element.text, list(map(markup, element.children))


def check_gives_nothing_away(puzzle, looks):
    """The only writing is the labels and the usual heading, and no pan or weight is marked.

    `looks` has the markup that each kind of thing had when it was first seen.
    """
    _paper, heading, tray, mobile = puzzle.children
    title, _number, *rest = heading.children
    seen = [("heading", [markup(each) for each in [title, *rest]])]

    # What these labels say is compared with the key.
    labels = [each for name in ("distance", "arm", "weight") for each in mobile.of_class(name)]
    assert set(labels) == {each for each in mobile.walk() if each.tag == "text"}
    seen += [("pan", markup(pan)) for pan in mobile.of_class("pan") if not pan.label("weight")]

    _background, *weights = tray.children
    for weight in weights:
        ring, block, text, *cross = weight.children
        assert [text] == weight.of_class("weight") and cross == weight.of_class("used")
        seen.append(("weight", [markup(ring), markup(block), text.style["fill"]]))

    for kind, look in seen:
        assert looks.setdefault(kind, look) == look, f"a {kind} differs from the others"


def check_arms(top, key, weight_count, is_easy):
    """Arms have the right number of hooks, and the key lists each after those that hang from it."""
    rows = [row.label("arm") for row in key.of_class("working")]
    assert rows == sorted(set(rows), key=lambda name: (len(name), name)) and rows[0] == "A"
    assert len(rows) > 1 or weight_count == 2, "the mobile doesn't branch"

    arms = [top]
    for arm in arms:
        assert len(arm.hooks) in ([2] if is_easy else [2, 3])
        lower = [part for _, part in arm.hooks if part.name]
        assert all(rows.index(part.name) < rows.index(arm.name) for part in lower)
        arms += lower
    assert len(arms) == len(rows)


def check_clues(puzzle, pans, answer):
    """The weights that are hung are those that are crossed off, and are where the key has them."""
    clues = {pan.weight for pan in pans if pan.weight}
    tray = [(int(g.label("weight")), bool(g.of_class("used"))) for g in puzzle.of_class("tray")]
    assert tray == [(weight, weight in clues) for weight in sorted(answer)]
    assert len(puzzle.of_class("weight")) == len(answer) + len(clues)
    assert all(pan.weight in (0, weight) for pan, weight in zip(pans, answer))


def check_has_one_placement(mobile, answer):
    """Tries every placement, if few enough pans are empty. This leaves them filled."""
    empty = [pan for pan in mobile.pans if not pan.weight]
    assert empty, "there's nothing to solve"
    if len(empty) <= 8:
        solutions = []
        for order in itertools.permutations(set(answer) - {pan.weight for pan in mobile.pans}):
            for pan, weight in zip(empty, order):
                pan.weight = weight
            if level_weight(mobile.top):
                solutions.append([pan.weight for pan in mobile.pans])
        assert solutions == [answer]


class Survey:
    """Checks many puzzles. As its `with` block ends, it checks what only shows across them all."""

    def __init__(self):
        self.overhangs = set()  # How far parts stick out sideways.
        self.gaps = set()  # How far apart neighbors hang.
        self.looks = {}

    def __enter__(self):
        return self

    def __exit__(self, failure, *_):
        if not failure:
            self.finish()

    def finish(self):
        assert 2 * max(self.overhangs) < min(self.gaps), "the widest parts could collide"

    def measure(self, parts):
        self.overhangs.update(max(p.left - p.box.left, p.box.right - p.right) for p in parts)
        by_row = sorted(parts, key=lambda part: (part.top, part.left))
        self.gaps.update(b.left - a.right for a, b in zip(by_row, by_row[1:]) if a.top == b.top)

    def check_pair(self, puzzle, key, weights, number, is_easy):
        """Checks a puzzle and its key. Returns the key's mobile."""
        for page in (puzzle, key):
            check_page(page)
            check_heading(page, caption(number, is_easy))
        check_gives_nothing_away(puzzle, self.looks)
        asked, solved = read_mobile(puzzle), read_mobile(key)
        self.measure(asked.parts)
        self.measure(solved.parts)

        assert shape(asked.top) == shape(solved.top)
        check_arms(solved.top, key, len(weights), is_easy)
        answer = [pan.weight for pan in solved.pans]
        assert sorted(answer) == sorted(weights)
        assert level_weight(solved.top) == sum(weights)
        assert expected_working(solved.top) == {
            row.label("arm"): [row.label(column) for column in ("left", "right", "total")]
            for row in key.of_class("working")
        }

        check_clues(puzzle, asked.pans, answer)
        check_has_one_placement(asked, answer)
        return solved
