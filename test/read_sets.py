#!/usr/bin/env python3
"""Runs $PROGRAM with --set, holds each sheet to read_sheets.py's rules, and checks a set's own."""
import itertools
import random
import re

import ink
import program
import read_sheets
from program import contents, one_to, showing

STAR_NOTE = "* Two pans are almost in line. Mark this sheet from its full key."

# What's around the pictures in every puzzles' file, apart from the title.
frames = set()


def pictures(html):
    return re.findall(r"<section>\n(<svg.*?</svg>\n)</section>\n", html, re.S)


def check_frame(html, caption):
    """Outside its pictures, the file has nothing of its own but its number, and loads nothing."""
    for picture in pictures(html):
        html = html.replace(f"<section>\n{picture}</section>\n", "", 1)
    frames.add(html.replace(f"<title>Hang the Weights: Puzzles, {caption}</title>", ""))
    assert len(frames) == 1 and not re.search("src|href|url|import|script", html)


def groups(load):
    """The set of weights below each arm, with the top arm's first. A pan has none."""
    if load.is_pan:
        return []
    below = [groups(part) for _, part in load.hooks]
    own = [lower[0] if lower else {part.weight} for lower, (_, part) in zip(below, load.hooks)]
    return [frozenset().union(*own)] + sum(below, [])


def could_mislead(listed):
    """A pan is listed before a higher one whose middle is under half a pan's width to its right."""
    for first, later in itertools.combinations((pan.pan_box for pan in listed), 2):
        across = later.middle()[0] - first.middle()[0]
        if later.bottom < first.bottom and round(across - (first.right - first.left) / 2, 6) < 0:
            return True
    return False


def check_marking_page(page, caption, expected_rows):
    read_sheets.check_page(page)
    read_sheets.check_heading(page, caption)
    rows = page.of_class("answers")
    assert [[cell.text for cell in row.children[1:]] for row in rows] == expected_rows
    notes = [each.text for each in page.walk() if each.text.startswith("*")]
    assert notes == [STAR_NOTE] * any(row[0].endswith("*") for row in expected_rows)
    assert all(a.box.bottom <= b.box.top for a, b in zip(rows, rows[1:])), "two rows overlap"
    for row in rows:
        background, *cells = row.children
        assert all(background.box.holds(cell.box) for cell in cells), "a number overflows its row"
        for a, b in zip(cells, cells[1:]):
            assert a.box.right + read_sheets.MIN_VISIBLE < b.box.left, "two numbers run together"


ties = stars = 0


def check(weights, size, seed, is_easy=False, hints=0, shown=()):
    global ties, stars
    print("checking", weights, size, seed, is_easy, hints, shown)
    options = [*weights, "--seed", seed, "--hints", hints, "--replace"] + ["--easy"] * is_easy
    saved = program.save(*options, "--set", size)
    hinted = [read_sheets.crossed_off(ink.parse(each)) for each in pictures(contents(saved.puzzle))]
    assert all(len(revealed) == hints for revealed in hinted)
    if shown:
        plain_keys = contents(saved.key)
        options += showing(shown)
        saved = program.save(*options, "--set", size)
        assert contents(saved.key) == plain_keys, "--show changed a key"

    assert saved.summary == f"No. {seed}: a set of {size} puzzles with {len(weights)} weights"
    puzzles, (marking, *keys) = pictures(contents(saved.puzzle)), pictures(contents(saved.key))
    assert len(puzzles) == len(keys) == size
    caption = f"No. {seed} (easy)" if is_easy else f"No. {seed}"
    check_frame(contents(saved.puzzle), caption)

    groupings, rows = set(), []
    for place, sources in enumerate(zip(puzzles, keys), 1):
        puzzle, key = map(ink.parse, sources)
        revealed = hinted[place - 1] | set(shown)
        clue_count = read_sheets.check_pair(puzzle, key, weights, f"{seed}-{place}", is_easy)
        assert clue_count == len(revealed) and read_sheets.crossed_off(puzzle) == revealed
        assert ">Name:<" in sources[0] and "Name" not in sources[1]

        top, pans = read_sheets.read_mobile(key)
        groupings.add(frozenset(groups(top)))
        if len(weights) >= 5 and not is_easy:
            assert len(groups(top)) < len(weights) - 1, "no arm has three hooks"

        pans.sort(key=lambda pan: (round(pan.x, 6), pan.y))
        ties += len(pans) - len({pan.x for pan in pans})
        star = "*" if could_mislead(pans) else ""
        stars += bool(star)
        rows.append([f"{seed}-{place}{star}", *(str(pan.weight) for pan in pans)])

    assert len(groupings) == size, "two sheets group the weights alike"
    check_marking_page(ink.parse(marking), caption, rows)

    # A sheet that's made alone is the one in the set, and its puzzle is enough to make its key.
    place = min(size, 7)
    saved = program.save(*options, "--sheet", place)
    assert saved.summary.startswith(f"No. {seed}-{place}: {len(weights)} weights on ")
    assert (contents(saved.puzzle), contents(saved.key)) == (puzzles[place - 1], keys[place - 1])
    read_sheets.check_key_can_be_made_again(ink.read(saved.puzzle), saved.key, bool(shown))


for is_easy in (False, True):
    check(one_to(3), 3, 1, is_easy)
    check([1, 3, 7, 9], 15, 2, is_easy, hints=1)
    check([1, 3, 5, 7, 9], 40, 3, is_easy)
    check([12, 17, 23, 31, 45], 40, 5, is_easy, hints=4)
check(one_to(6), 30, 12)
check([17, 23, 101, 250, 999, 64], 30, 12, is_easy=True)
check(one_to(12), 10, 1, hints=5)
check([1, 2, 5, 10, 20, 50], 30, 3, is_easy=True, hints=1, shown=[50])
check(one_to(7), 10, 4, hints=2, shown=[6, 2, 6])

dice = random.Random(1)
for seed in range(4):
    check(dice.sample(range(1, 500), dice.randint(5, 7)), 12, seed, is_easy=seed % 2)

# The extremes: the longest arms, and the most weights and sheets with the longest number.
check([1, 2, 3, 999_990], 15, 1)
check(one_to(20), 40, 2**56, is_easy=True)
check(one_to(19) + [999_000], 40, 2**56)

assert ties, "no two pans were in line, so their order wasn't checked"
assert stars, "no row could mislead, so the stars weren't checked"
assert 2 * max(read_sheets.overhangs) < min(read_sheets.gaps), "the widest parts could collide"
