#!/usr/bin/env python3
"""Runs $PROGRAM with --set, and checks each sheet by sheet_rules.py, and the set as a whole."""
import itertools
import random
import re

import ink
import program
import sheet_rules
from program import contents, one_to, showing
from sheet_rules import Survey, check_key_can_be_made_again, crossed_off

STAR_NOTE = "* Two pans are almost in line. Mark this sheet from its full key."


def pictures(html):
    return re.findall(r"<section>\n(<svg.*?</svg>\n)</section>\n", html, re.S)


def frame(html, caption):
    """What's around the pictures in a puzzles' file, apart from the title."""
    for picture in pictures(html):
        html = html.replace(f"<section>\n{picture}</section>\n", "", 1)
    return html.replace(f"<title>Hang the Weights: Puzzles, {caption}</title>", "")


def groups(load):
    """The set of weights below each arm, with the top arm's first. A pan has none."""
    if load.is_pan:
        return []
    below = [groups(part) for _, part in load.hooks]
    own = [lower[0] if lower else {part.weight} for lower, (_, part) in zip(below, load.hooks)]
    return [frozenset().union(*own)] + sum(below, [])


def could_mislead(listed):
    """A pan is listed before a higher one whose middle is under half a pan's width to its right."""
    for first, later in itertools.combinations((pan.pan_box for pan in listed), 2):
        across = later.middle()[0] - first.middle()[0]
        if later.bottom < first.bottom and round(across - (first.right - first.left) / 2, 6) < 0:
            return True
    return False


def check_marking_page(page, caption, expected_rows):
    sheet_rules.check_page(page)
    sheet_rules.check_heading(page, caption)
    rows = page.of_class("answers")
    assert [[cell.text for cell in row.children[1:]] for row in rows] == expected_rows
    notes = [each.text for each in page.walk() if each.text.startswith("*")]
    assert notes == [STAR_NOTE] * any(row[0].endswith("*") for row in expected_rows)
    assert all(a.box.bottom <= b.box.top for a, b in zip(rows, rows[1:])), "two rows overlap"
    for row in rows:
        background, *cells = row.children
        assert all(background.box.holds(cell.box) for cell in cells), "a number overflows its row"
        for a, b in zip(cells, cells[1:]):
            assert a.box.right + sheet_rules.MIN_VISIBLE < b.box.left, "two numbers run together"


class SetSurvey(Survey):
    def __init__(self):
        super().__init__()
        self.frames = set()
        self.ties = self.stars = 0

    def finish(self):
        super().finish()
        assert self.ties, "no two pans were in line, so their order wasn't checked"
        assert self.stars, "no row could mislead, so the stars weren't checked"

        # Outside its pictures, a file has nothing of its own but its number, and loads nothing.
        assert len(self.frames) == 1, "two files differ outside their pictures"
        assert not any(re.search("src|href|url|import|script", each) for each in self.frames)

    def check(self, weights, size, seed, is_easy=False, hints=0, shown=()):
        print("checking", weights, size, seed, is_easy, hints, shown)
        options = [*weights, "--seed", seed, "--hints", hints, "--replace"] + ["--easy"] * is_easy
        saved = program.save(*options, "--set", size)
        hinted = [crossed_off(ink.parse(each)) for each in pictures(contents(saved.puzzle))]
        assert all(len(revealed) == hints for revealed in hinted)
        if shown:
            plain_keys = contents(saved.key)
            options += showing(shown)
            saved = program.save(*options, "--set", size)
            assert contents(saved.key) == plain_keys, "--show changed a key"

        assert saved.summary == f"No. {seed}: a set of {size} puzzles with {len(weights)} weights"
        puzzles, (marking, *keys) = pictures(contents(saved.puzzle)), pictures(contents(saved.key))
        assert len(puzzles) == len(keys) == size
        caption = sheet_rules.caption(seed, is_easy)
        self.frames.add(frame(contents(saved.puzzle), caption))

        groupings, rows = set(), []
        for place, sources in enumerate(zip(puzzles, keys), 1):
            puzzle, key = map(ink.parse, sources)
            top, _, pans = self.check_pair(puzzle, key, weights, f"{seed}-{place}", is_easy)
            assert crossed_off(puzzle) == hinted[place - 1] | set(shown)
            assert ">Name:<" in sources[0] and "Name" not in sources[1]

            groupings.add(frozenset(groups(top)))
            if len(weights) >= 5 and not is_easy:
                assert len(groups(top)) < len(weights) - 1, "no arm has three hooks"

            pans.sort(key=lambda pan: (round(pan.x, 6), pan.y))
            self.ties += len(pans) - len({pan.x for pan in pans})
            star = "*" if could_mislead(pans) else ""
            self.stars += bool(star)
            rows.append([f"{seed}-{place}{star}", *(str(pan.weight) for pan in pans)])

        assert len(groupings) == size, "two sheets group the weights alike"
        check_marking_page(ink.parse(marking), caption, rows)

        # A sheet that's made alone is the one in the set, and its puzzle is enough to make its key.
        place = min(size, 7)
        saved = program.save(*options, "--sheet", place)
        assert saved.summary.startswith(f"No. {seed}-{place}: {len(weights)} weights on ")
        assert contents(saved.puzzle) == puzzles[place - 1]
        assert contents(saved.key) == keys[place - 1]
        check_key_can_be_made_again(ink.read(saved.puzzle), saved.key, bool(shown))


with SetSurvey() as survey:
    for is_easy in (False, True):
        survey.check(one_to(3), 3, 1, is_easy)
        survey.check([1, 3, 7, 9], 15, 2, is_easy, hints=1)
        survey.check([1, 3, 5, 7, 9], 40, 3, is_easy)
        survey.check([12, 17, 23, 31, 45], 40, 5, is_easy, hints=4)
    survey.check(one_to(6), 30, 12)
    survey.check([17, 23, 101, 250, 999, 64], 30, 12, is_easy=True)
    survey.check(one_to(12), 10, 1, hints=5)
    survey.check([1, 2, 5, 10, 20, 50], 30, 3, is_easy=True, hints=1, shown=[50])
    survey.check(one_to(7), 10, 4, hints=2, shown=[6, 2, 6])

    dice = random.Random(1)
    for seed in range(4):
        survey.check(dice.sample(range(1, 500), dice.randint(5, 7)), 12, seed, is_easy=seed % 2)

    # The extremes: the longest arms, and the most weights and sheets with the longest number.
    survey.check([1, 2, 3, 999_990], 15, 1)
    survey.check(one_to(20), 40, 2**56, is_easy=True)
    survey.check(one_to(19) + [999_000], 40, 2**56)
