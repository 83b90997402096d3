#!/usr/bin/env python3
"""Runs $PROGRAM for single puzzles, and holds each to the rules in sheet_rules.py."""
import random

import ink
import program
from program import one_to, showing
from sheet_rules import Survey, check_key_can_be_made_again, crossed_off


class PuzzleSurvey(Survey):
    def check(self, weights, seed, *options):
        """Returns the weights that are revealed, and the key."""
        print("checking", weights[:10], seed, options[:10])
        saved = program.save(*weights, "--seed", seed, "--replace", *options)
        puzzle, key = ink.read(saved.puzzle), ink.read(saved.key)
        self.check_pair(puzzle, key, weights, seed, "--easy" in options)
        revealed = crossed_off(puzzle)
        assert f"with {len(revealed)} revealed" in saved.summary
        check_key_can_be_made_again(puzzle, saved.key, "--show" in options)
        return revealed, saved.key.read_bytes()

    def check_show(self, weights, seed, shown, *options):
        """--show reveals its weights on top of the others, and leaves the key as it was."""
        revealed, key = self.check(weights, seed, *options)
        assert self.check(weights, seed, *options, *showing(shown)) == (revealed | set(shown), key)


with PuzzleSurvey() as survey:
    for count in range(2, 9):
        for seed in range(3):
            survey.check(one_to(count), seed)
            survey.check(one_to(count), seed, "--easy")
    survey.check(one_to(12), 1, "--hints", "4")
    survey.check(one_to(5), 1, "--hints", "4")
    survey.check(one_to(16), 25)
    survey.check([100, 50, 20, 10, 5, 2, 1], 1)
    survey.check([17, 23, 101, 250, 999, 64], 1)

    for weight in one_to(8):
        survey.check_show(one_to(8), 7, [weight], "--hints", "2")
    survey.check_show([50, 20, 10, 5, 2, 1], 3, [50, 1, 50], "--easy")
    survey.check_show(one_to(100), 1, [100, 1, 50])  # The solver reveals some of these unasked.

    # Uneven weights need long arms, which get smaller units and wider tags.
    dice = random.Random(1)
    for seed in range(40):
        heaviest = dice.choice([20, 50, 200, 5_000, 140_000])
        survey.check(dice.sample(range(1, heaviest), dice.randint(2, 7)), seed)

    # The extremes: the longest arm, the widest spread, the most weights and the longest number.
    survey.check([1, 999_999], 1)
    survey.check([2**power for power in range(19)], 1)
    survey.check([100_003, 200_017, 54_321, 7, 333_333, 99, 12_345], 5)
    survey.check_show(one_to(1413), 1, one_to(1413)[::2])
    survey.check(one_to(1413), 1, "--easy")
    survey.check(one_to(5), 2**56, "--easy", "--hints", "2")
