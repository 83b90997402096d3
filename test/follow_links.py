#!/usr/bin/env python3
"""Gives a sheet's name to all sorts of links, and checks all that $PROGRAM says and does."""
import os
import pathlib
import random
import shutil

import program

TOP = pathlib.Path.cwd().resolve()
ADVICE = "Nothing was changed. Use another number, another folder or --replace."
PAIRS = [
    ([], "7-puzzle.svg", "7-key.svg"),
    (["--sheet", "2"], "7-2-puzzle.svg", "7-2-key.svg"),
    (["--set", "2"], "7-set-puzzles.html", "7-set-keys.html"),
]

# The other links in help/. Every folder has the right sheet, under the name "copy".
LINKS = {"in": "sub", "out": "../class", "hop": "out/copy", "loop": "loop", "sub/up": ".."}
LINKS |= {"sub/back": "../copy", "sub/full": f"{TOP}/help/copy", "sub/far": f"{TOP}/class/copy"}

WITHIN = ["copy", "./copy", "sub/copy", "sub/../copy", "in/copy", "in/up/copy", "sub/back"]
WITHIN += ["sub/full", f"{TOP}/help/copy", f"{TOP}//help/./sub/../in/copy"]
OUT = ["../class/copy", "hop", "out/copy", "sub/far", "sub/up/../class/copy", "..", "../nowhere"]
OUT += [f"{TOP}/class/copy", f"{TOP}/help/hop", f"{TOP}/help/..", f"{TOP}/helper/copy", "/dev/null"]
OUT += [f"{TOP}/last-year/help/copy"]
OUT += ["../help/copy", f"{TOP}/help/../help/copy", f"{TOP}/class/../help/copy"]  # And back in.
UNREADABLE = ["nowhere", "loop", "sub", ".", f"{TOP}/help", "copy/..", "nowhere/../../class/copy"]


def run(*options):
    return program.run(1, 2, 3, "--seed", 7, *options)


def everything():
    """Each file's contents and each link's target."""
    paths = [pathlib.Path(folder, name) for folder, a, b in os.walk(TOP) for name in a + b]
    return {
        path: os.readlink(path) if path.is_symlink() else path.is_dir() or path.read_bytes()
        for path in paths
    }


def outcome_of(target, options, name, folder):
    """Links `name` to the target. Returns what the run makes of it, and then replaces the link."""
    print("linking", name, "to", target, "in", folder)
    link, sheet = TOP / "help" / name, (TOP / "class" / name).read_bytes()
    shutil.rmtree("help", ignore_errors=True)
    os.makedirs("help/sub")
    for place in ("class", "help", "help/sub"):
        (TOP / place / "copy").write_bytes(sheet)
    for other, its_target in (LINKS | {name: target}).items():
        os.symlink(its_target, f"help/{other}")

    before, ran = everything(), run(*options, "-o", folder)
    path = f"{folder}/{name}"
    if ran.returncode == 0:
        assert ran.stderr == "" and link.is_symlink() and link.read_bytes() == sheet
        outcome = "followed"
    else:
        assert (ran.returncode, ran.stdout) == (1, "") and everything() == before
        assert ran.stderr.count("\n") == 1 and ran.stderr.endswith(f". {ADVICE}\n"), ran.stderr
        problem = ran.stderr.removeprefix("hang-the-weights: ").removesuffix(f". {ADVICE}\n")
        outcome = "unreadable" if problem.startswith(f"can't read {path}: ") else "out"
        assert outcome != "out" or problem == f"{path} is a link that leads out of the folder"

    # The system knows where a link ends up, whichever way it goes.
    if link.exists() and not link.resolve().is_relative_to(TOP / "help"):
        assert outcome == "out"

    ran = run(*options, "-o", folder, "--replace")
    assert (ran.returncode, ran.stderr) == (0, "")
    assert everything().items() >= (before | {link: sheet}).items()
    return outcome


os.symlink("help", "alias")
os.mkdir("home")
os.symlink("../help", "home/help")
for options, *names in PAIRS:
    assert run(*options, "-o", "class").returncode == 0
    for name in names:
        for expected, targets in [("followed", WITHIN), ("out", OUT), ("unreadable", UNREADABLE)]:
            for target in targets:
                assert outcome_of(target, options, name, "help") == expected

# A link may give the folder by its real path, or by the one that the command line has.
for folder in ("alias", "home/help", f"{TOP}/alias", "class/../help"):
    for start in (TOP / "help", TOP / folder):
        assert outcome_of(f"{start}/sub/../copy", [], "7-key.svg", folder) == "followed"
        assert outcome_of(f"{start}/../class/copy", [], "7-key.svg", folder) == "out"

dice = random.Random(1)
for _ in range(300):
    steps = dice.choices([".", "..", "sub", "in", "up", "out", "help", "class"], k=dice.randrange(4))
    start = dice.choice([[], [], [f"{TOP}"], [f"{TOP}/help"], [f"{TOP}/alias"]])
    end = dice.choice(["copy", "copy", "hop", "back", "full", "far", "."])
    outcome_of("/".join([*start, *steps, end]), [], "7-key.svg", dice.choice(["help", "alias"]))
