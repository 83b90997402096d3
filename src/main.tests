// Tests that run the real main on a simulated machine. Those here are of runs that go well, and the
// helpers are shared with the other .tests files.
import system
import server/scenarios { CommandResult, read_file, run_command, write_file }
import ./booklet
import ./class_set
import ./handout { questions }
import ./maker
import ./puzzle { WeightSet }

pub fn with_tool(scene: fn()) {
  scenarios.run(main, autostart: false, files: [("taken", "a file")], scene)
}

// A command line that has nothing but weights.
pub fn options_for(weights: WeightSet) -> Options {
  Options {
    weights,
    seed: none,
    show: [],
    easy: false,
    set_size: none,
    place: none,
    out: none,
    replace: false,
  }
}

// Runs on the test's own disk, and returns what the run says if it fails.
pub fn failure_of(options: Options) -> Text? {
  with Stdout = system.FakeStdout.new() {
    make_and_save(options) catch e { return "{e}" }
  }

  none
}

pub fn save_and_read(arguments: Str, seed: Int) -> Pair<Text?> {
  expect run_command("{arguments} --seed {seed}").exit_code == 0
  read_pair(seed)
}

pub fn read_pair(seed: Int) -> Pair<Text?> {
  Pair { puzzle: read_file("puzzles/{seed}-puzzle.svg"), key: read_file("puzzles/{seed}-key.svg") }
}

pub const replace_advised = "Nothing was changed. Use another number, another folder or --replace."
pub const replace_not_advised = "Nothing was changed. Use another number or another folder."
pub const gone = "The old puzzle is gone, if there was one."

pub fn refused(obstacles: Str, advice: Str = replace_advised) -> CommandResult {
  CommandResult { exit_code: 1, stderr: "hang-the-weights: {obstacles}. {advice}\n" }
}

pub fn differs(path: Str) -> Text { "{path} differs from what this run would save" }

pub fn mistaken(message: Str) -> CommandResult {
  CommandResult { exit_code: 2, stderr: "hang-the-weights: {message} (see --help)\n" }
}

test "the sheets are saved under the puzzle's number" with scenarios {
  with_tool(() => {
    expect run_command("1 2 3 4 --seed 7 --easy --hints 1") == CommandResult {
      stdout: "No. 7: 4 weights on 3 arms, with 1 revealed\npuzzles/7-puzzle.svg\npuzzles/7-key.svg\n",
    }

    made = maker.make([1, 2, 3, 4], :easy, 1, 7)
    expect read_file("puzzles/7-puzzle.svg")
      == sheet.puzzle_page(made.question(), Number { seed: 7 }, :easy)
    expect read_file("puzzles/7-key.svg") == sheet.key_page(made, Number { seed: 7 }, :easy)
  })
}

test "the weights can add up to just 1,000,000, and the number can be 0" with scenarios {
  with_tool(() => {
    expect run_command("1 999999 --seed 0") == CommandResult {
      stdout: "No. 0: 2 weights on 1 arm, with 0 revealed\npuzzles/0-puzzle.svg\npuzzles/0-key.svg\n",
    }
  })
}

test "one sheet of a set is saved under its own number, beside others with that seed"
    with scenarios {
  with_tool(() => {
    write_file("puzzles/12-puzzle.svg", "a single puzzle")
    write_file("puzzles/12-30-key.svg", "another sheet's key")
    expect run_command("1 2 3 4 5 6 --sheet 31 --seed 12 --easy --hints 2") == CommandResult {
      stdout: "No. 12-31: 6 weights on 5 arms, with 2 revealed\npuzzles/12-31-puzzle.svg\npuzzles/12-31-key.svg\n",
    }

    made = class_set.make([1, 2, 3, 4, 5, 6], :easy, 2, 12, 31)[30]
    number = Number { seed: 12, place: 31 }
    expect read_file("puzzles/12-31-puzzle.svg")
      == sheet.puzzle_page(made.question(), number, :easy)
    expect read_file("puzzles/12-31-key.svg") == sheet.key_page(made, number, :easy)
  })
}

test "two weights make one sheet, in a folder that's made for it" with scenarios {
  with_tool(() => {
    expect run_command("2 1 --sheet 1 --seed 4 -o week4/help") == CommandResult {
      stdout: "No. 4-1: 2 weights on 1 arm, with 0 revealed\nweek4/help/4-1-puzzle.svg\nweek4/help/4-1-key.svg\n",
    }
  })
}

test "a set is saved as two files, and a larger set differs from it" with scenarios {
  saved = CommandResult {
    stdout: "No. 12: a set of 30 puzzles with 6 weights\npuzzles/12-set-puzzles.html\npuzzles/12-set-keys.html\n",
  }

  with_tool(() => {
    expect run_command("1 2 3 4 5 6 --set 30 --seed 12") == saved
    expect run_command("1 2 3 4 5 6 --set 31 --seed 12")
      == refused("{differs("puzzles/12-set-puzzles.html")}; {differs("puzzles/12-set-keys.html")}")
    expect run_command("1 2 3 4 5 6 --sheet 31 --seed 12 --easy --hints 2").exit_code == 0

    sheets = class_set.make([1, 2, 3, 4, 5, 6], :mixed, 0, 12, 30)
    expect read_file("puzzles/12-set-puzzles.html")
      == booklet.puzzles(questions(sheets), 12, :mixed)
    expect read_file("puzzles/12-set-keys.html") == booklet.keys(sheets, 12, :mixed)
  })
}

test "five weights give the largest set, in any folder" with scenarios {
  with_tool(() => {
    expect run_command("12 17 23 31 45 --set 40 --seed 5 --out week2") == CommandResult {
      stdout: "No. 5: a set of 40 puzzles with 5 weights\nweek2/5-set-puzzles.html\nweek2/5-set-keys.html\n",
    }
  })
}
