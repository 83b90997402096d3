// These tests run the real main on a simulated machine.
import sim
import system { FakeDisk }
import tasks
import server/scenarios { CommandResult, read_file, run_command, write_file }

fn with_tool(scene: fn()) {
  scenarios.run(main, autostart: false, files: [("taken", "a file")], scene)
}

test "the sheets are saved under the puzzle's number" with scenarios {
  with_tool(() => {
    expect run_command("1 2 3 4 --seed 7 --easy --hints 1") == CommandResult {
      stdout: "No. 7: 4 weights on 3 arms, with 1 revealed\npuzzles/7-puzzle.svg\npuzzles/7-key.svg\n",
    }

    made = maker.make([1, 2, 3, 4], :easy, 1, 7)
    expect read_file("puzzles/7-puzzle.svg") == sheet.puzzle_page(made.question(), 7)
    expect read_file("puzzles/7-key.svg") == sheet.key_page(made, 7)
  })
}

test "a random puzzle can be made again from its number" with scenarios {
  with_tool(() => {
    summary = run_command("3 1 4 5 9 -o first/week").stdout
    seed = summary.trim_prefix("No. ").cut(':').0
    expect run_command("3 1 4 5 9 -o again --seed {seed}").exit_code == 0
    first = read_file("first/week/{seed}-puzzle.svg") else panic("it wasn't saved")
    expect read_file("again/{seed}-puzzle.svg") == first
  })
}

test "a random number doesn't replace an earlier puzzle" with scenarios {
  with_tool(() => {
    earlier = save_and_read("1 2 3 --seed 7")
    Random.below.answer_next(7)
    expect run_command("4 5 6").exit_code == 0
    expect (read_file("puzzles/7-puzzle.svg"), read_file("puzzles/7-key.svg")) == earlier
  })
}

test "a random number passes over a puzzle or a key that's on its own" with scenarios {
  with_tool(() => {
    write_file("puzzles/7-key.svg", "a key")
    write_file("puzzles/8-puzzle.svg", "a puzzle")
    Random.below.answer_next(7)
    expect run_command("4 5 6").stdout.starts_with("No. 9:")
  })
}

test "another puzzle with the same number doesn't replace the one that's saved" with scenarios {
  other = each("1 2 3 4 --easy", "1 2 3 4 --hints 2", "1 2 3 5")
  with_tool(() => {
    earlier = save_and_read("1 2 3 4 --seed 7")
    outcome = run_command("{other} --seed 7")
    expect (read_file("puzzles/7-puzzle.svg"), read_file("puzzles/7-key.svg")) == earlier
    expect outcome.exit_code == 1 and outcome.stdout == ""
  })
}

table Mistake | arguments: Str    | message: Str {
  no_weights  | ""                | "at least two weights"
  one_weight  | "5"               | "at least two weights"
  repeated    | "1 2 1"           | "must all be different"
  zero        | "0 1"             | "from 1 to 1,000,000"
  negative    | "1 -2"            | "from 1 to 1,000,000"
  fraction    | "1 2.5"           | "has to be an integer"
  too_heavy   | "1 1000000"       | "add up to at most 1,000,000"
  all_hints   | "1 2 3 --hints 3" | "leave a pan empty"
  no_number   | "1 2 3 --replace" | "--seed"
}

test "a mistake in the command line is explained" with scenarios {
  mistake = each(Mistake.all)
  with_tool(() => {
    outcome = run_command(mistake.arguments)
    expect outcome.exit_code == 2 and outcome.stdout == ""
    expect outcome.stderr.contains(mistake.message)
  })
}

test "a folder that can't be made is reported" with scenarios {
  with_tool(() => {
    outcome = run_command("1 2 3 -o taken")
    expect outcome.exit_code == 1 and outcome.stdout == "" and outcome.stderr.contains("taken")
  })
}

test "no puzzle is left without its own key" with scenarios {
  with_tool(() => {
    write_file("puzzles/7-puzzle.svg", "an earlier puzzle")
    write_file("puzzles/7-key.svg/in-the-way", "")
    expect run_command("1 2 3 --seed 7").exit_code == 1
    expect read_file("puzzles/7-puzzle.svg") is none
  })
}

test "two runs with the same number don't mix their sheets" with scenarios {
  with_tool(() => scenarios.check_concurrent("1 2 3 --seed 7", "4 5 6 --seed 7"))
}

shared type AlwaysZero {}

AlwaysZero is Random {
  fn below(self, _n: Int) -> Int { 0 }

  fn bytes(self, n: Int) -> List<u8> { List.filled(n, u8(0)) }
}

test "runs that draw the same number at once all keep their sheets"
    with Random = AlwaysZero {}, Fs, Disk, FileInfo, FileControl = FakeDisk.new() {
  options = Options { weights: [1, 2], seed: none, easy: false, out: none, replace: false }
  _ = tasks.map([1, 2, 3], _ => make_and_save(options))
  expect io.list_names("puzzles")
    == ["0-key.svg", "0-puzzle.svg", "1-key.svg", "1-puzzle.svg", "2-key.svg", "2-puzzle.svg"]
}

test "a crash or a failing disk never leaves a puzzle beside the wrong key" with scenarios {
  with_tool(() => {
    earlier = save_and_read("1 2 3 --seed 7")
    made = maker.make([4, 5], :mixed, 0, 7)
    later = (some(sheet.puzzle_page(made.question(), 7)), some(sheet.key_page(made, 7)))
    outcome = simulate(() => run_command("4 5 --seed 7"))
    saved = (read_file("puzzles/7-puzzle.svg"), read_file("puzzles/7-key.svg"))
    if outcome.exit_code == 0 {
      expect saved == later
    } else {
      expect saved == earlier
        or saved == later
        or saved == (none, earlier.1)
        or saved == (none, later.1)
    }
  })
}

fn save_and_read(arguments: Str) -> (Text?, Text?) {
  expect run_command(arguments).exit_code == 0
  (read_file("puzzles/7-puzzle.svg"), read_file("puzzles/7-key.svg"))
}
