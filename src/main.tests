// These tests run the real main on a simulated machine.
import file_details
import sim
import system { FakeDisk }
import tasks
import server/scenarios { CommandResult, read_file, run_command, write_file }
import ./booklet
import ./class_set
import ./handout { questions }
import ./maker
import ./puzzle { Question, WeightSet }
import ./samples

pub fn with_tool(scene: fn()) {
  scenarios.run(main, autostart: false, files: [("taken", "a file")], scene)
}

// A command line that has nothing but weights.
pub fn options_for(weights: WeightSet) -> Options {
  Options {
    weights,
    seed: none,
    show: [],
    easy: false,
    set_size: none,
    place: none,
    out: none,
    replace: false,
  }
}

// Runs on the test's own disk, and returns what the run says if it fails.
pub fn failure_of(options: Options) -> Text? {
  with Stdout = system.FakeStdout.new() {
    make_and_save(options) catch e { return "{e}" }
  }

  none
}

pub fn save_and_read(arguments: Str, seed: Int) -> Pair<Text?> {
  expect run_command("{arguments} --seed {seed}").exit_code == 0
  read_pair(seed)
}

pub fn read_pair(seed: Int) -> Pair<Text?> {
  Pair { puzzle: read_file("puzzles/{seed}-puzzle.svg"), key: read_file("puzzles/{seed}-key.svg") }
}

pub const replace_advised = "Nothing was changed. Use another number, another folder or --replace."
pub const replace_not_advised = "Nothing was changed. Use another number or another folder."
pub const gone = "The old puzzle is gone, if there was one."

pub fn refused(obstacles: Str, advice: Str = replace_advised) -> CommandResult {
  CommandResult { exit_code: 1, stderr: "hang-the-weights: {obstacles}. {advice}\n" }
}

pub fn differs(path: Str) -> Text { "{path} differs from what this run would save" }

pub fn mistaken(message: Str) -> CommandResult {
  CommandResult { exit_code: 2, stderr: "hang-the-weights: {message} (see --help)\n" }
}

test "the sheets are saved under the puzzle's number" with scenarios {
  with_tool(() => {
    expect run_command("1 2 3 4 --seed 7 --easy --hints 1") == CommandResult {
      stdout: "No. 7: 4 weights on 3 arms, with 1 revealed\npuzzles/7-puzzle.svg\npuzzles/7-key.svg\n",
    }

    made = maker.make([1, 2, 3, 4], :easy, 1, 7)
    expect read_file("puzzles/7-puzzle.svg")
      == sheet.puzzle_page(made.question(), Number { seed: 7 }, :easy)
    expect read_file("puzzles/7-key.svg") == sheet.key_page(made, Number { seed: 7 }, :easy)
  })
}

test "the weights can add up to just 1,000,000, and the number can be 0" with scenarios {
  with_tool(() => {
    expect run_command("1 999999 --seed 0") == CommandResult {
      stdout: "No. 0: 2 weights on 1 arm, with 0 revealed\npuzzles/0-puzzle.svg\npuzzles/0-key.svg\n",
    }
  })
}

test "a random puzzle can be made again from its number" with scenarios {
  with_tool(() => {
    summary = run_command("3 1 4 5 9 -o first/week").stdout
    seed = summary.trim_prefix("No. ").cut(':').0
    expect run_command("3 1 4 5 9 -o again --seed {seed}").exit_code == 0
    first = read_file("first/week/{seed}-puzzle.svg") else panic("it wasn't saved")
    expect read_file("again/{seed}-puzzle.svg") == first
  })
}

test "a random number doesn't replace an earlier puzzle" with scenarios {
  with_tool(() => {
    earlier = save_and_read("1 2 3", seed: 7)
    Random.below.answer_next(7)
    expect run_command("4 5 6").exit_code == 0
    expect read_pair(seed: 7) == earlier
  })
}

test "a random number passes over a puzzle or a key that's on its own" with scenarios {
  with_tool(() => {
    write_file("puzzles/7-key.svg", "a key")
    write_file("puzzles/8-puzzle.svg", "a puzzle")
    Random.below.answer_next(7)
    expect run_command("4 5 6").stdout.starts_with("No. 9:")
  })
}

test "another puzzle with the same number doesn't replace the one that's saved" with scenarios {
  other = each("1 2 3 4 --easy", "1 2 3 4 --hints 2", "1 2 3 5")
  with_tool(() => {
    earlier = save_and_read("1 2 3 4", seed: 7)
    outcome = run_command("{other} --seed 7")
    expect read_pair(seed: 7) == earlier
    expect outcome.exit_code == 1 and outcome.stdout == ""
  })
}

test "a number can be asked for again, but takes --replace to get other sheets" with scenarios {
  paths = "puzzles/12-puzzle.svg\npuzzles/12-key.svg\n"
  mixed = CommandResult { stdout: "No. 12: 7 weights on 4 arms, with 0 revealed\n{paths}" }
  easy = CommandResult { stdout: "No. 12: 7 weights on 6 arms, with 0 revealed\n{paths}" }
  puzzle_differs = differs("puzzles/12-puzzle.svg")
  key_differs = differs("puzzles/12-key.svg")
  with_tool(() => {
    expect run_command("1 2 3 4 5 6 7 --seed 12") == mixed
    expect run_command("1 2 3 4 5 6 7 --seed 12 --easy")
      == refused("{puzzle_differs}; {key_differs}")
    expect run_command("7 6 5 4 3 2 1 --seed 12") == mixed
    expect run_command("1 2 3 4 5 6 7 --seed 12 --hints 2") == refused(puzzle_differs)
    expect run_command("1 2 3 4 5 6 7 --seed 12 --easy --replace") == easy
    expect run_command("1 2 3 4 5 6 7 --seed 12 --easy") == easy
  })
}

test "an easy sheet that doesn't say so, as older ones don't, counts as different" with scenarios {
  with_tool(() => {
    made = maker.make([1, 2, 3, 4], :easy, 0, 7)
    write_file(
      "puzzles/7-puzzle.svg",
      sheet.puzzle_page(made.question(), Number { seed: 7 }, :mixed),
    )
    expect run_command("1 2 3 4 --seed 7 --easy") == refused(differs("puzzles/7-puzzle.svg"))
  })
}

test "--replace is fine if there's nothing to replace" with scenarios {
  with_tool(() => {
    replaced = save_and_read("1 2 --replace", seed: 7)
    expect replaced.puzzle is not none and replaced.key is not none
    expect save_and_read("1 2", seed: 7) == replaced
  })
}

test "a key on its own is kept, in any folder" with scenarios {
  with_tool(() => {
    write_file("week1/3-key.svg", "last week's key\n")
    expect run_command("1 2 3 --seed 3 --out week1") == refused(differs("week1/3-key.svg"))
    expect read_file("week1/3-key.svg") == "last week's key\n"
    expect read_file("week1/3-puzzle.svg") is none
  })
}

test "a key that's linked from another folder is refused in plain words" with scenarios {
  command = "1 2 3 4 5 6 --seed 12"
  with_tool(() => {
    expect run_command("{command} -o class").exit_code == 0
    io.make_folders("help")
    file_details.make_symlink("../class/12-key.svg", "help/12-key.svg")
    expect run_command("{command} --hints 2 -o help")
      == refused("help/12-key.svg is a link that leads out of the folder")
    expect io.list_names("help") == ["12-key.svg"]
    expect run_command("{command} --hints 2 -o help --replace").exit_code == 0
  })
}

test "a link within the folder that can't be followed is named, and isn't said to lead out"
    with scenarios {
  with_tool(() => {
    write_file("puzzles/shut/key", "a key")
    file_details.make_symlink("shut/key", "puzzles/7-key.svg")
    file_details.chmod("puzzles/shut", 0)
    expect run_command("1 2 --seed 7") == refused("can't read puzzles/7-key.svg: access is denied")
  })
}

test "a link that leads out doesn't get the advice to replace a folder too" with scenarios {
  with_tool(() => {
    io.make_folders("puzzles/7-key.svg")
    file_details.make_symlink("../taken", "puzzles/7-puzzle.svg")
    expect run_command("1 2 --seed 7") == refused(
      "puzzles/7-puzzle.svg is a link that leads out of the folder; puzzles/7-key.svg is a folder",
      replace_not_advised,
    )
  })
}

test "one sheet of a set is saved under its own number, beside others with that seed"
    with scenarios {
  with_tool(() => {
    write_file("puzzles/12-puzzle.svg", "a single puzzle")
    write_file("puzzles/12-30-key.svg", "another sheet's key")
    expect run_command("1 2 3 4 5 6 --sheet 31 --seed 12 --easy --hints 2") == CommandResult {
      stdout: "No. 12-31: 6 weights on 5 arms, with 2 revealed\npuzzles/12-31-puzzle.svg\npuzzles/12-31-key.svg\n",
    }

    made = class_set.make([1, 2, 3, 4, 5, 6], :easy, 2, 12, 31)[30]
    number = Number { seed: 12, place: 31 }
    expect read_file("puzzles/12-31-puzzle.svg")
      == sheet.puzzle_page(made.question(), number, :easy)
    expect read_file("puzzles/12-31-key.svg") == sheet.key_page(made, number, :easy)
  })
}

test "two weights make one sheet, in a folder that's made for it" with scenarios {
  with_tool(() => {
    expect run_command("2 1 --sheet 1 --seed 4 -o week4/help") == CommandResult {
      stdout: "No. 4-1: 2 weights on 1 arm, with 0 revealed\nweek4/help/4-1-puzzle.svg\nweek4/help/4-1-key.svg\n",
    }
  })
}

test "a sheet takes --replace to get other hints, and that replaces only its own pair"
    with scenarios {
  with_tool(() => {
    single = save_and_read("1 2", seed: 7)
    expect run_command("1 2 --seed 7 --sheet 1").exit_code == 0
    expect run_command("1 2 --seed 7 --sheet 1 --hints 1")
      == refused(differs("puzzles/7-1-puzzle.svg"))
    expect run_command("1 2 --seed 7 --sheet 1 --hints 1 --replace").exit_code == 0
    expect run_command("1 2 --seed 7 --sheet 1 --hints 1").exit_code == 0
    expect read_pair(seed: 7) == single
  })
}

test "a set is saved as two files, and a larger set differs from it" with scenarios {
  saved = CommandResult {
    stdout: "No. 12: a set of 30 puzzles with 6 weights\npuzzles/12-set-puzzles.html\npuzzles/12-set-keys.html\n",
  }

  with_tool(() => {
    expect run_command("1 2 3 4 5 6 --set 30 --seed 12") == saved
    expect run_command("1 2 3 4 5 6 --set 31 --seed 12")
      == refused("{differs("puzzles/12-set-puzzles.html")}; {differs("puzzles/12-set-keys.html")}")
    expect run_command("1 2 3 4 5 6 --sheet 31 --seed 12 --easy --hints 2").exit_code == 0

    sheets = class_set.make([1, 2, 3, 4, 5, 6], :mixed, 0, 12, 30)
    expect read_file("puzzles/12-set-puzzles.html")
      == booklet.puzzles(questions(sheets), 12, :mixed)
    expect read_file("puzzles/12-set-keys.html") == booklet.keys(sheets, 12, :mixed)
  })
}

test "a file of keys that lacks its stars counts as different" with scenarios {
  command = "12 17 23 31 45 --easy --set 3 --seed 12"
  with_tool(() => {
    expect run_command(command).exit_code == 0
    keys = read_file("puzzles/12-set-keys.html") else panic("it wasn't saved")
    write_file("puzzles/12-set-keys.html", keys.replace("*<", "<"))
    expect run_command(command) == refused(differs("puzzles/12-set-keys.html"))
  })
}

test "five weights give the largest set, in any folder" with scenarios {
  with_tool(() => {
    expect run_command("12 17 23 31 45 --set 40 --seed 5 --out week2") == CommandResult {
      stdout: "No. 5: a set of 40 puzzles with 5 weights\nweek2/5-set-puzzles.html\nweek2/5-set-keys.html\n",
    }
  })
}

test "a set takes --replace to save over its keys, and leaves other files alone" with scenarios {
  command = "1 2 3 4 --set 15 --easy --hints 1 --seed 9"
  others: List<Text> = ["9-puzzle.svg", "9-key.svg", "9-1-puzzle.svg", "9-1-key.svg"]
  with_tool(() => {
    for name in others { write_file("puzzles/{name}", name) }
    write_file("puzzles/9-set-keys.html", "last year's keys\n")
    expect run_command(command) == refused(differs("puzzles/9-set-keys.html"))
    expect read_file("puzzles/9-set-puzzles.html") is none
    expect run_command("{command} --replace") == CommandResult {
      stdout: "No. 9: a set of 15 puzzles with 4 weights\npuzzles/9-set-puzzles.html\npuzzles/9-set-keys.html\n",
    }

    sheets = class_set.make([1, 2, 3, 4], :easy, 1, 9, 15)
    expect read_file("puzzles/9-set-puzzles.html") == booklet.puzzles(questions(sheets), 9, :easy)
    expect read_file("puzzles/9-set-keys.html") == booklet.keys(sheets, 9, :easy)
    for name in others { expect read_file("puzzles/{name}") == name }
  })
}

test "either file of a set can be made again beside the other" with scenarios {
  lost = each("puzzles/7-set-puzzles.html", "puzzles/7-set-keys.html")
  with_tool(() => {
    expect run_command("1 2 3 --set 3 --seed 7").exit_code == 0
    earlier = read_file(lost)
    scenarios.remove_file(lost)
    expect run_command("3 2 1 --set 3 --seed 7").exit_code == 0
    expect read_file(lost) == earlier
  })
}

test "a set's random number passes over any set or sheet, but not a single puzzle" with scenarios {
  taken = ["7-set-puzzles.html", "8-set-keys.html", "9-1-puzzle.svg", "10-40-key.svg"]
  with_tool(() => {
    for name in taken { write_file("puzzles/{name}", "") }
    write_file("puzzles/11-puzzle.svg", "")
    Random.below.answer_next(7)
    expect run_command("1 2 3 --set 2").stdout.starts_with("No. 11: a set")
    Random.below.answer_next(7)
    expect run_command("1 2 3").stdout.starts_with("No. 7:")
  })
}

test "a shown weight makes another puzzle, which is saved by the usual rules" with scenarios {
  command = "1 2 3 4 5 6 --seed 12"
  saved = CommandResult {
    stdout: "No. 12: 6 weights on 3 arms, with 1 revealed\npuzzles/12-puzzle.svg\npuzzles/12-key.svg\n",
  }

  with_tool(() => {
    expect run_command("{command} --show 6") == saved
    expect run_command("{command} --show 5") == refused(differs("puzzles/12-puzzle.svg"))
    expect run_command("{command} --show 5 --replace") == saved
    expect read_file("puzzles/12-key.svg")
      == sheet.key_page(maker.make(samples.one_to(6), :mixed, 0, 12), Number { seed: 12 }, :mixed)
  })
}

// The two hints of this puzzle are the 2 and the 6.
test "puzzles that reveal the same weights are the same file, however they were asked for"
    with scenarios {
  (first, second, count) = each(
    ("--hints 2 --show 8", "--show 8 --show 6 --show 2 --show 8", 3),
    ("--hints 2 --show 6", "--hints 2", 2),
  )
  saved = CommandResult {
    stdout: "No. 7: 8 weights on 4 arms, with {count} revealed\npuzzles/7-puzzle.svg\npuzzles/7-key.svg\n",
  }

  with_tool(() => {
    expect run_command("1 2 3 4 5 6 7 8 --seed 7 {first}") == saved
    expect run_command("1 2 3 4 5 6 7 8 --seed 7 {second}") == saved
  })
}

test "a weight is shown on each sheet of a set, and on a sheet by itself" with scenarios {
  command = "1 2 5 10 20 50 --seed 3 --easy --show 50"
  with_tool(() => {
    expect run_command("{command} --set 30") == CommandResult {
      stdout: "No. 3: a set of 30 puzzles with 6 weights\npuzzles/3-set-puzzles.html\npuzzles/3-set-keys.html\n",
    }

    expect run_command("{command} --sheet 7 --hints 1") == CommandResult {
      stdout: "No. 3-7: 6 weights on 5 arms, with 2 revealed\npuzzles/3-7-puzzle.svg\npuzzles/3-7-key.svg\n",
    }

    plain = class_set.make([1, 2, 5, 10, 20, 50], :easy, 0, 3, 30)
    expected = plain.map(made => Question {
      ..made.question(),
      clues: made.answer.map(weight => if weight == 50 { some(weight) } else { none }),
    })

    expect read_file("puzzles/3-set-puzzles.html") == booklet.puzzles(expected, 3, :easy)
    expect read_file("puzzles/3-set-keys.html") == booklet.keys(plain, 3, :easy)
  })
}

test "--show has to be one of the weights" with scenarios {
  word = each("7", "0", "-6", "1000001", "99999999999999999999", "2.5", "six")
  others = each("", " --show 6", " --set 2", " --sheet 1")
  with_tool(() => {
    expect run_command("1 2 3 4 5 6 --seed 12{others} --show {word}")
      == mistaken("--show has to be one of the weights")
  })
}

// Two hints leave just the 2 of this puzzle to be found.
test "--show can't fill the last pan, and nothing is replaced if it would" with scenarios {
  options = each("--show 1 --show 2 --show 3", "--hints 2 --show 2")
  with_tool(() => {
    earlier = save_and_read("1 2 3", seed: 7)
    expect run_command("1 2 3 --seed 7 {options} --replace") == too_many_shown("7")
    expect read_pair(seed: 7) == earlier
  })
}

// Two hints leave just the 3 on this set's second sheet, and just the 2 on its others.
test "a set is refused if --show would fill any one sheet, but its others can be made"
    with scenarios {
  command = "1 2 3 --seed 7 --hints 2 --show 3"
  with_tool(() => {
    expect run_command("{command} --set 3") == too_many_shown("7-2")
    expect read_file("puzzles/7-set-puzzles.html") is none
    expect read_file("puzzles/7-set-keys.html") is none
    expect run_command("{command} --sheet 2") == too_many_shown("7-2")
    expect run_command("{command} --sheet 3") == CommandResult {
      stdout: "No. 7-3: 3 weights on 2 arms, with 2 revealed\npuzzles/7-3-puzzle.svg\npuzzles/7-3-key.svg\n",
    }
  })
}

fn too_many_shown(label: Str) -> CommandResult {
  mistaken("--show has to leave a pan empty, but No. {label} would have every weight revealed")
}

table Mistake    | arguments: Str                     | message: Str {
  no_weights     | ""                                 | "at least two weights"
  one_weight     | "5"                                | "at least two weights"
  repeated       | "1 2 1"                            | "must all be different"
  zero           | "0 1"                              | "from 1 to 1,000,000"
  negative       | "1 -2"                             | "from 1 to 1,000,000"
  fraction       | "1 2.5"                            | "has to be an integer"
  too_heavy      | "1 1000000"                        | "add up to at most 1,000,000"
  all_hints      | "1 2 3 --hints 3"                  | "leave a pan empty"
  heavy_seeded   | "1 1000000 --seed 0"               | "add up to at most 1,000,000"
  repeat_seeded  | "4 7 4 --seed 1"                   | "must all be different"
  five_hints     | "1 2 3 4 5 --seed 1 --hints 5"     | "--hints has to leave a pan empty"
  no_number      | "1 2 3 --replace"                  | "--seed"
  no_set_number  | "1 2 3 4 5 6 --sheet 7"            | "--seed"
  sheet_zero     | "1 2 3 4 5 --seed 1 --sheet 0"     | "from 1 to 40"
  sheet_negative | "1 2 3 4 5 --seed 1 --sheet -1"    | "from 1 to 40"
  sheet_41       | "1 2 3 4 5 --seed 1 --sheet 41"    | "from 1 to 40"
  sheet_of_two   | "1 2 --seed 1 --sheet 2"           | "two weights allow just 1"
  sheet_of_three | "1 2 3 --seed 1 --sheet 4"         | "three allow 3"
  sheet_of_four  | "1 2 3 4 --seed 1 --sheet 16"      | "four allow 15"
  set_of_one     | "1 2 3 4 5 --set 1"                | "from 2 to 40"
  set_negative   | "1 2 3 4 5 --set -1"               | "from 2 to 40"
  set_41         | "1 2 3 4 5 --set 41"               | "from 2 to 40"
  set_of_two     | "1 2 --set 2"                      | "two weights allow just 1"
  set_of_three   | "1 2 3 --set 4 --easy"             | "three allow 3"
  set_of_four    | "1 2 4 8 --set 16 --seed 9"        | "four allow 15"
  set_and_sheet  | "1 2 3 --set 3 --sheet 1 --seed 1" | "not both"
  set_no_number  | "1 2 3 --set 3 --replace"          | "--seed"
}

test "a mistake in the command line is explained" with scenarios {
  mistake = each(Mistake.all)
  with_tool(() => {
    outcome = run_command(mistake.arguments)
    expect outcome.exit_code == 2 and outcome.stdout == ""
    expect outcome.stderr.contains(mistake.message)
  })
}

test "a set or a sheet can have 20 weights, but not 21" with scenarios {
  option = each("--sheet 1", "--set 2")
  twenty = samples.one_to(20).map(weight => "{weight}").join(" ")
  with_tool(() => {
    outcome = run_command("{twenty} 21 {option} --seed 1")
    expect outcome.exit_code == 2 and outcome.stdout == ""
    expect outcome.stderr.contains("at most 20 weights")
    expect run_command("{twenty} {option} --seed 1").exit_code == 0
  })
}

test "a folder that can't be made is reported" with scenarios {
  options = each("", " --seed 1 --replace")
  with_tool(() => {
    outcome = run_command("1 2 3{options} -o taken")
    expect outcome.exit_code == 1 and outcome.stdout == "" and outcome.stderr.contains("taken")
  })
}

test "--replace replaces a puzzle and a key that are read-only" with scenarios {
  with_tool(() => {
    expect run_command("1 2 3 4 5 6 --seed 12").exit_code == 0
    file_details.chmod("puzzles/12-puzzle.svg", 0o444)
    file_details.chmod("puzzles/12-key.svg", 0o444)
    expect run_command("1 2 3 4 5 6 --seed 12 --hints 2")
      == refused(differs("puzzles/12-puzzle.svg"))
    expect run_command("1 2 3 4 5 6 --seed 12 --hints 2 --replace").exit_code == 0
    expect run_command("1 2 3 4 5 6 --seed 12 --hints 2").exit_code == 0
  })
}

test "a folder with either name stops a run, and --replace isn't advised" with scenarios {
  (options, file, folder) = each(
    ("", "puzzles/12-puzzle.svg", "puzzles/12-key.svg"),
    (" --set 5 --out week3", "week3/12-set-puzzles.html", "week3/12-set-keys.html"),
    (" --sheet 7", "puzzles/12-7-key.svg", "puzzles/12-7-puzzle.svg"),
  )

  with_tool(() => {
    write_file(file, "last week's\n")
    write_file("{folder}/notes.txt", "my notes\n")
    expect run_command("1 2 3 4 5 6 --seed 12{options} --replace")
      == refused("{folder} is a folder", replace_not_advised)

    var obstacles: List<Text> = [differs(file), "{folder} is a folder"]
    if file.contains("key") { obstacles.reverse() }
    expect run_command("1 2 3 4 5 6 --seed 12{options}")
      == refused(obstacles.join("; "), replace_not_advised)
    expect read_file(file) == "last week's\n" and read_file("{folder}/notes.txt") == "my notes\n"
  })
}

test "a full disk that stops --replace leaves no puzzle without its own key, and says so"
    with scenarios {
  (options, puzzle, key) = each(
    ("", "puzzles/7-puzzle.svg", "puzzles/7-key.svg"),
    (" --set 2", "puzzles/7-set-puzzles.html", "puzzles/7-set-keys.html"),
  )

  earlier_key: Text? = each(some("its key"), none)
  with_tool(() => {
    write_file(puzzle, "an earlier puzzle")
    if earlier_key is some(text) { write_file(key, text) }
    scenarios.main_host().edit_disk(disk => { disk.free_bytes = 0 })
    expect run_command("1 2 3 --seed 7{options} --replace") == CommandResult {
      exit_code: 1,
      stderr: "hang-the-weights: {key}: the disk is full. {gone}\n",
    }

    expect read_file(puzzle) is none and read_file(key) == earlier_key
  })
}

// What may have a sheet's name when --replace comes to it.
type Occupant =
  | nobody
  | file
  | read_only
  | unreadable
  | write_only
  | pipe
  | link_within
  | link_out
  | link_to_partner
  | link_to_folder
  | broken_link
  | empty_folder

fn Occupant.put(self, at: Path, partner: Path) {
  if self is :file | :read_only | :unreadable | :write_only { io.save(at, "an earlier sheet") }
  match self {
    :nobody | :file => {}
    :read_only => file_details.chmod(at, 0o444)
    :unreadable => file_details.chmod(at, 0)
    :write_only => file_details.chmod(at, 0o200)
    :pipe => file_details.make_pipe(at, 0o644)
    :link_within => file_details.make_symlink("shared", at)
    :link_out => file_details.make_symlink("../class/shared", at)
    :link_to_partner => file_details.make_symlink(partner, at)
    :link_to_folder => file_details.make_symlink("older", at)
    :broken_link => file_details.make_symlink("nowhere", at)
    :empty_folder => io.make_folders(at)
  }
}

fn occupy(at_puzzle: Occupant, at_key: Occupant) {
  io.make_folders("puzzles/older")
  io.make_folders("class")
  io.save("class/shared", "a key")
  io.save("puzzles/shared", "a key")
  at_puzzle.put("puzzles/7-puzzle.svg", partner: "7-key.svg")
  at_key.put("puzzles/7-key.svg", partner: "7-puzzle.svg")
}

fn replace_pair(seed: Size) -> Text? {
  failure_of(Options { ..options_for([1, 2]), seed, replace: true })
}

data Entry { name: Text, kind: system.FileKind, inode: Int, mode: Int, contents: List<u8>? }

// All that's in the working folder and below it.
fn everything(files: Map<Text, List<u8>>) -> List<Entry> {
  io.walk(".", _ => true).map(found => Entry {
    name: found.name,
    kind: found.stat.kind,
    inode: found.stat.inode,
    mode: (file_details.metadata(found.path, follow: false) else panic("it was listed")).mode,
    contents: files.get(found.name),
  })
}

fn apart_from_seven(entries: [Entry]) -> List<Entry> {
  entries.filter(entry => not entry.name.starts_with("puzzles/7-"))
}

test "--replace saves both sheets over anything but a folder, and touches nothing else"
    with Fs, Disk, FileInfo, FileControl = FakeDisk.new() {
  (at_puzzle, at_key) = (each(Occupant.all), each(Occupant.all))
  occupy(at_puzzle, at_key)
  before = everything(Fs.files)
  failure = replace_pair(seed: 7)

  if at_puzzle is :empty_folder or at_key is :empty_folder {
    message = failure else panic("a folder was replaced")
    expect message.contains("7-puzzle.svg is a folder") == (at_puzzle is :empty_folder)
    expect message.contains("7-key.svg is a folder") == (at_key is :empty_folder)
    expect not message.contains("--replace") and everything(Fs.files) == before
  } else {
    expect failure is none and apart_from_seven(everything(Fs.files)) == apart_from_seven(before)

    // A Folder follows no link.
    (folder, made) = (io.Folder.open_to_read("puzzles"), maker.make([1, 2], :mixed, 0, 7))
    expect folder.read_text("7-puzzle.svg")
      == sheet.puzzle_page(made.question(), Number { seed: 7 }, :mixed)
    expect folder.read_text("7-key.svg") == sheet.key_page(made, Number { seed: 7 }, :mixed)
  }
}

test "a key that's replaced is as private as it was, and its owner can use it"
    with Fs, Disk, FileInfo, FileControl = FakeDisk.new() {
  (before, after) = each((0o600, 0o600), (0o640, 0o640), (0o400, 0o600), (0o444, 0o644), (0, 0o600))
  occupy(:file, :file)
  file_details.chmod("puzzles/7-key.svg", before)
  expect replace_pair(seed: 7) is none
  expect file_details.metadata("puzzles/7-key.svg", follow: false)?.mode == after
}

test "wherever the disk fails, --replace has changed nothing or says that the puzzle is gone"
    with Fs, Disk, FileInfo, FileControl = FakeDisk.new() {
  at_key = each(Occupant.nobody, Occupant.file, Occupant.read_only, Occupant.link_within)
  occupy(each(Occupant.nobody, Occupant.file), at_key)
  before = everything(Fs.files)

  // One call fails, or every call from then on does.
  stays_broken = each(false, true)
  most_calls = 100
  Fs.failing_calls = [each(0..=most_calls)] + List.filled(if stays_broken { 99 } else { 0 }, 0)
  is_last = Fs.failing_calls[0] == most_calls
  failure = replace_pair(seed: 7)
  Fs.failing_calls = []

  // A save that fails may not be able to remove its hidden draft.
  after = everything(Fs.files).filter(entry => not entry.name.starts_with("puzzles/."))
  expect apart_from_seven(after) == apart_from_seven(before)
  if failure is some(message) {
    expect not is_last  // Otherwise the run has later calls, which were never made to fail.
    expect after == before or message.contains(gone)
    if not stays_broken { expect after != before or not message.contains(gone) }
  }
}

test "two runs with the same number don't mix their sheets" with scenarios {
  (first, second) = (each("", " --replace"), each("", " --replace"))
  with_tool(() => scenarios.check_concurrent("1 2 3 --seed 7{first}", "4 5 6 --seed 7{second}"))
}

shared type AlwaysZero {}

AlwaysZero is Random {
  fn below(self, _n: Int) -> Int { 0 }

  fn bytes(self, n: Int) -> List<u8> { List.filled(n, u8(0)) }
}

test "runs that draw the same number at once all keep their sheets"
    with Random = AlwaysZero {}, Fs, Disk, FileInfo, FileControl = FakeDisk.new() {
  options = options_for([1, 2])
  expect tasks.map([1, 2, 3], _ => failure_of(options)).all(failure => failure is none)
  expect io.list_names("puzzles")
    == ["0-key.svg", "0-puzzle.svg", "1-key.svg", "1-puzzle.svg", "2-key.svg", "2-puzzle.svg"]
}

test "sets that draw the same number at once both keep their files"
    with Random = AlwaysZero {}, Fs, Disk, FileInfo, FileControl = FakeDisk.new() {
  options = Options { ..options_for([1, 2, 3]), set_size: 2 }
  expect tasks.map([1, 2], _ => failure_of(options)).all(failure => failure is none)
  expect io.list_names("puzzles")
    == ["0-set-keys.html", "0-set-puzzles.html", "1-set-keys.html", "1-set-puzzles.html"]
}

test "a crash or a failing disk never leaves a puzzle beside the wrong key" with scenarios {
  with_tool(() => {
    earlier = save_and_read("1 2 3", seed: 7)
    made = maker.make([4, 5], :mixed, 0, 7)
    later = Pair<Text?> {
      puzzle: sheet.puzzle_page(made.question(), Number { seed: 7 }, :mixed),
      key: sheet.key_page(made, Number { seed: 7 }, :mixed),
    }

    outcome = simulate(() => run_command("4 5 --seed 7 --replace"))
    saved = read_pair(seed: 7)
    if outcome.exit_code == 0 {
      expect saved == later
    } else {
      expect saved == earlier
        or saved == later
        or saved == Pair { ..earlier, puzzle: none }
        or saved == Pair { ..later, puzzle: none }
    }

    // A run that's killed says nothing.
    if outcome.stderr != "" { expect saved == earlier or outcome.stderr.contains(gone) }
  })
}

test "a lost sheet can be made again, whatever crashes or fails on the way" with scenarios {
  lost = each("puzzles/7-puzzle.svg", "puzzles/7-key.svg")
  with_tool(() => {
    _ = save_and_read("1 2", seed: 7)
    scenarios.remove_file(lost)
    scenarios.check_all_or_nothing("1 2 --seed 7")
  })
}

test "a crash or a failing disk never lets another puzzle past a saved sheet" with scenarios {
  lost = each("puzzles/7-puzzle.svg", "puzzles/7-key.svg", "neither")
  with_tool(() => {
    _ = save_and_read("1 2", seed: 7)
    if lost != "neither" { scenarios.remove_file(lost) }
    earlier = read_pair(seed: 7)
    outcome = simulate(() => run_command("4 5 --seed 7"))
    expect outcome.exit_code != 0 and outcome.stdout == "" and read_pair(seed: 7) == earlier
  })
}
