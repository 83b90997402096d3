// Tests of --replace, on a disk that works.
import file_details
import io
import system { FakeDisk }
import server/scenarios { CommandResult, read_file, run_command, write_file }
import ./booklet
import ./class_set
import ./handout { questions }
import ./main { differs, read_pair, refused, replace_not_advised, save_and_read, with_tool }
import ./occupants { Occupant, apart_from_sample, everything, occupy, replace_sample, sample_pages }

test "a number can be asked for again, but takes --replace to get other sheets" with scenarios {
  paths = "puzzles/12-puzzle.svg\npuzzles/12-key.svg\n"
  mixed = CommandResult { stdout: "No. 12: 7 weights on 4 arms, with 0 revealed\n{paths}" }
  easy = CommandResult { stdout: "No. 12: 7 weights on 6 arms, with 0 revealed\n{paths}" }
  puzzle_differs = differs("puzzles/12-puzzle.svg")
  key_differs = differs("puzzles/12-key.svg")
  with_tool(() => {
    expect run_command("1 2 3 4 5 6 7 --seed 12") == mixed
    expect run_command("1 2 3 4 5 6 7 --seed 12 --easy")
      == refused("{puzzle_differs}; {key_differs}")
    expect run_command("7 6 5 4 3 2 1 --seed 12") == mixed
    expect run_command("1 2 3 4 5 6 7 --seed 12 --hints 2") == refused(puzzle_differs)
    expect run_command("1 2 3 4 5 6 7 --seed 12 --easy --replace") == easy
    expect run_command("1 2 3 4 5 6 7 --seed 12 --easy") == easy
  })
}

test "--replace is fine if there's nothing to replace" with scenarios {
  with_tool(() => {
    replaced = save_and_read("1 2 --replace", seed: 7)
    expect replaced.puzzle is not none and replaced.key is not none
    expect save_and_read("1 2", seed: 7) == replaced
  })
}

test "a sheet takes --replace to get other hints, and that replaces only its own pair"
    with scenarios {
  with_tool(() => {
    single = save_and_read("1 2", seed: 7)
    expect run_command("1 2 --seed 7 --sheet 1").exit_code == 0
    expect run_command("1 2 --seed 7 --sheet 1 --hints 1")
      == refused(differs("puzzles/7-1-puzzle.svg"))
    expect run_command("1 2 --seed 7 --sheet 1 --hints 1 --replace").exit_code == 0
    expect run_command("1 2 --seed 7 --sheet 1 --hints 1").exit_code == 0
    expect read_pair(seed: 7) == single
  })
}

test "a set takes --replace to save over its keys, and leaves other files alone" with scenarios {
  command = "1 2 3 4 --set 15 --easy --hints 1 --seed 9"
  others: List<Text> = ["9-puzzle.svg", "9-key.svg", "9-1-puzzle.svg", "9-1-key.svg"]
  with_tool(() => {
    for name in others { write_file("puzzles/{name}", name) }
    write_file("puzzles/9-set-keys.html", "last year's keys\n")
    expect run_command(command) == refused(differs("puzzles/9-set-keys.html"))
    expect read_file("puzzles/9-set-puzzles.html") is none
    expect run_command("{command} --replace") == CommandResult {
      stdout: "No. 9: a set of 15 puzzles with 4 weights\npuzzles/9-set-puzzles.html\npuzzles/9-set-keys.html\n",
    }

    sheets = class_set.make([1, 2, 3, 4], :easy, 1, 9, 15)
    expect read_file("puzzles/9-set-puzzles.html") == booklet.puzzles(questions(sheets), 9, :easy)
    expect read_file("puzzles/9-set-keys.html") == booklet.keys(sheets, 9, :easy)
    for name in others { expect read_file("puzzles/{name}") == name }
  })
}

test "--replace replaces a puzzle and a key that are read-only" with scenarios {
  with_tool(() => {
    expect run_command("1 2 3 4 5 6 --seed 12").exit_code == 0
    file_details.chmod("puzzles/12-puzzle.svg", 0o444)
    file_details.chmod("puzzles/12-key.svg", 0o444)
    expect run_command("1 2 3 4 5 6 --seed 12 --hints 2")
      == refused(differs("puzzles/12-puzzle.svg"))
    expect run_command("1 2 3 4 5 6 --seed 12 --hints 2 --replace").exit_code == 0
    expect run_command("1 2 3 4 5 6 --seed 12 --hints 2").exit_code == 0
  })
}

test "a folder with either name stops a run, and --replace isn't advised" with scenarios {
  (options, file, folder) = each(
    ("", "puzzles/12-puzzle.svg", "puzzles/12-key.svg"),
    (" --set 5 --out week3", "week3/12-set-puzzles.html", "week3/12-set-keys.html"),
    (" --sheet 7", "puzzles/12-7-key.svg", "puzzles/12-7-puzzle.svg"),
  )

  with_tool(() => {
    write_file(file, "last week's\n")
    write_file("{folder}/notes.txt", "my notes\n")
    expect run_command("1 2 3 4 5 6 --seed 12{options} --replace")
      == refused("{folder} is a folder", replace_not_advised)

    var obstacles: List<Text> = [differs(file), "{folder} is a folder"]
    if file.contains("key") { obstacles.reverse() }
    expect run_command("1 2 3 4 5 6 --seed 12{options}")
      == refused(obstacles.join("; "), replace_not_advised)
    expect read_file(file) == "last week's\n" and read_file("{folder}/notes.txt") == "my notes\n"
  })
}

test "--replace saves both sheets over anything but a folder, and touches nothing else"
    with Fs, Disk, FileInfo, FileControl = FakeDisk.new() {
  within_reach = Occupant.all.filter(occupant => occupant is not :out_of_reach)
  (at_puzzle, at_key) = (each(within_reach), each(within_reach))
  occupy(at_puzzle, at_key)
  before = everything(Fs.files)
  failure = replace_sample()

  if at_puzzle is :empty_folder or at_key is :empty_folder {
    message = failure else panic("a folder was replaced")
    expect message.contains("7-puzzle.svg is a folder") == (at_puzzle is :empty_folder)
    expect message.contains("7-key.svg is a folder") == (at_key is :empty_folder)
    expect not message.contains("--replace") and everything(Fs.files) == before
  } else {
    expect failure is none and apart_from_sample(everything(Fs.files)) == apart_from_sample(before)

    // A Folder follows no link.
    folder = io.Folder.open_to_read("puzzles")
    expect folder.read_text("7-puzzle.svg") == sample_pages.puzzle
    expect folder.read_text("7-key.svg") == sample_pages.key
  }
}

test "a key that's replaced is as private as it was, and its owner can use it"
    with Fs, Disk, FileInfo, FileControl = FakeDisk.new() {
  (before, after) = each((0o600, 0o600), (0o640, 0o640), (0o400, 0o600), (0o444, 0o644), (0, 0o600))
  occupy(:earlier, :earlier)
  file_details.chmod("puzzles/7-key.svg", before)
  expect replace_sample() is none
  expect file_details.metadata("puzzles/7-key.svg", follow: false)?.mode == after
}

test "two runs with the same number don't mix their sheets" with scenarios {
  (first, second) = (each("", " --replace"), each("", " --replace"))
  with_tool(() => scenarios.check_concurrent("1 2 3 --seed 7{first}", "4 5 6 --seed 7{second}"))
}
