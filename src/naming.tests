import system { FakeDisk }
import tasks
import server/scenarios { read_file, run_command, write_file }
import ./main { failure_of, options_for, read_pair, save_and_read, with_tool }
import ./options { Options }

test "a random puzzle can be made again from its number" with scenarios {
  with_tool(() => {
    summary = run_command("3 1 4 5 9 -o first/week").stdout
    seed = summary.trim_prefix("No. ").cut(':').0
    expect run_command("3 1 4 5 9 -o again --seed {seed}").exit_code == 0
    first = read_file("first/week/{seed}-puzzle.svg") else panic("it wasn't saved")
    expect read_file("again/{seed}-puzzle.svg") == first
  })
}

test "a random number doesn't replace an earlier puzzle" with scenarios {
  with_tool(() => {
    earlier = save_and_read("1 2 3", seed: 7)
    Random.below.answer_next(7)
    expect run_command("4 5 6").exit_code == 0
    expect read_pair(seed: 7) == earlier
  })
}

test "a random number passes over a puzzle or a key that's on its own" with scenarios {
  with_tool(() => {
    write_file("puzzles/7-key.svg", "a key")
    write_file("puzzles/8-puzzle.svg", "a puzzle")
    Random.below.answer_next(7)
    expect run_command("4 5 6").stdout.starts_with("No. 9:")
  })
}

test "a set's random number passes over any set or sheet, but not a single puzzle" with scenarios {
  taken = ["7-set-puzzles.html", "8-set-keys.html", "9-1-puzzle.svg", "10-40-key.svg"]
  with_tool(() => {
    for name in taken { write_file("puzzles/{name}", "") }
    write_file("puzzles/11-puzzle.svg", "")
    Random.below.answer_next(7)
    expect run_command("1 2 3 --set 2").stdout.starts_with("No. 11: a set")
    Random.below.answer_next(7)
    expect run_command("1 2 3").stdout.starts_with("No. 7:")
  })
}

shared type AlwaysZero {}

AlwaysZero is Random {
  fn below(self, _n: Int) -> Int { 0 }

  fn bytes(self, n: Int) -> List<u8> { List.filled(n, u8(0)) }
}

test "runs that draw the same number at once all keep their sheets"
    with Random = AlwaysZero {}, Fs, Disk, FileInfo, FileControl = FakeDisk.new() {
  options = options_for([1, 2])
  expect tasks.map([1, 2, 3], _ => failure_of(options)).all(failure => failure is none)
  expect io.list_names("puzzles")
    == ["0-key.svg", "0-puzzle.svg", "1-key.svg", "1-puzzle.svg", "2-key.svg", "2-puzzle.svg"]
}

test "sets that draw the same number at once both keep their files"
    with Random = AlwaysZero {}, Fs, Disk, FileInfo, FileControl = FakeDisk.new() {
  options = Options { ..options_for([1, 2, 3]), set_size: 2 }
  expect tasks.map([1, 2], _ => failure_of(options)).all(failure => failure is none)
  expect io.list_names("puzzles")
    == ["0-set-keys.html", "0-set-puzzles.html", "1-set-keys.html", "1-set-puzzles.html"]
}
