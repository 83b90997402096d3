// Tests of saving without --replace. The others are in replacing.tests and failing_disks.tests.
import system { FakeDisk }
import server/scenarios { CommandResult, read_file, run_command, write_file }
import ./main { differs, read_pair, refused, save_and_read, with_tool }
import ./maker
import ./sheet { Number }

test "a folder that can't be made is reported" with scenarios {
  options = each("", " --seed 1 --replace")
  with_tool(() => {
    outcome = run_command("1 2 3{options} -o taken")
    expect outcome.exit_code == 1 and outcome.stdout == "" and outcome.stderr.contains("taken")
  })
}

test "another puzzle with the same number doesn't replace the one that's saved" with scenarios {
  other = each("1 2 3 4 --easy", "1 2 3 4 --hints 2", "1 2 3 5")
  with_tool(() => {
    earlier = save_and_read("1 2 3 4", seed: 7)
    outcome = run_command("{other} --seed 7")
    expect read_pair(seed: 7) == earlier
    expect outcome.exit_code == 1 and outcome.stdout == ""
  })
}

test "an easy sheet that doesn't say so, as older ones don't, counts as different" with scenarios {
  with_tool(() => {
    made = maker.make([1, 2, 3, 4], :easy, 0, 7)
    write_file(
      "puzzles/7-puzzle.svg",
      sheet.puzzle_page(made.question(), Number { seed: 7 }, :mixed),
    )
    expect run_command("1 2 3 4 --seed 7 --easy") == refused(differs("puzzles/7-puzzle.svg"))
  })
}

test "a file of keys that lacks its stars counts as different" with scenarios {
  command = "12 17 23 31 45 --easy --set 3 --seed 12"
  with_tool(() => {
    expect run_command(command).exit_code == 0
    keys = read_file("puzzles/12-set-keys.html") else panic("it wasn't saved")
    write_file("puzzles/12-set-keys.html", keys.replace("*<", "<"))
    expect run_command(command) == refused(differs("puzzles/12-set-keys.html"))
  })
}

test "a key on its own is kept, in any folder" with scenarios {
  with_tool(() => {
    write_file("week1/3-key.svg", "last week's key\n")
    expect run_command("1 2 3 --seed 3 --out week1") == refused(differs("week1/3-key.svg"))
    expect read_file("week1/3-key.svg") == "last week's key\n"
    expect read_file("week1/3-puzzle.svg") is none
  })
}

test "either file of a set can be made again beside the other" with scenarios {
  lost = each("puzzles/7-set-puzzles.html", "puzzles/7-set-keys.html")
  with_tool(() => {
    expect run_command("1 2 3 --set 3 --seed 7").exit_code == 0
    earlier = read_file(lost)
    scenarios.remove_file(lost)
    expect run_command("3 2 1 --set 3 --seed 7").exit_code == 0
    expect read_file(lost) == earlier
  })
}

// What a file may hold before a run, compared with the sheet that the run would save there.
type Before = missing | same | empty | shorter | longer | altered | unreadable

fn Before.contents(self, page: Str) -> List<u8>? {
  match self {
    :missing => none
    :same | :unreadable => copy page.bytes
    :empty => List<u8>()
    :shorter => copy page.bytes[..page.size - 1]
    :longer => concat([page, "\n"])
    :altered => page.bytes.upper_ascii()
  }
}

pub fn sample_files() -> Pair<File> { naming.for_one("puzzles", Number { seed: 7 }) }

pub const sample_pages: Pair<Text> = Pair { puzzle: "a puzzle", key: "its key" }

test "whatever the two files hold, either both sheets end up saved or nothing is touched"
    with Fs, Disk, FileInfo, FileControl = FakeDisk.new() {
  (files, pages) = (sample_files(), sample_pages)
  cases = [
    (files.puzzle.path(), pages.puzzle, each(Before.all)),
    (files.key.path(), pages.key, each(Before.all)),
  ]

  io.make_folders("puzzles")
  for (path, page, before) in cases {
    if before.contents(page) is some(contents) { io.save(path, contents) }
    if before is :unreadable { Fs.denied.push("{path}") }
  }

  (saved, changes) = (Fs.files, Fs.changes_tried)

  obstacles = cases.filter_map(((path, page, before)) => match before {
    :missing | :same => none
    :unreadable => some("can't read {path}: access is denied")
    else => some("{path} differs from what this run would save")
  })

  if obstacles.is_empty() {
    save_missing(files, pages)
    expect io.read_text(files.puzzle.path()) == pages.puzzle
      and io.read_text(files.key.path()) == pages.key
  } else {
    message = {
      save_missing(files, pages)
      ""
    } catch e {
      "{e}"
    }

    expect message
      == "{obstacles.join("; ")}. Nothing was changed. Use another number, another folder or --replace."
    expect Fs.files == saved and Fs.changes_tried == changes
  }
}
