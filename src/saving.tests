// Tests of saving without --replace. The others are in replacing.tests and failing_disks.tests.
import system { FakeDisk }
import server/scenarios { CommandResult, read_file, run_command, write_file }
import ./main {
  differs, read_pair, refused, replace_advised, replace_not_advised, save_and_read, with_tool,
}
import ./maker
import ./occupants { Occupant, occupy, sample_files, sample_pages }
import ./sheet { Number }

test "a folder that can't be made is reported" with scenarios {
  options = each("", " --seed 1 --replace")
  with_tool(() => {
    outcome = run_command("1 2 3{options} -o taken")
    expect outcome.exit_code == 1 and outcome.stdout == "" and outcome.stderr.contains("taken")
  })
}

test "another puzzle with the same number doesn't replace the one that's saved" with scenarios {
  other = each("1 2 3 4 --easy", "1 2 3 4 --hints 2", "1 2 3 5")
  with_tool(() => {
    earlier = save_and_read("1 2 3 4", seed: 7)
    outcome = run_command("{other} --seed 7")
    expect read_pair(seed: 7) == earlier
    expect outcome.exit_code == 1 and outcome.stdout == ""
  })
}

test "an easy sheet that doesn't say so, as older ones don't, counts as different" with scenarios {
  with_tool(() => {
    made = maker.make([1, 2, 3, 4], :easy, 0, 7)
    write_file(
      "puzzles/7-puzzle.svg",
      sheet.puzzle_page(made.question(), Number { seed: 7 }, :mixed),
    )
    expect run_command("1 2 3 4 --seed 7 --easy") == refused(differs("puzzles/7-puzzle.svg"))
  })
}

test "a file of keys that lacks its stars counts as different" with scenarios {
  command = "12 17 23 31 45 --easy --set 3 --seed 12"
  with_tool(() => {
    expect run_command(command).exit_code == 0
    keys = read_file("puzzles/12-set-keys.html") else panic("it wasn't saved")
    write_file("puzzles/12-set-keys.html", keys.replace("*<", "<"))
    expect run_command(command) == refused(differs("puzzles/12-set-keys.html"))
  })
}

test "a key on its own is kept, in any folder" with scenarios {
  with_tool(() => {
    write_file("week1/3-key.svg", "last week's key\n")
    expect run_command("1 2 3 --seed 3 --out week1") == refused(differs("week1/3-key.svg"))
    expect read_file("week1/3-key.svg") == "last week's key\n"
    expect read_file("week1/3-puzzle.svg") is none
  })
}

test "either file of a set can be made again beside the other" with scenarios {
  lost = each("puzzles/7-set-puzzles.html", "puzzles/7-set-keys.html")
  with_tool(() => {
    expect run_command("1 2 3 --set 3 --seed 7").exit_code == 0
    earlier = read_file(lost)
    scenarios.remove_file(lost)
    expect run_command("3 2 1 --set 3 --seed 7").exit_code == 0
    expect read_file(lost) == earlier
  })
}

// What a run says of an occupant, or none if it's no obstacle.
fn complaint(occupant: Occupant, path: Str) -> Text? {
  match occupant {
    :nobody | :same => none
    :empty | :shorter | :longer | :altered | :earlier | :read_only | :link_within => differs(path)
    :out_of_reach | :unreadable | :write_only => "can't read {path}: access is denied"
    :pipe => "can't read {path}: it's a pipe, a socket or a device that can't be used here"
    :link_to_folder => "can't read {path}: it's a folder"
    :broken_link => "can't read {path}: no such file or folder"
    :link_out => "{path} is a link that leads out of the folder"
    :empty_folder => "{path} is a folder"
    :link_to_partner => panic("that depends on the partner")
  }
}

// Returns what the run says if it fails.
fn save_missing_sample() -> Text? {
  save_missing(sample_files(), sample_pages) catch e { return "{e}" }
  none
}

test "whatever has the two names, either both pages end up saved or nothing is touched"
    with Fs, Disk, FileInfo, FileControl = FakeDisk.new() {
  independent = Occupant.all.filter(occupant => occupant is not :link_to_partner)
  (at_puzzle, at_key) = (each(independent), each(independent))
  occupy(at_puzzle, at_key)
  (files, changes) = (Fs.files, Fs.changes_tried)
  failure = save_missing_sample()

  complaints = [
    complaint(at_puzzle, "puzzles/7-puzzle.svg"),
    complaint(at_key, "puzzles/7-key.svg"),
  ].filter_map(each => each)
  if complaints.is_empty() {
    expect failure is none
    expect io.read_text("puzzles/7-puzzle.svg") == sample_pages.puzzle
    expect io.read_text("puzzles/7-key.svg") == sample_pages.key
  } else {
    has_folder = at_puzzle is :empty_folder or at_key is :empty_folder
    advice = if has_folder { replace_not_advised } else { replace_advised }
    expect failure == "{complaints.join("; ")}. {advice}"
    expect Fs.files == files and Fs.changes_tried == changes
  }
}
