// Tests of saving when the disk fills or fails, the power is cut or the run is killed.
import io
import sim
import system { FakeDisk }
import server/scenarios { CommandResult, read_file, run_command, write_file }
import ./main { gone, read_pair, save_and_read, with_tool }
import ./maker
import ./naming { Pair }
import ./occupants {
  Occupant, apart_from_sample, everything, occupy, replace_sample, sample_files, sample_pages,
}
import ./saving { save_missing }
import ./sheet { Number }

test "a lost sheet can be made again, whatever crashes or fails on the way" with scenarios {
  lost = each("puzzles/7-puzzle.svg", "puzzles/7-key.svg")
  with_tool(() => {
    _ = save_and_read("1 2", seed: 7)
    scenarios.remove_file(lost)
    scenarios.check_all_or_nothing("1 2 --seed 7")
  })
}

test "a crash or a failing disk never lets another puzzle past a saved sheet" with scenarios {
  lost = each("puzzles/7-puzzle.svg", "puzzles/7-key.svg", "neither")
  with_tool(() => {
    _ = save_and_read("1 2", seed: 7)
    if lost != "neither" { scenarios.remove_file(lost) }
    earlier = read_pair(seed: 7)
    outcome = simulate(() => run_command("4 5 --seed 7"))
    expect outcome.exit_code != 0 and outcome.stdout == "" and read_pair(seed: 7) == earlier
  })
}

test "a key that a killed run left unsynced is made safe before its puzzle is saved"
    with Fs, Disk, FileInfo, FileControl = FakeDisk.new() {
  (files, pages) = (sample_files(), sample_pages)
  io.make_folders("puzzles")
  io.save(files.key.path(), "an earlier key")

  // This is how far a run with --replace had got.
  io.save("puzzles/new", pages.key)
  io.rename("puzzles/new", files.key.path(), durable: false)

  Disk.power_loss_after = each(0..10)
  save_missing(files, pages) catch _ {}
  Disk.restart(each(0..10))
  expect not io.exists(files.puzzle.path()) or io.read_text(files.key.path()) == pages.key
}

test "a full disk that stops --replace leaves no puzzle without its own key, and says so"
    with scenarios {
  (options, puzzle, key) = each(
    ("", "puzzles/7-puzzle.svg", "puzzles/7-key.svg"),
    (" --set 2", "puzzles/7-set-puzzles.html", "puzzles/7-set-keys.html"),
  )

  earlier_key: Text? = each(some("its key"), none)
  with_tool(() => {
    write_file(puzzle, "an earlier puzzle")
    if earlier_key is some(text) { write_file(key, text) }
    scenarios.main_host().edit_disk(disk => { disk.free_bytes = 0 })
    expect run_command("1 2 3 --seed 7{options} --replace") == CommandResult {
      exit_code: 1,
      stderr: "hang-the-weights: {key}: the disk is full. {gone}\n",
    }

    expect read_file(puzzle) is none and read_file(key) == earlier_key
  })
}

test "wherever the disk fails, --replace has changed nothing or says that the puzzle is gone"
    with Fs, Disk, FileInfo, FileControl = FakeDisk.new() {
  at_key = each(Occupant.nobody, Occupant.earlier, Occupant.read_only, Occupant.link_within)
  occupy(each(Occupant.nobody, Occupant.earlier), at_key)
  before = everything(Fs.files)

  // One call fails, or every call from then on does.
  stays_broken = each(false, true)
  most_calls = 100
  Fs.failing_calls = [each(0..=most_calls)] + List.filled(if stays_broken { 99 } else { 0 }, 0)
  is_last = Fs.failing_calls[0] == most_calls
  failure = replace_sample()
  Fs.failing_calls = []

  // A save that fails may not be able to remove its hidden draft.
  after = everything(Fs.files).filter(entry => not entry.name.starts_with("puzzles/."))
  expect apart_from_sample(after) == apart_from_sample(before)
  if failure is some(message) {
    expect not is_last  // Otherwise the run has later calls, which were never made to fail.
    expect after == before or message.contains(gone)
    if not stays_broken { expect after != before or not message.contains(gone) }
  }
}

test "a crash or a failing disk never leaves a puzzle beside the wrong key" with scenarios {
  with_tool(() => {
    earlier = save_and_read("1 2 3", seed: 7)
    made = maker.make([4, 5], :mixed, 0, 7)
    later = Pair<Text?> {
      puzzle: sheet.puzzle_page(made.question(), Number { seed: 7 }, :mixed),
      key: sheet.key_page(made, Number { seed: 7 }, :mixed),
    }

    outcome = simulate(() => run_command("4 5 --seed 7 --replace"))
    saved = read_pair(seed: 7)
    if outcome.exit_code == 0 {
      expect saved == later
    } else {
      expect saved == earlier
        or saved == later
        or saved == Pair { ..earlier, puzzle: none }
        or saved == Pair { ..later, puzzle: none }
    }

    // A run that's killed says nothing.
    if outcome.stderr != "" { expect saved == earlier or outcome.stderr.contains(gone) }
  })
}
