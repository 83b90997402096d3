import system { FakeDisk }
import ./sheet { Number }

// What a file may hold before a run, compared with the sheet that the run would save there.
type Before = missing | same | empty | shorter | longer | altered | unreadable

fn Before.contents(self, page: Str) -> List<u8>? {
  match self {
    :missing => none
    :same | :unreadable => copy page.bytes
    :empty => List<u8>()
    :shorter => copy page.bytes[..page.size - 1]
    :longer => concat([page, "\n"])
    :altered => page.bytes.upper_ascii()
  }
}

fn sample_files() -> Pair<File> { naming.for_one("puzzles", Number { seed: 7 }) }

const sample_pages: Pair<Text> = Pair { puzzle: "a puzzle", key: "its key" }

test "whatever the two files hold, either both sheets end up saved or nothing is touched"
    with Fs, Disk, FileInfo, FileControl = FakeDisk.new() {
  (files, pages) = (sample_files(), sample_pages)
  cases = [
    (files.puzzle.path(), pages.puzzle, each(Before.all)),
    (files.key.path(), pages.key, each(Before.all)),
  ]

  io.make_folders("puzzles")
  for (path, page, before) in cases {
    if before.contents(page) is some(contents) { io.save(path, contents) }
    if before is :unreadable { Fs.denied.push("{path}") }
  }

  (saved, changes) = (Fs.files, Fs.changes_tried)

  obstacles = cases.filter_map(((path, page, before)) => match before {
    :missing | :same => none
    :unreadable => some("can't read {path}: access is denied")
    else => some("{path} differs from what this run would save")
  })

  if obstacles.is_empty() {
    save_missing(files, pages)
    expect io.read_text(files.puzzle.path()) == pages.puzzle
      and io.read_text(files.key.path()) == pages.key
  } else {
    message = {
      save_missing(files, pages)
      ""
    } catch e {
      "{e}"
    }

    expect message
      == "{obstacles.join("; ")}. Nothing was changed. Use another number, another folder or --replace."
    expect Fs.files == saved and Fs.changes_tried == changes
  }
}

test "a key that a killed run left unsynced is made safe before its puzzle is saved"
    with Fs, Disk, FileInfo, FileControl = FakeDisk.new() {
  (files, pages) = (sample_files(), sample_pages)
  io.make_folders("puzzles")
  io.save(files.key.path(), "an earlier key")

  // This is how far a run with --replace had got.
  io.save("puzzles/new", pages.key)
  io.rename("puzzles/new", files.key.path(), durable: false)

  Disk.power_loss_after = each(0..10)
  save_missing(files, pages) catch _ {}
  Disk.restart(each(0..10))
  expect not io.exists(files.puzzle.path()) or io.read_text(files.key.path()) == pages.key
}
