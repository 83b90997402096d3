// Helpers for tests that put something in the way of a run's files, on the test's own disk.
import file_details
import io
import system { FakeDisk }
import ./main { failure_of, options_for }
import ./maker
import ./naming { File, Pair }
import ./options { Options }
import ./sheet { Number }

with Fs, Disk, FileInfo, FileControl = FakeDisk.new()

// The sample is what "1 2 --seed 7" saves.
pub fn sample_files() -> Pair<File> { naming.for_one("puzzles", Number { seed: 7 }) }

pub const sample_pages = draw_sample()

fn draw_sample() -> Pair<Text> {
  (made, number) = (maker.make([1, 2], :mixed, 0, 7), Number { seed: 7 })
  Pair {
    puzzle: sheet.puzzle_page(made.question(), number, :mixed),
    key: sheet.key_page(made, number, :mixed),
  }
}

pub fn replace_sample() -> Text? {
  failure_of(Options { ..options_for([1, 2]), seed: 7, replace: true })
}

// What may have a file's name before a run. The first few are compared with the run's own page.
pub type Occupant =
  | nobody
  | same
  | empty
  | shorter
  | longer
  | altered
  | out_of_reach  // It's the same, but even to look its name up is denied.
  | earlier
  | read_only
  | unreadable
  | write_only
  | pipe
  | link_within
  | link_out
  | link_to_partner
  | link_to_folder
  | broken_link
  | empty_folder

fn Occupant.contents(self, page: Str) -> List<u8>? {
  match self {
    :same | :out_of_reach => copy page.bytes
    :empty => List<u8>()
    :shorter => copy page.bytes[..page.size - 1]
    :longer => concat([page, "\n"])
    :altered => page.bytes.upper_ascii()
    :earlier | :read_only | :unreadable | :write_only => copy "an earlier sheet".bytes
    else => none
  }
}

fn Occupant.put(self, at: Path, page: Str, partner: Path) {
  if @contents(page) is some(contents) { io.save(at, contents) }
  match self {
    :nobody | :same | :empty | :shorter | :longer | :altered | :earlier => {}
    :out_of_reach => Fs.denied.push("{at}")
    :read_only => file_details.chmod(at, 0o444)
    :unreadable => file_details.chmod(at, 0)
    :write_only => file_details.chmod(at, 0o200)
    :pipe => file_details.make_pipe(at, 0o644)
    :link_within => file_details.make_symlink("shared", at)
    :link_out => file_details.make_symlink("../class/shared", at)
    :link_to_partner => file_details.make_symlink(partner, at)
    :link_to_folder => file_details.make_symlink("older", at)
    :broken_link => file_details.make_symlink("nowhere", at)
    :empty_folder => io.make_folders(at)
  }
}

// Gives the sample's two names to these.
pub fn occupy(at_puzzle: Occupant, at_key: Occupant) {
  io.make_folders("puzzles/older")
  io.make_folders("class")
  io.save("class/shared", "a key")
  io.save("puzzles/shared", "a key")
  at_puzzle.put("puzzles/7-puzzle.svg", sample_pages.puzzle, partner: "7-key.svg")
  at_key.put("puzzles/7-key.svg", sample_pages.key, partner: "7-puzzle.svg")
}

pub data Entry { name: Text, kind: system.FileKind, inode: Int, mode: Int, contents: List<u8>? }

// All that's in the working folder and below it.
pub fn everything(files: Map<Text, List<u8>>) -> List<Entry> {
  io.walk(".", _ => true).map(found => Entry {
    name: found.name,
    kind: found.stat.kind,
    inode: found.stat.inode,
    mode: (file_details.metadata(found.path, follow: false) else panic("it was listed")).mode,
    contents: files.get(found.name),
  })
}

pub fn apart_from_sample(entries: [Entry]) -> List<Entry> {
  entries.filter(entry => not entry.name.starts_with("puzzles/7-"))
}
