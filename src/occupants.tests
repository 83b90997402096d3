// Helpers for tests that put something in the way of a run's files, on the test's own disk.
import file_details
import io
import system
import ./main { failure_of, options_for }
import ./options { Options }

// What may have a sheet's name when --replace comes to it.
pub type Occupant =
  | nobody
  | file
  | read_only
  | unreadable
  | write_only
  | pipe
  | link_within
  | link_out
  | link_to_partner
  | link_to_folder
  | broken_link
  | empty_folder

fn Occupant.put(self, at: Path, partner: Path) {
  if self is :file | :read_only | :unreadable | :write_only { io.save(at, "an earlier sheet") }
  match self {
    :nobody | :file => {}
    :read_only => file_details.chmod(at, 0o444)
    :unreadable => file_details.chmod(at, 0)
    :write_only => file_details.chmod(at, 0o200)
    :pipe => file_details.make_pipe(at, 0o644)
    :link_within => file_details.make_symlink("shared", at)
    :link_out => file_details.make_symlink("../class/shared", at)
    :link_to_partner => file_details.make_symlink(partner, at)
    :link_to_folder => file_details.make_symlink("older", at)
    :broken_link => file_details.make_symlink("nowhere", at)
    :empty_folder => io.make_folders(at)
  }
}

pub fn occupy(at_puzzle: Occupant, at_key: Occupant) {
  io.make_folders("puzzles/older")
  io.make_folders("class")
  io.save("class/shared", "a key")
  io.save("puzzles/shared", "a key")
  at_puzzle.put("puzzles/7-puzzle.svg", partner: "7-key.svg")
  at_key.put("puzzles/7-key.svg", partner: "7-puzzle.svg")
}

pub fn replace_pair(seed: Size) -> Text? {
  failure_of(Options { ..options_for([1, 2]), seed, replace: true })
}

pub data Entry { name: Text, kind: system.FileKind, inode: Int, mode: Int, contents: List<u8>? }

// All that's in the working folder and below it.
pub fn everything(files: Map<Text, List<u8>>) -> List<Entry> {
  io.walk(".", _ => true).map(found => Entry {
    name: found.name,
    kind: found.stat.kind,
    inode: found.stat.inode,
    mode: (file_details.metadata(found.path, follow: false) else panic("it was listed")).mode,
    contents: files.get(found.name),
  })
}

pub fn apart_from_seven(entries: [Entry]) -> List<Entry> {
  entries.filter(entry => not entry.name.starts_with("puzzles/7-"))
}
