// Saves a run's two files, and says why if it won't. No other module changes a file.
//
// The key is always saved before the puzzle, so a run that's cut short can't leave a puzzle beside
// the wrong key.
import file_details
import io
import system
import ./links
import ./naming { File, Pair }

// Saves whichever of the two files is missing, unless something else has either name.
pub fn save_missing(files: Pair<File>, pages: Pair<Text>) {
  claim before io.save_new(path, contents, _) { belongs_in(path, contents, files, pages) }

  // A new file never gets the wrong partner.
  claim before io.save_new(_, _, _) {
    is_free_or_holds(files.puzzle.path(), pages.puzzle)
      and is_free_or_holds(files.key.path(), pages.key)
  }

  claim never uses files except [files.read, io.sync_parent, io.save_new]

  (at_puzzle, at_key) = (look_for(files.puzzle, pages.puzzle), look_for(files.key, pages.key))
  refuse_if_any(at_puzzle.obstacle(), at_key.obstacle())

  // A run that was killed may not have synced the folder, and a power cut could then bring back an
  // earlier page beside the new one.
  io.sync_parent(files.key.path())
  if at_key is :nothing { io.save_new(files.key.path(), pages.key) }
  if at_puzzle is :nothing { io.save_new(files.puzzle.path(), pages.puzzle) }
}

// Saves both files in place of whatever has their names, unless that's a folder.
pub fn replace_both(files: Pair<File>, pages: Pair<Text>) {
  claim before io.save(path, contents, _) { belongs_in(path, contents, files, pages) }
  claim before io.save_private(path, contents) { belongs_in(path, contents, files, pages) }

  // Nothing is written through a link.
  claim before io.save(path, _, _) { has_no_link(path) }
  claim before io.save_private(path, _) { has_no_link(path) }
  claim before file_details.chmod(path, _) { has_no_link(path) }

  claim never uses files except [
    files.read,
    io.remove,
    io.save,
    io.save_private,
    file_details.chmod,
  ]

  before = stat_both(files)
  refuse_if_any(folder_at(files.puzzle, before.puzzle), folder_at(files.key, before.key))

  {
    // An earlier puzzle with this number goes first, so that it's never left beside the new key.
    io.remove(files.puzzle.path())
    save_over(files.key.path(), pages.key)
    io.save(files.puzzle.path(), pages.puzzle)
  } catch e {
    // A call that fails may still have done its work, so this goes by what's there now.
    is_untouched = (stat_both(files) == before) catch _ { false }
    if is_untouched { fail e }
    fail PuzzleGone { cause: e }
  }
}

spec fn belongs_in(path: Path, contents: [u8], files: Pair<File>, pages: Pair<Text>) -> Bool {
  (path == files.key.path() and contents == pages.key.bytes)
    or (path == files.puzzle.path() and contents == pages.puzzle.bytes)
}

spec fn is_free_or_holds(file: Path, page: Str) -> Bool {
  io.exists(file) returned false
    or any io.read(path, _) returned saved { path == file and saved == page.bytes }
}

spec fn has_no_link(file: Path) -> Bool {
  io.remove(file) returned _ or any file_details.metadata(path, follow) returned found {
    path == file and not follow and (found is not some(it_is) or it_is.kind is not :link)
  }
}

// What has the name of a file that the run would save.
type Found = nothing | same_page | in_the_way(Obstacle)

fn Found.obstacle(self) -> Obstacle? {
  if self is :in_the_way(obstacle) { obstacle } else { none }
}

fn look_for(file: File, page: Str) -> Found {
  path = file.path()
  {
    if not io.exists(path) { return :nothing }  // Even a broken link exists.
    if folder_at(file, stat(file)) is some(folder) { return :in_the_way(folder) }
    if is_link_out(file) { return :in_the_way(:link_out(path)) }
    if holds(path, page) { :same_page } else { :in_the_way(:other_contents(path)) }
  } catch e {
    :in_the_way(:unreadable(e))
  }
}

// These describe a link itself, so a link to a folder doesn't count as a folder.
fn stat(file: File) -> io.Stat? { io.stat_no_follow(file.path()) }

fn stat_both(files: Pair<File>) -> Pair<io.Stat?> {
  Pair { puzzle: stat(files.puzzle), key: stat(files.key) }
}

fn folder_at(file: File, found: io.Stat?) -> Obstacle? {
  if found?.kind == :folder { :folder(file.path()) } else { none }
}

// A failure names the file, and not the step along its link where it happened.
fn is_link_out(file: File) -> Bool {
  links.leads_out(file.folder, file.name) catch e { fail io.error(file.path(), e.reason) }
}

// No more is read than the page's size. A file that's too large for that is longer than the page.
fn holds(path: Path, page: Str) -> Bool {
  saved = io.read(path, max_bytes: page.size) catch io.Error { reason: :too_large, .. } {
    return false
  }

  saved == page.bytes
}

// An earlier file stays until the new one is ready, and passes on who else may read it.
fn save_over(path: Path, page: Str) {
  if file_details.metadata(path, follow: false) is some(earlier) and earlier.kind is :file {
    // A plain save keeps the file's mode, so it would leave an unreadable file unreadable.
    if may_read(path) and save_unless_denied(path, page) { return }

    // A private save gets past any mode, but shuts everyone else out until the chmod.
    io.save_private(path, page)
    file_details.chmod(path, usable_by_owner(earlier.mode))
  } else {
    io.remove(path)  // It may be a link or a pipe.
    io.save(path, page)
  }
}

// The mode alone doesn't say what this user may do, so this tries it.
fn may_read(path: Path) -> Bool {
  _ = io.open(path) catch io.Error { reason: :denied, .. } { return false }
  true
}

fn save_unless_denied(path: Path, page: Str) -> Bool {
  io.save(path, page) catch io.Error { reason: :denied, .. } { return false }
  true
}

// The owner may read and write. The group and the rest keep whichever of those two they had.
fn usable_by_owner(mode: Int) -> Int {
  (owner_read_write, others_read_write) = (0o600, 0o066)
  owner_read_write | (mode & others_read_write)
}

// Something that has a file's name, and stops the run. --replace gets past all but a folder.
type Obstacle = folder(Path) | link_out(Path) | other_contents(Path) | unreadable(io.Error)

fn Obstacle.message(self) -> Text {
  match self {
    :folder(path) => "{path} is a folder"
    :link_out(path) => "{path} is a link that leads out of the folder"
    :other_contents(path) => "{path} differs from what this run would save"
    :unreadable(error) => "can't read {error.unquoted()}"
  }
}

fn refuse_if_any(at_puzzle: Obstacle?, at_key: Obstacle?) {
  if at_puzzle is none and at_key is none { return }
  fail Refusal { obstacles: [at_puzzle, at_key].filter_map(each => each) }
}

// A run stopped before it had changed anything.
type Refusal { obstacles: List<Obstacle> }

Refusal is Shown {
  fn text(self) -> LogLine {
    problems = system.unquoted_line(@obstacles.map(each => each.message()).join("; "))
    if @obstacles.any(each => each is :folder(_)) {
      "{problems}. Nothing was changed. Use another number or another folder."
    } else {
      "{problems}. Nothing was changed. Use another number, another folder or --replace."
    }
  }
}

// A run with --replace failed after it had changed something.
pub data PuzzleGone { cause: io.Error }

PuzzleGone is Shown {
  fn text(self) -> LogLine {
    "{system.unquoted_line(@cause.unquoted())}. The old puzzle is gone, if there was one."
  }
}
