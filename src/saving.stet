// Saves a run's two files, and says why if it won't. No other module changes a file.
import file_details
import io
import system
import ./links
import ./naming { File, Pair }

pub fn save_pair(files: Pair<File>, pages: Pair<Text>, replace: Bool) {
  claim before io.save(path, contents, _) { belongs_in(path, contents, files, pages) }
  claim before io.save_new(path, contents, _) { belongs_in(path, contents, files, pages) }
  claim before io.save_private(path, contents) { belongs_in(path, contents, files, pages) }

  // A new file never gets the wrong partner.
  claim before io.save_new(_, _, _) {
    is_free_or_holds(files.puzzle.path(), pages.puzzle)
      and is_free_or_holds(files.key.path(), pages.key)
  }

  // Nothing is written through a link.
  claim before io.save(path, _, _) { has_no_link(path) }
  claim before io.save_private(path, _) { has_no_link(path) }
  claim before file_details.chmod(path, _) { has_no_link(path) }

  claim never uses files except [
    files.read,
    io.remove,
    io.save,
    io.save_private,
    file_details.chmod,
    save_missing,
  ]

  if replace { replace_both(files, pages) } else { save_missing(files, pages) }
}

spec fn belongs_in(path: Path, contents: [u8], files: Pair<File>, pages: Pair<Text>) -> Bool {
  (path == files.key.path() and contents == pages.key.bytes)
    or (path == files.puzzle.path() and contents == pages.puzzle.bytes)
}

spec fn is_free_or_holds(file: Path, page: Str) -> Bool {
  io.exists(file) returned false
    or any io.read(path, _) returned saved { path == file and saved == page.bytes }
}

spec fn has_no_link(file: Path) -> Bool {
  io.remove(file) returned _ or any file_details.metadata(path, follow) returned found {
    path == file and not follow and (found is not some(it_is) or it_is.kind is not :link)
  }
}

// Saves both files in place of whatever has their names, unless that's a folder.
fn replace_both(files: Pair<File>, pages: Pair<Text>) {
  before = stat_both(files)
  refuse_obstacles([(files.puzzle, before.0), (files.key, before.1)].filter_map(((file, stat)) => {
    if stat?.kind == :folder { some(Found.folder(file.path().display())) } else { none }
  }))

  {
    // An earlier puzzle with this number goes first, so that it's never left beside the new key.
    io.remove(files.puzzle.path())
    save_over(files.key, pages.key)
    io.save(files.puzzle.path(), pages.puzzle)
  } catch e {
    // A call that fails may still have done its work, so this goes by what's there now.
    is_untouched = (stat_both(files) == before) catch _ { false }
    if is_untouched { fail e }
    fail PuzzleGone { cause: e }
  }
}

fn stat_both(files: Pair<File>) -> (io.Stat?, io.Stat?) {
  (io.stat_no_follow(files.puzzle.path()), io.stat_no_follow(files.key.path()))
}

// An earlier file stays until the new one is ready, and passes on who else may read it.
fn save_over(file: File, page: Str) {
  if file_details.metadata(file.path(), follow: false) is some(earlier) and earlier.kind is :file {
    {
      _ = io.open(file.path())  // A plain save would leave an unreadable file unreadable.
      io.save(file.path(), page)
    } catch io.Error { reason: :denied, .. } {
      io.save_private(file.path(), page)
      file_details.chmod(file.path(), (earlier.mode & 0o066) | 0o600)
    }
  } else {
    io.remove(file.path())  // It may be a link or a pipe.
    io.save(file.path(), page)
  }
}

// A run with --replace failed after it had changed something.
pub data PuzzleGone { cause: io.Error }

PuzzleGone is Shown {
  fn text(self) -> LogLine {
    "{system.unquoted_line(@cause.unquoted())}. The old puzzle is gone, if there was one."
  }
}

// Saves whichever of the two files is missing, unless something else has either name.
pub fn save_missing(files: Pair<File>, pages: Pair<Text>) {
  claim never uses files except [files.read, io.sync_parent, io.save_new]

  (at_puzzle, at_key) = (look_for(files.puzzle, pages.puzzle), look_for(files.key, pages.key))
  refuse_obstacles([at_puzzle, at_key])

  // A run that was killed may not have synced the folder, and a power cut could then bring back an
  // earlier sheet beside the new one.
  io.sync_parent(files.key.path())
  if at_key is :nothing { io.save_new(files.key.path(), pages.key) }
  if at_puzzle is :nothing { io.save_new(files.puzzle.path(), pages.puzzle) }
}

// What has a sheet's name.
type Found =
  | nothing
  | same_sheet
  | obstacle(message: Text)  // Something that --replace would replace. The message names it.
  | folder(path: Text)

fn Found.message(self) -> Text? {
  match self {
    :nothing | :same_sheet => none
    :obstacle(message) => message
    :folder(path) => "{path} is a folder"
  }
}

fn refuse_obstacles(found: [Found]) {
  if found.all(each => each is :nothing | :same_sheet) { return }
  fail Refusal {
    obstacles: found.filter_map(each => each.message()),
    can_replace: not found.any(each => each is :folder(_)),
  }
}

fn look_for(file: File, page: Str) -> Found {
  {
    // A broken link exists, though reading it finds nothing.
    if not io.exists(file.path()) { return :nothing }
    if io.stat_no_follow(file.path())?.kind == :folder { return :folder(file.path().display()) }
    leads_out = links.leads_out(file.folder, file.name) catch e {
      fail io.error(file.path(), e.reason)
    }

    if leads_out {
      return :obstacle("{file.path()} is a link that leads out of the folder")
    }

    if io.read(file.path(), max_bytes: page.size) == page.bytes { return :same_sheet }
  } catch e {
    if e.reason is not :too_large { return :obstacle("can't read {e.unquoted()}") }
  }

  :obstacle("{file.path()} differs from what this run would save")
}

type Refusal { obstacles: List<Text>, can_replace: Bool }

Refusal is Shown {
  fn text(self) -> LogLine {
    obstacles = system.unquoted_line(@obstacles.join("; "))
    if @can_replace {
      "{obstacles}. Nothing was changed. Use another number, another folder or --replace."
    } else {
      "{obstacles}. Nothing was changed. Use another number or another folder."
    }
  }
}
