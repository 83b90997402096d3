// The command, which reads the options and saves the sheets. No other module changes a file.
import cli
import file_details
import io
import system
import ./booklet
import ./builder { Style }
import ./class_set { max_sheets, max_weights, sheets_allowed }
import ./links
import ./maker
import ./puzzle { Puzzle, Question, WeightSet, only_adds }
import ./sheet { Number }

// Makes a hanging mobile puzzle for a set of different weights, and saves it and its key as SVG.
data Options {
  weights: WeightSet,  // two or more different whole numbers
  seed: Size?,         // the puzzle's or the set's number, which is random if it's left out
  hints: Size = 0,     // reveal at least N weights
  show: List<Text>,    // reveal the weight W, on top of any hints
  easy: Bool,          // hang just two loads from each arm
  set_size: Int?,      // make a set of N different puzzles, and save them and their keys as HTML
  place: Int?,         // make sheet N of the set whose number --seed gives, by itself
  out: cli.File?,      // the folder to save in, in place of "puzzles"
  replace: Bool,       // replace this run's two files, whose number --seed gives
}
  where hints < weights.size, "--hints has to leave a pan empty",
    show.all(word => word.to_int() is some(n) and weights.any(weight => weight == n)),
    "--show has to be one of the weights",
    seed is not none or not replace, "--replace needs --seed, to say which puzzle to replace",
    set_size is none or place is none,
    "give --set for a whole set or --sheet for one sheet, but not both",
    seed is not none or place is none, "--sheet needs --seed, to say which set it's from",
    (set_size is none and place is none) or weights.size <= max_weights,
    "--set and --sheet allow at most 20 weights",
    set_size is not some(n) or 2 <= n <= sheets_allowed(weights.size),
    "--set has to be from 2 to 40, but two weights allow just 1 sheet, three allow 3 and four allow 15",
    place is not some(n) or 1 <= n <= sheets_allowed(weights.size),
    "--sheet has to be from 1 to 40, but two weights allow just 1 sheet, three allow 3 and four allow 15"

Options is cli.Cli {
  weights as "WEIGHT",
  show as "--show W",
  set_size as "--set N",
  place as "--sheet N",
  out as "-o --out FOLDER"
}

fn Options.folder(self) -> Path { @out?.path() else "puzzles" }

fn Options.style(self) -> Style {
  if @easy { :easy } else { :mixed }
}

// --show is read as text, so that 2.5 gets the same message as anything else that isn't a weight.
fn Options.shown(self) -> List<Int> {
  claim result.size == @show.size and every at, word in @show { word.to_int() == result[at] }

  @show.map(word => word.to_int() else panic("--show was checked"))
}

// A random seed is short enough to read off a sheet and type in.
const random_seeds = 1_000_000

fn main() -> u8 {
  // A file is only ever removed or replaced if the command line gave --replace and its number.
  claim before io.remove(path, _) { was_told_to_replace(path) }
  claim before io.save(path, _, _) { was_told_to_replace(path) }
  claim before io.save_private(path, _) { was_told_to_replace(path) }
  claim before file_details.chmod(path, _) { was_told_to_replace(path) }

  // Any other save is under a name that was found to be free, and fails if it's been taken since.
  claim before io.save_new(path, _, _) { io.exists(path) returned false }
  claim never uses files except [io.make_folders, io.lock, io.exists, save_sheets, save_set]

  options = cli.read<Options>("hang-the-weights") catch e { return cli.report(e) }
  make_and_save(options) catch e {
    if e is cli.Error(mistake) { return cli.report(mistake) }
    return io.report(1, "hang-the-weights: {e}")
  }

  0
}

spec fn was_told_to_replace(path: Path) -> Bool {
  any cli.read<Options>(_, _, _, _, _) returned asked {
    asked.replace
      and asked.seed is some(seed)
      and if asked.set_size is none {
        path == puzzle_file(asked.folder(), Number { seed, place: asked.place })
          or path == key_file(asked.folder(), Number { seed, place: asked.place })
      } else {
        path == set_puzzles_file(asked.folder(), seed)
          or path == set_keys_file(asked.folder(), seed)
      }
  }
}

fn make_and_save(options: Options) {
  // The sheets are headed with the number and the style that their puzzle was made from, and
  // --show only adds its weights to that puzzle.
  claim before save_sheets(made, number, style, _, _) {
    number.place == options.place and (style is :easy) == options.easy and match number.place {
      none => only_adds(
        made,
        maker.make(options.weights, style, options.hints, number.seed),
        options.shown(),
      )
      some(place) => only_adds(
        made,
        class_set.make(options.weights, style, options.hints, number.seed, place)[place - 1],
        options.shown(),
      )
    }
  }

  claim before save_set(sheets, seed, style, _, _) {
    options.set_size is some(size)
      and (style is :easy) == options.easy
      and sheets.size == size
      and every at, hinted in class_set.make(options.weights, style, options.hints, seed, size) {
        only_adds(sheets[at], hinted, options.shown())
      }
  }

  folder = options.folder()
  io.make_folders(folder)
  _lock = io.lock("{folder}/")  // Another run may be saving sheets with the same number.

  if options.set_size is some(size) {
    seed = options.seed else unused_seed(each => has_set_or_sheet(folder, each))
    make_and_save_set(options, size, seed, folder)
  } else {
    seed = options.seed else unused_seed(each => has_puzzle_or_key(folder, Number { seed: each }))
    make_and_save_one(options, seed, folder)
  }
}

fn make_and_save_one(options: Options, seed: Int, folder: Path) {
  (number, style) = (Number { seed, place: options.place }, options.style())
  hinted = match number.place {
    none => maker.make(options.weights, style, options.hints, seed)
    some(place) => class_set.make_one(options.weights, style, options.hints, seed, place)
  }

  made = with_shown(hinted, options.shown(), number)
  save_sheets(made, number, style, folder, options.replace)

  arms = made.mobile.hook_counts().size.with_noun("arm", "arms")
  summary =
    "No. {number.label()}: {made.weights.size} weights on {arms}, with {made.clue_count()} revealed"
  announce("{summary}\n{puzzle_file(folder, number)}\n{key_file(folder, number)}", options.replace)
}

fn make_and_save_set(options: Options, size: Int, seed: Int, folder: Path) {
  hinted = class_set.make(options.weights, options.style(), options.hints, seed, size)
  var sheets = List<Puzzle>()
  for at, made in hinted {
    sheets.push(with_shown(made, options.shown(), Number { seed, place: at + 1 }))
  }

  save_set(sheets, seed, options.style(), folder, options.replace)

  summary = "No. {seed}: a set of {size} puzzles with {options.weights.size} weights"
  files = "{set_puzzles_file(folder, seed)}\n{set_keys_file(folder, seed)}"
  announce("{summary}\n{files}", options.replace)
}

// Losing this output fails the run too, and by then --replace has done its work.
fn announce(lines: Str, has_replaced: Bool) {
  if not has_replaced { return Console.print(lines) }
  io.write_stdout("{lines}\n") catch e { fail PuzzleGone { cause: e } }
}

// Whether a pan is left depends on which weights the hints took, so Options can't check it.
fn with_shown(made: Puzzle, shown: [Int], number: Number) -> Puzzle {
  made.showing(shown) else fail cli.invalid(
    "hang-the-weights",
    "--show has to leave a pan empty, but No. {number.label()} would have every weight revealed",
  )
}

// A random number that isn't taken. Counting up finds one however full the folder is.
fn unused_seed<E>(is_taken: fn(Int) -> Bool fails E) -> Int {
  var seed = Random.below(random_seeds)
  while is_taken(seed) { seed += 1 }
  seed
}

fn has_puzzle_or_key(folder: Path, number: Number) -> Bool {
  io.exists(puzzle_file(folder, number)) or io.exists(key_file(folder, number))
}

fn has_set_or_sheet(folder: Path, seed: Int) -> Bool {
  for place in 1..=max_sheets {
    if has_puzzle_or_key(folder, Number { seed, place }) { return true }
  }

  io.exists(set_puzzles_file(folder, seed)) or io.exists(set_keys_file(folder, seed))
}

fn puzzle_file(folder: Path, number: Number) -> Path { "{folder}/{number.label()}-puzzle.svg" }

fn key_file(folder: Path, number: Number) -> Path { "{folder}/{number.label()}-key.svg" }

fn set_puzzles_file(folder: Path, seed: Int) -> Path { "{folder}/{seed}-set-puzzles.html" }

fn set_keys_file(folder: Path, seed: Int) -> Path { "{folder}/{seed}-set-keys.html" }

// What gets printed, and the file that it belongs in.
data Printout { file: Path, text: Text }

fn save_sheets(made: Puzzle, number: Number, style: Style, folder: Path, replace: Bool) {
  // Each file gets its own sheet, and the puzzle's is drawn from the question alone.
  claim before save_pair(puzzle, key, _, _) {
    puzzle.file == puzzle_file(folder, number)
      and puzzle.text == sheet.puzzle_page(made.question(), number, style)
      and key.file == key_file(folder, number)
      and key.text == sheet.key_page(made, number, style)
  }

  claim never uses files except [save_pair]

  save_pair(
    Printout {
      file: puzzle_file(folder, number),
      text: sheet.puzzle_page(made.question(), number, style),
    },
    Printout { file: key_file(folder, number), text: sheet.key_page(made, number, style) },
    folder,
    replace,
  )
}

fn save_set(sheets: [Puzzle], seed: Int, style: Style, folder: Path, replace: Bool) {
  // The puzzles' file is drawn from the questions alone.
  claim before save_pair(puzzles, keys, _, _) {
    puzzles.file == set_puzzles_file(folder, seed)
      and puzzles.text == booklet.puzzles(questions(sheets), seed, style)
      and keys.file == set_keys_file(folder, seed)
      and keys.text == booklet.keys(sheets, seed, style)
  }

  claim never uses files except [save_pair]

  save_pair(
    Printout {
      file: set_puzzles_file(folder, seed),
      text: booklet.puzzles(questions(sheets), seed, style),
    },
    Printout { file: set_keys_file(folder, seed), text: booklet.keys(sheets, seed, style) },
    folder,
    replace,
  )
}

fn questions(sheets: [Puzzle]) -> List<Question> { sheets.map(made => made.question()) }

fn save_pair(puzzle: Printout, key: Printout, folder: Path, replace: Bool) {
  claim before io.save(path, contents, _) { belongs_in(path, contents, puzzle, key) }
  claim before io.save_new(path, contents, _) { belongs_in(path, contents, puzzle, key) }
  claim before io.save_private(path, contents) { belongs_in(path, contents, puzzle, key) }

  // A new file never gets the wrong partner.
  claim before io.save_new(_, _, _) {
    is_free_or_holds(puzzle.file, puzzle.text) and is_free_or_holds(key.file, key.text)
  }

  // Nothing is written through a link.
  claim before io.save(path, _, _) { has_no_link(path) }
  claim before io.save_private(path, _) { has_no_link(path) }
  claim before file_details.chmod(path, _) { has_no_link(path) }

  claim never uses files except [
    files.read,
    io.remove,
    io.save,
    io.save_private,
    file_details.chmod,
    save_missing,
  ]

  if replace { replace_both(puzzle, key) } else { save_missing(puzzle, key, folder) }
}

spec fn belongs_in(path: Path, contents: [u8], puzzle: Printout, key: Printout) -> Bool {
  (path == key.file and contents == key.text.bytes)
    or (path == puzzle.file and contents == puzzle.text.bytes)
}

spec fn is_free_or_holds(file: Path, page: Str) -> Bool {
  io.exists(file) returned false
    or any io.read(path, _) returned saved { path == file and saved == page.bytes }
}

spec fn has_no_link(file: Path) -> Bool {
  io.remove(file) returned _ or any file_details.metadata(path, follow) returned found {
    path == file and not follow and (found is not some(it_is) or it_is.kind is not :link)
  }
}

// Saves both files in place of whatever has their names, unless that's a folder.
fn replace_both(puzzle: Printout, key: Printout) {
  before = stat_both(puzzle, key)
  refuse_obstacles([(puzzle, before.0), (key, before.1)].filter_map(((wanted, stat)) => {
    if stat?.kind == :folder { some(Found.folder(wanted.file.display())) } else { none }
  }))

  {
    // An earlier puzzle with this number goes first, so that it's never left beside the new key.
    io.remove(puzzle.file)
    save_over(key)
    io.save(puzzle.file, puzzle.text)
  } catch e {
    // A call that fails may still have done its work, so this goes by what's there now.
    is_untouched = (stat_both(puzzle, key) == before) catch _ { false }
    if is_untouched { fail e }
    fail PuzzleGone { cause: e }
  }
}

fn stat_both(puzzle: Printout, key: Printout) -> (io.Stat?, io.Stat?) {
  (io.stat_no_follow(puzzle.file), io.stat_no_follow(key.file))
}

// An earlier file stays until the new one is ready, and passes on who else may read it.
fn save_over(wanted: Printout) {
  if file_details.metadata(wanted.file, follow: false) is some(earlier) and earlier.kind is :file {
    {
      _ = io.open(wanted.file)  // A plain save would leave an unreadable file unreadable.
      io.save(wanted.file, wanted.text)
    } catch io.Error { reason: :denied, .. } {
      io.save_private(wanted.file, wanted.text)
      file_details.chmod(wanted.file, (earlier.mode & 0o066) | 0o600)
    }
  } else {
    io.remove(wanted.file)  // It may be a link or a pipe.
    io.save(wanted.file, wanted.text)
  }
}

// A run with --replace failed after it had changed something.
type PuzzleGone { cause: io.Error }

PuzzleGone is Shown {
  fn text(self) -> LogLine {
    "{system.unquoted_line(@cause.unquoted())}. The old puzzle is gone, if there was one."
  }
}

// Saves whichever of the two files is missing, unless something else has either name.
fn save_missing(puzzle: Printout, key: Printout, folder: Path) {
  claim never uses files except [files.read, io.sync_parent, io.save_new]

  (at_puzzle, at_key) = (look_for(puzzle, folder), look_for(key, folder))
  refuse_obstacles([at_puzzle, at_key])

  // A run that was killed may not have synced the folder, and a power cut could then bring back an
  // earlier sheet beside the new one.
  io.sync_parent(key.file)
  if at_key is :nothing { io.save_new(key.file, key.text) }
  if at_puzzle is :nothing { io.save_new(puzzle.file, puzzle.text) }
}

// What has a sheet's name.
type Found =
  | nothing
  | same_sheet
  | obstacle(message: Text)  // Something that --replace would replace. The message names it.
  | folder(path: Text)

fn Found.message(self) -> Text? {
  match self {
    :nothing | :same_sheet => none
    :obstacle(message) => message
    :folder(path) => "{path} is a folder"
  }
}

fn refuse_obstacles(found: [Found]) {
  if found.all(each => each is :nothing | :same_sheet) { return }
  fail Refusal {
    obstacles: found.filter_map(each => each.message()),
    can_replace: not found.any(each => each is :folder(_)),
  }
}

fn look_for(wanted: Printout, folder: Path) -> Found {
  {
    // A broken link exists, though reading it finds nothing.
    if not io.exists(wanted.file) { return :nothing }
    if io.stat_no_follow(wanted.file)?.kind == :folder { return :folder(wanted.file.display()) }
    name = wanted.file.name() else panic("a sheet's file has a name")
    leads_out = links.leads_out(folder, "{name}") catch e { fail io.error(wanted.file, e.reason) }
    if leads_out {
      return :obstacle("{wanted.file} is a link that leads out of the folder")
    }

    if io.read(wanted.file, max_bytes: wanted.text.size) == wanted.text.bytes { return :same_sheet }
  } catch e {
    if e.reason is not :too_large { return :obstacle("can't read {e.unquoted()}") }
  }

  :obstacle("{wanted.file} differs from what this run would save")
}

type Refusal { obstacles: List<Text>, can_replace: Bool }

Refusal is Shown {
  fn text(self) -> LogLine {
    obstacles = system.unquoted_line(@obstacles.join("; "))
    if @can_replace {
      "{obstacles}. Nothing was changed. Use another number, another folder or --replace."
    } else {
      "{obstacles}. Nothing was changed. Use another number or another folder."
    }
  }
}
