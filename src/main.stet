// The command, which reads the options and saves the sheets.
import cli
import file_details
import io
import system
import ./booklet
import ./builder { Style }
import ./class_set { max_weights, sheets_allowed }
import ./maker
import ./naming { File, Pair }
import ./puzzle { Puzzle, Question, WeightSet, only_adds }
import ./sheet { Number }
import ./saving

// Makes a hanging mobile puzzle for a set of different weights, and saves it and its key as SVG.
data Options {
  weights: WeightSet,  // two or more different whole numbers
  seed: Size?,         // the puzzle's or the set's number, which is random if it's left out
  hints: Size = 0,     // reveal at least N weights
  show: List<Text>,    // reveal the weight W, on top of any hints
  easy: Bool,          // hang just two loads from each arm
  set_size: Int?,      // make a set of N different puzzles, and save them and their keys as HTML
  place: Int?,         // make sheet N of the set whose number --seed gives, by itself
  out: cli.File?,      // the folder to save in, in place of "puzzles"
  replace: Bool,       // replace this run's two files, whose number --seed gives
}
  where hints < weights.size, "--hints has to leave a pan empty",
    show.all(word => word.to_int() is some(n) and weights.any(weight => weight == n)),
    "--show has to be one of the weights",
    seed is not none or not replace, "--replace needs --seed, to say which puzzle to replace",
    set_size is none or place is none,
    "give --set for a whole set or --sheet for one sheet, but not both",
    seed is not none or place is none, "--sheet needs --seed, to say which set it's from",
    (set_size is none and place is none) or weights.size <= max_weights,
    "--set and --sheet allow at most 20 weights",
    set_size is not some(n) or 2 <= n <= sheets_allowed(weights.size),
    "--set has to be from 2 to 40, but two weights allow just 1 sheet, three allow 3 and four allow 15",
    place is not some(n) or 1 <= n <= sheets_allowed(weights.size),
    "--sheet has to be from 1 to 40, but two weights allow just 1 sheet, three allow 3 and four allow 15"

Options is cli.Cli {
  weights as "WEIGHT",
  show as "--show W",
  set_size as "--set N",
  place as "--sheet N",
  out as "-o --out FOLDER"
}

fn Options.folder(self) -> Path { @out?.path() else "puzzles" }

fn Options.style(self) -> Style {
  if @easy { :easy } else { :mixed }
}

// --show is read as text, so that 2.5 gets the same message as anything else that isn't a weight.
fn Options.shown(self) -> List<Int> {
  claim result.size == @show.size and every at, word in @show { word.to_int() == result[at] }

  @show.map(word => word.to_int() else panic("--show was checked"))
}

fn main() -> u8 {
  // A file is only ever removed or replaced if the command line gave --replace and its number.
  claim before io.remove(path, _) { was_told_to_replace(path) }
  claim before io.save(path, _, _) { was_told_to_replace(path) }
  claim before io.save_private(path, _) { was_told_to_replace(path) }
  claim before file_details.chmod(path, _) { was_told_to_replace(path) }

  // Any other save is under a name that was found to be free, and fails if it's been taken since.
  claim before io.save_new(path, _, _) { io.exists(path) returned false }
  claim never uses files except [io.make_folders, io.lock, io.exists, save_one, save_set]

  options = cli.read<Options>("hang-the-weights") catch e { return cli.report(e) }
  make_and_save(options) catch e {
    if e is cli.Error(mistake) { return cli.report(mistake) }
    return io.report(1, "hang-the-weights: {e}")
  }

  0
}

spec fn was_told_to_replace(path: Path) -> Bool {
  any cli.read<Options>(_, _, _, _, _) returned asked {
    asked.replace
      and asked.seed is some(seed)
      and is_one_of(
        path,
        if asked.set_size is none {
          naming.for_one(asked.folder(), Number { seed, place: asked.place })
        } else {
          naming.for_set(asked.folder(), seed)
        },
      )
  }
}

spec fn is_one_of(path: Path, files: Pair<File>) -> Bool {
  path == files.puzzle.path() or path == files.key.path()
}

fn make_and_save(options: Options) {
  // The sheets are headed with the number and the style that their puzzle was made from, and
  // --show only adds its weights to that puzzle.
  claim before save_one(made, number, style, files, _) {
    files == naming.for_one(options.folder(), number)
      and number.place == options.place
      and (style is :easy) == options.easy
      and match number.place {
        none => only_adds(
          made,
          maker.make(options.weights, style, options.hints, number.seed),
          options.shown(),
        )
        some(place) => only_adds(
          made,
          class_set.make(options.weights, style, options.hints, number.seed, place)[place - 1],
          options.shown(),
        )
      }
  }

  claim before save_set(sheets, seed, style, files, _) {
    options.set_size is some(size)
      and files == naming.for_set(options.folder(), seed)
      and (style is :easy) == options.easy
      and sheets.size == size
      and every at, hinted in class_set.make(options.weights, style, options.hints, seed, size) {
        only_adds(sheets[at], hinted, options.shown())
      }
  }

  folder = options.folder()
  io.make_folders(folder)
  _lock = io.lock("{folder}/")  // Another run may be saving sheets with the same number.

  if options.set_size is some(size) {
    make_and_save_set(options, size, options.seed else naming.unused_seed_for_set(folder))
  } else {
    make_and_save_one(options, options.seed else naming.unused_seed_for_one(folder))
  }
}

fn make_and_save_one(options: Options, seed: Int) {
  (number, style) = (Number { seed, place: options.place }, options.style())
  hinted = match number.place {
    none => maker.make(options.weights, style, options.hints, seed)
    some(place) => class_set.make_one(options.weights, style, options.hints, seed, place)
  }

  made = with_shown(hinted, options.shown(), number)
  files = naming.for_one(options.folder(), number)
  save_one(made, number, style, files, options.replace)

  arms = made.mobile.hook_counts().size.with_noun("arm", "arms")
  summary =
    "No. {number.label()}: {made.weights.size} weights on {arms}, with {made.clue_count()} revealed"
  announce(summary, files, options.replace)
}

fn make_and_save_set(options: Options, size: Int, seed: Int) {
  hinted = class_set.make(options.weights, options.style(), options.hints, seed, size)
  var sheets = List<Puzzle>()
  for at, made in hinted {
    sheets.push(with_shown(made, options.shown(), Number { seed, place: at + 1 }))
  }

  files = naming.for_set(options.folder(), seed)
  save_set(sheets, seed, options.style(), files, options.replace)

  summary = "No. {seed}: a set of {size} puzzles with {options.weights.size} weights"
  announce(summary, files, options.replace)
}

// Losing this output fails the run too, and by then --replace has done its work.
fn announce(summary: Str, files: Pair<File>, has_replaced: Bool) {
  lines = "{summary}\n{files.puzzle.path()}\n{files.key.path()}"
  if not has_replaced { return Console.print(lines) }
  io.write_stdout("{lines}\n") catch e { fail saving.PuzzleGone { cause: e } }
}

// Whether a pan is left depends on which weights the hints took, so Options can't check it.
fn with_shown(made: Puzzle, shown: [Int], number: Number) -> Puzzle {
  made.showing(shown) else fail cli.invalid(
    "hang-the-weights",
    "--show has to leave a pan empty, but No. {number.label()} would have every weight revealed",
  )
}

fn save_one(made: Puzzle, number: Number, style: Style, files: Pair<File>, replace: Bool) {
  // Each file gets its own page, and the puzzle's is drawn from the question alone.
  claim before saving.save_pair(saved_to, pages, _) {
    saved_to == files
      and pages.puzzle == sheet.puzzle_page(made.question(), number, style)
      and pages.key == sheet.key_page(made, number, style)
  }

  claim never uses files except [saving.save_pair]

  puzzle = sheet.puzzle_page(made.question(), number, style)
  saving.save_pair(files, Pair { puzzle, key: sheet.key_page(made, number, style) }, replace)
}

fn save_set(sheets: [Puzzle], seed: Int, style: Style, files: Pair<File>, replace: Bool) {
  // The puzzles' file is drawn from the questions alone.
  claim before saving.save_pair(saved_to, pages, _) {
    saved_to == files
      and pages.puzzle == booklet.puzzles(questions(sheets), seed, style)
      and pages.key == booklet.keys(sheets, seed, style)
  }

  claim never uses files except [saving.save_pair]

  puzzle = booklet.puzzles(questions(sheets), seed, style)
  saving.save_pair(files, Pair { puzzle, key: booklet.keys(sheets, seed, style) }, replace)
}

fn questions(sheets: [Puzzle]) -> List<Question> { sheets.map(made => made.question()) }
