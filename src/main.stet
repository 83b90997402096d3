// The command, which reads the options and saves the sheets.
import cli
import file_details
import io
import ./booklet
import ./builder { Style }
import ./class_set
import ./maker
import ./naming { File, Pair }
import ./options { Options }
import ./puzzle { Puzzle, Question, only_adds }
import ./saving
import ./sheet { Number }

fn main() -> u8 {
  // A file is only ever removed or replaced if the command line gave --replace and its number.
  claim before io.remove(path, _) { was_told_to_replace(path) }
  claim before io.save(path, _, _) { was_told_to_replace(path) }
  claim before io.save_private(path, _) { was_told_to_replace(path) }
  claim before file_details.chmod(path, _) { was_told_to_replace(path) }

  // Any other save is under a name that was found to be free, and fails if it's been taken since.
  claim before io.save_new(path, _, _) { io.exists(path) returned false }
  claim never uses files except [io.make_folders, io.lock, io.exists, save_one, save_set]

  options = cli.read<Options>("hang-the-weights") catch e { return cli.report(e) }
  make_and_save(options) catch e {
    if e is cli.Error(mistake) { return cli.report(mistake) }
    return io.report(1, "hang-the-weights: {e}")
  }

  0
}

spec fn was_told_to_replace(path: Path) -> Bool {
  any cli.read<Options>(_, _, _, _, _) returned asked {
    asked.replace
      and asked.seed is some(seed)
      and is_one_of(
        path,
        if asked.set_size is none {
          naming.for_one(asked.folder(), Number { seed, place: asked.place })
        } else {
          naming.for_set(asked.folder(), seed)
        },
      )
  }
}

spec fn is_one_of(path: Path, files: Pair<File>) -> Bool {
  path == files.puzzle.path() or path == files.key.path()
}

fn make_and_save(options: Options) {
  // The sheets are headed with the number and the style that their puzzle was made from, and
  // --show only adds its weights to that puzzle.
  claim before save_one(made, number, style, files, _) {
    files == naming.for_one(options.folder(), number)
      and number.place == options.place
      and (style is :easy) == options.easy
      and match number.place {
        none => only_adds(
          made,
          maker.make(options.weights, style, options.hints, number.seed),
          options.shown(),
        )
        some(place) => only_adds(
          made,
          class_set.make(options.weights, style, options.hints, number.seed, place)[place - 1],
          options.shown(),
        )
      }
  }

  claim before save_set(sheets, seed, style, files, _) {
    options.set_size is some(size)
      and files == naming.for_set(options.folder(), seed)
      and (style is :easy) == options.easy
      and sheets.size == size
      and every at, hinted in class_set.make(options.weights, style, options.hints, seed, size) {
        only_adds(sheets[at], hinted, options.shown())
      }
  }

  folder = options.folder()
  io.make_folders(folder)
  _lock = io.lock("{folder}/")  // Another run may be saving sheets with the same number.

  if options.set_size is some(size) {
    make_and_save_set(options, size, options.seed else naming.unused_seed_for_set(folder))
  } else {
    make_and_save_one(options, options.seed else naming.unused_seed_for_one(folder))
  }
}

fn make_and_save_one(options: Options, seed: Int) {
  (number, style) = (Number { seed, place: options.place }, options.style())
  hinted = match number.place {
    none => maker.make(options.weights, style, options.hints, seed)
    some(place) => class_set.make_one(options.weights, style, options.hints, seed, place)
  }

  made = with_shown(hinted, options.shown(), number)
  files = naming.for_one(options.folder(), number)
  save_one(made, number, style, files, options.replace)

  arms = made.mobile.hook_counts().size.with_noun("arm", "arms")
  summary =
    "No. {number.label()}: {made.weights.size} weights on {arms}, with {made.clue_count()} revealed"
  announce(summary, files, options.replace)
}

fn make_and_save_set(options: Options, size: Int, seed: Int) {
  hinted = class_set.make(options.weights, options.style(), options.hints, seed, size)
  var sheets = List<Puzzle>()
  for at, made in hinted {
    sheets.push(with_shown(made, options.shown(), Number { seed, place: at + 1 }))
  }

  files = naming.for_set(options.folder(), seed)
  save_set(sheets, seed, options.style(), files, options.replace)

  summary = "No. {seed}: a set of {size} puzzles with {options.weights.size} weights"
  announce(summary, files, options.replace)
}

// Losing this output fails the run too, and by then --replace has done its work.
fn announce(summary: Str, files: Pair<File>, has_replaced: Bool) {
  lines = "{summary}\n{files.puzzle.path()}\n{files.key.path()}"
  if not has_replaced { return Console.print(lines) }
  io.write_stdout("{lines}\n") catch e { fail saving.PuzzleGone { cause: e } }
}

// Whether a pan is left depends on which weights the hints took, so Options can't check it.
fn with_shown(made: Puzzle, shown: [Int], number: Number) -> Puzzle {
  made.showing(shown) else fail cli.invalid(
    "hang-the-weights",
    "--show has to leave a pan empty, but No. {number.label()} would have every weight revealed",
  )
}

fn save_one(made: Puzzle, number: Number, style: Style, files: Pair<File>, replace: Bool) {
  // Each file gets its own page, and the puzzle's is drawn from the question alone.
  claim before saving.save_pair(saved_to, pages, _) {
    saved_to == files
      and pages.puzzle == sheet.puzzle_page(made.question(), number, style)
      and pages.key == sheet.key_page(made, number, style)
  }

  claim never uses files except [saving.save_pair]

  puzzle = sheet.puzzle_page(made.question(), number, style)
  saving.save_pair(files, Pair { puzzle, key: sheet.key_page(made, number, style) }, replace)
}

fn save_set(sheets: [Puzzle], seed: Int, style: Style, files: Pair<File>, replace: Bool) {
  // The puzzles' file is drawn from the questions alone.
  claim before saving.save_pair(saved_to, pages, _) {
    saved_to == files
      and pages.puzzle == booklet.puzzles(questions(sheets), seed, style)
      and pages.key == booklet.keys(sheets, seed, style)
  }

  claim never uses files except [saving.save_pair]

  puzzle = booklet.puzzles(questions(sheets), seed, style)
  saving.save_pair(files, Pair { puzzle, key: booklet.keys(sheets, seed, style) }, replace)
}

fn questions(sheets: [Puzzle]) -> List<Question> { sheets.map(made => made.question()) }
