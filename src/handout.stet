// What a run makes for its options: one puzzle, or a class set. Nothing here touches a file.
import cli
import ./booklet
import ./builder { Style }
import ./class_set
import ./maker
import ./naming { File, Pair }
import ./options { Options }
import ./puzzle { Puzzle, Question, only_adds }
import ./sheet { Number }

pub type Handout =
  | one(made: Puzzle, number: Number, style: Style)
  | set(sheets: List<Puzzle>, seed: Int, style: Style)

// It's headed with the number and the style that it was made from, and --show only adds its weights
// to what the other options make.
pub spec fn was_asked_for(handout: Handout, options: Options, seed: Int) -> Bool {
  match handout {
    :one(made, number, style) => {
      hinted = match options.place {
        none => maker.make(options.weights, style, options.hints, seed)
        some(place) => class_set.make(options.weights, style, options.hints, seed, place)[place - 1]
      }

      options.set_size is none
        and number == Number { seed, place: options.place }
        and (style is :easy) == options.easy
        and only_adds(made, hinted, options.shown())
    }
    :set(sheets, its_seed, style) => options.set_size is some(size)
      and its_seed == seed
      and (style is :easy) == options.easy
      and sheets.size == size
      and every at, hinted in class_set.make(options.weights, style, options.hints, seed, size) {
        only_adds(sheets[at], hinted, options.shown())
      }
  }
}

// Each file has the handout's number and its own page. The puzzle's is drawn from questions alone.
pub spec fn is_printed_as(
  handout: Handout,
  folder: Path,
  files: Pair<File>,
  pages: Pair<Text>,
) -> Bool {
  match handout {
    :one(made, number, style) => files == naming.for_one(folder, number)
      and pages.puzzle == sheet.puzzle_page(made.question(), number, style)
      and pages.key == sheet.key_page(made, number, style)
    :set(sheets, seed, style) => files == naming.for_set(folder, seed)
      and pages.puzzle == booklet.puzzles(questions(sheets), seed, style)
      and pages.key == booklet.keys(sheets, seed, style)
  }
}

pub fn make(options: Options, seed: Int) -> Handout {
  claim if succeeds { was_asked_for(result, options, seed) }

  if options.set_size is some(size) {
    make_set(options, seed, size)
  } else {
    make_one(options, seed)
  }
}

fn make_one(options: Options, seed: Int) -> Handout {
  (number, style) = (Number { seed, place: options.place }, options.style())
  hinted = match number.place {
    none => maker.make(options.weights, style, options.hints, seed)
    some(place) => class_set.make_one(options.weights, style, options.hints, seed, place)
  }

  :one(with_shown(hinted, options.shown(), number), number, style)
}

fn make_set(options: Options, seed: Int, size: Int) -> Handout {
  hinted = class_set.make(options.weights, options.style(), options.hints, seed, size)
  var sheets = List<Puzzle>()
  for at, made in hinted {
    sheets.push(with_shown(made, options.shown(), Number { seed, place: at + 1 }))
  }

  :set(sheets, seed, options.style())
}

// Whether a pan is left depends on which weights the hints took, so Options can't check it.
fn with_shown(made: Puzzle, shown: [Int], number: Number) -> Puzzle {
  made.showing(shown) else fail cli.invalid(
    "hang-the-weights",
    "--show has to leave a pan empty, but No. {number.label()} would have every weight revealed",
  )
}

pub fn Handout.files(self, folder: Path) -> Pair<File> {
  match self {
    :one(_, number, _) => naming.for_one(folder, number)
    :set(_, seed, _) => naming.for_set(folder, seed)
  }
}

pub fn Handout.pages(self) -> Pair<Text> {
  match self {
    :one(made, number, style) => Pair {
      puzzle: sheet.puzzle_page(made.question(), number, style),
      key: sheet.key_page(made, number, style),
    }
    :set(sheets, seed, style) => Pair {
      puzzle: booklet.puzzles(questions(sheets), seed, style),
      key: booklet.keys(sheets, seed, style),
    }
  }
}

pub fn questions(sheets: [Puzzle]) -> List<Question> { sheets.map(made => made.question()) }

pub fn Handout.summary(self) -> Text {
  match self {
    :one(made, number, _) => {
      arms = made.mobile.hook_counts().size.with_noun("arm", "arms")
      revealed = made.clue_count()
      "No. {number.label()}: {made.weights.size} weights on {arms}, with {revealed} revealed"
    }
    :set(sheets, seed, _) =>
      "No. {seed}: a set of {sheets.size} puzzles with {sheets[0].weights.size} weights"
  }
}
