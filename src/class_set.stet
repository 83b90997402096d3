// Makes a set of puzzles with the same weights, no two of which group them alike.
import random
import ./builder { Style }
import ./grouping { has_group }
import ./maker { Brief, Effort, reveals_as_asked }
import ./mobile { Weight, has_arm_with }
import ./puzzle { Puzzle, WeightSet }

pub const max_sheets = 40
pub const max_weights = 20

// Up to four weights, this is how many groupings there are with two hooks on every arm.
pub table sheets_allowed(weight_count: Size) -> Size {
  0..=2 => 1
  3     => 3
  4     => 15
  else  => max_sheets
}

// The same groups of weights hang below their arms.
pub spec fn are_alike(a: Puzzle, b: Puzzle) -> Bool {
  every group: List<Weight> {
    has_group(a.mobile, a.answer, group) == has_group(b.mobile, b.answer, group)
  }
}

// No student gets an easier kind of mobile than the rest.
spec fn is_fair(sheet: Puzzle, style: Style) -> Bool {
  match style {
    :easy => not has_arm_with(sheet.mobile, 3)
    :mixed => sheet.weights.size < 5 or has_arm_with(sheet.mobile, 3)
  }
}

// Returns the first `size` sheets of the set that has this number.
pub fn make(
  weights: WeightSet,
  style: Style,
  hints: Size,
  seed: Int,
  size: Size,
  effort: Effort = Effort {},
) -> List<Puzzle> {
  require hints < weights.size, size <= sheets_allowed(weights.size)

  claim result.size == size
  claim every sheet in result { sheet.weights == weights and is_fair(sheet, style) }
  claim every later in 0..size {
    every earlier in 0..later { not are_alike(result[earlier], result[later]) }
  }

  claim every sheet in result { reveals_as_asked(sheet, hints, effort) }

  plain = without_hints(weights, style, seed, size, effort)
  List.filled_by(size, at => with_hints(plain[at], hints, seed, at + 1))
}

// Returns one sheet, counting from 1. It has to differ from those before it, so they're made too.
pub fn make_one(weights: WeightSet, style: Style, hints: Size, seed: Int, place: Int) -> Puzzle {
  require place >= 1

  make(weights, style, hints, seed, Size(place))[place - 1]
}

fn without_hints(
  weights: WeightSet,
  style: Style,
  seed: Int,
  size: Size,
  effort: Effort,
) -> List<Puzzle> {
  claim result.size == size
  claim every sheet in result { sheet.weights == weights and is_fair(sheet, style) }
  claim every sheet in result { reveals_as_asked(sheet, 0, effort) }
  claim every later in 0..size {
    every earlier in 0..later { not are_alike(result[earlier], result[later]) }
  }

  claim every at in 0..size {
    result[at] == next_sheet(weights, style, seed, result[..at], effort)
  }

  var sheets = List<Puzzle>()
  for done in 0..size {
    invariant sheets.size == done

    sheets.push(next_sheet(weights, style, seed, sheets, effort))
  }

  sheets
}

fn next_sheet(
  weights: WeightSet,
  style: Style,
  seed: Int,
  earlier: [Puzzle],
  effort: Effort,
) -> Puzzle {
  claim result.weights == weights and is_fair(result, style)
  claim reveals_as_asked(result, 0, effort)
  claim every sheet in earlier { not are_alike(sheet, result) }

  brief = Brief {
    style,
    needs_three_hooks: style is :mixed and weights.size >= 5,
    taken: earlier.map(sheet => grouping.of(sheet.mobile, sheet.answer)),

    // A set needs most of the groupings that a few weights have. The builder would hardly ever
    // draft the last of those if it kept choosing the best of several splits.
    splits_to_try: if weights.size <= 5 { 1 } else { builder.usual_splits },
  }

  var rng = random.stream(seed, earlier.size + 1)
  maker.make_to_brief(weights, brief, effort, edit rng)
}

fn with_hints(take sheet: Puzzle, hints: Size, seed: Int, place: Int) -> Puzzle {
  claim result.weights == (old sheet).weights and result.mobile == (old sheet).mobile
  claim result.answer == (old sheet).answer and result.spacing == (old sheet).spacing
  claim result.clue_count() == max(hints, (old sheet).clue_count())

  var rng = random.stream(seed, -place)  // The mobiles use the streams above 0.
  sheet.give_hints(hints, edit rng)
  sheet
}

// A number such as 12-7 gives one puzzle, whatever the size of the set. Other hints reveal other
// weights of that same puzzle.
pub proof fn a_sheet_is_the_same_in_every_set(
  weights: WeightSet,
  style: Style,
  seed: Int,
  hints: (Size, Size),
  sizes: (Size, Size),
  at: Size,
  effort: Effort,
) {
  require at < sizes.0 <= sizes.1 <= sheets_allowed(weights.size)
  require hints.0 < weights.size, hints.1 < weights.size

  claim if make(weights, style, hints.0, seed, sizes.0, effort) returns a
      and make(weights, style, hints.1, seed, sizes.1, effort) returns b {
    a[at].mobile == b[at].mobile
      and a[at].answer == b[at].answer
      and a[at].spacing == b[at].spacing
      and (hints.0 != hints.1 or a[at].clues == b[at].clues)
  }

  sets_begin_alike(weights, style, seed, sizes, at + 1, effort)
}

proof fn sets_begin_alike(
  weights: WeightSet,
  style: Style,
  seed: Int,
  sizes: (Size, Size),
  count: Size,
  effort: Effort,
) {
  require count <= sizes.0, count <= sizes.1
  decreases count

  claim if without_hints(weights, style, seed, sizes.0, effort) returns a
      and without_hints(weights, style, seed, sizes.1, effort) returns b {
    a[..count] == b[..count]
  }

  if count > 0 {
    sets_begin_alike(weights, style, seed, sizes, count - 1, effort)
  }
}
