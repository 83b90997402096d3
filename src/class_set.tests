import ./layout
import ./mobile { Mobile }
import ./samples { count_solutions, one_to, quick, weights_from }

// Such as "((1 2) 6)", whatever the order of the hooks. It shares nothing with `grouping`.
fn nesting(load: Mobile, answer: [Weight]) -> Text {
  match load {
    :pan(pan) => "{answer[pan]}"
    :arm(hooks) => "({hooks.map(hook => nesting(hook.load, answer)).sorted().join(" ")})"
  }
}

fn expect_a_full_set(weights: WeightSet, style: Style, seed: Int) -> List<Puzzle> {
  size = sheets_allowed(weights.size)
  sheets = make(weights, style, 0, seed, size, quick)
  expect Set.of(sheets.map(sheet => nesting(sheet.mobile, sheet.answer))).size == size
  for sheet in sheets {
    has_three_hooks = sheet.mobile.hook_counts().has(3)
    if style is :easy or weights.size <= 3 {
      expect not has_three_hooks
    } else if weights.size >= 5 {
      expect has_three_hooks
    }
  }

  sheets
}

expect [2, 3, 4, 5, 20].map(count => sheets_allowed(count)) == [1, 3, 15, 40, 40]

// Many of the most compact mobiles for the odd numbers have two placements.
test "a few weights fill their set, and each sheet has one placement with no clues" {
  weights: WeightSet = each(
    [1, 2],
    [1, 2, 3],
    [1, 2, 4, 8],
    [1, 3, 7, 9],
    [1, 2, 3, 4, 5],
    [1, 3, 5, 7, 9],
    [12, 17, 23, 31, 45],
    [1, 2, 3, 4, 5, 6],
  )

  for sheet in expect_a_full_set(weights, each(Style.all), each(1, 2)) {
    expect sheet.clue_count() == 0 and count_solutions(sheet.mobile, weights, sheet.clues) == 1
  }
}

test "any few weights fill their set" (numbers: [Weight; 6], style: Style, seed: Int) {
  set_time_limit(120s)
  _ = expect_a_full_set(weights_from(numbers), style, seed)
}

test "a larger set begins with a smaller one, whatever the order of the weights" {
  style = each(Style.all)
  larger = make(one_to(6), style, 2, 12, 31, quick).map(sheet => sheet.question())
  size = each(1, 7, 30)
  smaller = make(one_to(6).reversed(), style, 2, 12, size, quick).map(sheet => sheet.question())
  expect smaller == larger[..size]
}

test "hints go on every sheet, and change no mobile" {
  plain = make(one_to(6), :mixed, 0, 12, 10, quick)
  hints = each(1, 5)
  for at, sheet in make(one_to(6), :mixed, hints, 12, 10, quick) {
    expect sheet.mobile == plain[at].mobile and sheet.answer == plain[at].answer
    expect sheet.spacing == plain[at].spacing and sheet.clue_count() == hints
  }
}

test "a classroom set is compact, down to its last sheet" {
  for sheet in make(one_to(each(5, 6, 8)), :mixed, 0, 12, 40) {
    expect sheet.spacing == 1 and layout.outline(sheet.mobile).span().width() <= 13
    expect layout.parts(sheet.mobile).all(part => (part.hook_position else 0).abs() <= 6)
  }
}

// A teacher may have printed these, and can ask for a key again by its number.
test "a sheet's number goes on giving the same puzzle" {
  sheets = make(one_to(6), :mixed, 2, 12, 30)
  (seventh, last) = (sheets[6], sheets[29])
  expect layout.parts(seventh.mobile).filter_map(part => part.hook_position)
    == [-2, -1, -1, 2, 1, -1, 3, 4]
  expect seventh.mobile.pans().map(pan => seventh.answer[pan]) == [2, 5, 6, 3, 4, 1]
  expect seventh.clues.filter_map(clue => clue) == [6, 3]
  expect nesting(last.mobile, last.answer) == "((1 5 6) (2 3 4))"
}
