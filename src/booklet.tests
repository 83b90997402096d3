import ./class_set
import ./samples { one_to }

// Each picture in a file, in order.
fn pictures(html: Str) -> List<Text> {
  html.split_text("<svg").list()[1..].map(rest => "<svg{rest.cut_text("</svg>").0}</svg>\n")
}

fn puzzles_of(sheets: [Puzzle], style: Style) -> Text {
  puzzles(sheets.map(made => made.question()), 12, style)
}

test "each sheet is in both files in order, just as it's saved alone" {
  style = each(Style.all)
  sheets = class_set.make(one_to(5), style, 1, 12, 3)
  (in_puzzles, in_keys) = (pictures(puzzles_of(sheets, style)), pictures(keys(sheets, 12, style)))
  expect in_puzzles.size == 3 and in_keys.size == 4
  expect in_keys[0] == marking.marking_svg(sheets, 12, style).xml()
  for at, made in sheets {
    number = Number { seed: 12, place: at + 1 }
    expect in_puzzles[at] == sheet.puzzle_page(made.question(), number, style)
    expect in_keys[at + 1] == sheet.key_page(made, number, style)
  }
}

test "hints change the puzzles' file, and not the keys'" {
  plain = class_set.make(one_to(5), :mixed, 0, 12, 3)
  hinted = class_set.make(one_to(5), :mixed, 2, 12, 3)
  expect puzzles_of(hinted, :mixed) != puzzles_of(plain, :mixed)
  expect keys(hinted, 12, :mixed) == keys(plain, 12, :mixed)
}
