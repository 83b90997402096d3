// The page to mark a whole set from, which lists each sheet's weights as their pans hang.
import markup
import ./builder { Style }
import ./layout { Spacing }
import ./mobile { Mobile, Weight }
import ./page { Block }
import ./picture { pan_pixels, spacing_pixels }
import ./puzzle { Puzzle, only_adds }
import ./sheet { Number }

pub fn marking_svg(sheets: [Puzzle], seed: Int, style: Style) -> Html {
  rows = answer_rows(sheets)
  var lines: List<Str> = [
    "Each row gives one sheet's weights as their pans hang from left to right.",
    "If two pans are in line, the higher one comes first. The full keys follow this page.",
  ]

  if rows.any(row => row.has_star) {
    lines.push("* Two pans are almost in line. Mark this sheet from its full key.")
  }

  heading = page.heading("Hang the Weights: Key", Number { seed }.caption(style), lines)
  page.stack([heading, answer_table(rows, seed)])
}

pub proof fn showing_changes_no_marking(
  after: [Puzzle],
  before: [Puzzle],
  shown: [Int],
  seed: Int,
  style: Style,
) {
  require after.size == before.size
  require every at, made in before { only_adds(after[at], made, shown) }

  claim if marking_svg(after, seed, style) returns a
      and marking_svg(before, seed, style) returns b {
    a == b
  }

  prove if answer_rows(after) returns a and answer_rows(before) returns b { a == b }
}

// A sheet's weights, as their pans hang from left to right. A star warns that the eye may disagree.
data AnswerRow { weights: List<Text>, has_star: Bool }

fn answer_rows(sheets: [Puzzle]) -> List<AnswerRow> {
  sheets.map(sheet => answer_row(sheet.mobile, sheet.spacing, sheet.answer))
}

fn answer_row(mobile: Mobile, spacing: Spacing, answer: [Weight]) -> AnswerRow {
  pans = pans_from_left(mobile)
  AnswerRow {
    weights: pans.map(pan => "{answer[pan.number]}"),
    has_star: could_be_misread(pans, spacing),
  }
}

data Pan { number: Size, x: Int, row: Int }

// The pans as they hang from left to right, with the higher first in a tie. An arm can pass under
// its neighbor, so this isn't always their order along the arms.
fn pans_from_left(mobile: Mobile) -> List<Pan> {
  pans = layout.parts(mobile).filter_map(part => {
    if part.shape is :pan(number) { some(Pan { number, x: part.x, row: part.row }) } else { none }
  })

  pans.sorted_by(pan => (pan.x, pan.row))
}

// Some pan is listed before a higher one that's drawn less than half a pan's width to its right,
// and so looks as if it's straight above it.
fn could_be_misread(listed: [Pan], spacing: Spacing) -> Bool {
  any at, later in listed {
    listed[..at].any(first => {
      later.row < first.row and 2 * (later.x - first.x) * spacing_pixels < pan_pixels * spacing
    })
  }
}

// A table with a row for each sheet, and a column for each pan.
fn answer_table(rows: [AnswerRow], seed: Int) -> Block {
  row_height = 24
  labels = List.filled_by(rows.size, at => Number { seed, place: at + 1 }.label())
  label_width = 36 + 10 * labels[labels.size - 1].size  // This leaves room for a star.
  step = 20 + 9 * (rows[0].weights.map(weight => weight.size).max() else panic("a mobile has pans"))
  width = label_width + rows[0].weights.size * step + 12
  var svg: Html = ""
  for at, row in rows {
    star = if row.has_star { "*" } else { "" }
    var cells: Html = """
      <text class="number" x="12" y="18" font-weight="bold">{labels[at]}{star}</text>

      """
    for column, weight in row.weights {
      cells.add("""
        <text class="answer" x="{label_width + (column + 1) * step}" y="18" text-anchor="end">{weight}</text>

        """)
    }

    svg.add(page.striped_row("answers", at, at * row_height, width, row_height, cells))
  }

  Block { svg, width, height: rows.size * row_height }
}
