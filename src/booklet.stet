// A set's two files, which a browser prints with one sheet on each page.
import markup
import ./builder { Style }
import ./marking
import ./puzzle { Puzzle, Question, only_adds }
import ./sheet { Number }

pub fn puzzles(questions: [Question], seed: Int, style: Style) -> Text {
  pages = List.filled_by(questions.size, at => {
    sheet.puzzle_svg(questions[at], Number { seed, place: at + 1 }, style)
  })

  document("Hang the Weights: Puzzles, {Number { seed }.caption(style)}", pages)
}

pub fn keys(sheets: [Puzzle], seed: Int, style: Style) -> Text {
  pages = List.filled_by(sheets.size, at => {
    sheet.key_svg(sheets[at], Number { seed, place: at + 1 }, style)
  })

  document(
    "Hang the Weights: Keys, {Number { seed }.caption(style)}",
    [marking.marking_svg(sheets, seed, style)] + pages,
  )
}

pub proof fn showing_changes_no_keys(
  after: [Puzzle],
  before: [Puzzle],
  shown: [Int],
  seed: Int,
  style: Style,
) {
  require after.size == before.size
  require every at, made in before { only_adds(after[at], made, shown) }

  claim if keys(after, seed, style) returns a and keys(before, seed, style) returns b { a == b }

  marking.showing_changes_no_marking(after, before, shown, seed, style)
}

// No size of paper is named, so the printer's is used. Each section is as tall as a page, and its
// picture grows until it meets the sides or the foot.
fn document(title: Str, pages: [Html]) -> Text {
  var sections = List<Html>()
  for page in pages { sections.push("<section>\n{page}</section>\n") }
  html: Html = """
    <!doctype html>
    <html lang="en">
    <head>
    <meta charset="utf-8">
    <title>{title}</title>
    <style>
    svg \{ display: block; width: 100% }
    @page \{ margin: 0.25in }
    @media screen \{ section \{ max-width: 60em; margin: 0 auto; border-bottom: 1px solid #9aa0b1 } }
    @media print \{
      html, body, section \{ height: 100%; margin: 0 }
      section + section \{ break-before: page }
      svg \{ max-height: 100% }
    }
    </style>
    </head>
    <body>
    {sections}</body>
    </html>

    """
  html.into_text()
}
