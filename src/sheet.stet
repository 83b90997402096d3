// A puzzle's sheet and its key, and the number that heads them.
import markup
import ./builder { Style }
import ./mobile { Weight }
import ./page { Block, faint, shade }
import ./picture { ink }
import ./puzzle { Puzzle, Question, only_adds }
import ./working { Working }

// Such as 12, or 12-7 for the seventh sheet of a set.
pub data Number { seed: Int, place: Int? = none }

pub fn Number.label(self) -> Text {
  if @place is some(place) { "{@seed}-{place}" } else { "{@seed}" }
}

// The number and the style, with the weights, are all that it takes to make the key again.
pub fn Number.caption(self, style: Style) -> Text {
  if style is :easy { "No. {@label()} (easy)" } else { "No. {@label()}" }
}

// A page as a file of its own.
pub fn puzzle_page(question: Question, number: Number, style: Style) -> Text {
  puzzle_svg(question, number, style).xml()
}

pub fn key_page(made: Puzzle, number: Number, style: Style) -> Text {
  key_svg(made, number, style).xml()
}

pub fn puzzle_svg(question: Question, number: Number, style: Style) -> Html {
  instructions = page.heading("Hang the Weights", number.caption(style), [
    "Put one weight in each pan, using each weight once, so that every arm balances at its pivot.",
    "A load's pull is its weight × its distance from the pivot, which is on its tag. An arm balances",
    "when the pulls on its left add up to the pulls on its right. A hanging arm weighs as much as",
    "all the weights below it. Rods, strings and pans weigh nothing.",
  ])

  page.stack([
    if number.place is none { instructions } else { with_name_line(instructions) },
    tray(question.weights, question.clues),
    mobile_block(question, question.clues),
  ])
}

pub fn key_svg(made: Puzzle, number: Number, style: Style) -> Html {
  explanation = page.heading("Hang the Weights: Key", number.caption(style), [
    "This is the only placement that works. Each pull below is a weight × its distance from the pivot.",
    "A letter after a weight means that it's the total of that hanging arm.",
  ])

  page.stack([
    explanation,
    mobile_block(made.question(), made.answer.map(weight => some(weight))),
    arithmetic(working.for_each_arm(made.mobile, made.answer)),
  ])
}

// Students with different weights shown can share a key, alone or in a set.
pub proof fn showing_changes_no_key(
  after: Puzzle,
  before: Puzzle,
  shown: [Int],
  number: Number,
  style: Style,
) {
  require only_adds(after, before, shown)

  claim if key_svg(after, number, style) returns a and key_svg(before, number, style) returns b {
    a == b
  }

  claim if key_page(after, number, style) returns a and key_page(before, number, style) returns b {
    a == b
  }
}

fn with_name_line(above: Block) -> Block {
  y = above.height + 36
  svg: Html = """
    {above.svg}<text y="{y}" font-weight="bold">Name:</text>
    <line x1="60" x2="420" y1="{y + 3}" y2="{y + 3}" stroke="{ink}"/>

    """
  Block { svg, width: above.width, height: y + 8 }
}

// The weights to hang. Those that are already in a pan are crossed off.
fn tray(weights: [Weight], clues: [Weight?]) -> Block {
  (step, per_row) = (52, 13)
  width = min(weights.size, per_row) * step + 32
  height = weights.size.ceil_div(per_row) * step + 16
  var svg: Html = """
    <rect width="{width}" height="{height}" rx="12" fill="{shade}"/>

    """
  for index, weight in weights {
    (x, y) = (16 + step / 2 + index % per_row * step, (index / per_row + 1) * step)
    cross: Html = if clues.has(weight) {
      """
        <path class="used" d="M-21 3l42-36" stroke="#d1392c" stroke-width="2.5"/>
        """
    } else {
      ""
    }

    svg.add("""
      <g class="tray" transform="translate({x} {y})">{picture.weight_block(weight)}{cross}</g>

      """)
  }

  Block { svg, width, height }
}

fn mobile_block(question: Question, pans: [Weight?]) -> Block {
  drawn = picture.draw(question.mobile, question.spacing, pans)
  svg: Html = """
    <g transform="translate({-drawn.left} {-drawn.top})">
    {drawn.svg}</g>

    """
  Block { svg, width: drawn.width, height: drawn.height }
}

// A table with a row for each arm, whose columns are as wide as their longest sums need.
fn arithmetic(arms: [Working]) -> Block {
  row_height = 36
  left_x = 64
  right_x = left_x + column_width(arms.map(arm => arm.left))
  total_x = right_x + column_width(arms.map(arm => arm.right))
  width = total_x + column_width(arms.map(arm => arm.total))
  var svg: Html = """
    <g font-size="14" font-weight="bold" fill="{faint}"><text x="10" y="24">Arm</text><text x="{left_x}" y="24">Pull on the left</text><text x="{right_x}" y="24">Pull on the right</text><text x="{total_x}" y="24">Total weight</text></g>

    """
  for index, arm in arms {
    cells: Html = """
      <g transform="translate(24 18)">{picture.arm_badge(index)}</g><text class="left" x="{left_x}" y="24">{arm.left}</text><text class="right" x="{right_x}" y="24">{arm.right}</text><text class="total" x="{total_x}" y="24">{arm.total}</text>
      """
    svg.add(page.striped_row("working", index, (index + 1) * row_height, width, row_height, cells))
  }

  Block { svg, width, height: (arms.size + 1) * row_height }
}

fn column_width(cells: [Text]) -> Int {
  longest = cells.map(cell => cell.char_count()).max() else panic("a mobile has an arm")
  max(200, 9 * longest + 16)
}
