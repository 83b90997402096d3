// The pages that get printed.
import markup
import ./mobile { Weight }
import ./picture { ink, paper }
import ./puzzle { Puzzle }

const margin = 48
const min_content_width = 720
const faint = "#5c6378"

// A strip of a page, which is drawn with (0, 0) at its top left, and is centered on the page.
data Block { svg: Html, width: Int, height: Int }

pub fn puzzle_page(made: Puzzle, seed: Int) -> Text {
  instructions = heading("Hang the Weights", seed, [
    "Put one weight in each pan, using each weight once, so that every arm balances at its pivot.",
    "A load's pull is its weight × its distance from the pivot, which is on its tag. An arm balances",
    "when the pulls on its left add up to the pulls on its right. A hanging arm weighs as much as",
    "all the weights below it. Rods, strings and pans weigh nothing.",
  ])

  page([instructions, tray(made.weights, made.clues), mobile_block(made, made.clues)])
}

fn page(blocks: [Block]) -> Text {
  width = 2 * margin + (blocks.map(block => block.width).max() else panic("an empty page"))
  var placed = List<Html>(), y = margin
  for block in blocks {
    placed.push("""
      <g transform="translate({(width - block.width) / 2} {y})">
      {block.svg}</g>

      """)
    y += block.height + margin / 2
  }

  height = y + margin / 2
  document: Html = """
    <svg xmlns="http://www.w3.org/2000/svg" viewBox="0 0 {width} {height}" font-family="Helvetica, Arial, sans-serif" font-size="16" fill="{ink}">
    <rect width="{width}" height="{height}" fill="{paper}"/>
    {placed}</svg>

    """
  document.xml()
}

fn heading(title: Str, seed: Int, lines: [Str]) -> Block {
  var svg: Html = """
    <text y="28" font-family="Georgia, serif" font-size="34" font-weight="bold">{title}</text>
    <text x="{min_content_width}" y="28" text-anchor="end" fill="{faint}">No. {seed}</text>
    <line x2="{min_content_width}" y1="44" y2="44" stroke="{ink}" stroke-width="2"/>

    """
  for index, line in lines {
    svg.add("""
      <text y="{72 + 23 * index}">{line}</text>

      """)
  }

  Block { svg, width: min_content_width, height: 56 + 23 * lines.size }
}

// The weights to hang, from the lightest up. Those that are already in a pan are crossed off.
fn tray(weights: [Weight], clues: [Weight?]) -> Block {
  (step, per_row) = (52, 13)
  width = min(weights.size, per_row) * step + 32
  height = weights.size.ceil_div(per_row) * step + 16
  var svg: Html = """
    <rect width="{width}" height="{height}" rx="12" fill="#f3f1ea"/>

    """
  for index, weight in weights.sorted() {
    (x, y) = (16 + step / 2 + index % per_row * step, (index / per_row + 1) * step)
    cross: Html = if clues.has(weight) {
      """
        <path class="used" d="M-21 3l42-36" stroke="#d1392c" stroke-width="2.5"/>
        """
    } else {
      ""
    }

    svg.add("""
      <g class="tray" transform="translate({x} {y})">{picture.weight_block(weight)}{cross}</g>

      """)
  }

  Block { svg, width, height }
}

fn mobile_block(made: Puzzle, pans: [Weight?]) -> Block {
  drawn = picture.draw(made.mobile, made.spacing, pans)
  svg: Html = """
    <g transform="translate({-drawn.left} {-drawn.top})">
    {drawn.svg}</g>

    """
  Block { svg, width: drawn.width, height: drawn.height }
}
