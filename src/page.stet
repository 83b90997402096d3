// What every printed page is made of: a heading, and other blocks below it.
import markup
import ./picture { ink, paper }

const margin = 48
const min_content_width = 720
pub const faint = "#5c6378"
pub const shade = "#f3f1ea"

// A strip of a page, which is drawn with (0, 0) at its top left, and is centered on the page.
pub data Block { svg: Html, width: Int, height: Int }

pub fn stack(blocks: [Block]) -> Html {
  width = 2 * margin + (blocks.map(block => block.width).max() else panic("an empty page"))
  var placed = List<Html>(), y = margin
  for block in blocks {
    placed.push("""
      <g transform="translate({(width - block.width) / 2} {y})">
      {block.svg}</g>

      """)
    y += block.height + margin / 2
  }

  height = y + margin / 2
  """
    <svg xmlns="http://www.w3.org/2000/svg" viewBox="0 0 {width} {height}" font-family="Helvetica, Arial, sans-serif" font-size="16" fill="{ink}">
    <rect width="{width}" height="{height}" fill="{paper}"/>
    {placed}</svg>

    """
}

pub fn heading(title: Str, caption: Str, lines: [Str]) -> Block {
  var svg: Html = """
    <text y="28" font-family="Georgia, serif" font-size="34" font-weight="bold">{title}</text>
    <text x="{min_content_width}" y="28" text-anchor="end" fill="{faint}">{caption}</text>
    <line x2="{min_content_width}" y1="44" y2="44" stroke="{ink}" stroke-width="2"/>

    """
  for index, line in lines {
    svg.add("""
      <text y="{72 + 23 * index}">{line}</text>

      """)
  }

  Block { svg, width: min_content_width, height: 56 + 23 * lines.size }
}

// A row of a table. `index` counts them from 0, and every other one is shaded.
pub fn striped_row(class: Str, index: Int, top: Int, width: Int, height: Int, cells: Html) -> Html {
  fill = if index % 2 == 0 { shade } else { paper }
  """
    <g class="{class}" transform="translate(0 {top})"><rect width="{width}" height="{height}" rx="6" fill="{fill}"/>{cells}</g>

    """
}
