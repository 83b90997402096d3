// Draws a mobile as SVG, with its top pivot at (0, 0).
//
// The layout only keeps parts apart within a row. So each part has to stay between its own row and
// the one above, and reach less than half of `spacing_pixels` past its span.
import markup
import ./layout { Part, Spacing }
import ./mobile { Mobile, Weight }

pub const spacing_pixels = 56
const row_pixels = 96
const ceiling_pixels = 60
pub const pan_pixels = 50     // The width of a pan's dish.
const min_visible_pixels = 7  // Points that are closer than this are hard to tell apart.

pub const ink = "#2b2d42"
pub const paper = "#ffffff"
const arm_colors: List<Text> = ["#d1392c", "#1d63b5", "#1f8a5b", "#8a4bb0", "#d9700b", "#0f8496"]

// Its box is in pixels, with the origin at the top pivot.
pub data Picture { svg: Html, left: Int, top: Int, width: Int, height: Int }

// A pan shows what `pans` has for it, and nothing else depends on the weights.
pub fn draw(mobile: Mobile, spacing: Spacing, pans: [Weight?]) -> Picture {
  var svg = ceiling(), arm_count = 0
  for part in layout.parts(mobile) {
    shape: Html = match part.shape {
      :string => string_down_to(0)
      :pan(pan) => hanging_pan(pans[pan])
      :rod => {
        arm_count += 1
        rod(part, spacing, arm_count - 1)
      }
    }

    tag: Html = if part.hook_position is some(at) { distance_tag(at, spacing) } else { "" }
    svg.add("""
      <g class="part" transform="translate({pixels(part.x, spacing)} {part.row * row_pixels})">{shape}{tag}</g>

      """)
  }

  outline = layout.outline(mobile)
  Picture {
    svg,
    left: (outline.span().left * spacing_pixels).floor_div(spacing) - spacing_pixels / 2,
    top: -ceiling_pixels - 8,
    width: (outline.span().width() * spacing_pixels).ceil_div(spacing) + spacing_pixels,
    height: (outline.rows.size - 1) * row_pixels + ceiling_pixels + 20,
  }
}

fn pixels(units: Int, spacing: Spacing) -> F64 { F64(units * spacing_pixels) / F64(spacing) }

fn is_visible(units: Int, spacing: Spacing) -> Bool {
  units * spacing_pixels >= min_visible_pixels * spacing
}

fn ceiling() -> Html {
  """
    <path d="M-26 -68h52q0 14-26 14t-26-14z" fill="{ink}"/>

    """
}

// The string from the row above, down to `y`.
fn string_down_to(y: Int, from: Int = -row_pixels) -> Html {
  """
    <line class="string" y1="{from}" y2="{y}" stroke="{ink}" stroke-width="1.5"/>
    """
}

// On a long arm, a hook can look as if it's right under the pivot. Then an arrow gives its side.
fn distance_tag(position: Int, spacing: Spacing) -> Html {
  distance = position.abs()
  label = if is_visible(distance, spacing) {
    "{distance}"
  } else if position < 0 {
    "◄{distance}"
  } else {
    "{distance}►"
  }

  size = font_size(label, 14, 42)
  width = 12 + text_width(label) * size / 5
  """
    <g transform="translate(0 {24 - row_pixels})"><rect x="{-width / 2}" y="-10" width="{width}" height="20" rx="10" fill="{paper}" stroke="#9aa0b1"/><text class="distance" y="{size / 3 + 1}" font-size="{size}" text-anchor="middle">{label}</text></g>
    """
}

// How far a pan's dish reaches to each side, and its hoop, which stands just inside that.
const rim = pan_pixels / 2
const foot = rim - 2

const hoop: Html = """
  <path d="M-{foot} 0v-26q0-26 {foot}-26t{foot} 26v26" fill="none" stroke="{ink}" stroke-width="1.5"/>
  """
const dish: Html = """
  <path d="M-{rim} 0h{pan_pixels}q-3 10-{rim} 10t-{rim}-10z" fill="#5c6378"/>
  """

fn hanging_pan(content: Weight?) -> Html {
  held: Html = if content is some(weight) { weight_block(weight) } else { "" }
  """
    {string_down_to(-52)}<g class="pan">{hoop}{held}{dish}</g>
    """
}

// A brass weight that stands on (0, 0).
pub fn weight_block(weight: Weight) -> Html {
  label = "{weight}"
  size = font_size(label, 18, 32)
  """
    <circle cy="-31" r="4" fill="none" stroke="#9c6f12" stroke-width="2.5"/><path d="M-20 0l4-27h32l4 27z" fill="#f7cf63" stroke="#9c6f12" stroke-linejoin="round"/><text class="weight" y="{size / 3 - 13}" font-size="{size}" font-weight="bold" text-anchor="middle">{label}</text>
    """
}

// The largest size, up to `usual`, at which the label fits in `width`.
fn font_size(label: Str, usual: Int, width: Int) -> Int {
  min(usual, width * 5 / text_width(label))
}

// An estimate, in fifths of the font's size.
fn text_width(label: Str) -> Int {
  label.char_list().sum(char => if char.is_digit() { 3 } else { 5 })
}

fn rod(part: Part, spacing: Spacing, arm: Size) -> Html {
  (left, right) = (part.span.left - part.x, part.span.right - part.x)
  var notches = List<Html>()
  if is_visible(1, spacing) {
    for unit in left..=right {
      notches.push("""
        <circle cx="{pixels(unit, spacing)}" r="2" fill="{paper}"/>
        """)
    }
  }

  string = string_down_to(-20, from: if part.row == 0 { -ceiling_pixels } else { -row_pixels })
  """
    {string}<line class="rod" x1="{pixels(left, spacing)}" x2="{pixels(right, spacing)}" stroke="{arm_color(arm)}" stroke-width="9" stroke-linecap="round"/>{notches}<path d="M0-4l-11-17h22z" fill="{arm_color(arm)}"/><g transform="translate(0 -27)">{arm_badge(arm)}</g>
    """
}

// Arms are numbered from 0, in the order that the layout lists their rods.
pub fn arm_badge(arm: Size) -> Html {
  name = arm_name(arm)
  size = font_size(name, 15, 18)
  """
    <circle r="12.5" fill="{arm_color(arm)}"/><text class="arm" y="{size / 3}" font-size="{size}" font-weight="bold" text-anchor="middle" fill="{paper}">{name}</text>
    """
}

fn arm_color(arm: Size) -> Str { arm_colors[arm % arm_colors.size] }

// A to Z, and then AA, AB and so on.
pub fn arm_name(arm: Size) -> Text {
  letter = "{Char(u8('A' + arm % 26))}"
  if arm < 26 { letter } else { arm_name(arm / 26 - 1) + letter }
}
