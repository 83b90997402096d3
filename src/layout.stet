// Says where each part of a mobile hangs, and how far apart hooks must be for nothing to collide.
//
// A mobile hangs in rows, with its top arm in row 0. Across a row, everything is measured in the
// arms' own unit of length, from the top pivot. Two parts of one row have to be `spacing` units
// apart, and the drawing makes a pan a little narrower than that.
import ./lever { Gap }
import ./mobile { Mobile }

pub type Spacing = Int where it >= 1

pub type Shape =
  | pan(Size)
  | rod     // Rods are listed from the bottom up, each after those that hang from it.
  | string  // It passes through this row on its way to a lower one.

pub data Span { left: Int, right: Int }

pub data Part {
  shape: Shape,
  row: Int,
  x: Int,  // Where its string comes down.
  span: Span,
  hook_position: Int?,  // If it's just below a hook, that hook's position on its arm.
}

// A stretch of one row, which is one unit wide.
pub spec data Spot { row: Int, x: Int }

// A thing takes up the spots from its left end until the next thing may start.
spec fn takes_up(row: Int, left: Int, right: Int, spacing: Spacing, spot: Spot) -> Bool {
  spot.row == row and left <= spot.x < right + spacing
}

// How many rods, strings and pans take up a spot, when the load hangs in `row` at `x`. This says
// where things hang from the mobile alone, so that `parts` can be held to it.
pub spec fn crowd(load: Mobile, row: Int, x: Int, spacing: Spacing, spot: Spot) -> Int {
  match load {
    :pan(_) => if takes_up(row, x, x, spacing, spot) { 1 } else { 0 }
    :arm(hooks) => {
      // A rod reaches from its pivot to each of its hooks.
      has_begun = x <= spot.x or any hook in hooks { x + hook.position <= spot.x }
      has_not_ended = spot.x < x + spacing
        or any hook in hooks { spot.x < x + hook.position + spacing }
      rod = if spot.row == row and has_begun and has_not_ended { 1 } else { 0 }
      rod + hooks.sum(hook => {
        string_crowd(row, row + hook.drop, x + hook.position, spacing, spot)
          + crowd(hook.load, row + hook.drop, x + hook.position, spacing, spot)
      })
    }
  }
}

// A string takes up a spot in each row between its ends.
spec fn string_crowd(top: Int, bottom: Int, x: Int, spacing: Spacing, spot: Spot) -> Int {
  if top < spot.row < bottom and x <= spot.x < x + spacing { 1 } else { 0 }
}

spec fn parts_at(all: [Part], spacing: Spacing, spot: Spot) -> Int {
  all.count(part => takes_up(part.row, part.span.left, part.span.right, spacing, spot))
}

pub fn parts(mobile: Mobile) -> List<Part> {
  // The parts take up just the spots that the mobile does, so none is left out or out of place.
  claim every spacing: Spacing {
    every spot: Spot {
      parts_at(result, spacing, spot) == crowd(mobile, 0, 0, spacing, spot)
    }
  }

  var found = List<Part>()
  add_parts(edit found, mobile, row: 0, x: 0, drop: 0, hook_position: none)
  found
}

// Adds a load that hangs `drop` rows below a hook in `row`, and the string that holds it.
fn add_parts(
  edit found: List<Part>,
  load: Mobile,
  row: Int,
  x: Int,
  drop: Int,
  hook_position: Int?,
) {
  claim every spacing: Spacing {
    every spot: Spot {
      parts_at(found, spacing, spot)
        == parts_at(old found, spacing, spot)
          + string_crowd(row, row + drop, x, spacing, spot)
          + crowd(load, row + drop, x, spacing, spot)
    }
  }

  point = Span { left: x, right: x }
  if drop > 1 {
    found.push(Part { shape: :string, row: row + 1, x, span: point, hook_position })
    return add_parts(edit found, load, row + 1, x, drop - 1, none)
  }

  match load {
    :pan(pan) =>
      found.push(Part { shape: :pan(pan), row: row + drop, x, span: point, hook_position })
    :arm(hooks) => {
      var span = point
      for at, hook in hooks {
        invariant every spacing: Spacing {
          every spot: Spot {
            parts_at(found, spacing, spot)
              == parts_at(old found, spacing, spot) + hooks[..at].sum(done => {
                string_crowd(row + drop, row + drop + done.drop, x + done.position, spacing, spot)
                  + crowd(done.load, row + drop + done.drop, x + done.position, spacing, spot)
              })
          }
        }

        invariant span.left <= x <= span.right
        invariant every done in hooks[..at] { span.left <= x + done.position <= span.right }
        invariant span.left == x or any done in hooks { span.left == x + done.position }
        invariant span.right == x or any done in hooks { span.right == x + done.position }

        hook_x = x + hook.position
        add_parts(edit found, hook.load, row + drop, hook_x, hook.drop, hook.position)
        span = span.joined(Span { left: hook_x, right: hook_x })
      }

      found.push(Part { shape: :rod, row: row + drop, x, span, hook_position })
    }
  }
}

fn Span.joined(self, other: Span) -> Span {
  Span { left: min(@left, other.left), right: max(@right, other.right) }
}

pub fn Span.width(self) -> Int { @right - @left }

pub fn nothing_collides(all: [Part], spacing: Spacing) -> Bool {
  claim if result {
    every spot: Spot { parts_at(all, spacing, spot) <= 1 }
  }

  every i in 0..all.size {
    every j in 0..i {
      all[i].row != all[j].row
        or all[i].span.right + spacing <= all[j].span.left
        or all[j].span.right + spacing <= all[i].span.left
    }
  }
}

// How far a load reaches to each side of its string, in each row from the top down.
pub data Outline { rows: List<Span> }

pub fn outline(mobile: Mobile) -> Outline {
  var rows = List<Span>()
  for part in parts(mobile).sorted_by(part => part.row) {
    if part.row == rows.size { rows.push(part.span) }
    rows[part.row] = rows[part.row].joined(part.span)
  }

  Outline { rows }
}

// The outline below a hook, when the load hangs `drop` rows down.
pub fn Outline.lowered(self, drop: Int) -> Outline {
  Outline { rows: List.filled(drop - 1, Span { left: 0, right: 0 }) + @rows }
}

pub fn Outline.span(self) -> Span {
  var span = Span { left: 0, right: 0 }
  for row in @rows { span = span.joined(row) }
  span
}

// Slides each load up to those on its left, and returns the gaps between their hooks. Any wider
// gaps keep the loads apart too.
pub fn min_gaps(loads: [Outline], spacing: Spacing) -> List<Gap> {
  var offsets: List<Int> = [0]
  for next in 1..loads.size {
    var offset = offsets[next - 1] + spacing
    for earlier in 0..next {
      for row, span in loads[next].rows {
        neighbor = loads[earlier].rows.get(row) else break
        offset = max(offset, offsets[earlier] + neighbor.right + spacing - span.left)
      }
    }

    offsets.push(offset)
  }

  List.filled_by(loads.size - 1, gap => Gap(offsets[gap + 1] - offsets[gap]))
}
