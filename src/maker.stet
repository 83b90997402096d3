// Builds many mobiles for a set of weights, and makes a puzzle of the best.
import random { Rng }
import ./builder { Draft, Style }
import ./grouping { Grouping }
import ./layout { Spacing }
import ./mobile { Mobile, Weight, has_arm_with }
import ./puzzle { Puzzle, WeightSet }
import ./solver

// How hard to look. The first two count pans, so a larger mobile gets fewer drafts and tries.
pub data Effort {
  pans_to_build: Size = 3_000,
  pans_to_weigh: Size = 20_000_000,  // In each search for another placement.
  max_give_ups: Size = 8,  // How many drafts the solver may give up on before clues are used.
}

// What kind of mobile to look for. A single puzzle only asks for a style.
pub data Brief {
  style: Style,
  needs_three_hooks: Bool = false,  // On at least one arm.
  taken: List<Grouping> = [],       // It mustn't group the weights in any of these ways.
  splits_to_try: Size = builder.usual_splits,
}

pub spec fn meets(brief: Brief, mobile: Mobile, answer: [Weight]) -> Bool {
  (brief.style is :mixed or not has_arm_with(mobile, 3))
    and (not brief.needs_three_hooks or has_arm_with(mobile, 3))
    and every groups in brief.taken { not grouping.describes(groups, mobile, answer) }
}

// No weight is revealed unasked, unless the solver gave up on the mobile.
pub spec fn reveals_as_asked(made: Puzzle, hints: Size, effort: Effort) -> Bool {
  made.clue_count() == hints or (made.clue_count() > hints and solver_gave_up(made, effort))
}

spec fn solver_gave_up(made: Puzzle, effort: Effort) -> Bool {
  max_tries = effort.pans_to_weigh / made.weights.size
  solver.judge_unaided(made.mobile, made.answer, max_tries) is :undecided
}

fn Brief.allows(self, draft: Draft) -> Bool {
  claim if result { meets(self, draft.mobile, draft.answer) }

  has_three_hooks = draft.mobile.hook_counts().has(3)
  hooks_suit = if has_three_hooks { @style is :mixed } else { not @needs_three_hooks }
  hooks_suit and not @taken.has(grouping.of(draft.mobile, draft.answer))
}

// The same arguments always give the same puzzle, and `hints` doesn't change its mobile.
pub fn make(
  weights: WeightSet,
  style: Style,
  hints: Size,
  seed: Int,
  effort: Effort = Effort {},
) -> Puzzle {
  require hints < weights.size

  claim result.weights == weights and reveals_as_asked(result, hints, effort)

  var rng = random.new(seed)
  var made = make_to_brief(weights, Brief { style }, effort, edit rng)
  made.give_hints(hints, edit rng)
  made
}

// Makes a puzzle with no hints. The brief has to allow some mobile that has just one placement.
pub fn make_to_brief(weights: WeightSet, brief: Brief, effort: Effort, edit rng: Rng) -> Puzzle {
  claim result.weights == weights and meets(brief, result.mobile, result.answer)
  claim reveals_as_asked(result, 0, effort)

  max_tries = effort.pans_to_weigh / weights.size
  (draft, spacing) = choose_draft(weights.sorted(), brief, effort, max_tries, edit rng)
  Puzzle(weights, draft, spacing, max_tries, edit rng) catch e {
    panic("the builder made a bad draft: {e}")
  }
}

// Changing the mobile is better than revealing a weight. So this returns the best-looking draft
// that needs no clues, or else the best-looking that the solver gave up on.
//
// A draft with two placements is passed over, however many there are. Sooner or later one has just
// two hooks on every arm, and that can't have two. If the brief needs three hooks, it takes a
// coincidence of lengths to allow a second placement, and longer arms have fewer of those.
fn choose_draft(
  weights: [Weight],
  brief: Brief,
  effort: Effort,
  max_tries: Size,
  edit rng: Rng,
) -> (Draft, Spacing) {
  claim solver.judge_unaided(result.0.mobile, result.0.answer, max_tries) is not :ambiguous(_)
  claim meets(brief, result.0.mobile, result.0.answer)

  draft_count = max(effort.pans_to_build / weights.size, 1)
  max_give_ups = effort.max_give_ups.clamp(1, draft_count)
  var given_up = List<(Draft, Spacing)>(), min_spacing: Spacing = 1
  loop {
    invariant every held in given_up { meets(brief, held.0.mobile, held.0.answer) }

    (drafts, spacing) = drafts_that_fit(weights, brief, draft_count, min_spacing, edit rng)
    for draft in drafts.sorted_by(draft => awkwardness(draft, brief.style, spacing)) {
      match solver.judge_unaided(draft.mobile, draft.answer, max_tries) {
        :unique => return (draft, spacing)
        :ambiguous(_) => continue
        :undecided => given_up.push((draft, spacing))
      }

      if given_up.size == max_give_ups { return given_up[0] }
    }

    // As few as one draft may have fitted. More do with wider pans.
    min_spacing = 2 * spacing
  }
}

// Returns at least one draft that the brief allows, whose pans can be read when it's fitted to a
// page, and its spacing. Some weights, such as 1 and 1,000, need long arms, so their pans have to
// be many units wide.
//
// This ends because a mobile needs less than one `spacing` for each pan, plus the slack that makes
// its arms balance, and the slack doesn't grow with the spacing.
fn drafts_that_fit(
  weights: [Weight],
  brief: Brief,
  count: Size,
  min_spacing: Spacing,
  edit rng: Rng,
) -> (List<Draft>, Spacing) {
  claim every draft in result.0 { meets(brief, draft.mobile, draft.answer) }

  max_pans_across = max(20, 2 * weights.size)
  var spacing = min_spacing
  loop {
    var drafts = List.filled_by(count, _ => {
      builder.build(weights, brief.style, spacing, random.new(rng.next()), brief.splits_to_try)
    })

    drafts.retain(draft => layout.outline(draft.mobile).span().width() <= max_pans_across * spacing)
    drafts.retain(draft => brief.allows(draft))
    if not drafts.is_empty() { return (drafts, spacing) }
    spacing *= 2
  }
}

// Lower is better. A mixed puzzle should have both kinds of arm, since one with two hooks gives a
// student somewhere to start. After that, small mobiles with short arms are best.
fn awkwardness(draft: Draft, style: Style, spacing: Spacing) -> (Bool, Int) {
  hook_counts = draft.mobile.hook_counts()
  lacks_variety = style is :mixed and not (hook_counts.has(2) and hook_counts.has(3))
  outline = layout.outline(draft.mobile)
  positions = layout.parts(draft.mobile).filter_map(part => part.hook_position)
  longest = positions.map(position => position.abs()).max() else panic("a mobile has an arm")
  (lacks_variety, outline.span().width() + longest + 2 * outline.rows.size * spacing)
}
