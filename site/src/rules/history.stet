// The steps that Undo can take back, since the reef was opened.
import ./swim { Swim }

// `before` is what the step replaced.
data Step { before: Swim, is_pinned: Bool, is_too_old: Bool = false }

// A step is too old once `most_steps` later ones have stood on it. It's then forgotten, unless it's
// pinned.
pub type History { most_steps: Size, steps: List<Step> = [], has_seen_hint: Bool = false }
  claim every step in @steps { step.is_pinned or not step.is_too_old }

pub fn History.new(most_steps: Size = 1000) -> History { History { most_steps } }

pub fn History.can_undo(self) -> Bool { not @steps.is_empty() }

pub fn History.record(edit self, take before: Swim, is_pinned: Bool = false) {
  @steps.push(Step { before, is_pinned })
  if @steps.size > @most_steps {
    @steps[@steps.size - 1 - @most_steps].is_too_old = true
    @steps.retain(is_remembered)
  }
}

fn is_remembered(step: Step) -> Bool { step.is_pinned or not step.is_too_old }

// What the pinned step replaced.
pub fn History.pinned(self) -> read Swim? { @steps.first_where(step => step.is_pinned)?.before }

pub fn History.unpin(edit self) {
  for edit step in @steps { step.is_pinned = false }

  @steps.retain(is_remembered)
}

pub fn History.note_hint(edit self) { @has_seen_hint = true }

// What taking back the latest step leads to from `now`. A hint can't be unseen, so after one, help
// goes back with the player. Until then, any help came from elsewhere, and stays with its own swim.
pub fn History.undo(edit self, now: Swim) -> Swim? {
  claim (result is none) == (old @steps).is_empty()
  claim if result is some(back) and (old @steps).last() is some(step) {
    back.voyage == step.before.voyage
      and back.shown == step.before.shown
      and back.is_helped == (step.before.is_helped or (@has_seen_hint and now.is_helped))
  }

  Step { before, .. } = try @steps.pop()
  if @has_seen_hint { before.with_help_of(now) } else { before }
}
