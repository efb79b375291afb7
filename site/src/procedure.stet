// How a form travels along a list of desks. The office's secret procedure and the player's map of
// it are both such lists.
import json { Json }
import ./form { Answer, Field, Form }

// A department that has a field of its own objects to forms, and the others wave them on.
pub table Department | title: Str   | field: Field? {
  trades             | "Trades"     | :occupation
  housing            | "Housing"    | :dwelling
  feathers           | "Feathers"   | :plumage
  conduct            | "Conduct"    | :temper
  hats               | "Hats"       | :headwear
  waterworks         | "Waterworks" | :bathing
  rations            | "Rations"    | :diet
  motives            | "Motives"    | :purpose
  favours            | "Favours"    | none
  loopholes          | "Loopholes"  | none
  precedents         | "Precedents" | none
}

pub Department is Json

pub type Duty = objects | waves_past(count: u8)
pub Duty is Json

pub data Desk { department: Department, pattern: List<Answer>, duty: Duty }
pub Desk is Json

// A desk with no pattern, such as one that the player hasn't mapped yet, ignores every form.
pub fn Desk.notices(self, form: Form) -> Bool {
  claim result == (@pattern.size > 0 and form.fits(@pattern))

  not @pattern.is_empty() and form.fits(@pattern)
}

// What happens to a form at one desk.
pub type Step = passed | waved | skipped | returned

pub type Stamp = approved | returned(Department)

pub fn Stamp.title(self) -> Text {
  if self is :returned(department) { department.title } else { "Approved" }
}

// Whether one of the first `count` desks waves the form past the desk at `at`. A desk that the form
// was itself waved past never sees it, and so can't wave it anywhere.
pub spec fn is_waved_past(desks: [Desk], form: Form, at: Int, count: Int) -> Bool {
  decreases count

  if count <= 0 or count > desks.size { return false }
  last = count - 1
  is_waved_past(desks, form, at, last)
    or (desks[last].duty is :waves_past(reach)
      and at <= last + reach
      and desks[last].notices(form)
      and not is_waved_past(desks, form, last, last))
}

// A regulation applies if the form fits it, and no earlier desk has made an exception.
pub spec fn objection_applies(desks: [Desk], form: Form, at: Int) -> Bool {
  0 <= at < desks.size
    and desks[at].duty is :objects
    and desks[at].notices(form)
    and not is_waved_past(desks, form, at, at)
}

pub spec fn exception_applies(desks: [Desk], form: Form, at: Int) -> Bool {
  0 <= at < desks.size
    and desks[at].duty is :waves_past(_)
    and desks[at].notices(form)
    and not is_waved_past(desks, form, at, at)
}

// Gives a step for each desk in order, and ends at the desk that returns the form, if one does.
pub fn route(desks: [Desk], form: Form) -> List<Step> {
  claim result.size <= desks.size
  claim result.size == desks.size or result.last() == some(Step.returned)
  claim every at in 0..result.size {
    (result[at] == :skipped) == is_waved_past(desks, form, at, at)
  }

  claim every at in 0..result.size {
    (result[at] == :returned) == objection_applies(desks, form, at)
  }

  claim every at in 0..result.size { (result[at] == :waved) == exception_applies(desks, form, at) }

  // A player who is shown "passes" can conclude that the desk saw the form, and doesn't act on it.
  claim every at in 0..result.size {
    (result[at] == :passed) == not (is_waved_past(desks, form, at, at) or desks[at].notices(form))
  }

  claim every at in 0..result.size - 1 { not objection_applies(desks, form, at) }

  var steps = List<Step>(), next_stop = 0
  for at, desk in desks {
    invariant steps.size == at

    // One number is enough to remember every wave so far.
    invariant every later in at..desks.size {
      (later < next_stop) == is_waved_past(desks, form, later, at)
    }

    if at < next_stop {
      steps.push(:skipped)
    } else if not desk.notices(form) {
      steps.push(:passed)
    } else if desk.duty is :waves_past(count) {
      steps.push(:waved)
      next_stop = at + 1 + count
    } else {
      steps.push(:returned)
      return steps
    }
  }

  steps
}

pub fn first_objection(desks: [Desk], form: Form) -> Int? {
  claim if result is some(first) { objection_applies(desks, form, first) }
  claim every at in 0..(result else desks.size) { not objection_applies(desks, form, at) }

  steps = route(desks, form)
  if steps.last() is some(:returned) { steps.size - 1 } else { none }
}

// The stamp depends on nothing but the desks and the form, so identical forms get identical stamps.
pub fn stamp(desks: [Desk], form: Form) -> Stamp {
  claim (result is :approved)
    == every at in 0..desks.size { not objection_applies(desks, form, at) }
  claim every at in 0..desks.size {
    if objection_applies(desks, form, at)
        and (every earlier in 0..at { not objection_applies(desks, form, earlier) }) {
      result == :returned(desks[at].department)
    }
  }

  // A stamp never sends the player after a desk that has nothing against the form.
  claim if result is :returned(department) {
    any desk in desks {
      desk.department == department and desk.duty is :objects and form.fits(desk.pattern)
    }
  }

  first = first_objection(desks, form) else return :approved
  :returned(desks[first].department)
}
