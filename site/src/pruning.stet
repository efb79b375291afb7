// Closes the desks that a player could never find out about.
import ./form { Form, every_form }
import ./procedure { Desk, exception_applies, is_waved_past, objection_applies, route, stamp }

// The form gets as far as this desk, isn't waved past it, and is one that the desk acts on.
pub spec fn handles(desks: [Desk], at: Int, form: Form) -> Bool {
  0 <= at < desks.size
    and (every earlier in 0..at { not objection_applies(desks, form, earlier) })
    and not is_waved_past(desks, form, at, at)
    and desks[at].notices(form)
}

pub spec fn are_all_reached(desks: [Desk]) -> Bool {
  every at in 0..desks.size {
    any form: Form { handles(desks, at, form) }
  }
}

// Closing any one of the desks would change some form's stamp.
pub spec fn are_all_needed(desks: [Desk]) -> Bool {
  every at in 0..desks.size {
    any form: Form { stamp(without(desks, at), form) != stamp(desks, form) }
  }
}

// Removes each desk that no form reaches, and also each one that never changes a stamp. They go one
// at a time, since two desks can each be needless only because of the other.
pub fn prune(proposed: [Desk]) -> List<Desk> {
  claim are_all_reached(result)
  claim are_all_needed(result)
  claim every form: Form { stamp(result, form) == stamp(proposed, form) }
  claim result.size <= proposed.size
  claim terminates

  forms = every_form()
  var desks: List<Desk> = proposed
  loop {
    // A desk is only closed once every form has been tried without it.
    invariant every form: Form { stamp(desks, form) == stamp(proposed, form) }
    decreases desks.size

    idle = find_idle(desks, forms) else return desks
    desks = without(desks, idle)
  }
}

fn find_idle(desks: [Desk], forms: [Form]) -> Int? {
  claim if result is none { are_all_reached(desks) and are_all_needed(desks) }
  claim if result is some(idle) {
    0 <= idle < desks.size
      and every form in forms { stamp(without(desks, idle), form) == stamp(desks, form) }
  }

  for at in 0..desks.size {
    if form_decided_by(desks, at, forms) is none { return at }
  }

  none
}

// Finds a form that this desk acts on, and that would get another stamp if the desk were closed.
fn form_decided_by(desks: [Desk], at: Size, forms: [Form]) -> Form? {
  require at < desks.size
  claim if result is some(form) {
    handles(desks, at, form) and stamp(without(desks, at), form) != stamp(desks, form)
  }

  claim if result is none {
    every form in forms { stamp(without(desks, at), form) == stamp(desks, form) }
  }

  others = without(desks, at)
  for form in forms {
    is_handled = route(desks, form).get(at) is some(:waved | :returned)
    proof unhandled_form_keeps_its_stamp(desks, at, others, form)
    if is_handled and stamp(others, form) != stamp(desks, form) { return form }
  }

  none
}

// A wave that went past the closed desk is shortened, so that it still ends where it did.
fn without(desks: [Desk], closed: Int) -> List<Desk> {
  require 0 <= closed < desks.size
  claim closing_leaves(desks, closed, result)

  var others: List<Desk> = desks
  for at in 0..closed {
    if desks[at].duty is :waves_past(count) and closed <= at + count {
      others[at].duty = :waves_past(count - 1)
    }
  }

  _ = others.remove(closed)
  others
}

// Where the desk that's now at `at` stood before another was closed.
spec fn former_place(at: Int, closed: Int) -> Int {
  if at < closed { at } else { at + 1 }
}

spec fn closing_leaves(desks: [Desk], closed: Int, others: [Desk]) -> Bool {
  0 <= closed < desks.size and others.size == desks.size - 1 and every at in 0..others.size {
    is_carried_over(desks[former_place(at, closed)], others[at], closed - at)
  }
}

// `distance` is how far beyond this desk the closed one stood.
spec fn is_carried_over(before: Desk, after: Desk, distance: Int) -> Bool {
  after.department == before.department
    and after.pattern == before.pattern
    and if before.duty is :waves_past(count) and 1 <= distance <= count {
      after.duty is :waves_past(shorter) and shorter + 1 == count
    } else {
      after.duty == before.duty
    }
}

// This is why it's enough to try the forms that a desk handles.
proof fn unhandled_form_keeps_its_stamp(desks: [Desk], closed: Int, others: [Desk], form: Form) {
  require closing_leaves(desks, closed, others)
  claim handles(desks, closed, form) or stamp(others, form) == stamp(desks, form)

  prove every at in 0..others.size {
    if at < closed or not exception_applies(desks, form, closed) {
      objection_applies(others, form, at)
        == objection_applies(desks, form, former_place(at, closed))
    }
  } by {
    waves_are_kept(desks, closed, others, form, at, at)
  }
}

proof fn waves_are_kept(
  desks: [Desk],
  closed: Int,
  others: [Desk],
  form: Form,
  at: Int,
  count: Int,
) {
  require closing_leaves(desks, closed, others), 0 <= count <= at < others.size
  require count < closed or not exception_applies(desks, form, closed)
  claim is_waved_past(others, form, at, count)
    == is_waved_past(desks, form, former_place(at, closed), former_place(count, closed))
  decreases count

  if count > 0 {
    waves_are_kept(desks, closed, others, form, at, count - 1)
    waves_are_kept(desks, closed, others, form, count - 1, count - 1)
  }
}
