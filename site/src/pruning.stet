// Closes the desks that a player could never find out about.
import ./form { Form, every_form }
import ./procedure { Desk, is_waved_past, objection_applies, route, stamp }

// The form gets as far as this desk, isn't waved past it, and is one that the desk acts on.
pub spec fn handles(desks: [Desk], at: Int, form: Form) -> Bool {
  0 <= at < desks.size
    and (every earlier in 0..at { not objection_applies(desks, form, earlier) })
    and not is_waved_past(desks, form, at, at)
    and desks[at].notices(form)
}

pub spec fn are_all_reached(desks: [Desk]) -> Bool {
  every at in 0..desks.size {
    any form: Form { handles(desks, at, form) }
  }
}

// Removes each desk that no form reaches, and also each one that never changes a stamp. They go one
// at a time, since two desks can each be needless only because of the other.
pub fn prune(drafted: [Desk]) -> List<Desk> {
  claim are_all_reached(result)

  forms = every_form()
  var desks: List<Desk> = drafted
  loop {
    idle = find_idle(desks, forms) else return desks
    desks = without(desks, idle)
  }
}

fn find_idle(desks: [Desk], forms: [Form]) -> Int? {
  claim if result is none { are_all_reached(desks) }

  for at in 0..desks.size {
    if form_decided_by(desks, at, forms) is none { return at }
  }

  none
}

// Finds a form that this desk acts on, and that would get another stamp if the desk were closed.
fn form_decided_by(desks: [Desk], at: Size, forms: [Form]) -> Form? {
  claim if result is some(form) { handles(desks, at, form) }

  others = without(desks, at)
  for form in forms {
    is_handled = route(desks, form).get(at) is some(:waved | :returned)
    if is_handled and stamp(others, form) != stamp(desks, form) { return form }
  }

  none
}

// A wave that went past the closed desk is shortened, so that it still ends where it did.
fn without(desks: [Desk], closed: Int) -> List<Desk> {
  var others: List<Desk> = desks
  for at in 0..closed {
    if desks[at].duty is :waves_past(count) and closed <= at + count {
      others[at].duty = :waves_past(count - 1)
    }
  }

  _ = others.remove(closed)
  others
}
