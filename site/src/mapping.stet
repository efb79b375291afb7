// The player's map is their guess at the procedure. It's a list of desks like the real one, so it
// can stamp forms too, and it's judged by whether those stamps are the office's.
import ./form { Answer, Form }
import ./procedure { Department, Desk, stamp }

// The player is told which desks there are, and nothing about their order or their regulations.
pub fn blank_map(desks: [Desk]) -> List<Desk> {
  claim every desk in result {
    desk.pattern.is_empty() and desk.duty is :objects | :waves_past(1)
  }

  claim every at in 1..result.size { Int(result[at - 1].department) <= Int(result[at].department) }
  claim result.size == desks.size

  desks.map(desk => blank_desk(desk.department)).sorted_by(desk => Int(desk.department))
}

fn blank_desk(department: Department) -> Desk {
  Desk {
    department,
    pattern: [],
    duty: if department.field is none { :waves_past(1) } else { :objects },
  }
}

pub fn mark_answer(edit map: List<Desk>, department: Department, answer: Answer, is_marked: Bool) {
  for edit desk in map {
    if desk.department != department { continue }
    desk.pattern.retain(other => other != answer)
    if is_marked { desk.pattern.push(answer) }
  }
}

pub fn set_wave(edit map: List<Desk>, department: Department, count: u8) {
  for edit desk in map {
    if desk.department == department { desk.duty = :waves_past(count) }
  }
}

pub fn explains(map: [Desk], desks: [Desk], form: Form) -> Bool {
  stamp(map, form) == stamp(desks, form)
}

pub fn count_explained(map: [Desk], desks: [Desk], forms: [Form]) -> Int {
  claim result == forms.count(form => stamp(map, form) == stamp(desks, form))

  // A map is only ever called right if it gives every one of the forms the office's own stamp.
  claim (result == forms.size) == every form in forms { stamp(map, form) == stamp(desks, form) }

  forms.count(form => explains(map, desks, form))
}
