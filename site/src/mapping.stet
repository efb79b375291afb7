// The player's map is their guess at the procedure. It's a list of desks like the real one, so it
// can stamp forms too, and it's judged by whether those stamps are the office's.
import extra/sortable/moves as sortable
import ./form { Answer, Form }
import ./procedure { Department, Desk, stamp }

// A card, and where on the map it was dropped.
pub type Drag = sortable.Move<Department>

// A map has a card for each of the office's desks, in any order, and no others.
pub fn is_map_of(map: [Desk], desks: [Desk]) -> Bool {
  claim result == (have_same_names(map, desks) and every card in map { can_be_drawn(card) })

  Department.all.all(department => count_named(map, department) == count_named(desks, department))
    and map.all(can_be_drawn)
}

pub spec fn have_same_names(a: [Desk], b: [Desk]) -> Bool {
  every department: Department {
    a.count(desk => desk.department == department) == b.count(desk => desk.department == department)
  }
}

fn count_named(desks: [Desk], department: Department) -> Int {
  desks.count(desk => desk.department == department)
}

// A card's controls can't change what kind of desk it is, and offer waves of one to three desks.
fn can_be_drawn(card: Desk) -> Bool {
  if card.department.field is none {
    card.duty is :waves_past(1..=3)
  } else {
    card.duty is :objects
  }
}

// The player is told which desks there are, and nothing about their order or their regulations.
pub fn blank_map(desks: [Desk]) -> List<Desk> {
  claim every desk in result {
    desk.pattern.is_empty() and desk.duty is :objects | :waves_past(1)
  }

  claim every at in 1..result.size { Int(result[at - 1].department) <= Int(result[at].department) }
  claim result.size == desks.size
  claim is_map_of(result, desks)
  claim is_permutation(result, desks.map(desk => desk.department).map(blank_desk))
  claim every card in result { identical(card, blank_desk(card.department)) }

  desks.map(desk => blank_desk(desk.department)).sorted_by(desk => Int(desk.department))
}

pub proof fn a_blank_map_gives_only_names(desks: [Desk], others: [Desk]) {
  require is_permutation(desks.map(desk => desk.department), others.map(desk => desk.department))
  claim blank_map(desks) == blank_map(others)

  permutation_sorted(
    blank_map(desks),
    blank_map(others),
    (a, b) => Int(a.department) < Int(b.department),
  )
}

fn blank_desk(department: Department) -> Desk {
  Desk {
    department,
    pattern: [],
    duty: if department.field is none { :waves_past(1) } else { :objects },
  }
}

pub fn mark_answer(edit map: List<Desk>, department: Department, answer: Answer, is_marked: Bool) {
  // If an edit changed anything else, the map might be replaced when it's next read.
  claim map.size == old map.size
  claim every at in 0..map.size {
    map[at].department == (old map)[at].department and map[at].duty == (old map)[at].duty
  }

  // One circle is drawn or rubbed out, and no other guess is lost.
  claim every at in 0..map.size {
    every guess: Answer {
      map[at].pattern.has(guess)
        == if map[at].department == department and guess == answer {
          is_marked
        } else {
          (old map)[at].pattern.has(guess)
        }
    }
  }

  for edit desk in map {
    if desk.department != department { continue }
    desk.pattern.retain(other => other != answer)
    if is_marked { desk.pattern.push(answer) }
  }
}

pub fn set_wave(edit map: List<Desk>, department: Department, count: u8) {
  claim map.size == old map.size
  claim every at in 0..map.size {
    map[at].department == (old map)[at].department
      and map[at].pattern == (old map)[at].pattern
      and map[at].duty
        == if map[at].department == department { :waves_past(count) } else { (old map)[at].duty }
  }

  for edit desk in map {
    if desk.department == department { desk.duty = :waves_past(count) }
  }
}

pub fn explains(map: [Desk], desks: [Desk], form: Form) -> Bool {
  stamp(map, form) == stamp(desks, form)
}

pub fn count_explained(map: [Desk], desks: [Desk], forms: [Form]) -> Int {
  claim result == forms.count(form => stamp(map, form) == stamp(desks, form))

  // A map is only ever called right if it gives every one of the forms the office's own stamp.
  claim (result == forms.size) == every form in forms { stamp(map, form) == stamp(desks, form) }

  forms.count(form => explains(map, desks, form))
}
