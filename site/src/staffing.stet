// Proposes desks at random. They're pruned and checked before they become an office.
import random { Rng }
import ./form { Answer, Field }
import ./procedure { Department, Desk }

// `intricacy` is the chance that a desk reads a second field. At most one form in `odds` suits the
// first client, and the odds are twice and three times as long for the other two.
pub table Level | title: Str      | objectors: Size | wavers: Size | intricacy: F64 | odds: Int {
  parish        | "Parish Office" | 5               | 1            | 0.6            | 6
  town          | "Town Hall"     | 7               | 2            | 0.85           | 12
  ministry      | "Ministry"      | 8               | 3            | 1.0            | 20
}

pub fn Level.most_desks(self) -> Int { @objectors + @wavers }

// Only the larger offices can spare a desk.
pub fn Level.fewest_desks(self) -> Int {
  if self is :parish { @most_desks() } else { @most_desks() - 1 }
}

pub fn propose_desks(edit rng: Rng, level: Level) -> List<Desk> {
  claim result.size <= level.most_desks()

  var desks = List<Desk>()
  for department in rng.sample(Department.all.filter(it => it.field is not none), level.objectors) {
    pattern = propose_pattern(edit rng, department, level)
    desks.push(Desk { department, pattern, duty: :objects })
  }

  for department in rng.sample(Department.all.filter(it => it.field is none), level.wavers) {
    pattern = propose_pattern(edit rng, department, level)
    count = rng.between(1, 3)
    at = rng.between(0, desks.size - count)
    desks.insert(at, Desk { department, pattern, duty: :waves_past(u8(count)) })
  }

  desks
}

// An objecting desk always reads its own field, which gives the player somewhere to start.
fn propose_pattern(edit rng: Rng, department: Department, level: Level) -> List<Answer> {
  first = department.field else Field.all[rng.below(Field.all.size)]
  if not rng.chance(level.intricacy) { return rng.sample(first.answers(), 1) }

  others = Field.all.filter(field => field != first)
  second = others[rng.below(others.size)]

  // Objections are broad and exceptions are narrow, as in any office.
  breadth = if department.field is none { 0.3 } else { 0.7 }
  pattern = propose_answers(edit rng, first, breadth) + propose_answers(edit rng, second, breadth)
  pattern.sorted_by(answer => Int(answer))
}

fn propose_answers(edit rng: Rng, field: Field, breadth: F64) -> List<Answer> {
  count = if rng.chance(breadth) { 2 } else { 1 }
  rng.sample(field.answers(), count)
}
