import random
import ./form { Answer }
import ./procedure { Department }
import ./samples { objector, waver }

test "a desk whose forms are all returned earlier is closed" {
  desks = [objector(:hats, [:crown]), objector(:rations, [:crown, :cake])]
  expect prune(desks) == [desks[0]]
  expect prune(desks.reversed()) == desks.reversed()
}

test "a desk that everyone is waved past is closed" {
  desks = [waver(:favours, [:baker, :vicar, :admiral], 1), objector(:hats, [:crown])]
  expect prune(desks) == []
}

test "closing a desk shortens the wave that went past it" {
  desks = [
    waver(:favours, [:vicar], 2),
    objector(:trades, [:vicar, :cake]),
    objector(:hats, [:crown]),
    objector(:housing, [:wagon]),
  ]
  expect prune(desks) == [waver(:favours, [:vicar], 1), desks[2], desks[3]]
}

// The patterns come from few answers, so that the desks often get in each other's way.
test "pruning changes no form's stamp" {
  var rng = random.new(each(0..8))
  answers: List<Answer> = [:baker, :vicar, :crown, :bonnet]
  desks = rng.sample(Department.all, 7).map(department => {
    pattern = rng.sample(answers, 2)
    if department.field is none {
      waver(department, pattern, u8(rng.between(1, 3)))
    } else {
      objector(department, pattern)
    }
  })

  pruned = prune(desks)
  expect pruned.size < desks.size
  expect every_form().all(form => stamp(pruned, form) == stamp(desks, form))
}
