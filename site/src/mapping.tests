import ./form { every_form }
import ./samples { sample_office }

test "the player's own edits can turn a blank map into a perfect one" {
  desks = sample_office().desks
  var map = blank_map(desks)
  for desk in desks {
    for answer in desk.pattern { mark_answer(edit map, desk.department, answer, true) }
    if desk.duty is :waves_past(count) { set_wave(edit map, desk.department, count) }
  }

  expect count_explained(map, desks, every_form()) < 6561
  map.sort_by(
    guess => desks.find_where(desk => desk.department == guess.department)
      else panic("no such desk")
  )
  expect count_explained(map, desks, every_form()) == 6561
}
