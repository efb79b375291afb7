import ./samples { admirals_form, bakers_form, form_with, sample_office, vicars_form }

test "the game is won once each client has an approved form" {
  office = sample_office()
  var file = Casefile(office)
  file.submit(form_with([:vicar, :wagon, :crown]))
  file.submit(form_with([:vicar, :castle, :crown, :bucket]))
  expect file.permit_count(office) == 0

  file.submit(vicars_form())
  file.submit(vicars_form().amended([:cake]))
  file.submit(bakers_form())
  expect file.permit_count(office) == 2 and file.forms_to_win(office) is none
  expect file.permit(office, office.clients[0].particulars) == vicars_form()

  file.submit(admirals_form())
  expect file.permit_count(office) == 3 and file.forms_to_win(office) == 6
  file.submit(admirals_form().amended([:music]))
  expect file.forms_to_win(office) == 6
}

// A thorough run also damages this text, which it doesn't do in a page test.
test "a game with forms and guesses is restored as it was saved" {
  office = sample_office()
  var file = Casefile(office)
  file.submit(vicars_form())
  file.submit(bakers_form())
  file.mark_answer(:hats, :crown, true)
  file.set_wave(:loopholes, 3)
  file.close()
  expect Casefile.restore(json.encode(file), office) == file
}
