import ./samples {
  admirals_form, bakers_form, form_with, sample_office, vicars_attempt, vicars_form,
}

test "the game is won once each client has an approved form" {
  office = sample_office()
  var file = Casefile(office)
  file.submit(form_with([:vicar, :wagon, :crown]))
  file.submit(form_with([:vicar, :castle, :crown, :bucket]))
  expect file.permit_count(office) == 0

  file.submit(vicars_form())
  file.submit(vicars_form().amended([:cake]))
  file.submit(bakers_form())
  expect file.permit_count(office) == 2 and file.forms_to_win(office) is none
  expect file.permit(office, office.clients[0].particulars) == vicars_form()

  file.submit(admirals_form())
  expect file.permit_count(office) == 3 and file.forms_to_win(office) == 6
  file.submit(admirals_form().amended([:music]))
  expect file.forms_to_win(office) == 6
}

// A thorough run also damages this text, which it doesn't do in a page test.
test "a game with forms, guesses and corrections is restored as it was saved" {
  office = sample_office()
  var file = Casefile(office)
  file.submit(vicars_form())
  file.submit(bakers_form())
  file.submit(form_with([:admiral]))
  expect file.buy_correction(office, :parish, form_with([:admiral]), 6)
  file.mark_answer(:hats, :crown, true)
  file.set_wave(:loopholes, 3)
  file.close()
  expect Casefile.restore(json.encode(file), office) == file
}

test "a correction is sold once, for a returned form of a client who's still waiting" {
  office = sample_office()
  var file = Casefile(office)
  expect not file.buy_correction(office, :parish, vicars_attempt(), 6)
  for form in [Form(), vicars_attempt(), form_with([:admiral])] { file.submit(form) }
  expect not file.buy_correction(office, :parish, Form(), 6)
  expect file.buy_correction(office, :parish, form_with([:admiral]), 6)
  expect not file.buy_correction(office, :parish, form_with([:admiral]), 6)

  expect file.can_buy_correction(office, vicars_attempt())
  if each(true, false) { file.submit(vicars_form()) } else { file.close() }
  expect not file.buy_correction(office, :parish, vicars_attempt(), 6)
  expect file.receipts == [Receipt { form: form_with([:admiral]), fee: 6 }]
}

test "the fee is halved for a map that explains every stamp, and is never more than was shown" {
  (level, has_map, shown, charged) = each(
    (Level.parish, false, u8(6), 6),
    (Level.town, false, u8(8), 8),
    (Level.ministry, false, u8(12), 12),
    (Level.parish, true, u8(6), 3),
    (Level.town, true, u8(8), 4),
    (Level.ministry, true, u8(12), 6),
    (Level.parish, false, u8(3), 3),
  )
  office = sample_office()
  var file = Casefile(office)
  file.submit(vicars_attempt())
  file.mark_answer(:waterworks, :pond, has_map)
  expect file.buy_correction(office, level, vicars_attempt(), shown)
  file.mark_answer(:waterworks, :pond, not has_map)
  expect file.fees() == charged
}

test "the score is the winning form's number plus the fees, and then stays as it is" {
  office = sample_office()
  var file = Casefile(office)
  file.submit(vicars_attempt())
  expect file.buy_correction(office, :parish, vicars_attempt(), 6) and file.score(office) is none
  for form in [vicars_form(), bakers_form(), admirals_form()] { file.submit(form) }
  expect file.score(office) == 10

  file.submit(form_with([:admiral]))
  expect not file.buy_correction(office, :parish, form_with([:admiral]), 6)
  expect file.score(office) == 10
}

test "a game that's thrown out is restored whole, however far it had got" {
  office = sample_office()
  var file = Casefile(office)
  for form in [vicars_attempt(), bakers_form(), admirals_form()] { file.submit(form) }
  file.mark_answer(:hats, :crown, true)
  last_move = each("none", "win", "give up", "buy")
  match last_move {
    "win" => file.submit(vicars_form())
    "give up" => file.close()
    "buy" => expect file.buy_correction(office, :parish, vicars_attempt(), 6)
    else => {}
  }

  expected = copy file
  file.unlist()
  expect Casefile.restore(json.encode(file), office) == expected
  expect json.decode<Casefile>(json.encode(file)).is_intact(office)
}
