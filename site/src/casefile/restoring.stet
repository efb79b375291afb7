// Turns a saved game into the one that its office opens with.
part of casefile

// A saved map of the wrong desks is replaced by a blank one. The rest of the game is still good.
pub fn Casefile.restore(text: Str, office: Office) -> Casefile? {
  claim if result is some(file) { is_map_of(file.map, office.desks) and not file.is_thrown_out }
  claim match json.try_decode<Casefile>(text) {
    none => result is none
    some(saved) => result is some(file)
      and file.sent == saved.sent
      and file.is_closed == saved.is_closed
      and file.receipts == saved.receipts
      and file.score(office) == saved.score(office)
      and file.map
        == if is_map_of(saved.map, office.desks) { saved.map } else { blank_map(office.desks) }
  }

  var file = try json.try_decode<Casefile>(text)
  file.is_thrown_out = false
  if not is_map_of(file.map, office.desks) { file.map = blank_map(office.desks) }
  file
}

// Whether `restore` gives back the whole game that was saved, or none if it gives nothing.
pub fn Casefile.is_intact(text: Str, office: Office) -> Bool? {
  claim result == Casefile.restore(text, office).map(
    file => json.try_decode<Casefile>(text) is some(saved)
      and Casefile { ..saved, is_thrown_out: false } == file
  )

  saved = try json.try_decode<Casefile>(text)
  is_map_of(saved.map, office.desks)
}
