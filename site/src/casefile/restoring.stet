// Turns a saved game into the one that its office opens with.
part of casefile

pub fn Casefile.restore(text: Str, office: Office) -> Casefile? {
  claim if result is some(file) { is_map_of(file.map, office.desks) and not file.is_thrown_out }
  claim match json.try_decode<Casefile>(text) {
    none => result is none
    some(saved) => result is some(file)
      and file.sent == saved.sent
      and file.is_closed == saved.is_closed
      and file.receipts == saved.receipts
      and file.score(office) == saved.score(office)
      and file.map
        == if is_map_of(saved.map, office.desks) { saved.map } else { blank_map(office.desks) }
  }

  saved = try json.try_decode<Casefile>(text)
  saved.reopened(office)
}

// A saved map of the wrong desks is replaced by a blank one. The rest of the game is still good.
pub fn Casefile.reopened(self, office: Office) -> Casefile {
  var file = self
  file.is_thrown_out = false
  if not is_map_of(file.map, office.desks) { file.map = blank_map(office.desks) }
  file
}

// Whether this saved game is reopened whole.
pub fn Casefile.is_intact(self, office: Office) -> Bool {
  claim result == (@reopened(office) == Casefile { ..self, is_thrown_out: false })

  is_map_of(@map, office.desks)
}
