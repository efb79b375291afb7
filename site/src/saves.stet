// The browser can hold two saves of an office's game. Every move writes the current one. The legacy
// one was left by the first version, and stands in while there's no current one that can be read.
import json
import ./casefile { Casefile }
import ./mapping
import ./office { Office }

pub type SaveKind = current | legacy

pub data Saves { current: Text?, legacy: Text? }

pub fn Saves.file(self) -> Casefile? { decode(@current) else decode(@legacy) }

fn Saves.is_current_unreadable(self) -> Bool { @current is not none and decode(@current) is none }

fn decode(text: Text?) -> Casefile? { json.try_decode<Casefile>(try text) }

pub fn readable(text: Str) -> Text? {
  if decode(text) is none { none } else { text }
}

// What the office should open with, or none if it has to start a new file.
spec fn Saves.restored(self, office: Office) -> Casefile? {
  if @current is some(text) and Casefile.restore(text, office) is some(file) { return file }
  Casefile.restore(try @legacy, office)
}

// The list reads a save without its office, and still finds what the office would.
pub proof fn the_list_reads_what_the_office_would(saves: Saves, office: Office) {
  claim (saves.file() is none) == (saves.restored(office) is none)
  claim if saves.file() is some(file) {
    saves.restored(office) is some(opened)
      and opened.sent == file.sent
      and opened.is_closed == file.is_closed
      and opened.receipts == file.receipts
      and (opened.map == file.map or not mapping.is_map_of(file.map, office.desks))
  }
}

// archive.stored_game opens an office in this way, from the game that the list finds.
pub proof fn the_office_opens_what_the_list_reads(saves: Saves, office: Office) {
  claim if saves.file() is some(file) { saves.restored(office) == some(file.reopened(office)) }
}

// What a damaged save has cost: the map, the moves since the legacy save, or everything.
pub type Loss = map | current_save | whole_file

// A save to store in place of one of an office's two.
pub data Rewrite { kind: SaveKind, text: Text }

spec fn Rewrite.applied_to(self, saves: Saves) -> Saves {
  if @kind is :current {
    Saves { ..saves, current: @text }
  } else {
    Saves { ..saves, legacy: @text }
  }
}

// Gives none if there's no game to throw out. Another tab may have finished it since it was listed.
pub fn mark_as_thrown_out(saves: Saves) -> Rewrite? {
  claim (result is not none) == (saves.file() is some(file) and not file.is_closed)

  // The game is marked, and is otherwise just as it was.
  claim if result is some(rewrite) and saves.file() is some(game) {
    if rewrite.applied_to(saves).file() returns found {
      found is some(kept)
        and kept.is_thrown_out
        and kept.sent == game.sent
        and kept.map == game.map
        and kept.receipts == game.receipts
        and kept.is_closed == game.is_closed
    }
  }

  var file = try saves.file()
  if file.is_closed { return none }
  file.unlist()

  // A save that can't be read is left for its office to report, so the legacy one is marked.
  kind: SaveKind = if saves.is_current_unreadable() { :legacy } else { :current }
  Rewrite { kind, text: json.encode(file) }
}
