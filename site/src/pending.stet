// The games that have been left half done. These are found from their saves alone, since an office
// can take seconds to generate.
import json
import ./casefile { Casefile }
import ./mapping
import ./office { Address, Office }

// What the browser holds for one office: today's save, and the first version's.
pub data Saves { latest: Text?, earlier: Text? }

pub fn Saves.file(self) -> Casefile? { decode(@latest) else decode(@earlier) }

pub fn Saves.is_latest_unreadable(self) -> Bool { @latest is not none and decode(@latest) is none }

// What archive.saved_game opens the office with, or none if it has to start a new file.
spec fn Saves.restored(self, office: Office) -> Casefile? {
  if @latest is some(text) and Casefile.restore(text, office) is some(file) { return file }
  Casefile.restore(try @earlier, office)
}

// The list reads a save without its office, and still finds what the office would.
pub proof fn the_list_reads_what_the_office_would(saves: Saves, office: Office) {
  claim (saves.file() is none) == (saves.restored(office) is none)
  claim if saves.file() is some(file) {
    saves.restored(office) is some(opened)
      and opened.sent == file.sent
      and opened.is_closed == file.is_closed
      and opened.receipts == file.receipts
      and (opened.map == file.map or not mapping.is_map_of(file.map, office.desks))
  }
}

fn decode(text: Text?) -> Casefile? { json.try_decode<Casefile>(try text) }

pub data PendingGame { address: Address, forms_sent: Int }

spec fn comes_before(a: Address, b: Address) -> Bool {
  match (a.level, b.level) {
    (:parish, :town | :ministry) | (:town, :ministry) => true
    else => a.level == b.level and a.number < b.number
  }
}

pub fn pending_games(archive: Map<Address, Saves>, present: Address) -> List<PendingGame> {
  // No pending game is left out.
  claim every address, saves in archive {
    if address != present
        and saves.file() is some(file)
        and not file.is_closed
        and not file.is_thrown_out {
      result.has(PendingGame { address, forms_sent: file.sent.size })
    }
  }

  // Nothing else is listed, and each count is that office's own.
  claim every game in result {
    game.address != present
      and archive.get(game.address) is some(saves)
      and saves.file() is some(file)
      and not file.is_closed
      and not file.is_thrown_out
      and game.forms_sent == file.sent.size
  }

  claim every at in 1..result.size { comes_before(result[at - 1].address, result[at].address) }

  var games = List<PendingGame>()
  for address, saves in archive {
    invariant every game in games { not _rest.has(game.address) }
    invariant every later in 0..games.size {
      every earlier in 0..later { games[earlier].address != games[later].address }
    }

    if address == present { continue }
    file = saves.file() else continue
    if file.is_closed or file.is_thrown_out { continue }
    games.push(PendingGame { address, forms_sent: file.sent.size })
  }

  games.sort_by(game => (Int(game.address.level), game.address.number))
  games
}
