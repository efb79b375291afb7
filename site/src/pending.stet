// The games that have been left half done. These are found from their saves alone, since an office
// can take seconds to generate.
import ./office { Address }
import ./saves { Saves }

pub data PendingGame { address: Address, forms_sent: Int }

spec fn comes_before(a: Address, b: Address) -> Bool {
  match (a.level, b.level) {
    (:parish, :town | :ministry) | (:town, :ministry) => true
    else => a.level == b.level and a.number < b.number
  }
}

pub fn pending_games(archive: Map<Address, Saves>, present: Address) -> List<PendingGame> {
  // No pending game is left out.
  claim every address, saves in archive {
    if address != present
        and saves.file() is some(file)
        and not file.is_closed
        and not file.is_thrown_out {
      result.has(PendingGame { address, forms_sent: file.sent.size })
    }
  }

  // Nothing else is listed, and each count is that office's own.
  claim every game in result {
    game.address != present
      and archive.get(game.address) is some(saves)
      and saves.file() is some(file)
      and not file.is_closed
      and not file.is_thrown_out
      and game.forms_sent == file.sent.size
  }

  claim every at in 1..result.size { comes_before(result[at - 1].address, result[at].address) }

  var games = List<PendingGame>()
  for address, saves in archive {
    invariant every game in games { not _rest.has(game.address) }
    invariant every later in 0..games.size {
      every earlier in 0..later { games[earlier].address != games[later].address }
    }

    if address == present { continue }
    file = saves.file() else continue
    if file.is_closed or file.is_thrown_out { continue }
    games.push(PendingGame { address, forms_sent: file.sent.size })
  }

  games.sort_by(game => (Int(game.address.level), game.address.number))
  games
}
