// The games that have been left half done. These are found from their saves alone, since an office
// can take seconds to generate.
import json
import ./casefile { Casefile }
import ./office { Address, Office }

// What the browser holds for one office: today's save, and the first version's.
pub data Saves { latest: Text?, earlier: Text? }

pub fn Saves.file(self) -> Casefile? { decode(@latest) else decode(@earlier) }

fn decode(text: Text?) -> Casefile? { json.try_decode<Casefile>(try text) }

pub data PendingGame { address: Address, forms_sent: Int }

pub fn pending_games(archive: Map<Address, Saves>, present: Address) -> List<PendingGame> {
  var games = List<PendingGame>()
  for address, saves in archive {
    if address == present { continue }
    file = saves.file() else continue
    if file.is_closed or file.is_thrown_out { continue }
    games.push(PendingGame { address, forms_sent: file.sent.size })
  }

  games.sort_by(game => (Int(game.address.level), game.address.number))
  games
}
