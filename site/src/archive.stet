// Where the browser keeps each office's game.
import ./office { Address }

const key_prefix = "casefile-"

pub fn key_for(address: Address) -> Text { "{key_prefix}{address.code()}" }

pub fn played_offices() -> List<Address> {
  Storage.keys(:local).filter_map(key => Address.parse(try key.strip_prefix(key_prefix)))
}
