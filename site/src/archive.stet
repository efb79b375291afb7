// Where the browser keeps each office's game. That's the :unsent area, which outlasts a crash.
// Browsers may also hold games in :local, and each of those is carried over at its next change.
import storage
import ./casefile { Casefile }
import ./office { Address, Office }

const key_prefix = "casefile-"

pub helper saved_game(address: Address, office: Office) {
  live name = "{key_prefix}{address.code()}"
  live earlier = storage.slot(@name, Casefile(office), from_text: Casefile.restore(_, office))

  live latest =
    storage.slot(@name, @earlier.value, from_text: Casefile.restore(_, office), area: :unsent)

  pub live file = @latest.value

  pub fn change(make_change: pure fn(edit Casefile)) { @latest.change(make_change) }
}

pub fn played_offices() -> List<Address> {
  keys = Storage.keys(:unsent) + Storage.keys(:local)
  keys.filter_map(key => Address.parse(try key.strip_prefix(key_prefix)))
}
