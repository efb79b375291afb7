// Where the browser keeps each office's game. That's the :unsent area, which outlasts a crash.
// Browsers may also hold games in :local, and each of those is carried over at its next change.
import json
import page { StorageArea }
import storage
import ./casefile { Casefile, Loss }
import ./moves { Move, after_moves }
import ./office { Address, Office }
import ./pending { Saves }

pub const key_prefix = "casefile-"

fn key_of(address: Address) -> Text { "{key_prefix}{address.code()}" }

pub helper saved_game(address: Address, office: Office) {
  live name = key_of(address)
  live earlier = storage.slot(@name, Casefile(office), from_text: Casefile.restore(_, office))

  live latest =
    storage.slot(@name, @earlier.value, from_text: Casefile.restore(_, office), area: :unsent)

  // A slot that has failed to save stops following other tabs, so `latest` is only ever read.
  live writer = storage.slot(
    @name,
    Casefile(office),
    from_text: Casefile.restore(_, office),
    area: :unsent,
    shows_notice: false,
  )

  pub var unsaved: List<Move> = []
  pub live file = after_moves(@latest.value, @unsaved, office)

  // These read the same two saves, to find whether each is intact. Like the slots above, one that
  // has found something keeps it, even if its save can't be read later on.
  live earlier_check = storage.slot(@name, true, from_text: Casefile.is_intact(_, office))

  live latest_check =
    storage.slot(@name, true, from_text: Casefile.is_intact(_, office), area: :unsent)

  live damage: Loss? = match (@latest_check.found, @earlier_check.found) {
    (none, none) if @latest_check.is_unreadable or @earlier_check.is_unreadable => :whole_file
    (none, some(_)) if @latest_check.is_unreadable => :latest_file
    (some(false), _) | (none, some(false)) => :map
    else => none
  }

  // A change saves over the damage, perhaps before the player has heard of it.
  var saved_over: Loss? = none
  pub live loss = if @damage is none { @saved_over } else { @damage }

  // Saves the whole game, if the browser will. Returns whether the move changed anything.
  pub fn make(move: Move) -> Bool {
    @latest.read_again()
    @latest_check.read_again()
    @saved_over = @loss

    before = @file
    @unsaved.push(move)
    after = @file
    if after != @latest.value {
      @writer.set(after)
      if @writer.has_failed { return after != before }
      @latest.read_again()
    }

    @unsaved = []
    after != before
  }
}

pub fn played_offices() -> List<Address> {
  keys = Storage.keys(:unsent) + Storage.keys(:local)
  keys.filter_map(key => Address.parse(try key.strip_prefix(key_prefix)))
}

fn saves_of(address: Address) -> Saves {
  key = key_of(address)
  Saves { latest: Storage.get(:unsent, key), earlier: Storage.get(:local, key) }
}

pub fn all_saves() -> Map<Address, Saves> {
  var found = Map<Address, Saves>()
  for address in played_offices() { found[address] = saves_of(address) }
  found
}

// A save to store in place of one of an office's two.
data Rewrite { area: StorageArea, text: Text }

spec fn Rewrite.applied_to(self, saves: Saves) -> Saves {
  if @area is :unsent {
    Saves { ..saves, latest: @text }
  } else {
    Saves { ..saves, earlier: @text }
  }
}

// Gives none if there's no game to throw out. Another tab may have finished it since it was listed.
fn mark_as_thrown_out(saves: Saves) -> Rewrite? {
  claim (result is not none) == (saves.file() is some(file) and not file.is_closed)

  // The game is marked, and is otherwise just as it was.
  claim if result is some(rewrite) and saves.file() is some(game) {
    if rewrite.applied_to(saves).file() returns found {
      found is some(kept)
        and kept.is_thrown_out
        and kept.sent == game.sent
        and kept.map == game.map
        and kept.receipts == game.receipts
        and kept.is_closed == game.is_closed
    }
  }

  var file = try saves.file()
  if file.is_closed { return none }
  file.unlist()

  // A save that can't be read is left for its office to report, so the earlier copy is marked.
  area: StorageArea = if saves.is_latest_unreadable() { :local } else { :unsent }
  Rewrite { area, text: json.encode(file) }
}

// Returns false if the browser wouldn't store the mark.
pub fn throw_out(address: Address) -> Bool {
  // No unsent form is touched. Nor is another office, since no two have the same code.
  claim before Storage.set(_, key, _) { key == "casefile-{address.code()}" }

  // Nothing is removed, and all that's stored is this office's own game, with its mark.
  claim before Storage.set(area, _, text) {
    last saves_of(address) returned saves
      and last mark_as_thrown_out(saves) returned some(rewrite)
      and area == rewrite.area
      and text == rewrite.text
  }

  rewrite = mark_as_thrown_out(saves_of(address)) else return true
  Storage.set(rewrite.area, key_of(address), rewrite.text)
}
