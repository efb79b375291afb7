// Keeps each office's game in the browser.
import page { StorageArea }
import storage
import ./casefile { Casefile }
import ./moves { Move, after_moves }
import ./office { Address, Office }
import ./saves { Loss, SaveKind, Saves, mark_as_thrown_out, readable }

pub const key_prefix = "casefile-"

fn key_of(address: Address) -> Text { "{key_prefix}{address.code()}" }

// An office's two saves have the same key. :unsent is Stet's name for the area that outlasts a
// crash, and has nothing to do with unsent forms, which drafts.stet keeps.
table area_of(kind: SaveKind) -> StorageArea {
  :current => :unsent
  :legacy  => :local
}

// The game that the browser holds, which follows what any tab saves.
helper stored_game(key: Text, office: Office) {
  // A slot keeps the last text that it could read, so a game outlives damage while it's open.
  live current = storage.slot(key, "", from_text: readable, area: area_of(:current))
  live legacy = storage.slot(key, "", from_text: readable, area: area_of(:legacy))
  live found = Saves { current: @current.found, legacy: @legacy.found }.file()

  pub live file = if @found is some(saved) { saved.reopened(office) } else { Casefile(office) }

  pub live damage: Loss? = match @found {
    none if @current.is_unreadable or @legacy.is_unreadable => :whole_file
    some(_) if @current.is_unreadable and @current.found is none => :current_save
    some(saved) if not saved.is_intact(office) => :map
    else => none
  }

  pub fn read_again() { @current.read_again() }
}

// The game that's being played: the stored one, and then any moves that the browser has refused.
pub helper saved_game(address: Address, office: Office) {
  live stored = stored_game(key_of(address), office)

  // A slot that has failed to save stops following other tabs, so writing has a slot of its own.
  live writer = storage.slot(
    key_of(address),
    Casefile(office),
    from_text: Casefile.restore(_, office),
    area: area_of(:current),
    shows_notice: false,
  )

  pub var unsaved: List<Move> = []
  pub live file = after_moves(@stored.file, @unsaved, office)

  // A move saves over any damage, perhaps before the player has heard of it.
  var saved_over: Loss? = none
  pub live loss = if @stored.damage is none { @saved_over } else { @stored.damage }

  // Returns whether the move changed the game.
  pub fn make(move: Move) -> Bool {
    // This tab may not have heard of another's move, which has to come first, or of new damage.
    @stored.read_again()
    @saved_over = @loss

    // Every move starts out unsaved, so `file` has it whether or not the browser takes it.
    before = @file
    @unsaved.push(move)
    is_changed = @file != before

    try_to_save()
    is_changed
  }

  fn try_to_save() {
    // Writing a game that hasn't changed would put it back on the list, if it was thrown out.
    if @file != @stored.file {
      @writer.set(@file)
      if @writer.has_failed { return }
      @stored.read_again()
    }

    // These can go only now that `stored` has them.
    @unsaved = []
  }
}

pub fn played_offices() -> List<Address> {
  keys = SaveKind.all.flat_map(kind => Storage.keys(area_of(kind)))
  keys.filter_map(key => Address.parse(try key.strip_prefix(key_prefix)))
}

fn saves_of(address: Address) -> Saves {
  key = key_of(address)
  Saves { current: Storage.get(area_of(:current), key), legacy: Storage.get(area_of(:legacy), key) }
}

pub fn all_saves() -> Map<Address, Saves> {
  var found = Map<Address, Saves>()
  for address in played_offices() { found[address] = saves_of(address) }
  found
}

// Returns false if the browser wouldn't store the mark.
pub fn throw_out(address: Address) -> Bool {
  // No unsent form is touched. Nor is another office, since no two have the same code.
  claim before Storage.set(_, key, _) { key == "casefile-{address.code()}" }

  // Nothing is removed, and all that's stored is this office's own game, with its mark.
  claim before Storage.set(area, _, text) {
    last saves_of(address) returned saves
      and last mark_as_thrown_out(saves) returned some(rewrite)
      and area == (if rewrite.kind is :current { StorageArea.unsent } else { StorageArea.local })
      and text == rewrite.text
  }

  rewrite = mark_as_thrown_out(saves_of(address)) else return true
  Storage.set(area_of(rewrite.kind), key_of(address), rewrite.text)
}
