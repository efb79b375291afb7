// Keeps each office's game in the browser.
import page { StorageArea }
import storage
import ./casefile { Casefile }
import ./moves { Move, after_moves }
import ./office { Address, Office }
import ./saves { Loss, SaveKind, Saves, mark_as_thrown_out }

pub const key_prefix = "casefile-"

fn key_of(address: Address) -> Text { "{key_prefix}{address.code()}" }

// An office's two saves have the same key. :unsent is Stet's name for the area that outlasts a
// crash, and has nothing to do with unsent forms, which drafts.stet keeps.
table area_of(kind: SaveKind) -> StorageArea {
  :current => :unsent
  :legacy  => :local
}

pub helper saved_game(address: Address, office: Office) {
  live name = key_of(address)
  live earlier = storage.slot(@name, Casefile(office), from_text: Casefile.restore(_, office))

  live latest = storage.slot(
    @name,
    @earlier.value,
    from_text: Casefile.restore(_, office),
    area: area_of(:current),
  )

  // A slot that has failed to save stops following other tabs, so `latest` is only ever read.
  live writer = storage.slot(
    @name,
    Casefile(office),
    from_text: Casefile.restore(_, office),
    area: area_of(:current),
    shows_notice: false,
  )

  pub var unsaved: List<Move> = []
  pub live file = after_moves(@latest.value, @unsaved, office)

  // These read the same two saves, to find whether each is intact. Like the slots above, one that
  // has found something keeps it, even if its save can't be read later on.
  live earlier_check = storage.slot(@name, true, from_text: Casefile.is_intact(_, office))

  live latest_check =
    storage.slot(@name, true, from_text: Casefile.is_intact(_, office), area: area_of(:current))

  live damage: Loss? = match (@latest_check.found, @earlier_check.found) {
    (none, none) if @latest_check.is_unreadable or @earlier_check.is_unreadable => :whole_file
    (none, some(_)) if @latest_check.is_unreadable => :current_save
    (some(false), _) | (none, some(false)) => :map
    else => none
  }

  // A change saves over the damage, perhaps before the player has heard of it.
  var saved_over: Loss? = none
  pub live loss = if @damage is none { @saved_over } else { @damage }

  // Saves the whole game, if the browser will. Returns whether the move changed anything.
  pub fn make(move: Move) -> Bool {
    @latest.read_again()
    @latest_check.read_again()
    @saved_over = @loss

    before = @file
    @unsaved.push(move)
    after = @file
    if after != @latest.value {
      @writer.set(after)
      if @writer.has_failed { return after != before }
      @latest.read_again()
    }

    @unsaved = []
    after != before
  }
}

pub fn played_offices() -> List<Address> {
  keys = SaveKind.all.flat_map(kind => Storage.keys(area_of(kind)))
  keys.filter_map(key => Address.parse(try key.strip_prefix(key_prefix)))
}

fn saves_of(address: Address) -> Saves {
  key = key_of(address)
  Saves { current: Storage.get(area_of(:current), key), legacy: Storage.get(area_of(:legacy), key) }
}

pub fn all_saves() -> Map<Address, Saves> {
  var found = Map<Address, Saves>()
  for address in played_offices() { found[address] = saves_of(address) }
  found
}

// Returns false if the browser wouldn't store the mark.
pub fn throw_out(address: Address) -> Bool {
  // No unsent form is touched. Nor is another office, since no two have the same code.
  claim before Storage.set(_, key, _) { key == "casefile-{address.code()}" }

  // Nothing is removed, and all that's stored is this office's own game, with its mark.
  claim before Storage.set(area, _, text) {
    last saves_of(address) returned saves
      and last mark_as_thrown_out(saves) returned some(rewrite)
      and area == (if rewrite.kind is :current { StorageArea.unsent } else { StorageArea.local })
      and text == rewrite.text
  }

  rewrite = mark_as_thrown_out(saves_of(address)) else return true
  Storage.set(area_of(rewrite.kind), key_of(address), rewrite.text)
}
