// Writes and reads the browser's saved games, for the page tests. The keys, the areas and the text
// are written out here, and not taken from the code, since they're what browsers hold already.
import json
import test_tabs { BrowserTab, TabStorageArea }
import ./casefile { Casefile }
import ./form { Form }
import ./playing { go_to, open_game }

pub table Kind | area: TabStorageArea {
  current      | :unsent
  legacy       | :local
}

fn key_of(code: Str) -> Text { "casefile-{code}" }

pub fn stored_save(tab: BrowserTab, code: Str = "parish-2", kind: Kind = :current) -> Text? {
  tab.stored(kind.area, key_of(code))
}

// The tab takes this for another tab's save. If `is_heard` is false, it isn't told.
pub fn store_save(
  tab: BrowserTab,
  text: Text?,
  code: Str = "parish-2",
  kind: Kind = :current,
  is_heard: Bool = true,
) {
  tab.store(kind.area, key_of(code), text, is_heard: is_heard)
}

pub const parish_cards = `[{"department":"trades","pattern":[],"duty":"objects"},`
  + `{"department":"conduct","pattern":[],"duty":"objects"},`
  + `{"department":"hats","pattern":[],"duty":"objects"},`
  + `{"department":"waterworks","pattern":[],"duty":"objects"},`
  + `{"department":"motives","pattern":[],"duty":"objects"},`
  + `{"department":"loopholes","pattern":[],"duty":{"waves_past":1}}]`

// This is how the first version saved a game at parish-2, and every version since can read it.
pub fn save_of(forms: List<Form>, map: Str = parish_cards, is_closed: Bool = false) -> Text {
  "\{\"sent\":{json.encode(forms)},\"map\":{map},\"is_closed\":{is_closed}}"
}

pub const unreadable_save = `{"sent":[{"answers":["cake"]}]}`

// The save is stored from another office, since a tab would keep any unsent forms that it had
// shown.
pub fn open_with_save(text: Text?, kind: Kind = :current, browser: Str = "tab") -> BrowserTab {
  tab = open_game("/?office=parish-4", browser: browser)
  store_save(tab, text, kind: kind, is_heard: false)
  go_to(tab, "parish-2")
  tab
}

// Has another tab act on this tab's game at parish-2. If `is_heard` is false, this one only learns
// of that when it comes to save.
pub fn meanwhile(tab: BrowserTab, is_heard: Bool, act: fn(BrowserTab)) {
  other = open_with_save(stored_save(tab), browser: if is_heard { "tab" } else { "other" })
  act(other)
  if not is_heard { store_save(tab, stored_save(other), is_heard: false) }
}

// The fees in the saved game at parish-2.
pub fn fees_paid(tab: BrowserTab) -> List<u8> {
  saved = stored_save(tab) else return []
  file = json.try_decode<Casefile>(saved) else panic("the page saves a game that can be read")
  file.receipts.map(receipt => receipt.fee)
}
