// What a browser might have stored. The keys and the JSON are spelled out here, and mustn't come
// from the page's code, so that a change to either fails the tests as it would fail old saves.
import test_tabs { BrowserTab, TabStorageArea, css }
import ./samples { dear }

pub const cards_key = "teapot-rebus"

// What a room is saved under, which is the part of its address after "/#".
pub fn id_of(address: Str) -> Text { address.strip_prefix("/#") else panic("it isn't an address") }

fn quoted(texts: [Str]) -> Text { texts.map(text => "\"{text}\"").join(", ") }

// Replaces the save, as another tab would. Each room is its id, and its cards with spaces between.
pub fn store_cards(tab: BrowserTab, rooms: [(Text, Text)], is_heard: Bool = true) {
  fields = rooms.map(((id, cards)) => "\"{id}\": [{quoted(cards.words().list())}]")
  tab.store(:unsent, cards_key, `{"cards": {` + fields.join(", ") + "}}", is_heard: is_heard)
}

// Stores a save in which each of the rooms at these addresses has had DEAR given.
pub fn store_dear_in(tab: BrowserTab, addresses: [Text], is_heard: Bool = true) {
  store_cards(tab, addresses.map(address => (id_of(address), "{dear}")), is_heard: is_heard)
}

// Earlier releases had one key for the whole list of rooms.
pub const earlier_list_key = "teapot-rebus-rooms"

pub fn store_earlier_list(tab: BrowserTab, addresses: [Text]) {
  ids = addresses.map(address => id_of(address))
  tab.store(:unsent, earlier_list_key, `{"ids": [` + quoted(ids.map(id => id[..])) + "]}")
}

pub const note_key = "teapot-rebus-note/1"

// Stores what a tab leaves if it opens a room and is closed before the list is saved.
pub fn store_note(tab: BrowserTab, address: Str, is_heard: Bool = true) {
  note = `{"room": "` + id_of(address) + `", "at": "2027-03-01T09:00:00Z"}`
  tab.store(:local, note_key, note, is_heard: is_heard)
}

// The list's entry for the room of `store_note`, once a page has filed that note.
pub fn filed_entry(tab: BrowserTab) -> Text? {
  tab.stored_file("teapot-rebus-roll/1")?.body.utf8_lossy()
}

// Every key and value in every area, and that entry. A test can't list the other entries, whose
// keys are random. To show that none is written, fill the storage and ask `has_failed_to_save`.
pub fn all_stored(tab: BrowserTab) -> List<(Text, Text?)> {
  texts = TabStorageArea.all.flat_map(area => {
    tab.stored_keys(area).map(key => ("{area.name} {key}", tab.stored(area, key)))
  })

  texts + [("entry", filed_entry(tab))]
}

pub fn has_failed_to_save(tab: BrowserTab) -> Bool { tab.is_visible(css("#notices [role=alert]")) }
