// What a browser might have stored. The keys and the JSON are spelled out here, and mustn't come
// from the page's code, so that a change to either fails the tests as it would fail old saves.
import test_tabs { BrowserTab }
import ./samples { dear }

pub const cards_key = "teapot-rebus"

// What a room is saved under, which is the part of its address after "/#".
pub fn id_of(address: Str) -> Text { address.strip_prefix("/#") else panic("it isn't an address") }

fn quoted(texts: [Str]) -> Text { texts.map(text => "\"{text}\"").join(", ") }

// Replaces the save, as another tab would. Each room is its id, and its cards with spaces between.
pub fn store_cards(tab: BrowserTab, rooms: [(Text, Text)], is_heard: Bool = true) {
  fields = rooms.map(((id, cards)) => "\"{id}\": [{quoted(cards.words().list())}]")
  tab.store(:unsent, cards_key, `{"cards": {` + fields.join(", ") + "}}", is_heard: is_heard)
}

// Stores a save in which each of the rooms at these addresses has had DEAR given.
pub fn store_dear_in(tab: BrowserTab, addresses: [Text], is_heard: Bool = true) {
  store_cards(tab, addresses.map(address => (id_of(address), "{dear}")), is_heard: is_heard)
}

// Earlier releases had one key for the whole list of rooms.
pub fn store_earlier_list(tab: BrowserTab, addresses: [Text]) {
  ids = addresses.map(address => id_of(address))
  tab.store(:unsent, "teapot-rebus-rooms", `{"ids": [` + quoted(ids.map(id => id[..])) + "]}")
}

pub const note_key = "teapot-rebus-note/1"

// Stores what a tab leaves if it opens a room and is closed before the list is saved.
pub fn store_note(tab: BrowserTab, address: Str, is_heard: Bool = true) {
  note = `{"room": "` + id_of(address) + `", "at": "2027-03-01T09:00:00Z"}`
  tab.store(:local, note_key, note, is_heard: is_heard)
}
