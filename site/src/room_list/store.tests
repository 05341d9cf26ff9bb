// How the list is stored: through a crash, when storage is full, and from an earlier release.
import test_tabs { open_tab, wait }
import ../testing/samples { dear, link_to }
import ../testing/steps { forget_room, listed, open_quietly, orders, retitle, set_room, titles }
import ../testing/stored {
  cards_key, earlier_list_key, filed_entry, has_failed_to_save, note_key, store_dear_in,
  store_earlier_list, store_note,
}

with test_tabs

test "opening a room doesn't write to the saved cards" {
  tab = open_quietly("/#cards")
  tab.store(:unsent, cards_key, "tea leaves")
  tab.visit(link_to(dear))
  expect orders(tab) == "DEAR" and tab.stored(:unsent, cards_key) == "tea leaves"
}

// A crash spares the list's entries, and undoes the latest writes to :local. What was in :unsent
// comes back a moment after the next page opens.
test "a room that's the first thing opened after a crash is listed" {
  (oldest, older) = (link_to(dear, title: "Oldest"), link_to(dear, title: "Older"))
  crashed = open_quietly("/#staff")
  store_earlier_list(crashed, [oldest])
  store_note(crashed, older)
  set_room(crashed, ["DEAR"], title: "Old")
  expect filed_entry(crashed) is not none and crashed.stored(:local, note_key) is none

  store_note(crashed, older, is_heard: false)
  crashed.store(:unsent, earlier_list_key, none, is_heard: false)
  crashed.close()

  tab = open_tab(link_to(dear, title: "New"))
  store_earlier_list(tab, [oldest])
  wait(5s)
  tab.click("Staff Room")
  if each(false, true) { tab.reload() }
  expect listed(tab)
    == ["Oldest", "Older", "Old", "New"].map(title => "{title} / DEAR: 0 of 1 given").join(" / ")
}

test "a room whose tab closed before it was filed is listed, and a crash doesn't undo forgetting it" {
  tab = open_quietly("/#staff")
  brief = link_to(dear, title: "Brief")
  store_note(tab, brief)
  expect titles(tab) == ["Brief"]
  if each(false, true) { tab.reload() }
  forget_room(tab, "Brief")
  expect tab.stored(:local, note_key) is none

  store_note(tab, brief, is_heard: false)
  tab.reload()
  expect listed(tab) == ""
}

test "a room is listed until the page is reloaded, even if the browser can save nothing" {
  tab = open_quietly("/#staff")
  tab.set_storage_full(true)
  for title in ["One", "Two"] { set_room(tab, ["DEAR"], title: title) }

  expect titles(tab) == ["One", "Two"] and has_failed_to_save(tab)
}

test "an earlier release's rooms keep their order and cards, and can be forgotten and reworded" {
  sums = ["pie+rat=pirate", "ant+pie-pin=tea", dear]
  weeks = List.filled_by(3, at => link_to(sums[at], title: "Week {at + 1}"))
  tab = open_quietly("/#staff")
  store_earlier_list(tab, weeks)
  store_dear_in(tab, [weeks[2]])
  if each(false, true) {
    for week in weeks.reversed() { open_tab(week).close() }
  }

  tab.reload()
  expect titles(tab) == ["Week 1", "Week 2", "Week 3"] and tab.is_visible("1 card")
  forget_room(tab, "Week 1")
  retitle(tab, "Week 2", "Half term")
  tab.reload()
  expect listed(tab) == "Half term / TEA: 0 of 1 given / Week 3 / DEAR: 1 of 1 given"
}

test "new rooms follow an earlier release's, and one of each can be made into one" {
  tab = open_quietly("/#staff")
  store_earlier_list(tab, ["One", "Two"].map(title => link_to(dear, title: title)))
  for title in ["Three", "Four"] { set_room(tab, ["DEAR"], title: title) }

  expect titles(tab) == ["One", "Two", "Three", "Four"]
  (from, to, after) = each(("One", "Four", "Four Two Three"), ("Four", "One", "Two Three One"))
  retitle(tab, from, to)
  tab.reload()
  expect titles(tab).join(" ") == after
}

test "an earlier release's room that's forgotten and opened again goes last" {
  first_week = link_to("pie+rat=pirate", title: "Week 1")
  tab = open_quietly("/#staff")
  store_earlier_list(tab, [first_week, link_to("ant+pie-pin=tea", title: "Week 2")])
  set_room(tab, ["DEAR"], title: "Week 3")
  forget_room(tab, "Week 1")
  tab.reload()
  expect titles(tab) == ["Week 2", "Week 3"]

  tab.visit(first_week)
  tab.click("Staff Room")
  tab.reload()
  expect titles(tab) == ["Week 2", "Week 3", "Week 1"]
}
