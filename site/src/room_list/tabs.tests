// The list as several tabs act on it. test/list_of_rooms.mjs also races them in a real browser.
import random
import test_tabs { BrowserTab, open_tab, wait }
import ../testing/samples { dear, link_to }
import ../testing/steps {
  follow_hints, forget_room, give, give_card, listed, open_quietly, orders, retitle, set_room,
  titles,
}
import ../testing/stored { cards_key, store_dear_in }

with test_tabs

test "a room that's forgotten in one tab starts afresh in another, and is listed if it's played" {
  player = open_quietly(link_to(dear, title: "One"))
  follow_hints(player)
  wait(5s)
  tab = open_quietly("/#staff")
  forget_room(tab, "One")
  wait(1s)
  expect orders(player) == "DEAR" and listed(tab) == ""

  follow_hints(player)
  wait(1s)
  expect listed(tab) == "One / DEAR: 1 of 1 given"
}

test "a tab that missed another's cards doesn't lose them by forgetting a room" {
  tab = open_quietly(link_to(dear, title: "One"))
  tab.click("Staff Room")
  store_dear_in(tab, ["One", "Two"].map(title => link_to(dear, title: title)), is_heard: false)
  forget_room(tab, "One")
  expect tab.is_visible("1 card") and listed(tab) == "Two / DEAR: 1 of 1 given"
}

test "a room that's forgotten just after another tab opened it stays gone until it's played" {
  tab = open_quietly("/#staff")
  set_room(tab, ["DEAR"], title: "Mun")
  player = open_tab(link_to(dear, title: "Mun"))
  wait(500ms)
  forget_room(tab, "Mun")
  wait(5s)
  tab.reload()
  expect listed(tab) == ""

  give_card(player, dear)
  wait(1s)
  expect listed(tab) == "Mun / DEAR: 1 of 1 given"
}

test "a room that's reworded just after another tab opened it isn't listed twice" {
  tab = open_quietly("/#staff")
  set_room(tab, ["DEAR"], title: "Mun")
  _ = open_tab(link_to(dear, title: "Mun"))
  wait(500ms)
  retitle(tab, "Mun", "Mum")
  wait(5s)
  tab.reload()
  expect listed(tab) == "Mum / DEAR: 0 of 1 given"
}

test "a tab that missed a room's being forgotten doesn't bring it back by taking back an order" {
  player = open_quietly(link_to(dear, title: "Mun"))
  give_card(player, dear)
  wait(5s)
  tab = open_quietly("/#staff")
  with_card = tab.stored(:unsent, cards_key)
  forget_room(tab, "Mun")
  wait(1s)

  // The player's tab is shown the card again, and then misses its going.
  without_card = tab.stored(:unsent, cards_key)
  player.store(:unsent, cards_key, with_card)
  player.store(:unsent, cards_key, without_card, is_heard: false)
  player.click("Take it back")
  tab.reload()
  expect listed(tab) == ""
}

type Title = ann | ben | cy

// A step is taken in the Staff Room's tab or in a new one, except that an order is given in the
// latest tab to have opened that room. A tab is left open unless it's only glanced at.
type Step =
  | set(Title)
  | open(Title)
  | glance(Title)
  | give(Title)
  | forget(Title)
  | reword(from: Title, to: Title)
  | pause
  | reload

// These are drawn from a seed, since a test that has parameters is run hundreds of times, and its
// random numbers lean so far toward 0 that two tabs get the same UUID.
fn drawn_steps(seed: Int) -> List<Step> {
  var luck = random.new(seed), steps: List<Step> = [:open(:ann), :open(:ben)]
  for _ in 0..25 {
    (title, other) = (Title.all[luck.below(3)], Title.all[luck.below(3)])
    kinds: List<Step> = [
      :set(title),
      :open(title),
      :glance(title),
      :give(title),
      :forget(title),
      :reword(title, other),
      :pause,
      :reload,
    ]
    steps.push(kinds[luck.below(kinds.size)])
  }

  steps
}

test "whatever the tabs do, the list has just the rooms that were set, opened or played since they went" {
  set_time_limit(120s)
  tab = open_quietly("/#staff")
  var players = Map<Title, BrowserTab>(), expected = List<Title>(), played = List<Title>()
  for step in drawn_steps(each(0..12)) {
    match step {
      :set(title) => set_room(tab, ["DEAR"], title: title.name)
      :open(title) => players[title] = open_tab(link_to(dear, title: title.name))
      :glance(title) => open_tab(link_to(dear, title: title.name)).close()
      :give(title) => {
        player = players.get(title) else continue
        if played.has(title) { continue }
        give_card(player, dear)
        played.push(title)
      }
      :forget(title) => {
        if not expected.has(title) { continue }
        forget_room(tab, title.name)
        expected.retain(other => other != title)
        played.retain(other => other != title)
      }
      :reword(from, to) => {
        if from == to or not expected.has(from) or (played.has(from) and played.has(to)) {
          continue
        }

        retitle(tab, from.name, to.name)
        expected =
          expected.filter(other => other != to).map(other => if other == from { to } else { other })
        played = played.map(other => if other == from { to } else { other })
      }
      :pause => wait(3s)
      :reload => tab.reload()
    }

    if step is :set(title) | :open(title) | :glance(title) | :give(title)
        and not expected.has(title) {
      expected.push(title)
    }

    wait(200ms)
    expect titles(tab) == expected.map(title => "{title.name}")
  }

  wait(5s)
  tab.reload()
  expect listed(tab)
    == expected
      .map(title => "{title.name} / DEAR: {played.count(other => other == title)} of 1 given")
      .join(" / ")
}
