// How a room is laid out, in windows of every size.
import test_tabs { BoundingBox, BrowserTab, css, open_blank_tab, wait }
import ../testing/samples { birthday, birthday_room, dear, happy, link_to, mum }
import ../testing/sight { is_in_sight, is_inside, window_of }
import ../testing/steps { give, give_card, line, line_up, on_shelves, open_quietly, orders, status }

with test_tabs

test "in a narrow window, the blackboard doesn't hide the thing that has the focus" {
  set_time_limit(120s)
  tab = open_quietly("/#hall")
  tab.resize(390, 700)
  tab.press_in("Subtract car", "tab")
  expect tab.is_focused("Add cone")
  expect not tab.bounding_box("Add cone").overlaps(tab.bounding_box(css(".easel")))
}

test "Tab shows each of the shelves' buttons, whatever the window and however long the line" {
  set_time_limit(120s)
  tab = open_quietly("/#hall")
  things = on_shelves(tab).lower_ascii()
  for thing in things.words().list()[..each(0, 15)] { tab.click("Add {thing}") }

  // The objection lists every spare letter, which makes the blackboard as tall as it gets.
  tab.click("Rattle the lid")
  (width, height) = each((320, 600), (390, 800), (760, 600), (640, 400), (1280, 800))
  tab.resize(width, height)

  window = window_of(width, height)
  tab.focus("How to play")
  for _ in 0..30 {
    tab.press("tab")
    button = tab.bounding_box(css(".shelf :focus"))
    expect button.overlaps(window) and not button.overlaps(tab.bounding_box(css(".easel")))
  }
}

fn open_on_phone(address: Str) -> BrowserTab {
  tab = open_blank_tab()
  tab.add_touch_screen()
  tab.resize(360, 640)
  tab.visit(address)
  tab
}

// Whether each shelf is wholly in the window, and clear of the blackboard.
fn shelves_in_sight(tab: BrowserTab) -> List<Bool> {
  page = tab.bounding_box(css("html"))
  above_blackboard = BoundingBox { ..page, y: 0.0, height: tab.bounding_box(css(".easel")).y }
  tab.bounding_boxes(css(".shelf")).map(shelf => is_inside(shelf, above_blackboard))
}

test "on a small phone, every room opens with two whole shelves in sight" {
  set_time_limit(120s)
  var addresses =
    ["study", "kitchen", "nature_room", "dormitory", "hall", "tower", "box-1"].map(id => "/#{id}")
  for character in ["a", "W", "🎂", "\u{fdfd}"] {
    addresses.push(link_to(birthday_room, title: character.repeat(30), plea: character.repeat(80)))
  }

  tab = open_on_phone("/#cards")
  for address in addresses {
    tab.visit(address)
    expect shelves_in_sight(tab)[..2] == [true, true]
      and not tab.overflows_horizontally(css("html"))
  }
}

test "on a small phone, a finished room opens with two whole shelves in sight too" {
  set_time_limit(120s)

  // The last card is the one on show, and MUM's five objects would take a second row.
  sums = "{happy} {mum} {dear} {birthday}"
  address = link_to(sums, title: "W".repeat(30))
  tab = open_on_phone(address)
  for sum in sums.words() { give_card(tab, sum) }

  tab.visit("/#cards")
  tab.visit(address)
  expect tab.is_visible("Set a reply") and shelves_in_sight(tab)[..2] == [true, true]
}

test "on a small phone, each of four shelves can be scrolled clear, however long the line" {
  set_time_limit(120s)
  tab = open_on_phone(link_to(birthday_room))
  things = on_shelves(tab).lower_ascii()
  for thing in things.words().list()[..each(0, 20)] { tab.click("Add {thing}") }

  tab.click("Rattle the lid")
  tab.scroll_by(css("html"), 0.0, -2000.0)
  var were_seen = List.filled(4, false)
  for _ in 0..16 {
    for at, is_seen in shelves_in_sight(tab) { were_seen[at] = were_seen[at] or is_seen }
    tab.scroll_by(css("html"), 0.0, 40.0)
  }

  expect were_seen == [true, true, true, true]
}

// Whether every match is wholly in the window, and not cut off by the easel's edge.
fn is_on_easel(tab: BrowserTab, selector: Str, window: BoundingBox) -> Bool {
  [window, tab.bounding_box(css(".easel"))].all(frame => is_in_sight(tab, selector, frame))
}

const whole_blackboard = "[role=tab], .line, .remainder, .blackboard footer > *"

test "in a short window, a set room's refusal is in sight, and its last shelf can be used" {
  set_time_limit(120s)
  (width, height) = each((360, 560), (360, 500), (375, 553), (1366, 650))
  tab = open_quietly(link_to(birthday_room))
  tab.resize(width, height)
  tab.click("Subtract pan")
  expect status(tab) == "To subtract PAN, you'd be short of P, A and N."
  expect tab.texts(css(".blackboard footer button")) == ["Hint", "Wipe", "Rattle the lid"]
  expect is_on_easel(tab, whole_blackboard, window_of(width, height))

  tab.scroll_by(css("html"), 0.0, 2000.0)
  expect shelves_in_sight(tab)[3]
  give_card(tab, birthday)
  expect orders(tab) == "HAPPY, BIRTHDAY ✓, DEAR, MUM"
}

test "in a short window, the Kitchen's line and refusal are in sight" {
  set_time_limit(120s)
  tab = open_quietly("/#kitchen")
  tab.resize(360, 560)
  line_up(tab, "+plate -hat")
  expect line(tab) == "PLATE" and status(tab) == "To subtract HAT, you'd be short of H."
  expect is_on_easel(tab, whole_blackboard, window_of(360, 560))
}

test "in the smallest window, a dead end's message and its way out are in sight" {
  set_time_limit(120s)
  tab = open_quietly("/#tower")
  tab.resize(360, 500)
  give(tab, "+ham +sun +rat -star")
  expect tab.has_text(css(".dead-end"), "Your sum for HUMAN was right")
  expect is_on_easel(tab, ".dead-end p, .blackboard footer button", window_of(360, 500))

  tab.click("Take back HUMAN")
  expect tab.is_visible("0 cards") and tab.is_enabled("Add star")
}

// The sizes are on both sides of each change of layout. Each order has eight letters.
test "in any window from 360 by 500, each shelf can be used with the blackboard in sight" {
  set_time_limit(240s)
  tab = open_quietly(link_to(long_orders))
  things = on_shelves(tab).lower_ascii().words().list()
  count = each(1, 5, 20)
  for thing in things[..count] { tab.click("Add {thing}") }

  // The objection lists every spare letter, which makes it as long as a message gets.
  tab.click("Rattle the lid")
  wait(1s)
  for width in [360, 760, 761, 1180, 1181, 1920] {
    for height in [500, 599, 600, 1080] {
      tab.resize(width, height)
      for at in 0..4 {
        tab.scroll_by(css("html"), 0.0, tab.bounding_boxes(css(".shelf"))[at].y - 4.0)
        expect shelves_in_sight(tab)[at]
        expect is_on_easel(
          tab,
          "[role=tab], .scroller, .blackboard footer > *",
          window_of(width, height),
        )
      }

      // A long line may scroll, but what the last press did is in sight.
      scroller = tab.bounding_box(css(".scroller"))
      expect is_in_sight(tab, ".line li:last-child", scroller)
      expect is_in_sight(tab, ".remainder", scroller)
      expect count > 5 or is_in_sight(tab, ".line", scroller)
      expect not tab.overflows_horizontally(css("html"))
    }
  }

  tab.resize(360, 500)
  tab.scroll_by(css(".scroller"), 0.0, -2000.0)
  expect is_in_sight(tab, ".line li:first-child", tab.bounding_box(css(".scroller")))
}

const long_orders = """
  snake+lamp+torch-planet=shamrock comb+chair+pan-crab=champion bed+map+heart-bat=hampered
  book+ant+oven-van=notebook
  """
