import test_tabs { BrowserTab, css, wait }
import ./testing/steps { on_shelves, open_quietly, orders }
import ./testing/stored { cards_key, store_cards }

with test_tabs

test "a save that's edited by hand can't use a thing twice, or give a wrong sum" {
  tab = open_quietly("/#tower")
  store_cards(tab, [("tower", "ham+sun+rat-star=human acorn+key+star-ant-cake=sorry rope=please")])
  wait(1s)
  expect orders(tab) == "SORRY, PLEASE, HUMAN ✓"
}

test "a save that can't be read starts the game afresh" {
  tab = open_quietly("/")
  tab.store(:unsent, cards_key, "tea leaves")
  tab.reload()
  steps.give(tab, "+boat -bat +pen")
  expect orders(tab) == "OPEN ✓, HELP, READ"
}

test "the game goes on when the browser can't save it" {
  tab = open_quietly("/")
  tab.set_storage_full(true)
  steps.give(tab, "+boat -bat +pen")
  steps.give(tab, "+apple +horn -apron")
  expect on_shelves(tab) == "BOOK CANDLE CANE LADDER"
}

// A browser that's killed loses its latest writes to :local, so this undoes them.
test "cards outlast a crash of the browser" {
  tab = open_quietly("/")
  on_disk = Map.of(tab.stored_keys(:local), key => (key, tab.stored(:local, key)))
  steps.give(tab, "+boat -bat +pen")
  steps.give(tab, "+apple +horn -apron")

  for key in tab.stored_keys(:local) {
    tab.store(:local, key, on_disk.get(key) else none, is_heard: false)
  }

  tab.reload()
  expect orders(tab) == "OPEN ✓, HELP ✓, READ"
}

fn open_with_save(address: Str, rooms: [(Text, Text)]) -> BrowserTab {
  tab = open_quietly(address)
  store_cards(tab, rooms)
  tab.reload()
  tab
}

fn album(tab: BrowserTab) -> Text {
  tab.texts(css("main li button")).join(" ").replace("Send ", "")
}

fn box_link(tab: BrowserTab) -> Text? { tab.attribute(css("nav a:last-child"), "href") }

const box_1 = """
  snail+pot-nail=stop ship+ant-hat=spin tie+car+pen-pan=recite ladder+cap+net-candle=depart
  """

test "a save from the first release still has all of its cards" {
  first_release = """
    \{"cards": \{
    "study": ["boat-bat+pen=open", "apple+horn-apron=help", "cane+ladder-candle=read"],
    "kitchen": ["brush+cat-hat=scrub", "ham+plate-lamp=heat", "pin+star-pan=stir",
      "broom+cup-comb=pour"],
    "nature_room": ["moth+planet-mop-net=halt", "crab+oven+rose-acorn=observe",
      "nest+skate-snake=test", "nail+tree-tie=learn"],
    "dormitory": ["ball+pen-bell=nap", "pie+star-tap=rise", "cone+scarf+skate-cake-rat=confess",
      "map+torch-pot=march"],
    "hall": ["rat+ship-harp=sit", "candle+ring+sword-crown-ladder=sing", "apple+car-pear=clap",
      "cone+heart-hat=encore"],
    "tower": ["acorn+key+star-ant-cake=sorry", "rope+saw+sled-sword=please",
      "ham+nail+sun-snail=human"],
    "box-1": ["snail+pot-nail=stop", "ship+ant-hat=spin", "tie+car+pen-pan=recite",
      "ladder+cap+net-candle=depart"]
    }}
    """
  tab = open_quietly("/")
  tab.store(:local, cards_key, first_release)
  tab.reload()
  expect tab.is_visible("Himself again, very nearly") and tab.is_visible("26 cards")
  expect box_link(tab) == "#box-2"

  // The first change keeps the rest of them, and the old save doesn't undo it.
  tab.visit("/#study")
  tab.click("Take it back")
  tab.reload()
  expect orders(tab) == "OPEN ✓, HELP ✓, READ" and tab.is_visible("25 cards")
}

test "the album and the count leave out each saved card that breaks a rule" {
  tab = open_with_save("/#cards", [
    ("tower", "ham+sun+rat-star=human acorn+key+star-ant-cake=sorry"),
    ("study", "coat-cat+pen=open bat=tab horn+apple-apron=help horn+apple-apron=help"),
    ("staff_room", "boat-bat+pen=open"),
    ("box-01", "ship+ant-hat=spin"),
    ("box-1", "rat=art snail+pot-nail=stop pin+snail-nail=spin"),
  ])
  expect album(tab) == "HUMAN HELP STOP" and tab.is_visible("3 cards")
}

test "a box isn't passed over just because four entries are saved for it" {
  entry = each("rubbish", "snail+pot-nail=stop")
  tab = open_with_save("/", [("box-1", "{entry} ".repeat(4))])
  expect box_link(tab) == "#box-1"
}

test "a finished box leads onward, whatever else is saved for it" {
  // The last two would stand in some other box, and the last has a thing that this one needs.
  stray = each("rubbish", "cake+bat-cat=bake", "hat+rope-pot=hear")
  tab = open_with_save("/#box-1", [("box-1", "{stray} {box_1}")])
  tab.click("Onward")
  expect tab.address() == "/#box-2" and tab.is_visible("4 cards")
}

test "another box's cards stop counting once the box that they're saved under is opened" {
  tab = open_with_save("/#box-2", [("box-1", box_1), ("box-2", box_1)])
  tab.click("4 cards")
  tab.reload()
  expect album(tab) == "STOP SPIN RECITE DEPART" and box_link(tab) == "#box-2"
}

test "a tab that missed another's order neither uses its things again nor loses it" {
  tab = open_quietly("/#tower")
  tab.click("HUMAN")
  store_cards(
    tab,
    [("tower", "acorn+key+star-ant-cake=sorry"), ("study", "boat-bat+pen=open")],
    is_heard: false,
  )
  steps.give(tab, "+ham +sun +rat -star")
  expect steps.status(tab) == "Matron has been here already, in another tab."
  steps.give(tab, "+rope +saw +sled -sword")
  tab.click("3 cards")
  expect album(tab) == "SORRY PLEASE OPEN"
}

test "a tab that missed a better sum for an order doesn't take that one back" {
  tab = open_with_save("/#tower", [("tower", "ham+sun+rat-star=human")])
  store_cards(tab, [("tower", "ham+nail+sun-snail=human")], is_heard: false)
  tab.click("Take back HUMAN")
  expect orders(tab) == "SORRY, PLEASE, HUMAN ✓" and tab.is_enabled("Add star")
}
