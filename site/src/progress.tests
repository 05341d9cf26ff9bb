import test_tabs { wait }
import ./steps { on_shelves, open_quietly, orders }

with test_tabs

test "a save that's edited by hand can't use a thing twice, or give a wrong sum" {
  tab = open_quietly("/#tower")
  written = `["ham+sun+rat-star=human", "acorn+key+star-ant-cake=sorry", "rope=please"]`
  tab.store(:local, "teapot-rebus", `{"cards": {"tower": ` + written + "}}")
  wait(1s)
  expect orders(tab) == "SORRY, PLEASE, HUMAN ✓"
}

test "a save that can't be read starts the game afresh" {
  tab = open_quietly("/")
  tab.store(:local, "teapot-rebus", "tea leaves")
  tab.reload()
  steps.give(tab, "+boat -bat +pen")
  expect orders(tab) == "OPEN ✓, HELP, READ"
}

test "the game goes on when the browser can't save it" {
  tab = open_quietly("/")
  tab.set_storage_full(true)
  steps.give(tab, "+boat -bat +pen")
  steps.give(tab, "+apple +horn -apron")
  expect on_shelves(tab) == "BOOK CANDLE CANE LADDER"
}
