// What a loss and its correction do to the sediment that the planner expects.
import test_tabs { BrowserTab, css, open_tab }
import ../helpers { correct, find_sequence, lose, open_cellar, take_offer }
import ../rules/helpers as setup

with test_tabs

fn expected(tab: BrowserTab, name: Str) -> Text { tab.value("Sediment expected in {name}") }

test "wine that was set aside is still clear after a loss" {
  set_time_limit(120s)
  cellar = setup.cellar_of([(500, setup.settling(0, 500)), (900, :clean)])
  tab = open_cellar(cellar)
  find_sequence(tab)
  tab.click("Mark as done")
  lose(tab, "V1", 10)
  tab.reload()
  expect expected(tab, "V1") == "0"

  find_sequence(tab)
  take_offer(tab, "Settle for 93% full")
  expect tab.texts(css(".steps h3, .steps p"))
    == ["Wash V0", "Rack Kisi for aging", "465 L from V1 into V0"]
}

test "a typed estimate outlasts a loss and its correction, and is cut to the liters that are left" {
  set_time_limit(120s)
  tab = open_tab("/")
  tab.type("Sediment expected in Bebia", "120")
  lose(tab, "Bebia", 20)
  expect expected(tab, "Bebia") == "120"

  correct(tab, 1, 2)
  tab.click("Cellar")
  expect expected(tab, "Bebia") == "120"

  lose(tab, "Bebia", 700)
  expect expected(tab, "Bebia") == "108"
  tab.click("Undo")
  expect expected(tab, "Bebia") == "120" and expected(tab, "Tamada") == "26"
  lose(tab, "Tamada", 20)
  expect expected(tab, "Tamada") == "25"
}
