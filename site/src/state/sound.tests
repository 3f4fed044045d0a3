import test_tabs { open_tab, wait }
import ../helpers { cell_at, click_cell }

test "the sound stays off after a reload" with test_tabs {
  tab = open_tab("/")
  expect tab.attribute("Sound", "aria-pressed") == "true"
  tab.click("Sound")
  tab.reload()
  expect tab.attribute("Sound", "aria-pressed") == "false"
}

type Listener {}

Listener is Speaker {
  fn play(self, _frequency: F64, _seconds: F64, _delay: F64) {}
}

fn heard() -> List<F64> { Speaker.play.calls.map(call => call.args.frequency.round()) }

test "a chain thuds, climbs a note for each move, and ends in a flourish"
    with test_tabs, Speaker = Listener {} {
  click_cell(open_tab("/?beach=1"), cell_at(4, 5))
  wait(10s)
  expect heard() == [131.0, 262.0, 294.0, 330.0, 392.0, 262.0, 294.0, 330.0, 392.0, 440.0]
}

test "turning the sound off silences the rest of a chain, and the next one"
    with test_tabs, Speaker = Listener {} {
  tab = open_tab("/?beach=1")
  click_cell(tab, cell_at(4, 5))
  tab.click("Sound")
  wait(10s)
  click_cell(tab, cell_at(6, 8))
  wait(10s)
  expect heard() == [131.0]
}
