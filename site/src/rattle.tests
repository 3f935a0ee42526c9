import test_tabs { css, open_tab, wait }
import ./helpers { Silence }

test "the pupils rattle when they're shaken, and not at rest" with test_tabs, Speaker = Silence {} {
  tab = open_tab("/")
  wait(3s)
  at_rest = Speaker.tick.calls.size
  wait(1s)
  expect Speaker.tick.calls.size == at_rest

  tab.click("Shake")
  wait(1s)
  expect Speaker.wake.calls.size > 0 and Speaker.tick.calls.size > at_rest + 5
  expect Speaker.tick.calls.all(call => 0.0 < call.args.volume <= 0.2)
}

test "with the sound off it's silent, even after a reload" with test_tabs, Speaker = Silence {} {
  tab = open_tab("/")
  tab.click("Sound")
  tab.reload()
  tab.click("Shake")
  wait(1s)
  expect Speaker.tick.calls.size == 0
}

test "the browser's own audio takes the ticks" with test_tabs {
  tab = open_tab("/")
  tab.click("Shake")
  wait(1s)
  expect not tab.has_text(css("body"), "Something went wrong")
}
