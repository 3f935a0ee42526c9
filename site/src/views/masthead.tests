import test_tabs { open_tab, wait }
import ../helpers { Silence, pupils_in }
import ../speaker { Speaker }

with test_tabs, Speaker = Silence {}

test "the title's pupils copy the oldest eye's and the newest eye's" {
  tab = open_tab("/")
  tab.click("Add an eye")
  tab.click("Shake")
  wait(500ms)
  [oldest, between, newest] = pupils_in(tab, "#stage") else panic("it has three eyes")
  expect oldest != between and between != newest and newest != oldest
  expect pupils_in(tab, ".masthead") == [oldest, newest]
}

test "both of the title's pupils copy a lone eye's" {
  tab = open_tab("/")
  tab.click("Toast")
  tab.click("Add an eye")
  tab.click("Shake")
  wait(500ms)
  [lone] = pupils_in(tab, "#stage") else panic("it has one eye")
  expect pupils_in(tab, ".masthead") == [lone, lone]
}
