import test_tabs
import ./player { Player }

with test_tabs

test "the sound stays off after a reload" {
  tab = Player().tab
  expect tab.attribute("Sound", "aria-pressed") == "true"
  tab.click("Sound")
  tab.reload()
  expect tab.attribute("Sound", "aria-pressed") == "false"
}
