import test_tabs
import ../viewer { area_of, tune_in }

with test_tabs

test "the key's wings are the sizes that it says" {
  tab = tune_in()
  expect tab.is_visible("waited 60 min") and area_of(tab, ".wing-key .waiting-wing") == -60
  expect tab.is_visible("drank 15 min") and area_of(tab, ".wing-key .drinking-wing") == 15
}
