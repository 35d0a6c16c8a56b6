import test_tabs { css }
import ./bowls { Bowl }
import ./layout { scatter }
import ./player { open_pool, shows_lid }

with test_tabs

test "each bowl is drawn in its place, in its own color" {
  tab = open_pool()
  expect tab.texts(css("h1")) == ["Covered Bowls Adrift"]
  for at, place in scatter(1) { expect shows_lid(tab, Bowl.all[at], place) }
  expect not shows_lid(tab, :brick, scatter(1)[0])
}
