import test_tabs { css, open_tab }

with test_tabs

test "the first screen shows eight different glasses, from low to high" {
  tab = open_tab("/")
  expect tab.texts(css(".shelf .name")) == ["Do", "Re", "Mi", "Fa", "Sol", "La", "Ti", "High Do"]
  bowls = List.filled_by(8, i => tab.attribute(css(".place:nth-child({i + 1}) .bowl"), "d"))
  expect Set.of(bowls).size == 8
}
