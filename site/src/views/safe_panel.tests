import test_tabs { css }
import ../steps { open_at }

with test_tabs

test "the safe shows the notes that every day starts with" {
  tab = open_at(each(9 * 60, 12 * 60))
  expect tab.texts(css(".safe .worth")) == ["₦2,400"]
  expect tab.texts(css(".safe .count")) == ["0 of", "2 of", "4 of", "4 of", "4 of"]
}
