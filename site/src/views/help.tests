import test_tabs { css }
import ../steps { open_console }

with test_tabs

test "the help explains the safe" {
  tab = open_console()
  tab.press("?")
  expect tab.has_text(
    css(".help"),
    "The hub's safe starts with ₦2,400. At 09:00, a rider's Float tab",
  )
  expect tab.has_text(css(".help"), "or takes some, in 4 minutes.")
}

test "the help explains skipping a deposit" {
  tab = open_console()
  tab.press("?")
  expect tab.has_text(css(".help"), "Skip a deposit. A refusal or a payment by phone can make one")
}
