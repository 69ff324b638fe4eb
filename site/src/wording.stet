// How the console writes money, times and trouble.

pub fn naira(amount: Int) -> Text {
  if amount < 0 { "−₦{amount.abs().with_commas()}" } else { "₦{amount.with_commas()}" }
}

pub fn clock(minute: Int) -> Text { "{(minute / 60).zero_pad(2)}:{(minute % 60).zero_pad(2)}" }

expect naira(12_500) == "₦12,500" and naira(-50) == "−₦50"
expect clock(9 * 60 + 5) == "09:05"
