# Reviews

## 2027-01-09, at f9da188

Two bugs were found, both of them suggestions that are owed and don't come. None was found in making
change, the books, the safe or the carrying limit.

### What was tried

- About 18,000 days were played through the rules, half with suggestions taken at random, and half
  with orders by hand as well. Whenever there was news, each suggestion was checked against the
  look-ahead that it led to, and each skip against taking off every deposit in turn. Every day
  ended, and its save replayed to the same books.
- On the page: shortcuts while a dialog is open, moving a stop while the clock runs, a form left
  open while another tab gives orders, full storage, every float's small notes returned to the safe,
  a phone's screen, and closing, reloading and downloading the books.

### Bugs

**1. A needless deposit on a clear route gets no skip, though the pouch would keep to the limit.**

- **Input.** On day 21, Market day, take Amaka's "Deposit in Gbagada twice", and run the clock to
  09:29, when Ebere refuses a parcel. Amaka has a clear route, and is back by 12:49.
- **Right answer.** "Skip the deposit in Gbagada", saving 36 minutes. The ticket and README.md
  promise a skip when it brings no new warning and saves time, if the route left is within the
  limit. Remove her second deposit by hand, and her route is still clear, nobody has a new warning,
  and she's back by 12:13. The chart peaks at ₦25,000, which the limit allows. Played out, she's
  home at 12:13, with the same deliveries and no stoppage.
- **What it did.** It offered no skip. README.md's question about skips doesn't cover this, as her
  route has no warning, no meeting and no call.
- **A shorter case.** On day 82, Market day, take Tunde's "Deposit in Ikeja twice" at 09:00. No skip
  is offered. Without the second deposit his route is clear, he peaks at ₦24,950, and he's home at
  12:20 in place of 12:32. So the suggestion itself had a deposit too many.
- **How often.** With just the suggested deposits taken at 09:00, a skip was missed like this on 45
  of 3,000 days (1 to 1,000 of each kind).

**2. Cancelling a call that won't work isn't always offered.**

- **Input.** On day 269, Market day, at 09:00, put a call first on Amaka's route, to hand in a
  ₦1,000. Have her meet Musa in Magodo, and hand him 8×₦1,000. Then return the ₦1,000 in her float
  to the safe. The look-ahead says "Call at the hub won't work".
- **Right answer.** "Cancel the call at the hub". README.md says, "If that call won't work,
  cancelling it is offered." Removing the call by hand leaves her route clear, and changes nobody
  else's warnings.
- **What it did.** Its only suggestion was to move the call after Ngozi and add a deposit, for 83
  more minutes and 3 more late parcels.
- **How often.** Rarely, and it was seen only on days with orders given by hand.

### For the owner to decide

The first three are gaps that README.md names.

- **A warning can hide a skip that has nothing to do with it.** On day 269, Market day, add a
  deposit in Lekki to Amaka's route. It comes after her last door, and has her back by 13:49. No
  skip is offered while she has "Too much cash in Ketu".
- **A skip can promise minutes that it doesn't save.** On the same day, add a deposit in Lekki to
  Efe's route, and run the clock until Efe is stopped at 10:07. The skip says "Saves 12 min". With
  no other orders, Efe is home at 17:42 whether or not it's taken.
- **"Too much cash" can come with no fix, after nothing but suggestions were taken.** On day 2759,
  Market day, take Amaka's and Efe's deposits at 09:00, Tunde's and Musa's at 09:10, and Tunde's
  meeting with Amaka in Shomolu at 09:26. At 09:29 Amaka is ₦3,800 over in Oworo, Tunde is left
  waiting, and she's told "No fix has been found". Adding a deposit in Gbagada by hand, and then
  calling off the meeting, clears her route.
- **"Call everyone in" can hit a day that it wasn't opened on.** Leave its question open in one tab.
  In another, start a new day and run it for 20 minutes. Confirming in the first tab then empties
  the new day's routes and starts the clock, so Undo is gone at once.

## 2027-01-09, at 3360b62

This second review looked where the first didn't: mostly at the built page in Chromium, with real
timing. It found one lost order and two small flaws, and nothing wrong with the money. The two bugs
above are still open, as no code has changed.

### What was tried

- **The page.** Two windows at once, a frozen tab, and coming Back to a page that another tab had
  overtaken. Double clicks, a held key, dragging in a scrolled panel, and moving a stop by touch.
  Odd day numbers, a route of 22 stops, dark mode, touch screens from 320 px, and searching and
  sorting the closing table.
- **The page against the rules.** For 120 days with orders by hand, the page's receipts matched the
  books that the rules gave outside a browser.
- **The rules.** All 29,997 days start. Over 4,500 days of suggestions and transfers, no suggestion
  was refused, and taking them never went in a circle. Over 3,000 days with orders by hand, every
  stoppage paused the clock, and every pause had a cause. On a clear route, the time home moved only
  for a surprise, a stoppage, an order or the call-in.
- **Speed.** With every small note in the safe, a rider's suggestions took 154 ms at worst, over 40
  month ends.

### Bugs

**1. An order given in a second window can vanish while the first one runs the clock.**

- **Input.** Open day 269, Market day, in two windows that are both in view. In the first, choose 8×
  and send the riders out. Within a second, in the other, remove "Chinedu, Ilupeju" from Tunde's
  route. It depends on timing, so repeat it.
- **Right answer.** The stop stays off the route and the clock pauses, or else the dispatcher is
  told that the order wasn't taken. README.md says that the day is shared by the tabs, and a test is
  named "an order from another tab pauses the clock, and isn't overwritten".
- **What it did.** The second window showed the parcel as taken off. A moment later the stop was
  back in both windows, the saved day had no order, and the clock ran on. There was no message.
- **How often.** In at least 5 of 100 tries at 8×, and in none of 60 at 1×.

**2. Searching "Every parcel" misses what the table shows.**

- **Input.** On day 269, Market day, move Pastor Eze to the end of Musa's route, and run the day
  out. Search the closing table for `late`, and then for `₦5,700`.
- **Right answer.** Pastor Eze's row, which reads "11:37, late", and then Ifeoma's, which reads
  "₦5,700".
- **What it did.** It found nothing for either, so a dispatcher could conclude that nothing was
  late. `5,700` does find Ifeoma.

**3. On a small phone, the label of "Send riders out" spills out of its button.**

- **Input.** Open the page at 09:00 on a touch screen that's 360 px wide.
- **Right answer.** The whole label can be read. The tests count 360 px as a width that fits.
- **What it did.** It reads "Send riders ou". At 320 px it reads "Send riders", and the icon is over
  the clock's last digit. The button still works, and the label fits at 390 px.

### For the owner to decide

- **The first fix under a warning may not mend that warning, and can use up the way to mend it.** On
  day 2831, Market day, take Amaka's deposit and Efe's top-up, and run to 09:29. Under "No change in
  Ikoyi", the first fix is "Call at the hub before Ngozi", with "1 problem left". It mends Obalende,
  and nothing says that the problem left is Ikoyi itself. Once it's taken, Efe is told "No fix has
  been found". Taking the second fix, the meeting, mends Ikoyi, and a call then clears the route.
  This follows the ranking that you settled. With the first fix always taken, a call left its own
  warning 46 times in 9,000 days, and 5 of those lost a fix that had been on offer.
