# Change Dey

A dispatcher's console for four simulated Lagos riders who collect payment at the door. The name is
Pidgin for "there's change". Each pouch holds particular banknotes, so one customer's ₦1,000 can use
up the change that the next one needs, and too much cash stops a rider as surely as too little.

It's a web page with no server, written in Stet. Stet's pages are experimental, and this one has
only been tried in Chromium.

    stet run --watch    # serves it at http://127.0.0.1:8080, with Node 22.15 or later
    stet test           # the page tests need Chromium
    stet prove
    stet release        # writes the site to site/dist

## Using it

1. **Read the look-ahead.** It names the next door on each route where the change or the limit will
   fail. Point at a suggested reordering, meeting or deposit to preview it, and click to take it.
2. **Or plan by hand.** Drag stops, add a deposit, take a parcel off a route, or arrange a meeting
   note by note. An order can be undone until the clock moves.
3. **Send the riders out.** Some customers pay another way than they said, or refuse the parcel. The
   clock pauses when that makes new trouble, and when a rider is stopped.
4. **Close the day.** Count each pouch against its book, see what became of every parcel, and
   download the books. Three goals earn a star each.

The day is saved in the browser, and shared by its tabs. A day's number and kind decide all of its
customers, so you can try one again, or set it for a friend.

## The rules it keeps

These are proved for all inputs, for calls that return:

- **Change comes only from notes in the pouch, and is found whenever an exact combination exists.**
  A cash sale is refused only if there's no such combination, or if it would break the limit.
- **Opening cash plus collections, less deposits and adjusted for exchanges, equals closing cash.**
  That holds for each pouch at every moment, and for the figures in its closing statement. Each kind
  of note is accounted for too, the book's past is never rewritten, and exchanges add up to nothing
  across the riders.
- **A pouch never holds more than its limit.**
- **Parcels reconcile.** The cash collected equals the prices of the parcels delivered for cash. A
  rider's load never gains or loses a parcel, and one that's been settled stays as it is.

**A suggested route never plans to exceed the carrying limit.** This rule is checked on every call.
The search isn't proved, but it's proved that only routes that pass the check are offered, and that
the check is right. It assumes the worst: everyone who said cash pays cash, and a meeting never
lightens the pouch. It's also proved that the look-ahead shows no stop over the limit on such a
route. A customer who said "phone" and then pays cash can still stop a rider.

These are only tested:

- The simulation passes those rules the right customer, notes and rider, and every day ends.
- With honest customers, the day goes as forecast up to the first trouble, to the minute and the note.
- Suggestions are found, can be followed, and clear what they say. The search tries each move of one
  stop and a few meetings, so it can miss a fix, or a better one.
- Saving, resuming and undoing.
- All that the page draws and says, including the score.

## Decisions

The brief left these open.

- The notes are ₦1,000, ₦500, ₦200, ₦100 and ₦50. Change prefers large notes, and never comes out
  of what the customer has just handed over.
- A rider who can't take a payment waits at the door until told otherwise. The customer can be asked
  once for a transfer, which may fail.
- A deposit keeps up to ₦3,000, smallest notes first. Banks give no change.
- A rider has at most one meeting ahead, so that nobody waits in a circle. If either rider can't make
  the agreed exchange by then, nothing changes hands. Parcels stay with their rider.
- Anyone who's still out at 17:00 is called in.
- The map is a sketch, and there's no traffic.

## The code

- site/src/rules/ has the rules, with no vars or views. Start at cash.stet, and go on to pouch, load,
  day, forecast, limit and advice.
- site/src/console.stet has the state and the clock, and site/src/views/ draws it.

The page uses Stet's look, icons, data table, sortable list, zoomable frame, dialogs, menus, tabs,
toasts, tooltips and shortcuts. It leaves out extra/panes, since the columns have to stack on a
phone, and the combobox, since a plain select does for 36 places. The counts under the pouch chart
aren't a data table, because they have to line up with its bars.
