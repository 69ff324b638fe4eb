# Change Dey

A dispatcher's console for four simulated Lagos riders who collect payment at the door. The name is
Pidgin for "there's change". Each pouch holds particular banknotes, so one customer's ₦1,000 can use
up the change that the next one needs, and too much cash stops a rider as surely as too little.

It's a web page with no server, written in Stet. Stet's pages are experimental, and this one has
only been tried in Chromium.

    stet run --watch    # serves it at http://127.0.0.1:8080, with Node 22.15 or later
    stet test           # the page tests need Chromium
    stet prove
    stet release        # writes the site to site/dist

## Using it

1. **Read the look-ahead.** It names the next door on each route where the change or the limit will
   fail. Point at a suggested top-up, reordering, meeting, call at the hub or deposit to preview it,
   and click to take it. It also says when a deposit can be skipped.
2. **Or plan by hand.** Change a float, drag stops, add a deposit, take a parcel off a route, or
   arrange a meeting or a call at the hub note by note. An order can be undone until the clock
   moves.
3. **Send the riders out.** Some customers pay another way than they said, or refuse the parcel. The
   clock pauses when that puts a warning on a stop that had none, and when a rider is stopped.
4. **Close the day.** Count each pouch against its book, see what became of every parcel, and
   download the books. The parcels can be searched for any word or price that a row shows. Three
   goals earn a star each.

The day is saved in the browser, and shared by its tabs. A day's number and kind decide all of its
customers, so you can try one again, or set it for a friend.

## Several tabs

- **An order acts only on the day that it was given for.** The question "Call everyone in?" closes,
  with nothing done, as soon as another tab changes the day in any way. A form, the menu of banks or
  a stop that's being moved follows another tab's orders, but goes when that tab starts a day, even
  the same one again. Undoing a morning's only order counts as starting again, and starting an
  untouched day again changes nothing.
- **An order is never lost without a word.** One that's given while another window runs the clock
  stays, and pauses it. But if two windows save at the same moment, only one save is kept, and both
  then show that day. The window whose order, Undo or new day was overwritten says that it wasn't
  taken, until that's dismissed.

## The safe

The hub's safe starts each day with 2×₦500, 4×₦200, 4×₦100 and 4×₦50, and has no limit. The console
always shows its notes, and which are set aside for whom.

- **Floats.** At 09:00, while the day is open, notes move one by one between the safe and any pouch,
  in the rider's Float tab. That takes no time, and can be undone. What each holds when the clock
  first moves is its opening cash.
- **A call at the hub** is a stop of 4 minutes in Yaba, where a rider hands notes in, takes notes,
  or both. A route has one ahead at most. The notes to be taken must be free, and are set aside
  until the call is made, fails, is removed or is cancelled by a call-in. Notes to be handed in
  aren't free until they arrive. If the rider lacks them by then, or would go over the limit,
  nothing moves.
- **Suggestions.** A change shortage brings a top-up of the float at 09:00, and a call after that.
  Each uses only free notes, and mends as many of the route's problems as it can. Of those that do
  so equally quickly, it takes the fewest naira, and then the fewest notes.
- **Closing.** A call counts as an exchange. The safe has its own receipt, and the last line of the
  downloaded books.

## Skipping a deposit

When a customer refuses or pays by phone, a planned deposit often loses its point.

- **When.** The look-ahead suggests skipping a deposit, whoever added it, if it would show nobody a
  new warning without it, and the riders would be home sooner in total. Like any suggested route,
  the one that's left has to plan within the limit. It does if the look-ahead would show no warning
  on it at all. One that would still have a warning has to fit in the worst case, as a fix does.
- **Which.** A rider gets one skip at most: the one that saves the most minutes, and of equals the
  first on the route.
- **Where.** On a route with no warning, it's under the rider's line, whoever is selected. On one
  with a warning, it comes after the fixes. It isn't a fix, so "No fix has been found" still shows
  where there's none.
- **Taking it.** It's previewed, taken and undone like other suggestions, and takes off just that
  deposit. It never pauses the clock, and nothing is skipped until you click.

## The rules it keeps

### Proved

These hold for all inputs. Some things that they all rest on are only tested:

- that the program never crashes or hangs;
- that a rider gets to each stop and makes it, since the proofs say what happens when they do;
- that Undo and a reload, which replay the day, bring back the same books;
- that the page shows what the rules worked out, and sends the order that was clicked.

The rules are these.

- **Change comes only from notes in the pouch, and is found whenever an exact combination exists.**
  A rider is stopped at a door just when there's no such combination, or the price would break the
  limit.
- **Opening cash plus collections, less deposits and adjusted for exchanges, equals closing cash.**
  That holds for each pouch and the safe at every moment, and each kind of note is accounted for.
  The figures on a rider's receipt match their pouch and parcels, and the safe's match the safe.
  Once the clock has moved, no order or stop rewrites a book's past or its opening cash.
- **Exchanges cancel across the riders and the safe, note by note.** When two riders meet, the
  agreed notes move both ways if both can do their side, and otherwise none move. At a call at the
  hub, notes move just when the rider has those to hand in and room for those to take. That makes
  one line in the pouch book.
- **The safe never gives or promises a note that it doesn't have.** It holds all that the calls on
  the routes will take, without counting on any that are to be handed in. Its other notes are free.
- **A float changes only at 09:00, while the day is open,** and by just the notes that the safe
  gives and takes. Any notes can move that are in the pouch or free in the safe, if the pouch has
  room.
- **A pouch never holds more than its limit.** Apart from its float, it changes only as a stop is
  crossed off its rider's route, and a bank never adds a note to it.
- **Parcels reconcile.** Each one that's delivered for cash has one line in the book, with its price
  and the notes that its own customer handed over, and there are no other sales. A rider's load
  never gains or loses a parcel, and one that's been settled stays as it is.
- **Routes make sense all day.** None has a settled parcel, the same door twice, a deposit where
  there's no bank, two meetings, two calls, or a call with no notes. Both sides of a meeting agree
  on who, where and which notes. New routes that keep those rules are always taken if the safe has
  their notes, until 17:00 or until everyone is home. From 17:00 nobody has a stop left.
- **The look-ahead warns of a door or a call at the hub just when it would fail with the notes that
  the look-ahead expects in the pouch.** It goes by what customers have said, and counts no money
  from a door that it warns of. That it picks the same change as the rider will, and so expects the
  right notes further on, is only tested. So are its times, and its warnings about meetings.
- **A skip takes just the deposit that it names off one route.**

### Checked on every call

The search for suggestions isn't proved, and can miss one. It's proved that whatever it offers has
passed these checks.

- **A suggested route never plans to exceed the carrying limit.** That covers fixes and skips, and
  the look-ahead then shows no door over the limit on that route. The check assumes the worst:
  everyone who said cash pays cash, a top-up is carried from the start, a deposit leaves a full
  ₦3,000, and a meeting or a call never lightens the pouch. So it turns down some fixes that would
  keep to the limit. A skip can pass in a second way: the look-ahead has every payment and exchange
  on the route being made, and the pouch within the limit after each stop. That goes by the notes
  that it expects, and that those are the right ones is only tested. A customer who doesn't do as
  they said, such as one who said "phone" and pays cash, can still stop a rider.
- **A skip brings no new warning, and saves the minutes that it says, as the look-ahead sees it.**
  The minutes are the total for all the riders, and assume that every stop is made. A rider who
  stays stopped, or is called in at 17:00, may be home no sooner.

Each day is also checked as it starts, for empty books, floats within the limit, every parcel
aboard, a customer for each, and routes that make sense. The proofs above start from there.

### Only tested

- Riders take the quickest roads, stops take the time that they should, and every day ends.
- The change given at a door prefers large notes.
- With honest customers, the day goes as forecast up to the first trouble, to the minute and the
  note. That's tried in mid-route, and through deposits, meetings and calls.
- Suggestions are found, can be followed, cost what they say, and drop no parcel without saying so.
  With honest customers, one that "clears the route" does, however late it's taken, and none stops
  another rider at a door or leaves them waiting. A stopped rider's first suggestion gets them
  moving, if any does. The search tries each move of one stop and a few meetings, so it can miss a
  fix, or a better one.
- A suggested top-up or call uses only free notes, and is as good as the best that a slow model
  finds by trying every bundle in every place.
- A rider's skip is the best of those that pass the checks above, as a slow model finds by taking
  off each deposit in turn. With honest customers it loses no delivery, and if everyone would be
  home before 17:00, its minutes are really saved.
- A stopped rider's customer can be asked for a transfer, and a pouch can be counted at the close.
- Saving, resuming and undoing. A saved day is replayed from its number and orders, so two tests pin
  how some days turn out.
- Several tabs: that an order acts only on its own day, and that one that's overwritten is reported.
  The tests hold back each window's saves from the other, and try each kind of change against
  another window's clock, order and Undo.
- The downloaded books have a header, and a line for each rider's statement and the safe's.
- All that the page draws and says, including the score, the radio and when the clock pauses.

## Decisions

The brief left these open.

- The notes are ₦1,000, ₦500, ₦200, ₦100 and ₦50. Change prefers large notes, and never comes out
  of what the customer has just handed over.
- A rider who can't take a payment waits at the door until told otherwise. The customer can be asked
  once for a transfer, which may fail.
- A deposit keeps up to ₦3,000, smallest notes first. Banks give no change.
- A rider has at most one meeting ahead, so that nobody waits in a circle. If either rider can't
  make the agreed exchange by then, nothing changes hands. Parcels stay with their rider.
- A rider waits at a meeting for a partner who's stuck at a door. The look-ahead warns of that on
  both routes.
- Anyone who's still out at 17:00 is called in. A reordering, a meeting or a call at the hub is
  suggested only if it gets its riders home by then. Any other suggestion says how many parcels it
  leaves undelivered.
- A suggested top-up or call only takes notes, and hands none in. It takes no spare notes just
  because their weight would lead to quicker deposits.
- A rider who has a call ahead isn't offered another. If that call won't work, cancelling it is
  usually offered (see Limits).
- Of the calls that mend equally many problems, one that frees a stopped rider comes before a
  quicker one. A call that would bring them back to the same trouble is ranked last.
- A skip's warning counts as new if it's on a stop that had none, or is a new wait for a partner,
  just as for pausing the clock. A skip never says that it clears the route.
- The star for at most one stoppage also needs at least half of the wanted parcels delivered.
- The map is a sketch, and there's no traffic.
- On a phone, the main button's label may take two lines. Under 350 px it's just "Send out".

The owner settled these.

- A suggested route leaves no room for a customer who said "phone" and pays cash, so one can stop a
  rider at the limit.
- A fix that leaves fewer problems ranks first, however long it takes. Its extra minutes are shown.
- A saved day has no version, and is replayed from its number and orders. So the customers, the
  starting floats, the map and the timings have to stay as they are.
- A skip is never offered on a route that would plan to exceed the limit, so "Too much cash" has to
  be mended first.
- A skip's minutes are the look-ahead's, and needn't allow for a stopped rider or the call-in.

## Limits

The owner has left these as they are.

- Cancelling a call that won't work isn't always offered. It can still be removed by hand.
- A fix may show only under a meeting's other rider.
- The first fix under a warning may mend a later one instead.

A browser has no lock on its storage, so a window learns that its order was overwritten from the
other's save, a few milliseconds later. That leaves these gaps.

- A window that's closed or reloaded in those milliseconds says nothing.
- Nor does one that's overwritten by a save that could have been made on purpose, as when the other
  window starts a day at that very moment. That takes clicks or running clocks in both at once.
- A tab that sleeps through several changes may wrongly say that its last order wasn't taken, if
  another tab undid that order, or started the same day again, and then played on.

## The code

- site/src/rules/ has the rules, with no vars or views. Start at cash.stet, and go on to pouch,
  load, safe, day, forecast, limit and advice. soundness.stet says, for the claims, which routes
  make sense and what they set aside.
- site/src/console.stet has the state and the clock, and site/src/views/ draws it. What it makes of
  another tab's save is in rules/sharing.stet.

The page uses Stet's look, icons, data table, sortable list, zoomable frame, dialogs, menus, tabs,
toasts, tooltips and shortcuts. It leaves out extra/panes, since the columns have to stack on a
phone, and the combobox, since a plain select does for 36 places. The counts under the pouch chart
aren't a data table, because they have to line up with its bars.
