# Change Dey

Change Dey is a dispatcher's console for four simulated Lagos riders who collect payment at the
door. The name is Pidgin for "there's change". Each rider's pouch holds particular banknotes, so one
customer's ₦1,000 can use up the change that the next one needs. Each pouch also has a carrying
limit, so too much cash stops a rider as surely as too little. You're the dispatcher. The console
warns you of both kinds of trouble and suggests ways round them, and you close the day with every
pouch and parcel accounted for.

## Running it

It's a web page with no server, written in Stet. Stet's pages are experimental, and this one has
only been tried in Chromium.

    stet run --watch    # serves it at http://127.0.0.1:8080, with Node 22.15 or later
    stet test           # runs the tests, of which those of the page need Chromium
    stet prove          # proves the claims
    stet release        # writes the site to site/dist

## A first day

In a new browser, the page opens at 09:00 on day 269, a Market day. The look-ahead, which is the
panel of warnings, has one each for Tunde, Amaka and Efe. Click a warning to see its fixes.

1. Under Tunde's warning, click "Top up the float with ₦200". That adds a note from the hub's safe
   to the cash that he sets out with.
2. Under Amaka's, click "Deposit in Gbagada". She'll bank her large notes on the way.
3. Under Efe's, click "Top up the float with ₦50".
4. Click "Send riders out". The clock pauses at 11:42 with Tunde stopped at a door, because Chinedu
   had promised the exact money and now needs change.
5. Click "Call at the hub before Chinedu", which sends Tunde to fetch it, and then "Resume".
6. Everyone is back by 12:49. Count each of the four pouches, and the day closes with 3 of 3 stars
   and ₦121,100 taken.
7. Click "Download the books". Among the lines of the file are these:

       Tunde,3150,21650,0,200,25000,25000,9400,7,5,2,0,0
       Hub safe,2150,0,0,-200,1950,1950,0,0,0,0,0,0

Tunde opened with ₦3,150, collected ₦21,650, banked nothing and got ₦200 from the safe. So his pouch
should hold ₦25,000, and it does.

## Working a day

1. **Read the look-ahead.** It names the next door on each route where the change or the limit will
   fail. Point at a suggestion to preview it, and click to take it.
2. **Or plan by hand.** You can drag stops, take a parcel off a route, change a float, or add a
   deposit, a meeting or a call at the hub. Each such change is an *order*, and can be undone until
   the clock moves.
3. **Send the riders out.** Some customers pay another way than they said, or refuse the parcel. The
   clock pauses when a rider is stopped, and when there's a *new warning*. That's one on a stop that
   had none, or a new wait for a partner at a meeting. Anyone who's still out at 17:00 is called in.
4. **Close the day.** Count each pouch against its book, see what became of every parcel, and
   download the books. The safe has its own receipt, and the last line of the books. The parcels can
   be searched for any word or price that a row shows.

Three goals earn a star each. One is to deliver every parcel that's wanted, and one is to get nine
in ten there on time. The third is to have at most one stoppage, with at least half of the wanted
parcels delivered.

A day's number and kind decide all of its customers, so you can try one again, or set it for a
friend. The map is a sketch, and there's no traffic. On a phone, the main button's label may take
two lines, and under 350 px it's just "Send out".

## The rules

This part explains how the day works. The rules that are proved follow it, under
[What's proved](#whats-proved).

### How notes move

The notes are ₦1,000, ₦500, ₦200, ₦100 and ₦50.

- **At a door,** change prefers large notes, and never comes out of what the customer has just
  handed over. A rider who can't take a payment is *stopped*, and waits there until told otherwise.
  The customer can be asked once for a transfer, which may fail.
- **A deposit** is a stop at a bank. The rider keeps up to ₦3,000, smallest notes first, and banks
  the rest.
- **A meeting** is a stop where two riders exchange notes that you pick one by one. Parcels stay
  with their rider. A rider waits at a meeting for a partner who's stuck at a door, and the
  look-ahead warns of that on both routes.
- **The safe** is at the hub in Yaba. It starts each day with 2×₦500, 4×₦200, 4×₦100 and 4×₦50, and
  has no limit. The console always shows its notes, and which are set aside for whom.
- **A float** is the cash that a rider sets out with. In the rider's Float tab, notes move one by
  one between the safe and the pouch, which takes no time. What each holds when the clock first
  moves is its opening cash.
- **A call at the hub** is a stop of 4 minutes, where a rider hands notes in to the safe, takes
  notes, or both. The books count it as an exchange, like a meeting. The notes to be taken must be
  *free*, which means in the safe and not set aside. They're then set aside until the call is made,
  fails, is removed or is cancelled by a call-in.

### Fixes

A *fix* is a suggestion for a route that has a warning. It may reorder the stops, top up the float,
or add a deposit, a meeting or a call at the hub. It may also take a stopped rider's parcel back, or
drop a meeting or a call that won't work.

- A fix that leaves fewer problems ranks first, however long it takes. Its extra minutes are shown.
- A reordering, a meeting or a call is suggested only if it gets its riders home by 17:00. Any other
  suggestion says how many parcels it leaves undelivered.
- A shortage of change brings a top-up of the float at 09:00, and a call after that. A rider who has
  a call ahead isn't offered another.
- A suggested top-up or call takes only free notes, and hands none in. It mends as many of the
  route's problems as it can. Of those that do so equally quickly, it takes the fewest naira, and
  then the fewest notes. It takes no spare notes just because their weight would lead to quicker
  deposits.
- Of the calls that mend equally many problems, one that frees a stopped rider comes before a
  quicker one. A call that would bring them back to the same trouble is ranked last.

### Skips

When a customer refuses or pays by phone, a planned deposit often loses its point. A *skip* is a
suggestion to leave it out.

- Any deposit can get a skip, whoever added it, if that passes the
  [checks on suggestions](#what-every-suggestion-has-passed).
- A rider gets one skip at most. It's the one that saves the most minutes, and of equals the first
  on the route.
- On a route with no warning, it's under the rider's line, whoever is selected. On one with a
  warning, it comes after the fixes.
- It isn't a fix, so it never says that it clears the route, and "No fix has been found" still shows
  where there's none.
- It's previewed, taken and undone like other suggestions. It never pauses the clock, and nothing is
  skipped until you click.

### Saving, and several tabs

The day is saved in the browser, and shared by its tabs. A saved day has no version, and is replayed
from its number and orders. So the customers, the starting floats, the map and the timings have to
stay as they are.

- **An order acts only on the day that it was given for.** The question "Call everyone in?" closes,
  with nothing done, as soon as another tab changes the day in any way. A form, the menu of banks or
  a stop that's being moved follows another tab's orders, but goes when that tab starts a day, even
  the same one again. Undoing a morning's only order counts as starting again, and starting an
  untouched day again changes nothing.
- **An order isn't lost without a word,** apart from the [known limits](#known-limits). One that's
  given while another window runs the clock stays, and pauses it. But if two windows save at the
  same moment, only one save is kept, and both then show that day. The window whose order, Undo or
  new day was overwritten says that it wasn't taken, until that's dismissed.

## What's proved

These rules hold for all inputs. Each day is checked as it starts, for empty books, floats within
the limit, every parcel aboard, a customer for each, and routes that make sense. The proofs go on
from there.

- **Change comes only from notes in the pouch, and is found whenever an exact combination exists.**
  A rider is stopped at a door just when there's no such combination, or the price would break the
  limit.
- **A pouch never holds more than its limit.** Apart from its float, it changes only as a stop is
  crossed off its rider's route. Banks give no change, and never add a note to it.
- **Opening cash plus collections, less deposits and adjusted for exchanges, equals closing cash.**
  That holds for each pouch and the safe at every moment, and each kind of note is accounted for.
  The figures on a rider's receipt match their pouch and parcels, and the safe's match the safe.
  Once the clock has moved, no order or stop rewrites a book's past or its opening cash.
- **Exchanges cancel across the riders and the safe, note by note.** When two riders meet, the
  agreed notes move both ways if both can do their side, and otherwise none move. At a call at the
  hub, notes move just when the rider has those to hand in and room for those to take. That makes
  one line in the pouch book.
- **The safe never gives or promises a note that it doesn't have.** It holds all that the calls on
  the routes will take, and its other notes are free. Notes to be handed in don't count until they
  arrive.
- **A float changes only at 09:00, while the day is open,** and by just the notes that the safe
  gives and takes. Any notes can move that are in the pouch or free in the safe, if the pouch has
  room.
- **Parcels reconcile.** Each one that's delivered for cash has one line in the book, with its price
  and the notes that its own customer handed over, and there are no other sales. A rider's load
  never gains or loses a parcel, and one that's been settled stays as it is.
- **Routes make sense all day.** None has a settled parcel, the same door twice, a deposit where
  there's no bank, two calls, or a call with no notes. A rider has at most one meeting ahead, so
  that nobody waits in a circle, and both sides of it agree on who, where and which notes. New
  routes that keep those rules are always taken if the safe has their notes, until 17:00 or until
  everyone is home. From 17:00 nobody has a stop left.
- **The look-ahead warns of a door or a call at the hub just when it would fail with the notes that
  the look-ahead expects in the pouch.** It goes by what customers have said, and counts no money
  from a door that it warns of.

### What every suggestion has passed

The next three rules are proved too. The search for suggestions isn't, but each one that it finds is
checked every time, and is dropped if it fails. It's proved that all that's offered keeps the rules.

- **A suggested route never plans to exceed the carrying limit,** and the look-ahead then shows no
  door over the limit on it.
  - A fix has to fit in the worst case. That assumes that everyone who said cash pays cash, a top-up
    is carried from the start, a deposit leaves a full ₦3,000, and a meeting or a call never
    lightens the pouch. So some fixes are turned down that would keep to the limit.
  - A skip passes if the look-ahead would show no warning at all on the route that's left. It then
    has every payment and exchange being made, and the pouch within the limit after each stop. If
    there would still be a warning, the route has to fit in the worst case, as a fix does. So "Too
    much cash" has to be mended before a skip is offered.
  - No room is left for a customer who doesn't do as they said. One who said "phone" and pays cash
    can still stop a rider at the limit.
- **A skip gives nobody a new warning, and gets the riders home sooner by the minutes that it
  says.** The minutes are the look-ahead's total for all the riders, and assume that every stop is
  made. A rider who stays stopped, or is called in at 17:00, may be home no sooner.
- **A skip takes just the deposit that it names off one route.**

## What's only tested

The proofs rest on four things that are only tested.

- The program never crashes or hangs.
- A rider gets to each stop and makes it. The proofs say what happens when they do.
- Undo and a reload, which replay the day, bring back the same books. Two tests pin how some days
  turn out, and one pins the form of a saved meeting.
- The page shows what the rules worked out, and sends the order that was clicked.

These are only tested as well.

- Riders take the quickest roads, stops take the time that they should, and every day ends.
- The change given at a door prefers large notes.
- The look-ahead picks the same change as the rider will, and so expects the right notes further on.
  Its times and its warnings about meetings are right too. With honest customers, the day goes as
  forecast up to the first trouble, to the minute and the note. That's tried in mid-route, and
  through deposits, meetings and calls.
- Suggestions are found, can be followed, cost what they say, and drop no parcel without saying so.
  With honest customers, one that "clears the route" does, however late it's taken, and none stops
  another rider at a door or leaves them waiting. A stopped rider's first suggestion gets them
  moving, if any does.
- A suggested top-up or call is as good as the best that a slow model finds by trying every bundle
  of free notes in every place.
- A rider's skip is the one that a slow model finds by taking off each deposit in turn. With honest
  customers it loses no delivery, and if everyone would be home before 17:00, its minutes are really
  saved.
- A stopped rider's customer can be asked for a transfer, and a pouch can be counted at the close.
- Several tabs keep the two rules above. The tests hold back each window's saves from the other, and
  try each kind of change against another window's clock, order and Undo.
- The downloaded books have a header, and a line for each rider's statement and the safe's.
- The page draws and says the right things, including the score and the radio, and the clock pauses
  when it should. One test works the first day above.

## Known limits

The search for fixes isn't complete.

- It tries each move of one stop and a few meetings, so it can miss a fix, or a better one.
- Cancelling a call that won't work is usually offered, but not always. The call can still be
  removed by hand.
- A fix may show only under a meeting's other rider.
- The first fix under a warning may mend a later one instead.

A browser has no lock on its storage, so a window learns that its order was overwritten from the
other's save, a few milliseconds later. That leaves these gaps.

- A window that's closed or reloaded in those milliseconds says nothing.
- Nor does one that's overwritten by a save that could have been made on purpose, as when the other
  window starts a day at that very moment. That takes clicks or running clocks in both at once.
- A tab that sleeps through several changes may wrongly say that its last order wasn't taken, if
  another tab undid that order, or started the same day again, and then played on.

## The code

- site/src/rules/ has the rules, with no vars or views.
  - For the money, start at cash.stet, and go on to swap, pouch, load and safe.
  - day.stet runs the day, with its parts orders, stops and fleet. soundness.stet says, for the
    claims, which routes make sense and what they set aside.
  - forecast.stet is the look-ahead. fixes.stet searches for fixes, advice.stet checks them against
    limit.stet, and skips.stet finds skips. Both kinds are priced by baseline.stet.
- site/src/console.stet has the clock, the selection and the preview, and site/src/views/ draws the
  page.
- site/src/shared_shift.stet saves the day and shares it between tabs. What it makes of another
  tab's save is in rules/sharing.stet.
- The tests lie beside the code that they test, and those of several tabs are in
  site/src/tabs.tests. Their shared helpers are in steps.tests, rules/samples.tests and
  rules/moves.tests.

The page uses Stet's look, icons, data table, sortable list, zoomable frame, dialogs, menus, tabs,
toasts, tooltips and shortcuts. It leaves out extra/panes, since the columns have to stack on a
phone, and the combobox, since a plain select does for 36 places. The counts under the pouch chart
aren't a data table, because they have to line up with its bars.
