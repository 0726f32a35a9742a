# Purchase Orders by Supplier

This web page is for an office manager who has a list of things to buy, and several suppliers who
each stock some of them. It divides the list into purchase orders for the lowest total, delivery
included, by weighing prices against case sizes, minimum orders and free delivery thresholds. It
then prints the orders, and keeps track of them until they arrive. It has no server, and keeps your
list in your browser.

## Starting it

You need Stet, and Node 22.15 or later. Run this in the project's folder, and open
http://127.0.0.1:8080.

    stet run --watch

The page opens on an example office, with thirty items and four suppliers. Stet's pages are
experimental, and this one has been tried only in Chromium.

## From a list to printed orders

1. Press **Start my own list**, in the banner at the top.
2. On **Suppliers**, press **Add supplier** for each of these.

   | Name  | Minimum order  | Delivery charge | Free delivery from |
   |-------|----------------|-----------------|--------------------|
   | Acme  | Leave it blank | 10              | 50                 |
   | Brook | 30             | 6               | 100                |

3. In the **⋯** menu, choose **Import from a spreadsheet…**, paste these rows, and press **Import**.

   ```csv
   Item,Unit,Needed,Supplier,Case size,Case price
   Paper,reams,12,Acme,5,15
   Paper,reams,12,Brook,10,26
   Pens,pens,10,Acme,12,8
   Pens,pens,10,Brook,10,6
   Coffee,bags,2,Brook,1,17
   ```

   The total is **$93.00**. You could also have added the items on **Supply list**, where you can
   type new quantities straight down the next time that you order.
4. Open **Split**. Acme's order has the paper and the pens for $53.00, delivered free. Brook's has
   the coffee for $34.00, and $6.00 of delivery. The pens are $2.00 dearer at Acme, but they earn
   its free delivery, so their note begins "Saves $8.00 overall." To see what a move would do to
   both delivery charges, drag a line to the other supplier or use its ⇄ menu. Press Undo if you
   move one.
5. Open **Purchase orders**, and press **Print or save as PDF**. Each order starts a new sheet.
6. Press **Mark these as sent**, and then **Mark as sent**. The total is now $0.00, since nothing is
   left to order. Mark orders on the day that you print them, since their dates and numbers follow
   the day.
7. When Acme's delivery comes, open **Sent orders** and press **Receive** beside its order, which is
   PO-20270301-1 if you marked it on March 1, 2027. Enter 2 for the paper, of which you ordered 3
   cases, and press **Save**. The 2 reams that you still need go back on the list, and the total is
   $25.00.

## Its limits

- Undo keeps the last 100 changes. It forgets them if you reload, or if another tab changes the
  list.
- Thousands of items are slow to import. Under the tests' browser, 1,000 took about 6 s, and 6,000
  took 56 s.
- Nothing backs up the suppliers' terms or the record of sent orders. The ⋯ menu's CSV download has
  only the items and prices.
- A browser has room for about 5 MB. A record of 400 orders takes 0.5 MB at seven lines each, or 1.5
  MB at 29.
- There's room for eight suppliers. Quantities go up to 100,000, and prices from 0.01 to 1,000,000.
- The search for a split stops after a fixed number of steps. On generated lists of thirty items,
  with close prices and steep minimums, that cut it short in 1 of 200 with four suppliers, and in 4
  of 40 with eight, where the total was up to 6% too high. On lists made to be hard, it has been 17%
  too high.

## What is proved, and what is only tested

Stet has proved, for every possible list, each rule below that's marked **Proved**. The three that
matter most are that nothing you need is dropped without being listed, that no order under its
minimum is called ready, and that a suggested move always lowers the total.

The rules with no such mark rest on tests alone. They include how an import's cells are read, which
names count as the same, that advice is offered whenever it should be, and all about Undo, tabs and
double presses. Three more things are only tested.

- It isn't proved that a split which the page calls the cheapest is so, or that "Leave it short" is
  the best of its kind. Both are compared with trying every split of over 2,000 small offices, from
  ten items and two suppliers to four items and eight. At thirty items the cheapest split is
  compared only with each move of one line and with a search of the list in reverse, and it has to
  meet minimums that a known split meets.
- The proofs stop at the rules. It's only tested that each button calls the right rule with what was
  on the screen, and that the page saves, draws and prints the answer, including each printed Amount
  and Total.
- The proofs trust two short sums, which are the combined total and the count of lines that wait on
  a minimum.

The proofs say nothing about a call that panics. Nor do they show that a supplier's form leaves the
items alone, or that an item's form, marking, receiving and cancelling leave the suppliers alone.

## The rules

An item's *Needed* is what's still to be ordered. A *line* is one item on one order, and a *pin*
keeps it there. An order under its supplier's minimum is a *draft*, and what it lacks is its
*shortfall*.

### Orders and splits

- **Proved:** Every item that's needed appears exactly once, on an order or listed as unplaced. Its
  line has the fewest whole cases that are enough, at that supplier's price, so no case is ever
  added to reach a minimum or a threshold. An item that's been given to a supplier who stocks it is
  never unplaced.
- **Proved:** An order is ready just when it has lines and meets its minimum. Delivery is charged
  unless the order is empty or has reached the threshold. Both count the goods alone, and reaching
  one exactly is enough.
- **Proved:** A new split orders all that's needed and stocked, unless you've set it aside, even if
  the search is cut short. A pinned item stays where it is. It loses its pin just when it's no
  longer needed, or its supplier no longer stocks it.
- The list is split again after each edit of an item or a supplier. As few lines as possible are
  left waiting on a minimum, whatever they're worth, and after that the total is as low as possible.
  So a new split or a fix may take one order under its minimum to get another over. A tie moves
  nothing, and a search that's cut short makes nothing worse.
- There's no tax. Choosing a currency changes the symbol, and converts nothing.

### Moves and advice

- **Proved:** A drag shows the order that the line leaves and the one that it joins, each with its
  delivery charge before and after, and the exact change in the total.
- **Proved:** A move by hand makes that same move and pins the line, and no other line or pin
  changes. The rules refuse it only if that supplier can't fill the line. It's only tested that no
  third order changes.
- **Proved:** Advice comes in three kinds, and none leaves an item out or moves a pinned line.
  Taking a suggestion or a fix gives just the split that was offered. Each kind is refused, and
  nothing changes, just when the list has since changed so that its rule no longer holds.
  - A *suggestion* lowers the combined total, delivery included, by just the amount that it names.
    It never takes a ready order under its minimum, or moves a line to an order that won't be ready.
  - *"Fix the shortfall"* leaves fewer lines waiting on a minimum, and changes the total by just the
    amount that it shows, which may be a rise. Some lines may still wait, even on an order that's
    ready now.
  - *"Leave it short"* lowers the total by just the amount that it shows, which is more than it adds
    to the shortfalls. It makes just the moves that it names, and pins just those lines. It names
    each order that would be short, and by just how much. It's offered only when there's no
    suggestion.
- A saving or a fix is offered when the search finds one. A fix that costs more is never called a
  suggestion, and a fix names each order that would be short afterward.
- For "Leave it short", a split's *cost to send* is its total plus its shortfalls. Of the splits
  that keep your pins, order the same items, and lower both the total and the cost to send, the page
  offers the one with the lowest cost to send, and on a tie the lowest total. It moves no line that
  could be put back at no cost. You'd have to order more from the short suppliers before sending.
- That second search has as many steps as the first, and was cut short in 1 of 240 generated lists.
  It then offers the best that it found, and doesn't say so. If it finds a saving that leaves
  nothing short, which the first search can only miss by being cut short, that's an ordinary
  suggestion.
- If the first search was cut short, Split and Purchase orders both say so. Purchase orders also
  gives the largest suggested saving, or that of "Leave it short", and leads you to it. None of this
  is printed or recorded, or stops you from printing or marking.
- **Proved:** "Buying each item where it's cheapest", in the summary, means just that. It covers the
  items that the split orders, and moves no line that's already at its lowest cost.

### Notes and printed orders

- **Proved:** On Split, a line has a note just when it would cost less at another supplier. The note
  names one, and the exact difference. It gives a saving just when the total would rise whichever
  cheaper supplier the line went to. The saving is the smallest such rise, and is at the supplier
  that it names. The reason that a note gives is only tested.
- A note compares one line while the rest stay put, so the savings in several notes can't be added
  up.
- A printed order has its lines' notes, apart from those that say "Saves nothing here". The switch
  for notes hides them, on sent orders too. An order under its minimum prints as a draft.
- A case size is printed with its item's unit, spelled as you gave it, as in "10 reams". A case size
  of 1 reads "Each (reams)", or "1" if there's no unit.
- An order's usual number ends in its supplier's position, and by default begins with the date. If
  that number is on record, even as cancelled, the order shows the first of -2, -3 and so on that
  makes it new. Numbers that differ only in capitals count as two.
- If the screen has been open since yesterday, its orders keep yesterday's date until you print or
  come back to it.

### Marking orders as sent

- **Proved:** Only a ready order is recorded, and no two on record share a number. The record has
  just that order's items, quantities, prices, cost of goods and delivery charge, with the number
  and date that it showed. Its items' Needed become 0 and they lose their pins, and no other line or
  pin changes.
- **Proved:** The rules refuse "Mark as sent", and change nothing, just when the order isn't ready,
  or something on it other than a note has changed since it was shown.
- **Proved:** "Mark these as sent" records just the ready orders that "Orders to print" shows, from
  the top down. Each is awaited, and is as it was before any was marked, notes included. It's
  refused, and nothing changes, just when the list differs from the one that it asked about. That
  their numbers differ from each other is checked on every call.
- That button is disabled if no such order is ready. It asks first, giving how many there are, their
  combined total, and how many drafts would stay. Afterward a notice gives their numbers, or says
  that nothing was marked.
- Printing records nothing. Marking changes the notes on the orders that are left, so copies match a
  single printing only if you mark all of its orders together.
- A double click or tap on either button, or in that question, counts as one press. For half a
  second after it, a press in the same place does nothing. Nor can the second half of any other
  double press mark an order.
- Sent goods count toward no later total, advice, minimum or threshold. The supply list shows the
  units on awaited orders, as in "15 on order", and never takes them off what you type or import. If
  you enter the same quantities again, they're ordered again.

### Sent orders

- The record is listed with the latest sent first. An order is awaited, received, received short or
  cancelled, and a delivery of nothing is "received short".
- An order prints as it was sent, with its addresses, currency and notes, even if notes were
  switched off when it went or the letterhead has since changed. A cancelled order prints as
  cancelled. What came of its short lines is shown beside it, and isn't printed.
- "Receive" asks how many cases of each line came, from 0 to the number ordered. "Cancel order" asks
  first, and then treats the order as if nothing came. Either closes the order, and says what went
  back.
- **Proved:** Closing an order adds each line's *lack* to its item's present Needed, even if the
  item was renamed. The lack is what was needed when it was sent, less the units that came, and
  never below 0. If anything goes back, the list is split again around your pins, and otherwise no
  line moves.
- **Proved:** Closing is refused, and nothing changes, just when the order is no longer awaited,
  more cases came than were ordered, or a Needed would pass 100,000. So nothing goes back twice.
  That this holds across two tabs is only tested.
- **Proved:** No form, quantity, removal, move by hand, new split, import or "Clear quantities"
  changes the record. Marking and closing change no earlier order's lines, amounts, addresses,
  notes, number or date.
- **Proved:** While an item is awaited, it can't be removed, and a unit that it has can't be
  changed, even in its capitals. If a form changes only that unit's spaces, the unit stays as it
  was.
- An awaited item with no unit may be given one, and its supplier can still be removed. A refusal
  names the order that holds an item, or the item whose Needed would be too large.
- Only Undo and starting over take an order off the record. Starting an empty list or loading the
  example clears it, and the question says how many sent orders would go. A list that was saved with
  no record opens with an empty one.

### Forms, names, Undo and tabs

- **Proved:** Saving a form changes just the fields that you changed in it, whatever another tab has
  saved since it was opened. A case size and its price count as one field, and so does a supplier's
  whole row if either tab added or cleared it. It's only tested that a new item or supplier is
  stored as it was entered.
- **Proved:** The rules refuse a form just when it gives a new name that's taken, there's no room
  for another supplier, what it edits has been removed or renamed, or it would change an awaited
  unit.
- **Proved:** No form or import gives two items the same name, or two suppliers, unless those two
  had it already.
- Names count as the same whatever their capitals and spaces, and so do an import's units and
  headings. In those and in numbers, any kind of space counts as an ordinary one, even a line break
  or one of no width. A run counts as one, and those at either end as none. A form can respell a
  name or a unit.
- An older list that has a name twice keeps both, and each can be edited. An imported row goes to
  the one that has the same spaces, or else to the first.
- A form's field keeps what you typed, whatever happens around the form. If that isn't a valid
  number, the form says why, and can't be saved until you mend or clear it.
- Escape asks before it discards a form that you've changed, including the import's rows. An
  untouched form closes at once, and Cancel never asks. The browser asks before you leave with
  typing that isn't saved, or after a save has failed.
- Marking, receiving, cancelling and "Leave it short" are each one step to undo, however many orders
  or lines they cover. Undoing a mark frees its numbers.
- Tabs share one list. If a tab hasn't yet heard of another's change, then a move, a pin, either way
  of marking, Undo or Redo only brings it up to date, and says so.

### Importing

The first row has headings, and Item has to be one of them. The others that the page knows are Unit,
Needed, Supplier, Case size, Case price and Code. Items and suppliers are matched by name, and the
first spelling of a name or a unit stays. A row replaces the quantity or price that was on the list,
and a blank cell leaves it. An item with no unit takes the first that's given. The page's own
download imports again with no change.

- **Proved:** An import changes an item only if a row names it, and a supplier's case size, price or
  code only if that row names the supplier too. It never changes the unit of an item on your list
  that has one, the terms of a supplier that you have, or the letterhead. If it changes the list, it
  keeps pins and orders the rest as any new split does. If it doesn't, or is refused, nothing
  changes.
- An import that's accepted puts every quantity and price under a known heading on the list, just as
  its row gave it. Numbers may be written as 1,234.50 or as 1.234,50. Where either could be meant,
  1,500 is fifteen hundred and 1.500 is one and a half. A price may begin or end with $, £ or €.
- A column with any other heading is skipped. If any of its cells is filled, a notice names it, by
  its number if its heading is blank, and gives the headings that the page knows. Codes with no
  supplier are skipped too, and a notice names the first such row. Both notices stay until they're
  closed.

One bad row refuses the whole import. The rows stay in the box to be mended, and the message is
about the first problem in reading down. A row is bad in each of these cases.

- It repeats an earlier row. A supplier has one case size and price for an item, so an item may have
  one row for each supplier and one with no supplier, and no more even if they're alike. Rows for
  one item that give Needed have to agree, since quantities are never added up.
- Its Unit isn't the one that its item already has, on the list or from an earlier row.
- It has a case size or a price but no supplier, or it has a filled cell past the last heading.
- Two columns have the same known heading and it fills them differently, unless those are skipped
  codes.
- One of its numbers can't be read, or has a mark out of place, as in 12€50 or 1,2,500.
- Its cells are parted by commas, semicolons or bars, and one is a *ditto*, which is a quote mark
  that stands alone. Other quotes mean what they do in CSV, and an inch mark needs no escape. A real
  quoted cell looks just like a ditto if its text begins with the separator or a line break, after
  any spaces, so `", large"` is refused too. The page's own download may have such a cell, unless
  it's been rewritten since.
- Its cells are parted by tabs, as pasted ones are, and a quote mark would join two cells or two
  rows.

## Working on the code

    stet test       # runs the tests, some of which need Chromium
    stet prove      # proves the claims
    stet release    # writes the site to site/dist

site/src/desk.stet holds the saved worksheet and its history, and site/src/views draws it. After
every event in the page tests, desk.stet checks that whatever is unplaced is pinned, or is stocked
by nobody. site/src/rules has the rules and their claims, with no vars or views.

| The rules about          | Are in these files                               |
|--------------------------|--------------------------------------------------|
| Orders and splits        | catalog, orders, search, scenario                |
| Moves and advice         | moves, repairs, tradeoffs, advice                |
| Notes and printed orders | notes, printouts                                 |
| Marking and sent orders  | sending, record                                  |
| Forms and names          | worksheet, revisions, spelling, spaces           |
| Importing                | importing, grid, dittos, rows, numbers, download |

A file's tests are beside it. They share the helpers in pages.tests, and the lists in
rules/fixtures.tests and rules/offices.tests. Many compare generated offices with the plain model in
rules/model.tests, which has to stay apart from the code that it checks. app.tests runs the worked
example above.

The page uses Stet's look, sortable, data_table, undo, uploads, icons, tabs, menus, dialog, toasts,
tooltips and shortcuts. It leaves out these parts, which might seem to fit.

- The lines of a printed order are a plain table. They're part of a document, so they need none of
  data_table's sorting, paging or scrolling, and mustn't turn into cards.
- Escape's question is a dialog of its own, and not `dialog.confirm`, which repeated Escapes
  couldn't close.
- The supply list doesn't use data_table's grid, since only its quantities are edited in place, and
  plain fields show that without a cell cursor to learn.
