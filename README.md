# Purchase Orders by Supplier

A web page that divides one office supply list into purchase orders, for the lowest total with
delivery included. It weighs each supplier's prices against case sizes, minimum orders and free
delivery thresholds. It has no server, and keeps your list in your browser. It's written in Stet,
whose pages are experimental, and has been tried only in Chromium.

    stet run --watch    # serves it at http://127.0.0.1:8080, and needs Node 22.15 or later
    stet test           # some of the tests need Chromium
    stet prove
    stet release        # writes the site to site/dist

## Using it

It opens on an example office, with thirty items and four suppliers.

1. **Suppliers.** Give each one's minimum order, delivery charge and free delivery threshold.
2. **Supply list.** Enter case sizes and prices once, and then type the quantities straight down.
   The list is split again after each change.
3. **Split.** Drag a line to another supplier, or use its ⇄ menu, to see what happens to both
   delivery charges. A line that you move is pinned there, and the page suggests moves around it.
4. **Purchase orders.** Print them. Each starts a new sheet, and has a note wherever a dearer item
   saved money overall. Then press "Mark these as sent", or mark one by its own button. Mark them on
   the day that you print, since an order's date and usual number follow the day.
   If Split has a suggestion, this screen gives the largest saving and leads you there. If the search
   for a better split was cut short, both screens say so. Neither of those is printed or recorded, or
   stops you from printing or marking.
5. **Sent orders.** Open or print any order that you've sent, and check in its delivery or cancel it.

The last 100 changes can be undone, until the page is reloaded or another tab changes the list. The ⋯ menu
imports rows from a spreadsheet, and downloads the items and prices as CSV, without the suppliers'
terms. The browser asks before you leave with typing that isn't saved, or after a save has failed.
Escape asks before it discards a form that you've changed, including the import's rows. An untouched
form closes at once, and Cancel never asks. A form's field keeps what you typed, whatever happens around
the form. If that isn't a valid number, the form says why, and can't be saved until you mend or clear it.

Tabs share one list. If a tab hasn't yet heard of another's change, then a move, a pin, either way
of marking, Undo or Redo only brings it up to date, and says so.

## Sent orders

*Needed* means what's still to be ordered. Totals, splits and advice cover only that, and sent goods
count toward no later minimum or threshold. The supply list shows the units that are on awaited orders,
as in "15 on order", and never takes them off what you type or import.

- **"Mark as sent"** records a ready order just as it's shown, with its number and date. Its items' Needed
  become 0, and they lose their pins. No other line or pin changes. A draft can't be marked, and
  printing records nothing.
- **"Mark these as sent"** does that for all the ready orders that "Orders to print" shows, and is
  disabled if there are none. It asks first, giving how many they are, their combined total, and how
  many drafts would stay on the list. Each is recorded with the number, date and notes that it had when
  you pressed the button. They go on record from the top of the screen down, and a notice gives their
  numbers. If the list is no longer just as it was when it asked, nothing is marked, and it says so.
- **A double click or tap** on any of those buttons counts as one press. For half a second after it, a
  press in the same place does nothing. Nor can the second half of any other double press mark an order.
- **Numbers don't repeat.** If an order's usual number is on record, even as cancelled, it takes the
  first of -2, -3 and so on that makes it new, and shows that before you mark it.
- **The record** is listed with the latest sent first. An order is awaited, received, received short or
  cancelled. It prints as it was sent, with its addresses, currency and notes, whatever you've since
  edited or removed. The switch for notes still hides them, and a cancelled order prints as cancelled.
- **"Receive"** asks how many cases of each line came, from 0 to the number ordered, and closes the
  order. A line's *lack* is what was needed when it was sent, less the units that came, and never below
  0. Each lack is added to its item's present Needed, even if the item was renamed, and the page says
  what went back. If anything did, the list is split again around your pins.
- **"Cancel order"** asks first, and then treats an awaited order as if nothing came.
- An order is closed only once, even from two tabs. If a Needed would pass 100,000, nothing changes,
  and the refusal names the item.
- Marking, receiving and cancelling are each one step to undo, however many orders were marked together.
  Undoing a mark frees its numbers.
- While an item is on an awaited order, it can't be removed, and a unit that it has can't be changed.
  The refusal names the order. A supplier can still be removed.
- "Clear quantities" and imports leave the record alone. Starting an empty list or loading the example
  clears it, and the question says how many sent orders would go. A list that was saved before there
  was a record opens with an empty one.

## When a minimum isn't worth its price

A new split meets minimums at any price, so the Split screen may offer the other way. A split's *cost
to send* is its combined total plus the shortfall of each draft. When there's no move to suggest, the
page looks among the splits that keep your pins and order the same items, for those with both a lower
total and a lower cost to send. It offers the one with the lowest cost to send, and on a tie the
lowest total. If the search is cut short, it offers the best that it found. If that leaves no order
short, which happens only when the search for a new split was cut short, it's an ordinary suggestion.

The offer names the moves, the saving, and each order that would be short and by how much. You'd have
to order more there before sending. "Leave it short" makes just those moves and pins the lines that
moved, as one step to undo. It adds no cases. The Purchase orders screen gives the saving and leads to
the offer, and that's never printed.

## Importing

The first row has headings, and Item has to be one of them. The others that the page knows are Unit,
Needed, Supplier, Case size, Case price and Code. Items and suppliers are matched by name, whatever
the capitals and spaces. A row replaces the quantity or price that was on the list, and a blank cell
leaves it. A supplier has one case size and price for an item.

One bad row refuses the whole import. Nothing changes, the rows stay in the box to be mended, and
the message is about the first problem that's met in reading down.

- **Repeated rows.** An item may have a row for each supplier, and beside those one row with no
  supplier. The import is refused if two of its rows name the same supplier, or both name none, even
  if they're alike. It's also refused if both give Needed, and the numbers differ. Quantities are
  never added up.
- **Units.** A row is refused if its Unit differs, apart from capitals and spaces, from the one that its
  item already has, on the list or from an earlier row. Where only those differ, the first spelling
  stays. An item with no unit takes the first that's given. Only the item's form can change a unit.
- **Spaces.** In names, units, headings and numbers, any kind of space counts as an ordinary one, even
  a line break or one of no width. A run counts as one, and those at either end as none. The first
  spelling stays. The forms compare names and units in the same way, though you can respell one there,
  unless it's an awaited unit. An older list that has a name twice keeps both, and each can be edited.
  A row then goes to the one that has the same spaces, or else to the first.
- **Unknown columns.** A column with any other heading is skipped, and the rest is imported. If any of
  its cells is filled, a notice names it, by its number if its heading is blank, and gives the headings
  that the page knows. The notice stays until it's closed.
- **Codes with no supplier** are skipped, and the rest is imported. A notice says so, names the first
  row that has one, and stays until it's closed.
- **Cells that would be lost.** A row is refused if it has a case size or a price but no supplier, or
  if two columns have the same known heading and it fills them differently, unless those are skipped
  codes. In cells that are parted by tabs, as pasted ones are, a row is refused if a quote mark such
  as a ditto would join two of them, or two rows.
- **Dittos.** With commas, semicolons or bars, a quote mark that stands alone in its cell refuses the
  import, at the first row that has one. Other quotes mean what they do in CSV, and an inch mark needs
  no escape. The limit is that a real quoted cell looks just like a ditto if its text begins with the
  separator or a line break, after any spaces, so `", large"` is refused too. The page's own download
  is known by its form, and imports even with such a cell, unless it's been rewritten since.
- **Numbers** may be written as 1,234.50 or as 1.234,50. Where either could be meant, 1,500 is fifteen
  hundred and 1.500 is one and a half. A price may begin or end with $, £ or €. A mark that's out of
  place, as in 12€50 or 1,2,500, is refused.

## The rules that it keeps

These are proved for every list, in site/src/rules. That a split is the cheapest is only tested.

- **Every item that's needed is ordered in enough whole cases, or is listed as unplaced.** It appears
  exactly once. Its line has the fewest cases that are enough, at that supplier's price. An item
  that's been given to a supplier who stocks it is never unplaced. (orders.stet)
- **A new split orders all that's needed and stocked, unless you've set it aside,** even if the search
  is cut short. A pinned item stays where it is. It loses its pin just when it's no longer needed, or
  its supplier no longer stocks it. (search.stet, worksheet.stet)
- **No order is ready while it's under its supplier's minimum.** An order that has lines and meets its
  minimum is ready. Delivery is charged unless the order is empty or has reached the threshold.
  (orders.stet)
- **A suggested move lowers the combined total, delivery included,** by just the amount that it names.
  It never does so by leaving an item out, by moving a pinned line, by taking a ready order under
  its minimum, or by moving a line to an order that won't be ready. (moves.stet, advice.stet)
- **"Fix the shortfall" changes the total by just the amount that it shows,** and leaves fewer lines
  waiting on a minimum. Some may still wait, even on an order that's ready now. It leaves no item out,
  and moves no pinned line. (repairs.stet, advice.stet)
- **Taking a suggestion or a fix gives just the split that was offered.** It's refused, and nothing
  changes, only if the list has since changed so that its rule above no longer holds.
- **"Leave it short" lowers the total by just the amount that it shows, which is more than it adds to
  the shortfalls.** It makes just the moves that it names, and pins just those lines. It leaves no item
  out, and moves no pinned line. It names each order that would be short, and by just how much. It's
  refused, and nothing changes, just when the list has since changed so that any of this would be
  untrue. It's offered only when there's no suggestion. (tradeoffs.stet, advice.stet)
- **A drag shows the order that the line leaves and the one that it joins,** each with the delivery
  charge that it has now and would have then, and the exact change in the total. (moves.stet)
- **A move by hand makes that same move, and pins the line.** No other line or pin changes. The rules
  refuse it only if that supplier can't fill the line. (worksheet.stet)
- **On the Split screen, a line has a note just when it would cost less at another supplier.** The note
  names one, and the exact difference. It gives a saving just when the total would rise whichever cheaper
  supplier the line went to. The saving is the smallest such rise, and is at the supplier that it names.
  A printed order leaves out the notes that say "Saves nothing here". It's only tested that the others
  reach the paper. (notes.stet)
- **"Buying each item where it's cheapest", in the summary, means just that.** It covers the items that
  the split orders, and moves no line that's already at its lowest cost. (advice.stet)
- **Saving a form changes just the fields that you changed in it,** whatever another tab has saved
  since it was opened. A case size and its price count as one field, and so does a supplier's whole
  row if either tab added or cleared it. The rules refuse a form just when it gives a new name
  that's taken, there's no room for another supplier, what it edits has been removed or renamed, or it
  would change the unit of an awaited item. If only that unit's spaces differ, it stays as it was.
  (revisions.stet, worksheet.stet)
- **No form or import gives two items the same name, or two suppliers,** unless those two had it already.
  Which names and units count as the same, whatever their spaces, is only tested. So is that an older
  list's doubles can be edited. (worksheet.stet, importing.stet)
- **An import changes an item only if a row names it,** and a supplier's offer only if that row names
  the supplier too. It never changes the unit of an item on your list that has one, the terms of a
  supplier that you have, or the letterhead. If it changes the list, it keeps pins and orders the rest
  as any new split does. If it doesn't, or is refused, nothing changes. (importing.stet)
- **Only a ready order is recorded, and no two on record share a number.** The record has just that
  order's items, quantities, prices, cost of goods and delivery charge. "Mark as sent" is refused, and
  nothing changes, just when the order isn't ready, or something on it other than a note has changed since
  it was shown. (sending.stet, printouts.stet)
- **"Mark these as sent" records just the ready orders that you're printing,** from the top down, and
  all as awaited. Each has the lines, sums, number, date and notes that it had before any was
  marked. It's refused, and nothing changes, just when the list differs from the one that it asked
  about. That the orders' numbers differ from each other is checked on every call. (sending.stet)
- **Marking moves just the marked orders' needs from the list to the record,** and unpins just their
  items. No other line or pin changes. If you type or import those quantities again, they're ordered
  again. (sending.stet)
- **Receiving or cancelling an order adds to each item's Needed just what's still lacking of it.** If
  anything goes back, the list is split again around your pins, and otherwise no line moves. It's refused,
  and nothing changes, just when the order is no longer awaited, more cases came than were ordered, or
  a Needed would pass 100,000. So nothing goes back twice. (sending.stet)
- **No later edit or import changes a sent order.** That covers the forms, quantities, removals, moves
  by hand, new splits and imports. None of them removes an awaited item, or changes a unit that it has.
  Marking, receiving and cancelling change no earlier order's lines, amounts, addresses, notes, number or
  date. Undo and starting over can still take an order off the record. (record.stet, worksheet.stet,
  importing.stet)

The proofs have these limits.

- They stop at the rules. They don't say that a button calls the right one, or that the page draws its
  answer. Nor do they cover a call that panics.
- They trust two short sums in orders.stet: the combined total, and the count of lines that wait on a
  minimum.
- It isn't proved that a supplier's form leaves the items alone, or that an item's form, marking,
  receiving and cancelling leave the suppliers alone.

These are only tested. Many of the tests compare drawn offices with a plain model, in model.tests.

- That a split which the page calls the cheapest is so. The search is compared with trying every split
  of over 2,000 offices, from ten items and two suppliers to four items and eight, with cases, cents,
  pins and an earlier placement. At thirty items it's compared only with each move of one line, and
  with a search of the list in reverse, and it has to meet minimums that a known split meets.
- That "Leave it short" is offered whenever it should be, and is the split with the lowest cost to send
  and then the lowest total. That's compared with trying every split of the same offices. Also that it
  moves no line which could be put back at no cost.
- That a tie moves nothing, and that a search which is cut short makes nothing worse. That both screens
  say when it's cut short, and that Purchase orders gives Split's largest saving.
- That a saving or a fix gets offered, the shortfalls that a fix says it would leave, the reason that
  a note gives, and that a move changes no third order. Also those two sums.
- The Amount of each line on a printed order, and its Total, whether or not it's been sent.
- Reading an import's cells, and matching its names. That an accepted import puts every quantity and
  price under a known heading on the list, just as its row gave it. Also which imports are refused,
  as for a second unit, and which columns and codes are named as skipped.
- That no row is lost to a ditto. That a downloaded list imports again with no refusal, no skipped column
  and no change.
- That each edit splits the list again. After every event in the page tests, desk.stet checks that
  whatever is unplaced is pinned, or is stocked by nobody.
- That a new item or supplier is stored as it was entered. That each field of each form keeps its text,
  and that a mistyped number stops Save.
- That a sent order's addresses, currency and notes are the ones that were shown, and that editing the
  letterhead leaves them. That a number takes the first ending that's free. An order's state, and its
  short lines. The units on order, which are compared with a plain account of drawn requests, sendings
  and deliveries. That starting over clears the record, and that an older list opens with an empty one.
- That "Mark these as sent" is given the list, date and choice that were on the screen, so that each copy
  reads as its paper did. The figures in its question, and that one Undo takes it all back.
- Saving, undo, dragging, double presses, when Escape asks, and all that the page draws and prints.

## What the brief left open

- Minimums and thresholds count the goods alone, and reaching one exactly is enough. There's no tax.
  Choosing a currency changes the symbol, and converts nothing.
- In a new split, meeting minimums comes before a lower total. If they can't all be met, as few lines
  as possible are left waiting, and such an order prints as a draft. The page never adds cases that
  aren't needed to reach a minimum or a threshold.
- Getting an order up to its minimum may cost more. That's offered as "Fix the shortfall", with its
  price, and never as a suggestion. The offer names each order that would be short afterward, which
  may be one that's ready now.
- A fix or a new split may take one order under its minimum to get another over, if fewer lines then
  wait, whatever they're worth.
- An order's usual number ends in its supplier's position, and by default begins with the date.
- A printed order gives each case size with its item's unit, as in "10 reams". The unit is spelled as
  you gave it. A case size of 1 reads "Each (reams)", or "1" if there's no unit, on sent orders too.
- An order is marked with the date that it shows. If the screen has been open since yesterday, that's
  yesterday's until you print or come back to it. Numbers that differ only in capitals count as two.
- Marking changes the notes on the orders that are left. So copies match a single printing only if you
  mark all of its orders together.
- A sent order keeps its notes even if they were switched off when it went. What came of its short
  lines is shown beside it, and isn't printed. A delivery of nothing is "received short".
- An awaited item with no unit may be given one. One that has a unit can't change even its capitals.
- The record is saved with the list, and only starting over clears it. A browser has room for about
  5 MB, and 400 orders take 0.5 MB at seven lines each, or 1.5 MB at 29. Entering a quantity on the
  example took about 35 ms with no record, and about 40 and 50 ms with those.
- A note compares one line with the cheaper suppliers while the rest stay put, so the savings in
  several notes can't be added up.
- The search stops after a fixed number of steps. On drawn lists of thirty items, with close prices
  and steep minimums, that cut it short in 1 of 200 with four suppliers, and 4 of 40 with eight,
  where the total was up to 6% too high. On lists that were made to be hard, it has been 17% too high.
  Split and Purchase orders then say that the search was cut short. The search for "Leave it short" has
  as many steps, and was cut short in 1 of 240 drawn lists. The page doesn't say when that happens.
- There's room for eight suppliers. Quantities go up to 100,000, and prices from 0.01 to 1,000,000.
- Thousands of items are slow to import. Under the tests' browser, 1,000 took about 6 s, and 6,000
  took 56 s.
- Nothing backs up the suppliers' terms or the record of sent orders.

## The code

site/src/rules has the rules, with no vars or views. site/src/desk.stet holds the saved worksheet and
its history, and site/src/views draws it.

It uses Stet's look, sortable, data_table, undo, uploads, icons, tabs, menus, dialog, toasts,
tooltips and shortcuts. It leaves out these parts, which might seem to fit.

- The lines of a printed order are a plain table. They're part of a document, so they need none of
  data_table's sorting, paging or scrolling, and mustn't turn into cards.
- Escape's question is a dialog of its own, and not `dialog.confirm`, which repeated Escapes couldn't
  close.
- The supply list doesn't use data_table's grid, since only its quantities are edited in place, and
  plain fields show that without a cell cursor to learn.
