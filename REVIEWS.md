# Reviews

## January 8, 2027, at 533b38c

I drove the built page in Chromium, and changed no code. The three rules in SPEC.md held throughout.

- 100 drawn offices of seven items, with 14 random steps each, compared with a separate model that tries
  every split. Totals, moves, offers, notes, sent copies, lacks, Undo and Redo all agreed.
- 140 offices of 30 or 80 items, compared with another search. It never beat a split that was called
  the cheapest.
- Odd imports, files and numbers, in English and German. The largest prices and quantities, double
  clicks, two tabs, full storage, a saved list cut short, far time zones, and printing.

### Bugs, worst first

**1. A split whose search was cut short can be shown and printed with no word of that.**

- *Input:* on an empty list, add suppliers S1 to S8, each with a minimum of 150, delivery of 15, and free
  delivery from 300. Import items I1 to I30, with a row for each item `i` and then each supplier `s`:
  Needed 1, Case size 1, and Case price `10 + i % 13 + (i * s) % 11`.
- *Right:* $564.00 or less. Or else, as README.md says of a search that's cut short, the page "says that
  its split is only the cheapest that it found".
- *Seen:* $612.00, which is 8.5% more. Neither screen says that the search was cut short. Split does
  suggest "Save $48.00", and owns up once that's taken. Purchase orders shows the dearer orders as ready,
  with no hint. With I1 to I80 it's $1,662.00, where $1,416.00 meets every minimum: 17% more.

**2. Undo stops after 100 changes.**

- *Input:* on the example, remove Dune Pantry. Type 901 down the first 25 quantities, and do the same with
  902, 903 and 904. Press Undo until it's disabled.
- *Right:* Dune Pantry is back, and the total is $809.80. README.md says "Any change can be undone until
  the page is reloaded, or another tab changes the list", and gives no limit.
- *Seen:* Undo is disabled after 100 presses, at $796.20. Dune Pantry and its prices are gone.

**3. Importing a supplier's whole catalog freezes the page for over a minute.**

- *Input:* on the example, import 10,000 items with one price each, named "Office product number 0" and
  so on. Only 30 of them are needed.
- *Right:* a few seconds. Nothing limits the number of items, and that list then reloads in 0.6 s.
- *Seen:* 77 s. With four prices each, 1,000 items took 3 s, 3,000 took 24 s, and 5,000 took 53 s.

### For the owner to decide

Each of these was seen. Most follow README.md, but could cost a user something.

1. **Should a price that could be read two ways be refused?** In a file with semicolons, `1.200 €` is
   imported as $1.20, with just "Imported." Neither the point nor the other currency gets a notice.
2. **Should a new case size need a price?** `"Copy paper, letter",Corner Stationers,10,` under Item,
   Supplier, Case size and Case price keeps the $6.80 that was for one ream, now for ten. The example's
   total falls from $809.80 to $702.65.
3. **Should ditto marks be refused with commas, as they are with tabs?** Under `Item,Needed,Unit`, the rows
   `Clips,2,"` and `Tape,3,"` give "Imported." Tape is lost, and Clips is counted in `Tape,3,`.
4. **Should the page warn when an order has changed between printing and marking?** Mark the example's -1,
   and receive 2 of its 3 cases of Legal pads. Order -2 goes from $311.30 to $334.05, and -3 from $119.35
   to $103.60. Or remove Alder Office: Corner Stationers' order becomes -2, which was Bulk Depot's number.
5. **Should Enter close a delivery?** On the supply list it goes to the next quantity. In "Receive", Enter
   in the first count closes the order, with the other lines received in full. After a reload, nothing
   can correct that.
6. **Should a draft be chosen by its count of lines, whatever they're worth?** A's minimum is 950, and only
   it has a $900 printer. B's is 50, and only it has two $1 items. Both have a $100 toner. It goes to B,
   so the printer waits.
7. **Should there be a backup?** The download has no terms or sent orders. If the saved list can't be read,
   the example takes its place, and the first edit removes the warning. The browser keeps the old text, but
   the page has no way to it.
8. **Should "Replace your list?" be refused if the list changes while it's open?** Four orders that another
   tab marked meanwhile were cleared, though the question named none. Undo brought them back.

## January 8, 2027, at 5cbdd9f

A second look, at what the review above didn't try. I drove the built page in Chromium with mouse and
key events, and changed no code. I didn't try the three bugs above again, and the code is the same.

- Mistyped forms, and what happens around an open one. Ctrl+Z in fields, in dialogs and during a drag.
  A half-typed quantity that meets scrolling, resizing or another tab.
- Imported text with spaces that can't be seen, line breaks and stray quotes, followed through to marking.
- Drags by mouse and by keyboard, including ones that are abandoned. Phone widths, and eight locales.
- PDFs in dark mode, with a notice open, and of several sheets. Sorting and searching 64 sent orders.
- Killing the browser just after marking, coming Back to the page, and blocked storage. The marks were
  kept through the first two, and in the third the page said that it couldn't save.
- Lists of 30 to 1,000 items that are all needed, with four or eight suppliers. No step took 3 s.

### Bugs, worst first

**1. Closing a notice empties a form's mistyped fields, and Save then stores them as nothing.**

- *Input:* on the example, import `Item,Needed,Notes` with the row `Staples,5,x`, which leaves a notice
  open. Edit Dune Pantry, and type `$250` for its minimum and `$15` for delivery. Save is refused. Close
  the notice by its ×, and press Save again. At 390 by 750 pixels, such a notice covers Save.
- *Right:* the fields keep what was typed, and Save is still refused, as it is after Escape and "Keep
  editing". She never cleared them. With a minimum of $250, Dune Pantry's $190.40 of goods isn't ready.
- *Seen:* both fields go blank with no message, and the form saves. Dune Pantry now has no minimum and
  free delivery, so its old $75 and $12 are lost too. Its order is ready, for $190.40. In the same way,
  `30 reams` under "How many" saves Copy paper as not needed, so it's neither ordered nor unplaced.

**2. An awaited item can't be edited at all if its imported unit ends in a no-break space.**

- *Input:* on the example, import `Item,Unit,Needed,Supplier,Case size,Case price` with the row
  `Chalk,boxes ,2,Alder Office,1,3.00`, where the space after `boxes` is U+00A0, as in text copied from a
  web page. Mark the orders as sent. Edit Chalk, change only its price to 3.50, and save.
- *Right:* it saves, as it does for plain `boxes`. README.md says "Saving a form changes just the fields
  that you changed in it".
- *Seen:* "Chalk is still awaited on PO-20270108-1, so its unit can't be changed." Typing the unit again
  doesn't help, and the price stays $3.00.

**3. A euro price in its usual German form is refused.**

- *Input:* paste a row for Staples, Alder Office and a case size of 1, with a Case price of `12,50 €`,
  where the space is U+00A0. That's how JavaScript's own German format writes it.
- *Right:* 12.50, as it is with an ordinary space. README.md allows a decimal comma and a closing €.
- *Seen:* "Nothing was imported. Row 2: “Case price” has to be an amount such as 12.50." The two cells
  look alike in the box.

**4. On a narrow phone, an order's items can hardly be read.**

- *Input:* open the example's Purchase orders at 360 pixels wide.
- *Right:* whole words, as at 430 pixels.
- *Seen:* Alder Office's Item column is 32 pixels wide. It reads "Leg / al / pad / s" and
  "AO- / 690 / 2", and the line with a note is 653 pixels tall. At 390 it has "batterie / s".

### For the owner to decide

Each of these was seen.

1. **Should names that differ only in their spaces be one item?** On the example, import 2 of
   `Color toner` from Alder Office at 80.00, and 2 from Bulk Depot at 82.00 with two spaces in the name.
   It says "Imported.", and orders both, under names that look the same: $1,129.25, and not $968.70.
   A no-break space also makes a second item, or a second supplier with no minimum.
2. **Should saving a form with no change split the list again?** Move Black toner to Bulk Depot. Then open
   Dune Pantry's form, and press Save. With no notice, Alder Office's order goes from $86.70 to $184.20,
   and Bulk Depot's from $429.30 to $312.50. If they were printed, the paper no longer matches.
3. **Should Undo say when it takes orders off the record?** Mark all four, type a quantity on the supply
   list, and press Ctrl+Z twice outside the field. The record is empty, with no notice, and all four are
   to be ordered again. The next edit takes Redo away.
4. **Should an awaited item with no unit be able to take one?** Send 24 of Chalk, in cases of 12 at $3.00.
   Then count it in boxes, with a case size of 1, and cancel the order. 24 boxes go back on the list, so
   $6.00 of chalk becomes $72.00.
5. **Should every sheet name its order?** An order of 30 lines takes two sheets. The second has the total,
   but no number or supplier, and on a draft it doesn't say that it's a draft.
6. **Should a drop outside the board do nothing?** Drag Legal pads up to the top bar, and let go over Undo.
   It's set aside, since Unplaced is the nearest column. The bar at the foot does say so.
