# Reviews

## January 8, 2027, at 533b38c

I drove the built page in Chromium, and changed no code. The three rules in SPEC.md held throughout.

- 100 drawn offices of seven items, with 14 random steps each, compared with a separate model that tries
  every split. Totals, moves, offers, notes, sent copies, lacks, Undo and Redo all agreed.
- 140 offices of 30 or 80 items, compared with another search. It never beat a split that was called
  the cheapest.
- Odd imports, files and numbers, in English and German. The largest prices and quantities, double
  clicks, two tabs, full storage, a saved list cut short, far time zones, and printing.

### Bugs, worst first

**1. A split whose search was cut short can be shown and printed with no word of that.**

- *Input:* on an empty list, add suppliers S1 to S8, each with a minimum of 150, delivery of 15, and free
  delivery from 300. Import items I1 to I30, with a row for each item `i` and then each supplier `s`:
  Needed 1, Case size 1, and Case price `10 + i % 13 + (i * s) % 11`.
- *Right:* $564.00 or less. Or else, as README.md says of a search that's cut short, the page "says that
  its split is only the cheapest that it found".
- *Seen:* $612.00, which is 8.5% more. Neither screen says that the search was cut short. Split does
  suggest "Save $48.00", and owns up once that's taken. Purchase orders shows the dearer orders as ready,
  with no hint. With I1 to I80 it's $1,662.00, where $1,416.00 meets every minimum: 17% more.

**2. Undo stops after 100 changes.**

- *Input:* on the example, remove Dune Pantry. Type 901 down the first 25 quantities, and do the same with
  902, 903 and 904. Press Undo until it's disabled.
- *Right:* Dune Pantry is back, and the total is $809.80. README.md says "Any change can be undone until
  the page is reloaded, or another tab changes the list", and gives no limit.
- *Seen:* Undo is disabled after 100 presses, at $796.20. Dune Pantry and its prices are gone.

**3. Importing a supplier's whole catalog freezes the page for over a minute.**

- *Input:* on the example, import 10,000 items with one price each, named "Office product number 0" and
  so on. Only 30 of them are needed.
- *Right:* a few seconds. Nothing limits the number of items, and that list then reloads in 0.6 s.
- *Seen:* 77 s. With four prices each, 1,000 items took 3 s, 3,000 took 24 s, and 5,000 took 53 s.

### For the owner to decide

Each of these was seen. Most follow README.md, but could cost a user something.

1. **Should a price that could be read two ways be refused?** In a file with semicolons, `1.200 €` is
   imported as $1.20, with just "Imported." Neither the point nor the other currency gets a notice.
2. **Should a new case size need a price?** `"Copy paper, letter",Corner Stationers,10,` under Item,
   Supplier, Case size and Case price keeps the $6.80 that was for one ream, now for ten. The example's
   total falls from $809.80 to $702.65.
3. **Should ditto marks be refused with commas, as they are with tabs?** Under `Item,Needed,Unit`, the rows
   `Clips,2,"` and `Tape,3,"` give "Imported." Tape is lost, and Clips is counted in `Tape,3,`.
4. **Should the page warn when an order has changed between printing and marking?** Mark the example's -1,
   and receive 2 of its 3 cases of Legal pads. Order -2 goes from $311.30 to $334.05, and -3 from $119.35
   to $103.60. Or remove Alder Office: Corner Stationers' order becomes -2, which was Bulk Depot's number.
5. **Should Enter close a delivery?** On the supply list it goes to the next quantity. In "Receive", Enter
   in the first count closes the order, with the other lines received in full. After a reload, nothing
   can correct that.
6. **Should a draft be chosen by its count of lines, whatever they're worth?** A's minimum is 950, and only
   it has a $900 printer. B's is 50, and only it has two $1 items. Both have a $100 toner. It goes to B,
   so the printer waits.
7. **Should there be a backup?** The download has no terms or sent orders. If the saved list can't be read,
   the example takes its place, and the first edit removes the warning. The browser keeps the old text, but
   the page has no way to it.
8. **Should "Replace your list?" be refused if the list changes while it's open?** Four orders that another
   tab marked meanwhile were cleared, though the question named none. Undo brought them back.
