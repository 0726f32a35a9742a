// The orders that have been sent.
import json { Json }
import ./printouts { Printout }

pub type Outcome = awaited

pub data SentOrder { printout: Printout, outcome: Outcome = :awaited }

// The orders are kept by number, with the earliest sent first. They're frozen so that the steps of
// Undo share them.
pub type Record { pub readonly orders: Map<Text, Frozen<SentOrder>> = Map() }

pub Record is Json

pub fn Record.new() -> Record { Record {} }

// The usual number if it's new, and otherwise the first of -2, -3 and so on that makes it so.
pub fn Record.new_number(self, usual: Str) -> Text {
  if not @orders.has(usual) { return usual }
  var suffix = 2
  while @orders.has("{usual}-{suffix}") { suffix += 1 }
  "{usual}-{suffix}"
}

pub fn Record.add(edit self, take printout: Printout) {
  require not @orders.has(printout.number)

  number = copy printout.number
  @orders[number] = Frozen.of(SentOrder { printout })
}
