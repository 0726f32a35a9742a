// Explains each line that's bought from a dearer supplier than it might have been.
import ./catalog { Catalog, ItemId, Money, SupplierId }
import ./moves { Effect, effect_of, moved }
import ./orders { Placement, line_for, split, supplier_of }

pub type Reason =
  | earns_free_delivery(saving: Money)
  | avoids_delivery(saving: Money)
  | meets_minimum
  | avoids_minimum
  | no_gain

// The line costs `premium` more than it would at `rival`.
pub data Note { rival: SupplierId, premium: Money, reason: Reason }

// What paying the premium saves overall, if it saves anything.
pub fn Note.saving(self) -> Money? {
  match @reason {
    :earns_free_delivery(saving) | :avoids_delivery(saving) => saving
    :meets_minimum | :avoids_minimum | :no_gain => none
  }
}

// Returns none if no supplier is cheaper. Of several that are, the note is about the one that it's
// hardest to argue against, so a line is said to save money only if it does against them all.
pub fn note_on(catalog: Catalog, placement: Placement, item: ItemId) -> Note? {
  claim if result is some(note) { is_honest(note, catalog, placement, item) }

  var notes = List<Note>()
  for rival, _ in catalog.suppliers {
    if note_against(catalog, placement, item, rival) is some(note) { notes.push(note) }
  }

  notes.min_by(note => (note.reason != :no_gain, note.saving() else 0, -note.premium))
}

// A note's saving is just what the combined total would rise by, if that line alone went to the
// rival.
spec fn is_honest(note: Note, catalog: Catalog, placement: Placement, item: ItemId) -> Bool {
  saving = note.saving() else return true
  at_rival = split(catalog, moved(placement, item, note.rival))
  0 < saving and saving == at_rival.total() - split(catalog, placement).total()
}

fn note_against(catalog: Catalog, placement: Placement, item: ItemId, rival: SupplierId) -> Note? {
  claim if result is some(note) { is_honest(note, catalog, placement, item) }

  line = try line_for(catalog, item, try supplier_of(catalog, placement, item))
  premium = line.cost - (try line_for(catalog, item, rival)).cost
  if premium <= 0 { return none }

  Note { rival, premium, reason: reason_to_stay(try effect_of(catalog, placement, item, rival)) }
}

fn reason_to_stay(effect: Effect) -> Reason {
  [left, joined] = effect.orders else panic("a placed line moves between two orders")

  if effect.added > 0 and left.after.delivery > left.before.delivery {
    :earns_free_delivery(effect.added)
  } else if effect.added > 0 {
    :avoids_delivery(effect.added)
  } else if left.falls_under_minimum() {
    :meets_minimum
  } else if left.before.status == :ready and joined.after.status == :under_minimum {
    :avoids_minimum
  } else {
    :no_gain
  }
}
