// Explains each line that's bought from a dearer supplier than it might have been.
import ./catalog { Catalog, ItemId, Money, SupplierId }
import ./moves { Effect, effect_of, moved }
import ./orders { Placement, line_for, split, supplier_of }

pub type Reason =
  | earns_free_delivery(saving: Money)
  | avoids_delivery(saving: Money)
  | meets_minimum
  | avoids_minimum
  | no_gain

// The line costs `premium` more than it would at `rival`.
pub data Note { rival: SupplierId, premium: Money, reason: Reason }

// What paying the premium saves overall, if it saves anything.
pub fn Note.saving(self) -> Money? {
  match @reason {
    :earns_free_delivery(saving) | :avoids_delivery(saving) => saving
    :meets_minimum | :avoids_minimum | :no_gain => none
  }
}

// Returns none if no supplier is cheaper. Of several that are, the note is about the one that it's
// hardest to argue against, so a line is said to save money only if it does against them all.
pub fn note_on(catalog: Catalog, placement: Placement, item: ItemId) -> Note? {
  claim if result is some(note) { is_honest(note, catalog, placement, item) }

  // The supplier that it names is cheaper for this line, by just the amount that it gives.
  claim if result is some(note) {
    0 < note.premium == premium_over(catalog, placement, item, note.rival)
  }

  // A line has a note just when some supplier is cheaper.
  claim (result is not none)
    == any rival, _ in catalog.suppliers { premium_over(catalog, placement, item, rival) > 0 }

  // The note names a saving just when the total would rise at every cheaper supplier.
  claim if result is some(note) {
    (note.saving() is not none) == every rival, _ in catalog.suppliers {
      if premium_over(catalog, placement, item, rival) > 0 {
        rise(catalog, placement, item, rival) > 0
      }
    }
  }

  // At none of them would it rise by less than that.
  claim if result?.saving() is some(saving) {
    every rival, _ in catalog.suppliers {
      if premium_over(catalog, placement, item, rival) > 0 {
        saving <= rise(catalog, placement, item, rival)
      }
    }
  }

  var notes = List<Note>()
  for rival, _ in catalog.suppliers {
    invariant every note in notes {
      (note.saving() is not none) == (rise(catalog, placement, item, note.rival) > 0)
        and catalog.suppliers.has(note.rival)
    }

    invariant every seen, _ in catalog.suppliers {
      if not _rest.has(seen) and premium_over(catalog, placement, item, seen) > 0 {
        any note in notes { note.rival == seen }
      }
    }

    if note_against(catalog, placement, item, rival) is some(note) { notes.push(note) }
  }

  notes.min_by(note => (note.reason != :no_gain, note.saving() else 0, -note.premium))
}

// A note's saving is just what the combined total would rise by, if that line alone went to the
// rival.
spec fn is_honest(note: Note, catalog: Catalog, placement: Placement, item: ItemId) -> Bool {
  saving = note.saving() else return true
  at_rival = split(catalog, moved(placement, item, note.rival))
  0 < saving and saving == at_rival.total() - split(catalog, placement).total()
}

// How much more the line's whole cases cost where it is than at the rival. That's 0 if it's on no
// order, or the rival doesn't stock it.
spec fn premium_over(
  catalog: Catalog,
  placement: Placement,
  item: ItemId,
  rival: SupplierId,
) -> Money {
  supplier = placement.get(item) else return 0
  here = line_for(catalog, item, supplier) else return 0
  there = line_for(catalog, item, rival) else return 0
  here.cost - there.cost
}

// What the combined total would rise by, if this line alone went to the rival.
spec fn rise(catalog: Catalog, placement: Placement, item: ItemId, rival: SupplierId) -> Money {
  split(catalog, moved(placement, item, rival)).total() - split(catalog, placement).total()
}

fn note_against(catalog: Catalog, placement: Placement, item: ItemId, rival: SupplierId) -> Note? {
  claim if result is some(note) { is_honest(note, catalog, placement, item) }
  claim (result is not none) == (premium_over(catalog, placement, item, rival) > 0)
  claim if result is some(note) {
    note.rival == rival
      and note.premium == premium_over(catalog, placement, item, rival)
      and (note.saving() is not none) == (rise(catalog, placement, item, rival) > 0)
  }

  line = try line_for(catalog, item, try supplier_of(catalog, placement, item))
  premium = line.cost - (try line_for(catalog, item, rival)).cost
  if premium <= 0 { return none }

  Note { rival, premium, reason: reason_to_stay(try effect_of(catalog, placement, item, rival)) }
}

fn reason_to_stay(effect: Effect) -> Reason {
  [left, joined] = effect.orders else panic("a placed line moves between two orders")

  if effect.added > 0 and left.after.delivery > left.before.delivery {
    :earns_free_delivery(effect.added)
  } else if effect.added > 0 {
    :avoids_delivery(effect.added)
  } else if left.falls_under_minimum() {
    :meets_minimum
  } else if left.before.status == :ready and joined.after.status == :under_minimum {
    :avoids_minimum
  } else {
    :no_gain
  }
}
