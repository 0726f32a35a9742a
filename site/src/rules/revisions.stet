// What saving a form does to an item or a supplier. The form began as `opened` and now holds
// `entered`. Meanwhile another tab may have changed what's `saved`.
import ./catalog { CaseSize, Item, Named, Offer, Price, Supplier, SupplierId, Terms }
import ./spelling { mean_the_same, same_but_for_capitals, same_but_for_spaces }

// Why a form's name is refused. `gone` means that another tab has removed or renamed what the form
// edits, and `taken` has the name as the list spells it.
pub type NameRefusal = gone | taken(Text)

// The list still has what she opened, under that name, and no other has a new name that she
// entered. `id` is none for something new.
pub spec fn is_name_fit<K: Key, V: Named>(
  listed: Map<K, V>,
  id: K?,
  opened: Str,
  entered: Str,
) -> Bool {
  is_free = every key, it in listed { key == id or not mean_the_same(it.called(), entered) }
  own = id else return is_free
  listed.get(own) is some(saved)
    and same_but_for_spaces(saved.called(), opened)
    and (is_free or entered == opened or same_but_for_capitals(entered, saved.called()))
}

pub fn check_name<K: Key, V: Named>(listed: Map<K, V>, id: K?, opened: Str, entered: Str)
    fails NameRefusal {
  claim succeeds == is_name_fit(listed, id, opened, entered)

  if id is some(own) {
    saved = listed.get(own) else fail NameRefusal.gone
    if not same_but_for_spaces(saved.called(), opened) { fail NameRefusal.gone }

    // It may keep its name even if that's another's too, so that an older list's doubles can be
    // edited.
    if entered == opened or same_but_for_capitals(entered, saved.called()) { return }
  }

  for key, other in listed {
    invariant every done, it in listed {
      _rest.has(done) or done == id or not mean_the_same(it.called(), entered)
    }

    if key != id and mean_the_same(other.called(), entered) {
      fail NameRefusal.taken(other.called())
    }
  }
}

// What she changed is as she entered it, and what she left alone is as it was last saved.
spec fn loses_nothing<T: Equal>(opened: T, entered: T, saved: T, now: T) -> Bool {
  (entered == opened or now == entered) and (entered != opened or now == saved)
}

fn newer<T: Equal + Copy>(opened: T, entered: T, saved: T) -> T {
  if entered == opened { saved } else { entered }
}

pub fn revised_supplier(opened: Supplier, entered: Supplier, saved: Supplier) -> Supplier {
  claim loses_nothing(opened.name, entered.name, saved.name, result.name)
  claim loses_nothing(opened.contact, entered.contact, saved.contact, result.contact)
  claim loses_no_term(opened.terms, entered.terms, saved.terms, result.terms)

  (was, typed, latest) = (opened.terms, entered.terms, saved.terms)
  Supplier {
    name: newer(opened.name, entered.name, saved.name),
    contact: newer(opened.contact, entered.contact, saved.contact),
    terms: Terms {
      minimum: newer(was.minimum, typed.minimum, latest.minimum),
      delivery: newer(was.delivery, typed.delivery, latest.delivery),
      free_from: newer(was.free_from, typed.free_from, latest.free_from),
    },
  }
}

spec fn loses_no_term(opened: Terms, entered: Terms, saved: Terms, now: Terms) -> Bool {
  loses_nothing(opened.minimum, entered.minimum, saved.minimum, now.minimum)
    and loses_nothing(opened.delivery, entered.delivery, saved.delivery, now.delivery)
    and loses_nothing(opened.free_from, entered.free_from, saved.free_from, now.free_from)
}

pub fn revised_item(opened: Item, entered: Item, saved: Item) -> Item {
  claim loses_nothing(opened.name, entered.name, saved.name, result.name)
  claim loses_nothing(opened.unit, entered.unit, saved.unit, result.unit)
  claim loses_nothing(opened.needed, entered.needed, saved.needed, result.needed)
  claim every id: SupplierId {
    loses_no_price(
      opened.offers.get(id),
      entered.offers.get(id),
      saved.offers.get(id),
      result.offers.get(id),
    )
  }

  var offers = saved.offers
  in_form = opened.offers.keys() + entered.offers.keys()
  for at, id in in_form {
    invariant every it: SupplierId {
      offers.get(it)
        == if in_form[..at].has(it) {
          revised_offer(opened.offers.get(it), entered.offers.get(it), saved.offers.get(it))
        } else {
          saved.offers.get(it)
        }
    }

    offer = revised_offer(opened.offers.get(id), entered.offers.get(id), saved.offers.get(id))
    if offer is some(kept) { offers[id] = kept } else { offers.swap_remove(id) }
  }

  Item {
    name: newer(opened.name, entered.name, saved.name),
    unit: newer(opened.unit, entered.unit, saved.unit),
    needed: newer(opened.needed, entered.needed, saved.needed),
    offers,
  }
}

fn revised_offer(opened: Offer?, entered: Offer?, saved: Offer?) -> Offer? {
  (some(was), some(typed), some(latest)) =
    (opened, entered, saved) else return newer(opened, entered, saved)
  (case_size, case_price) = newer(case_of(was), case_of(typed), case_of(latest))
  Offer { case_size, case_price, code: newer(was.code, typed.code, latest.code) }
}

// A price is for a case of some size, so those two go together.
spec fn loses_no_price(opened: Offer?, entered: Offer?, saved: Offer?, now: Offer?) -> Bool {
  (some(was), some(typed), some(latest)) =
    (opened, entered, saved) else return loses_nothing(opened, entered, saved, now)
  now is some(kept)
    and loses_nothing(case_of(was), case_of(typed), case_of(latest), case_of(kept))
    and loses_nothing(was.code, typed.code, latest.code, kept.code)
}

fn case_of(offer: Offer) -> (CaseSize, Price) { (offer.case_size, offer.case_price) }
