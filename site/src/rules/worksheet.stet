// Everything that the office manager has entered, and each edit that she can make to it.
import json { Json }
import ./catalog { Catalog, Item, ItemId, Quantity, Supplier, SupplierId }
import ./moves { Plan, moved }
import ./orders { can_fill, can_order, line_for, supplier_of }
import ./record { Record }
import ./revisions { NameRefusal, check_name, is_name_fit, revised_item, revised_supplier }
import ./search
import ./spelling { find_name, mean_the_same, same_but_for_spaces }

// Each supplier triples the scenarios that the search has to consider.
pub const max_suppliers = 8

pub table Currency | code: Str {
  usd              | "USD"
  gbp              | "GBP"
  eur              | "EUR"
  cad              | "CAD"
  aud              | "AUD"
}

// What goes on the purchase orders besides their lines.
pub data Letterhead {
  company: Text = "",
  deliver_to: Text = "",
  reference: Text = "",
  currency: Currency = :usd,
  shows_notes: Bool = true,
}

pub data Worksheet {
  catalog: Catalog = Catalog {},
  plan: Plan = Plan {},
  letterhead: Letterhead = Letterhead {},
  is_example: Bool = false,
  last_id: Int = 0,
  sent: Record = Record(),
}

pub Worksheet is Json

// What every edit keeps to. The record is as it was, and an item that's awaited stays on the list,
// with its unit if it has one.
pub spec fn respects_record(before: Worksheet, after: Worksheet) -> Bool {
  identical(after.sent, before.sent) and every id, item in before.catalog.items {
    if before.sent.awaits(id) {
      after.catalog.items.get(id) is some(now) and (item.unit == "" or now.unit == item.unit)
    }
  }
}

// No two items have the same name, and no two suppliers, unless those two already did.
pub spec fn makes_no_double(before: Catalog, after: Catalog) -> Bool {
  (every a, one in after.items {
    every b, other in after.items {
      if a != b and mean_the_same(one.name, other.name) {
        before.items.get(a) is some(was)
          and before.items.get(b) is some(other_was)
          and mean_the_same(was.name, other_was.name)
      }
    }
  })
    and every a, one in after.suppliers {
      every b, other in after.suppliers {
        if a != b and mean_the_same(one.name, other.name) {
          before.suppliers.get(a) is some(was)
            and before.suppliers.get(b) is some(other_was)
            and mean_the_same(was.name, other_was.name)
        }
      }
    }
}

// Adds the item, or replaces the one that has this id.
pub fn Worksheet.put_item(edit self, id: ItemId?, take item: Item) -> ignorable ItemId {
  // A supplier may have been removed in another tab while the item's form was open.
  item.offers.retain((supplier, _) => @catalog.suppliers.has(supplier))

  key = id else ItemId(@new_id())
  @catalog.items[key] = item
  key
}

// Adds the supplier, or replaces the one that has this id. Returns none if there's no room.
pub fn Worksheet.put_supplier(
  edit self,
  id: SupplierId?,
  take supplier: Supplier,
) -> ignorable SupplierId? {
  key = id else SupplierId(@new_id())
  if not @catalog.suppliers.has(key) and @catalog.suppliers.size >= max_suppliers { return none }
  @catalog.suppliers[key] = supplier
  key
}

// The numbers of the awaited orders that keep an item from being removed, or its unit from
// changing.
pub data OnOrder { numbers: List<Text> }

// Saves an item's form. `id` is none for a new item.
pub fn Worksheet.save_item(edit self, id: ItemId?, opened: Item, entered: Item)
    fails NameRefusal | OnOrder {
  // It's refused just for its name, or if it would change a unit that an awaited order is counted
  // in.
  spec before = old @catalog.items
  spec keeps_unit = if id is some(key)
      and before.get(key) is some(latest)
      and old @sent.awaits(key) {
    latest.unit == ""
      or same_but_for_spaces(revised_item(opened, entered, latest).unit, latest.unit)
  }

  claim succeeds == (is_name_fit(before, id, opened.name, entered.name) and keeps_unit)
  claim if fails { identical(self, old self) }
  claim every key, it in before { key == id or @catalog.items.get(key) == it }
  claim respects_record(old self, self)
  claim makes_no_double(old @catalog, @catalog)

  // An edit is stored as it's revised, less the prices of any supplier that has gone. An awaited
  // unit keeps its spelling.
  claim if succeeds and id is some(key) and before.get(key) is some(latest) {
    meant = revised_item(opened, entered, latest)
    unit = if latest.unit != "" and old @sent.awaits(key) { latest.unit } else { meant.unit }
    @catalog.items.get(key) is some(now)
      and (now.name, now.unit, now.needed) == (meant.name, unit, meant.needed)
      and every seller, _ in @catalog.suppliers {
        now.offers.get(seller) == meant.offers.get(seller)
      }
  }

  check_name(@catalog.items, id, opened.name, entered.name)
  saved = if id is some(key) { @catalog.items.get(key) } else { none }
  var revised = revised_item(opened, entered, saved else opened)
  if id is some(key) { revised.unit = @unit_to_save(key, revised.unit) }

  // It has the name that it had, or one that's free.
  prove (saved is some(item) and mean_the_same(item.name, revised.name))
    or every key, it in before { key == id or not mean_the_same(it.name, revised.name) }

  @put_item(id, revised)
}

// An awaited order is counted in its item's unit, so that unit stays, even to its spelling.
fn Worksheet.unit_to_save(self, id: ItemId, wanted: Str) -> Text fails OnOrder {
  present = @catalog.items[id].unit
  if present == "" or present == wanted { return wanted }

  numbers = @sent.awaiting(id)
  if numbers.is_empty() { return wanted }
  if not same_but_for_spaces(wanted, present) { fail OnOrder { numbers } }
  present
}

// The list already has `max_suppliers`.
pub data NoRoom {}

// Saves a supplier's form. `id` is none for a new supplier.
pub fn Worksheet.save_supplier(edit self, id: SupplierId?, opened: Supplier, entered: Supplier)
    fails NameRefusal | NoRoom {
  // It's refused just for its name, or if there's no room for a new one.
  spec before = old @catalog.suppliers
  spec has_room = id is not none or before.size < max_suppliers
  claim succeeds == (is_name_fit(before, id, opened.name, entered.name) and has_room)
  claim if fails { identical(self, old self) }
  claim every key, it in before { key == id or @catalog.suppliers.get(key) == it }
  claim respects_record(old self, self)
  claim makes_no_double(old @catalog, @catalog)
  claim if succeeds and id is some(key) and before.get(key) is some(latest) {
    @catalog.suppliers.get(key) == revised_supplier(opened, entered, latest)
  }

  check_name(@catalog.suppliers, id, opened.name, entered.name)
  if id is none and @catalog.suppliers.size >= max_suppliers { fail NoRoom {} }
  saved = if id is some(key) { @catalog.suppliers.get(key) } else { none }
  @put_supplier(id, revised_supplier(opened, entered, saved else opened))
}

// A list that an earlier version saved may use an id past `last_id`.
fn Worksheet.new_id(edit self) -> Int {
  claim not @catalog.items.has(ItemId(result)) and not @catalog.suppliers.has(SupplierId(result))
  claim identical(self, Worksheet { ..old self, last_id: result })

  @last_id += 1
  while @catalog.items.has(ItemId(@last_id)) or @catalog.suppliers.has(SupplierId(@last_id)) {
    @last_id += 1
  }

  @last_id
}

pub fn Worksheet.item_named(self, name: Str) -> ItemId? {
  claim if result is some(id) {
    @catalog.items.get(id) is some(it) and mean_the_same(it.name, name)
  } else {
    every _, it in @catalog.items { not mean_the_same(it.name, name) }
  }

  @catalog.items.key_at(try find_name(@catalog.items.map((_, item) => item.name), name))
}

pub fn Worksheet.supplier_named(self, name: Str) -> SupplierId? {
  claim if result is some(id) {
    @catalog.suppliers.get(id) is some(it) and mean_the_same(it.name, name)
  } else {
    every _, it in @catalog.suppliers { not mean_the_same(it.name, name) }
  }

  @catalog.suppliers.key_at(try find_name(@catalog.suppliers.map((_, it) => it.name), name))
}

pub fn Worksheet.set_needed(edit self, id: ItemId, needed: Quantity) {
  claim respects_record(old self, self)

  if edit @catalog.items.get(id) is some(item) { item.needed = needed }
}

pub fn Worksheet.clear_quantities(edit self) {
  claim respects_record(old self, self)

  for id in @catalog.items.keys() { @set_needed(id, 0) }
}

pub fn Worksheet.remove_item(edit self, id: ItemId) fails OnOrder {
  claim fails == old @sent.awaits(id)
  claim if fails { identical(self, old self) } else { not @catalog.items.has(id) }
  claim respects_record(old self, self)

  numbers = @sent.awaiting(id)
  if not numbers.is_empty() { fail OnOrder { numbers } }
  @catalog.items.retain((other, _) => other != id)
}

pub fn Worksheet.remove_supplier(edit self, id: SupplierId) {
  claim respects_record(old self, self)

  @catalog.suppliers.retain((other, _) => other != id)
  for _, edit item in @catalog.items { item.offers.retain((other, _) => other != id) }
}

// Pins a line to a supplier, or sets it aside if `to` is none. No other line moves. Returns false,
// and does nothing, if that supplier can't fill it.
pub fn Worksheet.move_by_hand(edit self, item: ItemId, to: SupplierId?) -> ignorable Bool {
  claim result == if to is some(supplier) { can_fill(@catalog, item, supplier) } else { true }
  claim if result { @plan.placement.get(item) == to } else { identical(self, old self) }
  claim every other: ItemId {
    other == item or @plan.placement.get(other) == (old @plan.placement).get(other)
  }

  // The line is pinned, and no other pin is added or lost.
  claim if result {
    every id: ItemId {
      @plan.pinned.has(id) == (id == item or (old @plan.pinned).has(id))
    }
  }

  // The drop makes the very placement that `effect_of` showed during the drag.
  claim if result {
    identical(@plan.placement, moved(old @plan.placement, item, to))
  }

  claim identical(self, Worksheet { ..old self, plan: @plan })

  if to is some(supplier) and line_for(@catalog, item, supplier) is none { return false }
  @plan.placement = moved(@plan.placement, item, to)
  @plan.pinned.add(item)
  true
}

pub fn Worksheet.unpin_all(edit self) {
  claim respects_record(old self, self)

  @plan.pinned.clear()
  @resplit()
}

// The item is pinned and still needed, and it's either set aside or with a supplier that stocks it.
pub spec fn Worksheet.has_good_pin(self, item: ItemId) -> Bool {
  @plan.pinned.has(item)
    and (@catalog.items.get(item) is some(listed) and listed.needed > 0)
    and if @plan.placement.get(item) is some(supplier) {
      can_fill(@catalog, item, supplier)
    } else {
      true
    }
}

// All that's needed and stocked is on an order, unless it was set aside by hand.
pub spec fn Worksheet.is_all_ordered(self) -> Bool {
  every item, _ in @catalog.items {
    is_set_aside = @plan.pinned.has(item) and not @plan.placement.has(item)
    if can_order(@catalog, item) and not is_set_aside {
      supplier_of(@catalog, @plan.placement, item) is not none
    }
  }
}

// Splits the list afresh around the pinned lines. A line that can no longer be bought where it was
// loses its pin, so that it doesn't go unplaced while another supplier has it.
pub fn Worksheet.resplit(edit self) {
  claim identical(self, Worksheet { ..old self, plan: @plan })
  claim every item: ItemId { @plan.pinned.has(item) == (old self).has_good_pin(item) }
  claim every item in @plan.pinned { @plan.placement.get(item) == (old @plan.placement).get(item) }
  claim @is_all_ordered()

  placed = copy @plan.placement
  for item, supplier in placed {
    invariant identical(self, Worksheet { ..old self, plan: @plan })
    invariant every id: ItemId {
      if placed.get(id) is some(meant) and not can_fill(@catalog, id, meant) and not _rest.has(id) {
        not @plan.placement.has(id) and not @plan.pinned.has(id)
      } else {
        @plan.placement.get(id) == placed.get(id)
          and @plan.pinned.has(id) == (old @plan.pinned).has(id)
      }
    }

    if line_for(@catalog, item, supplier) is none {
      @plan.placement.swap_remove(item)
      @plan.pinned.swap_remove(item)
    }
  }

  @plan.pinned.retain(item => (@catalog.items.get(item)?.needed else 0) > 0)
  @plan.placement = search.best_placement(@catalog, @plan).placement
}
