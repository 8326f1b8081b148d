// Adding, correcting and deleting things.
part of household

pub fn Household.add_item(edit self, item: Item) -> ItemId {
  claim succeeds == (not unicode.trim(item.name).is_empty() and are_active(@people, item.holders()))
  claim if succeeds {
    not (old @items).has(result)
      and @items.get(result) == item
      and changes_only(result, old @items, @items)
  }

  // A backup can bring any count that its type allows.
  claim never panics except [run_out_of_ids]

  @check_item(item)
  id = @allot_id()
  @items[id] = item
  id
}

// Ids count up, so that a deleted thing's isn't used again. Only an edited backup can bring the
// count to its end, and then the first id that's free will do.
fn Household.allot_id(edit self) -> ItemId {
  if Size.of(Int(@items_added) + 1) is some(count) {
    @items_added = count
    return ItemId(count - 1)
  }

  for number in 0..@items_added {
    if not @items.has(ItemId(number)) { return ItemId(number) }
  }

  run_out_of_ids(@items)
}

fn run_out_of_ids(items: Map<ItemId, Item>) -> never {
  proved require every number in 0..2.pow(56) { items.has(ItemId(number)) }

  panic("no browser can hold 2^56 things")
}

// Who paid what can be corrected until a settlement has relied on it.
pub fn Household.correct_item(edit self, id: ItemId, item: Item) {
  claim if fails {
    identical(self, old self)
  } else {
    not @has_history(id) and @items.get(id) == item
  }

  claim changes_only(id, old @items, @items)

  @check_no_history(id)
  @check_item(item)
  @items[id] = item
}

// These details can change at any time, since each settlement keeps the ones that it used. A loan
// has no rate.
pub fn Household.describe_item(edit self, id: ItemId, name: Str, kind: Kind, rate: Rate?) {
  if unicode.trim(name).is_empty() { fail Refusal.no_name }
  edit item = @items.get(id) else fail Refusal.unknown_item
  item.name = unicode.trim(name)
  item.kind = kind
  if rate is some(new_rate) and edit item.tenure is :shared(asset) { asset.rate = new_rate }
}

pub fn Household.delete_item(edit self, id: ItemId) {
  claim if fails { identical(self, old self) } else { not @has_history(id) and not @items.has(id) }
  claim changes_only(id, old @items, @items)

  @check_no_history(id)
  @items.retain((other, _) => other != id)
}

// Whether any settlement has dealt with the item.
pub fn Household.has_history(self, id: ItemId) -> Bool {
  claim result == any settlement in @settlements {
    any line in settlement.lines { line.id == id }
  }

  @settlements.any(settlement => settlement.lines.any(line => line.id == id))
}

fn Household.check_item(self, item: Item) {
  if unicode.trim(item.name).is_empty() { fail Refusal.no_name }
  @check_active(item.holders())
}

fn Household.check_no_history(self, id: ItemId) {
  if not @items.has(id) { fail Refusal.unknown_item }
  if @has_history(id) { fail Refusal.has_history }
}

// Whether every thing but one is just as it was.
pub spec fn changes_only(id: ItemId, before: Map<ItemId, Item>, after: Map<ItemId, Item>) -> Bool {
  every other: ItemId {
    other == id or identical(after.get(other), before.get(other))
  }
}
