// A sponsor's matches, or its bonuses, in the order that its money pays them. Each is known here
// only by its position in that order.
import sorted { SortedMap }
import ./money { Amount }

// What's due for one match or bonus, and how much of that has been paid.
pub data Charge { due: Amount, paid: Amount } where paid <= due

pub fn Charge.is_paid(self) -> Bool { @paid == @due }

pub fn Charge.unpaid(self) -> Amount { @due - @paid }

pub type Charges {
  pub readonly items: List<Charge> = [],
  // The positions of the charges that aren't paid in full.
  unpaid: SortedMap<Size, ()>,
}
  claim @unpaid.is_valid()
  claim every entry in @unpaid.entries() { entry.key < @items.size }
  claim every i in 0..@items.size { @unpaid.has(i) == not @items[i].is_paid() }

pub spec fn Charges.dues(self) -> [Amount] { @items.map(charge => charge.due) }

pub spec fn Charges.total_paid(self) -> Int { @items.sum(charge => charge.paid.units) }

pub spec fn Charges.are_paid(self) -> Bool {
  every charge in @items { charge.is_paid() }
}

pub fn Charges.new() -> Charges {
  claim result.items.is_empty()

  Charges { unpaid: SortedMap.new() }
}

// Adds an unpaid charge, after all the others.
pub fn Charges.add(edit self, due: Amount) {
  claim @items == old @items + [Charge { due, paid: 0 }]

  if due > 0 { _ = @unpaid.put(@items.size, ()) }
  @items.push(Charge { due, paid: 0 })
}

// Changes what's due for one charge, and returns the money that this frees. A fall cancels the
// unpaid part first.
pub fn Charges.revise(edit self, position: Size, due: Amount) -> Amount {
  require position < @items.size
  spec had = (old @items)[position].paid
  claim @items == (old @items).with_item_at(position, Charge { due, paid: min(had, due) })
  claim result == max(had - due, 0)
  claim @total_paid() + result.units == (old self).total_paid()

  was_paid = @items[position].paid
  paid = min(was_paid, due)
  @items[position] = Charge { due, paid }
  if paid < due { _ = @unpaid.put(position, ()) } else { _ = @unpaid.remove(position) }
  was_paid - paid
}

// Pays the earliest unpaid charges, the last of them in part if need be. Returns what's left over.
pub fn Charges.pay(edit self, amount: Amount) -> Amount {
  spec before = old @items
  claim @total_paid() + result.units == (old self).total_paid() + amount.units
  claim result <= amount and (result == 0 or @are_paid())
  claim @items.size == before.size
  claim every i, charge in @items {
    charge.due == before[i].due and charge.paid >= before[i].paid
  }

  // No charge gains while an earlier one is unpaid.
  claim every later, charge in @items {
    if charge.paid > before[later].paid {
      amount > 0 and every earlier in 0..later { @items[earlier].is_paid() }
    }
  }

  var left = amount
  while left > 0 {
    earliest = @unpaid.first()?.key else break
    edit charge = @items[earliest]
    part = min(charge.unpaid(), left)
    charge.paid += part
    left -= part
    if charge.is_paid() { _ = @unpaid.remove(earliest) }
  }

  left
}
