// What one invoiced sponsor has really paid, and which of its matches and bonuses that money is
// for.
import ./charges { Charge, Charges }
import ./money { Amount }
import ./pool { Share }

pub type Invoice {
  // Payments less refunds, kept or not.
  pub readonly paid: Amount = 0,
  pub readonly credit: Amount = 0,
  // There's a match for every gift, in the order of the gifts, even if nothing is due for it.
  pub readonly matches: Charges,
  pub readonly bonuses: Charges,
}
  // Every cent that hasn't been refunded is in one match, one bonus or the credit.
  claim @paid.units == @matches.total_paid() + @bonuses.total_paid() + @credit.units
  claim @credit == 0 or (@matches.are_paid() and @bonuses.are_paid())

// True if the money is where it should be, given where it was. It stays with its match or bonus as
// far as that's still due, and any other goes to the earliest unpaid match, and then to the
// bonuses.
pub spec fn Invoice.follows(self, was: Invoice) -> Bool {
  pays_in_order(@matches.items, was.matches.items)
    and pays_in_order(@bonuses.items, was.bonuses.items)
    and every k, bonus in @bonuses.items {
      bonus.paid == retained(bonus, k, was.bonuses.items) or @matches.are_paid()
    }
}

spec fn pays_in_order(charges: [Charge], were: [Charge]) -> Bool {
  every later, charge in charges {
    charge.paid == retained(charge, later, were)
      or (charge.paid > retained(charge, later, were)
        and every earlier in 0..later { charges[earlier].is_paid() })
  }
}

// True if each charge has just the money that it had, as far as that's still due.
spec fn retain_their_money(charges: [Charge], were: [Charge]) -> Bool {
  every i, charge in charges { charge.paid == retained(charge, i, were) }
}

// Returns how much of the money that a charge had is still due for it.
spec fn retained(charge: Charge, position: Int, were: [Charge]) -> Amount {
  if were.get(position) is some(was) { min(was.paid, charge.due) } else { 0 }
}

// True if the same amounts are due as before.
pub spec fn Invoice.has_dues_of(self, was: Invoice) -> Bool {
  @matches.dues() == was.matches.dues() and @bonuses.dues() == was.bonuses.dues()
}

// True if every match and bonus is due and paid just as it was.
pub spec fn Invoice.has_charges_of(self, was: Invoice) -> Bool {
  @matches.items == was.matches.items and @bonuses.items == was.bonuses.items
}

// Starts with no gifts, and with what's due for each bonus.
pub fn Invoice.new(bonuses_due: [Amount]) -> Invoice {
  claim result.paid == 0
  claim result.matches.items.is_empty() and result.bonuses.dues() == bonuses_due

  var bonuses = Charges.new()
  for due in bonuses_due { bonuses.add(due) }
  Invoice { matches: Charges.new(), bonuses }
}

pub fn Invoice.pay(edit self, amount: Amount) {
  claim @paid == old @paid + amount
  claim @has_dues_of(old self) and @follows(old self)

  @paid += amount
  @credit += @bonuses.pay(@matches.pay(amount))
}

// A refund comes out of the credit alone.
pub fn Invoice.refund(edit self, amount: Amount) {
  require amount <= @credit
  claim @paid == old @paid - amount and @has_charges_of(old self)
  claim @has_dues_of(old self) and @follows(old self)

  @paid -= amount
  @credit -= amount
}

// Brings what's due up to date. `shares` has the sponsor's match for every gift, including any new
// ones, and `revised` has the positions of the earlier matches that may have changed.
pub fn Invoice.update(edit self, shares: [Share], revised: [Size], bonuses_due: [Amount]) {
  require @matches.items.size <= shares.size and @bonuses.items.size == bonuses_due.size
  proved require every position in revised { position < @matches.items.size }
  proved require every i, charge in @matches.items {
    charge.due == shares[i].granted or revised.has(i)
  }

  claim @matches.dues() == shares.map(share => share.granted) and @bonuses.dues() == bonuses_due
  claim @paid == old @paid and @follows(old self)

  // Nothing is paid until every fall is known, since a lost bonus may free money for a match.
  var free = @credit
  for done, position in revised {
    invariant retain_their_money(@matches.items, (old @matches).items)
    invariant every i, charge in @matches.items {
      charge.due == shares[i].granted
        or (charge == (old @matches).items[i] and any k in done..revised.size { revised[k] == i })
    }

    free += @matches.revise(position, shares[position].granted)
  }

  for position in @matches.items.size..shares.size {
    invariant @matches.items.size == position
    invariant retain_their_money(@matches.items, (old @matches).items)
    invariant every i, charge in @matches.items { charge.due == shares[i].granted }

    @matches.add(shares[position].granted)
  }

  for position, due in bonuses_due {
    invariant retain_their_money(@bonuses.items, (old @bonuses).items)
    invariant every k, charge in @bonuses.items {
      if k < position { charge.due == bonuses_due[k] } else { charge == (old @bonuses).items[k] }
    }

    free += @bonuses.revise(position, due)
  }

  @credit = @bonuses.pay(@matches.pay(free))
}
