// Payments from invoiced sponsors, and refunds to them, which may be kept as gifts.
part of ledger

// Records a payment from an invoiced sponsor. It goes to its unpaid matches, then to its unpaid
// bonuses, and the rest is credit.
pub fn Ledger.pay(edit self, payment: Transfer) fails Refusal {
  claim if fails { identical(self, old self) }
  claim if succeeds { @latest_date == payment.date and @turnover == old @turnover }
  claim identical(@matching, old @matching) and identical(@funds, old @funds)

  // It's accepted as long as the sponsor stays within its cap, counting the credit that it has
  // kept.
  claim if succeeds {
    @terms.sponsors.any(sponsor => sponsor.name == payment.sponsor)
  }

  claim every b, sponsor in @terms.sponsors {
    if sponsor.name == payment.sponsor {
      succeeds
        == ((old self).can_transfer(payment)
          and payment.keep_for is none
          and payment.gift is none
          and (old @billing).invoices[b] is some(invoice)
          and invoice.paid + payment.amount <= sponsor.cap - (old @matching).backers[b].kept)
    }
  }

  claim every b, sponsor in @terms.sponsors {
    if succeeds and sponsor.name == payment.sponsor {
      @billing.follows(old @billing)
        and @billing.has_received(old @billing, b, payment.amount.units)
    }
  }

  if not payment.is_plain() { fail Refusal.kept_without_refund }
  (sponsor, invoice) = @check_transfer(payment)
  most = @matching.backers[sponsor].cap_less_kept() - invoice.paid
  if payment.amount > most { fail Refusal.payment_beyond_cap(payment.sponsor, most) }
  @latest_date = payment.date
  @billing.pay(sponsor, payment.amount)
  @history.add(payment.sponsor, payment.date, -payment.amount, :payment)
}

// Records a refund to an invoiced sponsor, out of its credit. One that's kept then becomes a gift.
pub fn Ledger.refund(edit self, refund: Transfer) fails Refusal {
  claim if fails { identical(self, old self) }
  spec is_plain = refund.keep_for is none and refund.gift is none
  claim succeeds == ((old self).can_refund(refund) and (is_plain or (old self).can_keep(refund)))
  claim if succeeds {
    if is_plain { @has_paid_out(old self, refund) } else { @has_kept(old self, refund) }
  }

  if refund.is_plain() { @pay_out(refund) } else { @keep_as_gift(refund) }
}

// A sponsor can be refunded only what it has paid beyond all that the projects hold from it.
spec fn Ledger.can_refund(self, refund: Transfer) -> Bool {
  @can_transfer(refund) and any b, sponsor in @terms.sponsors {
    sponsor.name == refund.sponsor
      and @billing.invoices[b] is some(invoice)
      and invoice.paid.units - refund.amount.units >= @funds.accounts.total_from(sponsor.name)
  }
}

// Returns the sponsor's position in the terms.
fn Ledger.check_refund(self, refund: Transfer) -> Size {
  claim succeeds == @can_refund(refund)
  claim if succeeds {
    result < @terms.sponsors.size
      and @terms.sponsors[result].name == refund.sponsor
      and @billing.invoices[result] is some(invoice)
      and refund.amount <= invoice.credit
  }

  (sponsor, invoice) = @check_transfer(refund)
  proof holds_what_is_paid(@funds, @matching, sponsor)
  proof credit_is_beyond_what_is_due(@billing, @matching, @funds, sponsor)
  most = invoice.credit
  if refund.amount > most { fail Refusal.refund_beyond_credit(refund.sponsor, most) }
  sponsor
}

// Any refund lowers what its own sponsor has paid by just its amount.
spec fn Ledger.has_refunded(self, was: Ledger, refund: Transfer) -> Bool {
  @latest_date == refund.date
    and @billing.follows(was.billing)
    and every b, sponsor in @terms.sponsors {
      sponsor.name != refund.sponsor or @billing.has_received(was.billing, b, -refund.amount.units)
    }
}

// One that's paid out alters no gift, match, bonus, target or project's account.
spec fn Ledger.has_paid_out(self, was: Ledger, refund: Transfer) -> Bool {
  @has_refunded(was, refund)
    and identical(@matching, was.matching)
    and identical(@funds, was.funds)
    and @turnover == was.turnover
}

fn Ledger.pay_out(edit self, refund: Transfer) {
  claim if succeeds { @has_paid_out(old self, refund) } else { identical(self, old self) }
  claim succeeds == (old self).can_refund(refund)

  sponsor = @check_refund(refund)
  @latest_date = refund.date
  @billing.refund(sponsor, refund.amount)
  @history.add(refund.sponsor, refund.date, refund.amount, :refund)
}

spec fn Ledger.can_keep(self, refund: Transfer) -> Bool {
  refund.keep_for is some(project)
    and refund.gift is some(id)
    and @can_enter(refund.date, project, refund.amount)
    and every earlier in @matching.gifts { as_printed(earlier.id) != as_printed(id) }
}

spec fn Ledger.has_kept(self, was: Ledger, refund: Transfer) -> Bool {
  @has_refunded(was, refund) and @has_gift_of(was, refund) and @has_used_up_cap(was, refund)
}

// A refund that's kept becomes one new gift, and the other gifts keep the matching that they have.
// Every cent of it reaches the chosen project, once, and no other money moves but bonuses.
spec fn Ledger.has_gift_of(self, was: Ledger, refund: Transfer) -> Bool {
  refund.keep_for is some(project)
    and refund.gift is some(id)
    and @matching.has_one_more_gift(was.matching)
    and @matching.gifts.last() is some(gift)
    and gift.is_kept
    and (gift.id, gift.donor, gift.date) == (id, refund.sponsor, refund.date)
    and (gift.project, gift.amount) == (project, refund.amount)
    and @turnover.units == was.turnover.units + refund.amount.units
    and @funds.has_gained_only(was.funds, project, :gift(id, refund.sponsor), refund.amount)
}

// It uses up its own sponsor's cap, as the bonuses stood before the gift, and no other's.
spec fn Ledger.has_used_up_cap(self, was: Ledger, refund: Transfer) -> Bool {
  @matching.backers.size == was.matching.backers.size and every b, before in was.matching.backers {
    if before.sponsor.name == refund.sponsor {
      prospects = was.funds.prospects(before, refund.date)
      @matching.backers[b].has_kept(before, refund.amount, prospects)
    } else {
      @matching.backers[b].has_limits_of(before)
    }
  }
}

fn Ledger.keep_as_gift(edit self, refund: Transfer) {
  claim if succeeds { @has_kept(old self, refund) } else { identical(self, old self) }
  claim succeeds == ((old self).can_refund(refund) and (old self).can_keep(refund))

  gift = refund.kept_gift()
  sponsor = @check_refund(refund)

  // The gift is checked before the credit is touched. It's entered once that has left and has used
  // up the cap, so it can't earn a bonus that the cap has no room for.
  printed_id = @check_gift(gift)
  @keep_credit(sponsor, gift)
  spec lowered = @matching
  @enter_gift(gift, printed_id)
  proof only_the_gift_arrives(@funds, @matching, old @funds, lowered)
  prove @has_gift_of(old self, refund)
  prove @has_used_up_cap(old self, refund)
}

// Takes the amount of a gift that's about to be entered off its sponsor's credit and its cap.
fn Ledger.keep_credit(edit self, sponsor: Size, gift: Gift) {
  proved require sponsor < @billing.invoices.size
  proved require @billing.invoices[sponsor] is some(invoice) and 0 < gift.amount <= invoice.credit
  claim @billing.has_charges_of(old @billing) and @turnover == old @turnover
  claim @billing.has_received(old @billing, sponsor, -gift.amount.units)
  claim @matching.gifts == old @matching.gifts
    and @matching.backers.size == old @matching.backers.size
  claim every b, was in old @matching.backers {
    if b == sponsor {
      spec prospects = @funds.prospects(was, gift.date)
      @matching.backers[b].has_kept(was, gift.amount, prospects)
        and @matching.backers[b].pool.shares == was.pool.shares
    } else {
      identical(@matching.backers[b], was)
    }
  }

  proof credit_is_beyond_what_is_due(@billing, @matching, @funds, sponsor)
  bonuses = @matching.backers[sponsor].bonuses
  prospects = bonuses.map(bonus => @funds.prospect(bonus, gift.date))
  @matching.keep(sponsor, gift.amount, prospects)
  proof sources_stay_known(@funds, @matching.gifts, @matching.backers, old @matching.backers)
  @billing.refund(sponsor, gift.amount)
  @history.add(gift.donor, gift.date, gift.amount, :kept(gift.id, gift.project))
}

spec fn Ledger.can_transfer(self, transfer: Transfer) -> Bool {
  (@latest_date else transfer.date) <= transfer.date and transfer.amount > 0
}

// Returns the sponsor's position in the terms, and its invoice.
fn Ledger.check_transfer(self, transfer: Transfer) -> (Size, read Invoice) {
  @check_date(transfer.date)
  sponsor = @matching.backers.find_where(backer => backer.sponsor.name == transfer.sponsor)
    else fail Refusal.unknown_sponsor(transfer.sponsor)
  invoice = @billing.invoices[sponsor] else fail Refusal.not_invoiced(transfer.sponsor)
  if transfer.amount == 0 { fail Refusal.zero_amount }
  (sponsor, invoice)
}
