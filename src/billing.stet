// The invoiced sponsors' accounts. They follow the matching and the funds, and never alter either.
import ./cash { Awaited }
import ./charges { Charge }
import ./funds { Funds }
import ./invoice { Invoice }
import ./matching { Backer, Matching }
import ./money { Amount }
import ./pool { Grant }

// There's an item for each sponsor, in the order of the terms. It's none if that one isn't
// invoiced.
pub type Billing { pub readonly invoices: List<Invoice?> }

// True if each invoiced sponsor is charged just its matches and the bonuses that are earned, and
// has paid no more than its cap less its kept credit.
pub spec fn Billing.agrees_with(self, matching: Matching, funds: Funds) -> Bool {
  @invoices.size == matching.backers.size and every b, backer in matching.backers {
    if @invoices[b] is some(invoice) {
      backer.sponsor.is_invoiced and is_invoice_for(invoice, backer, funds)
    } else {
      not backer.sponsor.is_invoiced and backer.kept == 0
    }
  }
}

spec fn is_invoice_for(invoice: Invoice, backer: Backer, funds: Funds) -> Bool {
  invoice.paid.units + backer.kept.units <= backer.sponsor.cap.units
    and invoice.matches.dues() == backer.pool.shares.map(share => share.granted)
    and invoice.bonuses.dues() == backer.bonuses.map(bonus => funds.earned(bonus))
}

// An invoice's credit is just what its sponsor has paid beyond its matches and earned bonuses.
pub proof fn credit_is_beyond_what_is_due(
  billing: Billing,
  matching: Matching,
  funds: Funds,
  b: Int,
) {
  require billing.agrees_with(matching, funds) and 0 <= b < matching.backers.size

  spec backer = matching.backers[b]
  spec due = backer.pool.used.units + backer.bonuses.sum(bonus => funds.earned(bonus).units)
  claim if billing.invoices[b] is some(invoice) {
    invoice.credit.units == max(invoice.paid.units - due, 0)
  }
}

// True if every sponsor's money has stayed, or moved, as `Invoice.follows` says.
pub spec fn Billing.follows(self, was: Billing) -> Bool {
  @invoices.size == was.invoices.size and every b, invoice in @invoices {
    if invoice is some(now) { was.invoices[b] is some(before) and now.follows(before) }
  }
}

// Returns a sponsor's payments less its refunds, or none if it isn't invoiced.
pub fn Billing.paid(self, sponsor: Size) -> Amount? { @invoices[sponsor]?.paid }

// True if this sponsor has paid so many more cents than before, and the others just what they had.
pub spec fn Billing.has_received(self, was: Billing, sponsor: Int, cents: Int) -> Bool {
  @invoices.size == was.invoices.size and every b, invoice in @invoices {
    if invoice is some(now) {
      was.invoices[b] is some(before)
        and now.paid.units - before.paid.units == (if b == sponsor { cents } else { 0 })
    }
  }
}

// True if every sponsor has paid just what it had before.
pub spec fn Billing.has_payments_of(self, was: Billing) -> Bool {
  @invoices.size == was.invoices.size and every b, invoice in @invoices {
    if invoice is some(now) { was.invoices[b] is some(before) and now.paid == before.paid }
  }
}

// True if every invoice has just the charges that it had, paid as they were.
pub spec fn Billing.has_charges_of(self, was: Billing) -> Bool {
  @invoices.size == was.invoices.size and every b, invoice in @invoices {
    if invoice is some(now) {
      was.invoices[b] is some(before) and now.has_charges_of(before)
    }
  }
}

pub fn Billing.new(matching: Matching, funds: Funds) -> Billing {
  proved require matching.gifts.is_empty() and every backer in matching.backers { backer.kept == 0 }
  claim result.agrees_with(matching, funds)
  claim every invoice in result.invoices { (invoice?.paid else 0) == 0 }

  invoices = matching.backers.map(backer => {
    if backer.sponsor.is_invoiced { Invoice.new(bonuses_due(backer, funds)) } else { none }
  })

  Billing { invoices }
}

fn bonuses_due(backer: Backer, funds: Funds) -> List<Amount> {
  claim result == backer.bonuses.map(bonus => funds.earned(bonus))

  backer.bonuses.map(bonus => funds.due(bonus))
}

// Charges each invoiced sponsor its match for the latest gift, and any bonus that the gift earned.
pub fn Billing.receive(
  edit self,
  matching: Matching,
  funds: Funds,
  was: ProofOnly<Matching>,
  had: ProofOnly<Funds>,
) {
  proved require @agrees_with(was, had)
  proved require matching.has_one_more_gift(was) and matching.has_limits_of(was)
  claim @agrees_with(matching, funds)
  claim @follows(old self) and @has_payments_of(old self)

  for b, backer in matching.backers {
    invariant every later in b..@invoices.size {
      identical(@invoices[later], (old @invoices)[later])
    }

    if edit @invoices[b] is some(invoice) {
      invoice.update(backer.pool.shares, [], bonuses_due(backer, funds))
    }
  }
}

// Follows a change to the gift at `position`, which passed matching on as `grants` says.
pub fn Billing.follow(
  edit self,
  matching: Matching,
  funds: Funds,
  position: Size,
  grants: [List<Grant>],
  was: ProofOnly<Matching>,
  had: ProofOnly<Funds>,
) {
  proved require @agrees_with(was, had) and matching.revises(was, position, grants)
  claim @agrees_with(matching, funds)
  claim @follows(old self) and @has_payments_of(old self)

  for b, backer in matching.backers {
    invariant every later in b..@invoices.size {
      identical(@invoices[later], (old @invoices)[later])
    }

    if edit @invoices[b] is some(invoice) {
      revised = grants[b].map(grant => grant.position) + [position]
      invoice.update(backer.pool.shares, revised, bonuses_due(backer, funds))
    }
  }
}

pub fn Billing.pay(edit self, sponsor: Size, amount: Amount) {
  claim @follows(old self) and @has_received(old self, sponsor, amount.units)
  claim @has_dues_of(old self)

  edit invoice = @invoices[sponsor] else panic("a ledger checks that the sponsor is invoiced")
  invoice.pay(amount)
}

pub fn Billing.refund(edit self, sponsor: Size, amount: Amount) {
  claim @follows(old self) and @has_received(old self, sponsor, -amount.units)
  claim @has_dues_of(old self) and @has_charges_of(old self)

  edit invoice = @invoices[sponsor] else panic("a ledger checks that the sponsor is invoiced")
  invoice.refund(amount)
}

// Lists what's unpaid, sponsor by sponsor. A match is awaited by the project that its gift is now
// for.
pub fn Billing.awaited(self, matching: Matching, funds: ProofOnly<Funds>) -> List<Awaited> {
  proved require @agrees_with(matching, funds) and funds.agrees_with(matching)
  claim are_held(result, funds)
  claim total_of(result) == @invoices.sum(invoice => unpaid_on(invoice))

  var awaited = List<Awaited>()
  for b, backer in matching.backers {
    invariant are_held(awaited, funds)
    invariant total_of(awaited) == @invoices[..b].sum(invoice => unpaid_on(invoice))

    invoice = @invoices[b] else continue
    name = backer.sponsor.name
    prove funds.holds_matches(backer, matching.gifts) and funds.holds_bonuses(backer)
    spec before_matches = total_of(awaited)
    for i, gift in matching.gifts {
      invariant are_held(awaited, funds)
      invariant total_of(awaited) == before_matches + total_unpaid(invoice.matches.items[..i])

      amount = invoice.matches.items[i].unpaid()
      if amount > 0 {
        awaited.push(Awaited { project: gift.project, source: :matching(name, gift.id), amount })
      }
    }

    spec before_bonuses = total_of(awaited)
    for k, bonus in backer.bonuses {
      invariant are_held(awaited, funds)
      invariant total_of(awaited) == before_bonuses + total_unpaid(invoice.bonuses.items[..k])

      amount = invoice.bonuses.items[k].unpaid()
      if amount > 0 {
        awaited.push(Awaited { project: bonus.project, source: :bonus(name, bonus.appeal), amount })
      }
    }
  }

  awaited
}

pub spec fn unpaid_on(invoice: Invoice?) -> Int {
  found = invoice else return 0
  total_unpaid(found.matches.items) + total_unpaid(found.bonuses.items)
}

spec fn total_unpaid(charges: [Charge]) -> Int {
  charges.sum(charge => charge.due.units - charge.paid.units)
}

spec fn total_of(awaited: [Awaited]) -> Int { awaited.sum(item => item.amount.units) }

spec fn are_held(awaited: [Awaited], funds: Funds) -> Bool {
  every item in awaited {
    0 < item.amount <= funds.accounts.held(item.project, item.source)
  }
}

spec fn Billing.has_dues_of(self, was: Billing) -> Bool {
  @invoices.size == was.invoices.size and every b, invoice in @invoices {
    if invoice is some(now) {
      was.invoices[b] is some(before) and now.has_dues_of(before)
    } else {
      was.invoices[b] is none
    }
  }
}
