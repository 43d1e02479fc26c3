// The library's main type. A Ledger starts from the terms, and takes entries in order of date. An
// entry that it refuses changes nothing.
import time { Date }
import ./accounts { Holding }
import ./billing { Billing, credit_is_beyond_what_is_due, unpaid_on }
import ./cash { Awaited, ProjectCash, cash_of }
import ./change { Change, Outcome }
import ./effects { Effects }
import ./funds { Funds, holds_what_is_paid, only_the_gift_arrives, raised_for }
import ./invoice { Invoice }
import ./matching { Backer, Matching }
import ./money { Amount }
import ./position { AppealPosition, Position, ProjectPosition, SponsorPosition }
import ./refusal { Refusal }
import ./spending { Spending }
import ./statement { History, Statement }
import ./terms { Gift, Name, Terms, as_printed, name_key }
import ./terms_check { check_terms }
import ./transfers { Transfer }

pub type Ledger {
  pub readonly terms: ProofOnly<Terms>,
  matching: Matching,
  funds: Funds,
  billing: Billing,
  history: History,
  // The keys are the ids as they print, so that no gift can be entered twice under one of them.
  gift_positions: Map<Text, Size> = Map(),
  sponsor_keys: Set<Text>,
  latest_date: Date? = none,
  // All the caps, gifts and spending together. While this fits in an Amount, so does every total.
  turnover: Amount,
}
  // A ledger keeps to the terms that it started from.
  claim every method { @terms == old @terms }
  claim @terms.is_consistent()
  claim @matching.has_sponsors(@terms.sponsors)
  claim @funds.accounts.are_for(@terms.projects)
  claim @funds.appeals() == @terms.appeals

  // Only keeping credit alters what a sponsor's bonuses are worth, or what it has for matching.
  claim every method except [refund, keep_credit] { @matching.has_limits_of(old @matching) }

  // Only spending changes what a project has spent.
  claim every method except [spend] {
    every project: Name {
      @funds.accounts.spent(project) == (old @funds).accounts.spent(project)
    }
  }

  // A project holds just its own gifts, their matches and the bonuses that it has earned, and a
  // bonus is earned exactly while its appeal has raised its target.
  claim @funds.agrees_with(@matching)

  // An invoiced sponsor is charged just its matches and its earned bonuses.
  claim @billing.agrees_with(@matching, @funds)

  // A sponsor's own money is never taken for a public gift, which would be matched.
  claim every sponsor in @terms.sponsors {
    if name_key(sponsor.name) returns key { @sponsor_keys.has(key) }
  }
  claim every key in @sponsor_keys {
    any sponsor in @terms.sponsors {
      name_key(sponsor.name) returns _ and name_key(sponsor.name) == key
    }
  }
  claim every gift in @matching.gifts {
    not gift.is_public or every sponsor in @terms.sponsors { gift.donor != sponsor.name }
  }
  claim every gift in @matching.gifts {
    not gift.is_public
      or (name_key(gift.donor) returns _ and not @sponsor_keys.has(name_key(gift.donor)))
  }

  // Kept credit was paid as matching money, so no sponsor ever matches it.
  claim every gift in @matching.gifts { not (gift.is_kept and gift.is_public) }
  claim every backer in @matching.backers {
    every i, gift in @matching.gifts { not gift.is_kept or backer.granted(i) == 0 }
  }

  claim every key, position in @gift_positions {
    position < @matching.gifts.size
      and as_printed(@matching.gifts[position].id) returns _
      and as_printed(@matching.gifts[position].id) == key
  }
  claim every position, gift in @matching.gifts {
    as_printed(gift.id) returns _ and @gift_positions.get(as_printed(gift.id)) == position
  }
  claim every gift in @matching.gifts { @latest_date is some(latest) and gift.date <= latest }

spec fn Ledger.can_enter(self, date: Date, project: Name, amount: Amount) -> Bool {
  (@latest_date else date) <= date
    and @terms.projects.has(project)
    and @turnover.units + amount.units <= Int.max_value()
}

pub fn Ledger.new(terms: Terms) -> Ledger fails Refusal {
  claim if succeeds { result.terms == terms and result.matching.gifts.is_empty() }
  claim if succeeds {
    every sponsor in terms.sponsors { not sponsor.hides_a_pledge() }
  }

  claim if succeeds {
    result.latest_date is none and result.turnover == terms.sponsors.sum(sponsor => sponsor.cap)
  }

  claim if succeeds {
    every project: Name { result.funds.accounts.spent(project) == 0 }
  }

  claim if succeeds {
    every invoice in result.billing.invoices {
      (invoice?.paid else 0) == 0 and (invoice?.kept else 0) == 0
    }
  }

  check_terms(terms)
  var backers = List<Backer>(), turnover: Amount = 0
  for sponsor in terms.sponsors {
    backers.push(Backer.of(sponsor) else fail Refusal.bonuses_beyond_cap(sponsor.name))
    turnover = checked_total(turnover, sponsor.cap)
  }

  matching = Matching.new(backers)
  var funds = Funds.new(terms)
  bonuses = funds.retest_targets(matching)  // A target of nothing is already reached.
  billing = Billing.new(matching, funds)
  var history = History.new(terms.sponsors)
  history.add_movements(none, bonuses)
  Ledger {
    terms: proof_only(terms),
    matching,
    funds,
    billing,
    history,
    sponsor_keys: Set.of(terms.sponsors.map(sponsor => name_key(sponsor.name))),
    turnover,
  }
}

fn checked_total(total: Amount, amount: Amount) -> Amount {
  total.checked_add(amount) else fail Refusal.too_large
}

fn Ledger.check_date(self, date: Date) {
  if @latest_date is some(latest) and date < latest { fail Refusal.out_of_order(date, latest) }
}

fn Ledger.check_project(self, project: Name) {
  if not @funds.accounts.has(project) { fail Refusal.unknown_project(project) }
}

// Records a gift, matches it as far as each sponsor's cap allows, and pays any bonus it earns.
pub fn Ledger.give(edit self, gift: Gift) fails Refusal {
  claim if fails { identical(self, old self) }
  claim succeeds
    == ((old self).can_enter(gift.date, gift.project, gift.amount)
      and not gift.is_kept
      and every earlier in old @matching.gifts { as_printed(earlier.id) != as_printed(gift.id) }
      and not (gift.is_public and (old @sponsor_keys).has(name_key(gift.donor))))
  claim if succeeds {
    @latest_date == gift.date and @turnover == old @turnover + gift.amount
  }

  // The gift goes last in the queue. It gets what each sponsor offers it, as far as that's left,
  // and the other gifts keep what they have.
  spec was = old @matching
  claim if succeeds { @matching.gifts == was.gifts + [gift] }
  claim @matching.backers.size == was.backers.size
  claim if succeeds {
    every b, backer in was.backers {
      @matching.backers[b].pool.shares[..was.gifts.size] == backer.pool.shares
        and @matching.backers[b].granted(was.gifts.size)
          == min(backer.sponsor.offer(gift), backer.pool.limit - backer.pool.used)
    }
  }

  // A sponsor's credit pays for what falls due, and the rest of its money stays where it is.
  claim if succeeds {
    @billing.follows(old @billing) and @billing.has_payments_of(old @billing)
  }

  if gift.is_kept { fail Refusal.kept_without_refund }
  printed_id = @check_gift(gift)
  @enter_gift(gift, printed_id)
}

// Returns the gift's id as it prints.
fn Ledger.check_gift(self, gift: Gift) -> Text {
  claim if succeeds { @can_enter(gift.date, gift.project, gift.amount) }

  @check_date(gift.date)
  @check_project(gift.project)
  printed_id = as_printed(gift.id)
  if @gift_positions.has(printed_id) { fail Refusal.repeated_gift(gift.id) }

  // A sponsor's payment that was entered as a gift would be counted twice, and then be matched.
  if gift.is_public and @sponsor_keys.has(name_key(gift.donor)) {
    fail Refusal.gift_from_sponsor(gift.donor)
  }

  _ = checked_total(@turnover, gift.amount)
  printed_id
}

// Enters a gift that has passed `check_gift`.
fn Ledger.enter_gift(edit self, gift: Gift, take printed_id: Text) {
  proved require (@latest_date else gift.date) <= gift.date
  proved require as_printed(gift.id) returns _ and as_printed(gift.id) == printed_id
  proved require not @gift_positions.has(printed_id)
  proved require not gift.is_public
    or (not gift.is_kept
      and name_key(gift.donor) returns _
      and not @sponsor_keys.has(name_key(gift.donor)))
  claim @matching.adds_a_gift_to(old @matching)
  claim @matching.gifts[(old @matching).gifts.size] == gift and @latest_date == gift.date

  @turnover += gift.amount
  @latest_date = gift.date
  @gift_positions[printed_id] = @matching.gifts.size
  spec was = @matching
  @matching.add(gift)
  spec had = @funds
  bonuses = @funds.receive(@matching, proof_only(was))
  @billing.receive(@matching, @funds, proof_only(was), proof_only(had))
  @history.add_gift(@matching, bonuses)
}

pub fn Ledger.spend(edit self, spending: Spending) fails Refusal {
  claim if fails { identical(self, old self) }

  // Spending is never refused for lack of funds.
  claim succeeds == (old self).can_enter(spending.date, spending.project, spending.amount)
  claim if succeeds {
    @latest_date == spending.date and @turnover == old @turnover + spending.amount
  }

  // It's charged to its own project alone.
  claim identical(@matching, old @matching) and identical(@billing, old @billing)
  claim if succeeds {
    every project: Name {
      @funds.accounts.spent(project) - (old @funds).accounts.spent(project)
        == if project == spending.project { spending.amount } else { 0 }
    }
  }

  @check_date(spending.date)
  @check_project(spending.project)
  @turnover = checked_total(@turnover, spending.amount)
  @latest_date = spending.date
  @funds.spend(spending.project, spending.amount)
}

// Reduces or redirects a gift. This releases the matching that the gift is no longer offered,
// passes that on to the earliest gifts that lack it, and retests the targets.
pub fn Ledger.change(edit self, change: Change) -> Outcome fails Refusal {
  claim if fails { identical(self, old self) }
  claim if succeeds { @latest_date == change.date and @turnover == old @turnover }

  // A change is accepted whenever the rules allow it, and does to its gift just what was asked.
  spec was = old @matching
  claim if succeeds { was.gifts.any(gift => gift.id == change.gift) }
  claim every gift in was.gifts {
    if gift.id == change.gift {
      spec project = change.redirect_to else gift.project
      succeeds == (change.can_apply_to(gift) and (old self).can_enter(change.date, project, 0))
    }
  }

  claim if succeeds {
    spec position = (old @gift_positions)[as_printed(change.gift)]
    result.original == was.gifts[position]
      and result.changed == change.as_asked(result.original)
      and @matching.gifts[position] == result.changed
  }

  // Every other gift stays as it was, and loses no matching.
  claim @matching.gifts.size == was.gifts.size and @matching.backers.size == was.backers.size
  claim every i, gift in was.gifts {
    gift.id == change.gift
      or (@matching.gifts[i] == gift and every b, backer in was.backers {
        @matching.backers[b].pool.shares[i].granted >= backer.pool.shares[i].granted
      })
  }

  // The changed gift keeps as much of its match as it's still offered.
  claim every i, gift in @matching.gifts {
    every b, backer in @matching.backers {
      backer.granted(i) >= min(was.backers[b].granted(i), backer.sponsor.offer(gift))
    }
  }

  // No gift gains from a sponsor, not even the changed one, while an earlier gift lacks what that
  // sponsor offers it.
  claim every b, backer in @matching.backers {
    every later in 0..was.gifts.size {
      if backer.granted(later) > was.backers[b].granted(later) {
        every earlier in 0..later {
          backer.granted(earlier) == backer.sponsor.offer(@matching.gifts[earlier])
        }
      }
    }
  }

  // A sponsor gets matching back only if no gift lacks it.
  claim every b, backer in @matching.backers {
    if backer.pool.used < was.backers[b].pool.used {
      every i, gift in @matching.gifts { backer.granted(i) == backer.sponsor.offer(gift) }
    }
  }

  // No sponsor goes on matching a gift that was refunded in full, and a project that a gift has
  // left keeps none of it, nor of its matches.
  claim every i, gift in @matching.gifts {
    every backer in @matching.backers { gift.amount > 0 or backer.granted(i) == 0 }
  }

  claim if succeeds and result.changed.project != result.original.project {
    spec left = result.original
    @funds.accounts.held(left.project, :gift(left.id, left.donor)) == 0
      and every sponsor in @terms.sponsors {
        @funds.accounts.held(left.project, :matching(sponsor.name, left.id)) == 0
      }
  }

  // A sponsor's money stays with each match and bonus as far as that's still due.
  claim if succeeds {
    @billing.follows(old @billing) and @billing.has_payments_of(old @billing)
  }

  // The outcome tells all that happened.
  claim if succeeds {
    @funds.accounts.differ_by(old @funds.accounts, result.movements) and result.date == change.date
  }

  claim if succeeds and (old self).position() returns first and @position() returns last {
    if Effects.between(first, last) returns between { result.effects == between }
  }

  @check_date(change.date)
  position =
    @gift_positions.get(as_printed(change.gift)) else fail Refusal.unknown_gift(change.gift)
  original = @matching.gifts[position]
  if original.id != change.gift { fail Refusal.unknown_gift(change.gift) }
  changed = change.applied_to(original)
  @check_project(changed.project)

  before = @position()
  @latest_date = change.date
  grants = @matching.replace(position, changed)
  spec had = @funds
  movements = @funds.follow(@matching, position, original, grants, proof_only(was))
  @billing.follow(@matching, @funds, position, grants, proof_only(was), proof_only(had))
  @history.add_movements(change.date, movements)

  // Each sponsor's match for the gift is in the gift's project alone.
  prove every b, sponsor in @terms.sponsors {
    @funds.accounts.hold_only(
      changed.project,
      :matching(sponsor.name, changed.id),
      @matching.backers[b].granted(position),
    )
  }

  effects = Effects.between(before, @position())
  Outcome { date: change.date, original, changed, movements, effects }
}

// Records a payment from an invoiced sponsor. It goes to its unpaid matches, then to its unpaid
// bonuses, and the rest is credit.
pub fn Ledger.pay(edit self, payment: Transfer) fails Refusal {
  claim if fails { identical(self, old self) }
  claim if succeeds { @latest_date == payment.date and @turnover == old @turnover }
  claim identical(@matching, old @matching) and identical(@funds, old @funds)

  // It's accepted as long as the sponsor stays within its cap, counting the credit that it has
  // kept.
  claim if succeeds {
    @terms.sponsors.any(sponsor => sponsor.name == payment.sponsor)
  }

  claim every b, sponsor in @terms.sponsors {
    if sponsor.name == payment.sponsor {
      succeeds
        == ((old self).can_transfer(payment)
          and payment.keep_for is none
          and payment.gift is none
          and (old @billing).invoices[b] is some(invoice)
          and invoice.paid + payment.amount <= sponsor.cap - invoice.kept)
    }
  }

  claim every b, sponsor in @terms.sponsors {
    if succeeds and sponsor.name == payment.sponsor {
      @billing.follows(old @billing)
        and @billing.has_received(old @billing, b, payment.amount.units, 0)
    }
  }

  if not payment.is_plain() { fail Refusal.kept_without_refund }
  (sponsor, invoice) = @check_transfer(payment)
  most = invoice.room()
  if payment.amount > most { fail Refusal.payment_beyond_cap(payment.sponsor, most) }
  @latest_date = payment.date
  @billing.pay(sponsor, payment.amount)
  @history.add(payment.sponsor, payment.date, -payment.amount, :payment)
}

// Records a refund to an invoiced sponsor, out of its credit. One that's kept then becomes a gift.
pub fn Ledger.refund(edit self, refund: Transfer) fails Refusal {
  claim if fails { identical(self, old self) }
  claim if succeeds { @latest_date == refund.date }
  claim if refund.keep_for is none {
    identical(@matching, old @matching)
      and identical(@funds, old @funds)
      and @turnover == old @turnover
  }

  // It's accepted only of money that the sponsor has paid, beyond all that the projects hold from
  // it.
  claim if succeeds {
    @terms.sponsors.any(sponsor => sponsor.name == refund.sponsor)
  }

  claim every b, sponsor in @terms.sponsors {
    if sponsor.name == refund.sponsor {
      succeeds
        == ((old self).can_transfer(refund)
          and ((refund.keep_for is none and refund.gift is none) or (old self).can_keep(refund))
          and (old @billing).invoices[b] is some(invoice)
          and invoice.paid.units - refund.amount.units
            >= (old @funds).accounts.total_from(sponsor.name))
    }
  }

  claim every b, sponsor in @terms.sponsors {
    if succeeds and sponsor.name == refund.sponsor {
      spec kept_cents = if refund.keep_for is none { 0 } else { refund.amount.units }
      @billing.follows(old @billing)
        and @billing.has_received(old @billing, b, -refund.amount.units, kept_cents)
    }
  }

  // One that's kept becomes one new gift, and the other gifts keep the matching that they have.
  claim if succeeds and refund.keep_for is some(project) and refund.gift is some(id) {
    spec gift = @matching.gifts[(old @matching).gifts.size]
    @matching.has_one_more_gift(old @matching)
      and gift.is_kept
      and (gift.id, gift.donor, gift.date) == (id, refund.sponsor, refund.date)
      and (gift.project, gift.amount) == (project, refund.amount)
      and @turnover == old @turnover + refund.amount
  }

  // It uses up its own sponsor's cap, as the bonuses stood before the gift, and no other's.
  claim if succeeds and refund.keep_for is not none {
    every b, was in old @matching.backers {
      if was.sponsor.name == refund.sponsor {
        spec prospects = (old @funds).prospects(was.sponsor, refund.date)
        @matching.backers[b].has_kept(was, refund.amount, prospects)
      } else {
        @matching.backers[b].has_limits_of(was)
      }
    }
  }

  // Every cent of it reaches the chosen project, once, and no other money moves but bonuses.
  claim if succeeds and refund.keep_for is some(project) and refund.gift is some(id) {
    @funds.has_gained_only(old @funds, project, :gift(id, refund.sponsor), refund.amount)
  }

  kept = refund.kept_gift()
  (sponsor, invoice) = @check_transfer(refund)
  proof holds_what_is_paid(@funds, @matching, sponsor)
  proof credit_is_beyond_what_is_due(@billing, @matching, @funds, sponsor)
  most = invoice.credit
  if refund.amount > most { fail Refusal.refund_beyond_credit(refund.sponsor, most) }
  if kept is some(gift) {
    // The gift is checked before the credit is touched. It's entered once that has left and has
    // used up the cap, so it can't earn a bonus that the cap has no room for.
    printed_id = @check_gift(gift)
    @keep_credit(sponsor, gift)
    spec lowered = @matching
    @enter_gift(gift, printed_id)
    proof only_the_gift_arrives(@funds, @matching, old @funds, lowered)
  } else {
    @latest_date = refund.date
    @billing.refund(sponsor, refund.amount, is_kept: false)
    @history.add(refund.sponsor, refund.date, refund.amount, :refund)
  }
}

// Takes the amount of a gift that's about to be entered off its sponsor's credit and its cap.
fn Ledger.keep_credit(edit self, sponsor: Size, gift: Gift) {
  proved require sponsor < @billing.invoices.size
  proved require @billing.invoices[sponsor] is some(invoice) and 0 < gift.amount <= invoice.credit

  proof credit_is_beyond_what_is_due(@billing, @matching, @funds, sponsor)
  bonuses = @matching.backers[sponsor].sponsor.bonuses
  prospects = bonuses.map(bonus => @funds.prospect(bonus, gift.date))
  @matching.keep(sponsor, gift.amount, prospects)
  @billing.refund(sponsor, gift.amount, is_kept: true)
  @history.add(gift.donor, gift.date, gift.amount, :kept(gift.id, gift.project))
}

spec fn Ledger.can_keep(self, refund: Transfer) -> Bool {
  refund.keep_for is some(project)
    and refund.gift is some(id)
    and @can_enter(refund.date, project, refund.amount)
    and every earlier in @matching.gifts { as_printed(earlier.id) != as_printed(id) }
}

spec fn Ledger.can_transfer(self, transfer: Transfer) -> Bool {
  (@latest_date else transfer.date) <= transfer.date and transfer.amount > 0
}

// Returns the sponsor's position in the terms, and its invoice.
fn Ledger.check_transfer(self, transfer: Transfer) -> (Size, read Invoice) {
  @check_date(transfer.date)
  sponsor = @matching.backers.find_where(backer => backer.sponsor.name == transfer.sponsor)
    else fail Refusal.unknown_sponsor(transfer.sponsor)
  invoice = @billing.invoices[sponsor] else fail Refusal.not_invoiced(transfer.sponsor)
  if transfer.amount == 0 { fail Refusal.zero_amount }
  (sponsor, invoice)
}

pub fn Ledger.position(self) -> Position {
  // Neither what's due from a sponsor nor what it has paid is beyond its cap less its kept credit.
  claim every shown in result.sponsors { shown.matching + shown.bonuses <= shown.cap - shown.kept }
  claim every shown in result.sponsors { (shown.paid else 0) <= shown.cap - shown.kept }

  // Each sponsor is shown to pay just what the projects hold from it.
  claim result.sponsors.size == @terms.sponsors.size
  claim every b, shown in result.sponsors {
    shown.name == @terms.sponsors[b].name
      and shown.cap == @terms.sponsors[b].cap
      and shown.matching == @matching.backers[b].pool.used
      and shown.matching.units + shown.bonuses.units == @funds.accounts.total_from(shown.name)
  } by {
    holds_what_is_paid(@funds, @matching, b)
  }

  // An invoiced sponsor is shown with what it has paid and kept, and with the credit that none of
  // its matches and bonuses has.
  claim every b, shown in result.sponsors {
    if @billing.invoices[b] is some(invoice) {
      shown.paid == invoice.paid and shown.kept == invoice.kept and shown.credit() == invoice.credit
    } else {
      shown.paid is none and shown.kept == 0
    }
  }

  // Each project is shown with its own account's totals.
  claim result.projects.size == @terms.projects.size
  claim every p, shown in result.projects {
    shown.name == @terms.projects[p]
      and shown.funds == @funds.accounts.by_project[shown.name].funds
      and shown.spent == @funds.accounts.spent(shown.name)
  }

  // Each appeal is shown with what the gifts now come to.
  claim result.appeals.size == @terms.appeals.size
  claim every a, shown in result.appeals {
    spec appeal = @terms.appeals[a]
    shown.name == appeal.name
      and shown.target == appeal.target
      and shown.raised.units == raised_for(appeal, @matching.gifts, @matching.backers)
      and shown.is_reached == (shown.raised >= shown.target)
  }

  projects = @funds.accounts.by_project.map((name, account) => {
    ProjectPosition { name, funds: account.funds, spent: account.spent }
  })

  appeals = @funds.tallies.map((name, tally) => {
    AppealPosition {
      name,
      target: tally.appeal.target,
      raised: tally.raised,
      is_reached: tally.is_reached(),
    }
  })

  sponsors = List.filled_by(@matching.backers.size, b => {
    @position_of(@matching.backers[b], @billing.paid(b))
  })

  Position { projects, sponsors, appeals }
}

fn Ledger.position_of(self, backer: Backer, paid: Amount?) -> SponsorPosition {
  claim result.cap == backer.sponsor.cap and result.matching + result.bonuses <= result.cap

  SponsorPosition {
    name: backer.sponsor.name,
    cap: backer.sponsor.cap,
    matching: backer.pool.used,
    bonuses: @funds.bonuses_due(backer.sponsor),
    paid,
    kept: backer.kept,
  }
}

// Returns what's due from the sponsor at this position in the terms.
internal fn Ledger.due(self, sponsor: Size) -> Amount {
  backer = @matching.backers[sponsor]
  backer.pool.used + @funds.bonuses_due(backer.sponsor)
}

// Lists a project's funds by source, or returns none if there's no such project.
pub fn Ledger.holdings(self, project: Name) -> List<Holding>? {
  claim (result is not none) == @terms.projects.has(project)
  claim if result is some(holdings) {
    holdings.sum(holding => holding.amount) == @funds.accounts.by_project[project].funds
      and holdings.all_distinct(holding => holding.source)
      and every holding in holdings {
        holding.amount == @funds.accounts.held(project, holding.source)
      }
  }

  (try @funds.accounts.by_project.get(project)).holdings()
}

// Lists the unpaid part of each match and bonus from an invoiced sponsor.
pub fn Ledger.awaited(self) -> List<Awaited> {
  // A project never awaits more from a source than it's shown to have received from it.
  claim every item in result {
    0 < item.amount <= @funds.accounts.held(item.project, item.source)
  }

  // Together they come to all that's unpaid.
  claim result.sum(item => item.amount.units)
    == @billing.invoices.sum(invoice => unpaid_on(invoice))

  @billing.awaited(@matching, proof_only(@funds))
}

// Gives what each project awaits, and its cash, in the order of the terms.
pub fn Ledger.cash(self) -> List<ProjectCash> {
  claim if @position() returns position and @awaited() returns unpaid {
    if cash_of(position.projects, unpaid) returns shown { result == shown }
  }

  cash_of(@position().projects, @awaited())
}

// Returns a sponsor's statement, or none if no invoiced sponsor has just that name.
pub fn Ledger.statement(self, name: Str) -> Statement? {
  sponsors = @position().sponsors
  sponsor = try sponsors.first_where(sponsor => sponsor.name == name)
  lines = try @history.lines(sponsor.name)
  Statement { sponsor: sponsor.name, lines, balance: sponsor.balance() }
}
