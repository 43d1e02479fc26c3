// The library's main type. A Ledger starts from the terms, and takes entries in order of date. An
// entry that it refuses changes nothing. This file has its rules, and takes gifts, spending and
// changes. Its parts take payments and refunds, and say where things stand.
part ledger/payments, ledger/queries

import time { Date }
import ./accounts { Holding }
import ./billing { Billing, credit_is_beyond_what_is_due, unpaid_on }
import ./cash { Awaited, ProjectCash, cash_of }
import ./change { Change, Outcome }
import ./effects { Effects }
import ./funds { Funds, holds_what_is_paid, only_the_gift_arrives, raised_for, sources_stay_known }
import ./invoice { Invoice }
import ./matching { Backer, Matching }
import ./money { Amount }
import ./position { AppealPosition, Position, ProjectPosition, SponsorPosition }
import ./refusal { Refusal }
import ./spending { Spending }
import ./statement { History, Statement }
import ./terms { Gift, Name, Terms, as_printed, name_key }
import ./terms_check { check_terms }
import ./transfers { Transfer }

pub type Ledger {
  pub readonly terms: ProofOnly<Terms>,
  matching: Matching,
  funds: Funds,
  billing: Billing,
  history: History,
  // The keys are the ids as they print, so that no gift can be entered twice under one of them.
  gift_positions: Map<Text, Size> = Map(),
  sponsor_keys: Set<Text>,
  latest_date: Date? = none,
  // All the caps, gifts and spending together. While this fits in an Amount, so does every total.
  turnover: Amount,
}
  // A ledger keeps to the terms that it started from.
  claim every method { @terms == old @terms }
  claim @terms.is_consistent()
  claim @matching.has_sponsors(@terms.sponsors)
  claim @funds.accounts.are_for(@terms.projects)
  claim @funds.appeals() == @terms.appeals

  // Only keeping credit alters what a sponsor's bonuses are worth, or what it has for matching.
  claim every method except [refund, keep_as_gift, keep_credit] {
    @matching.has_limits_of(old @matching)
  }

  // Only spending changes what a project has spent.
  claim every method except [spend] {
    every project: Name {
      @funds.accounts.spent(project) == (old @funds).accounts.spent(project)
    }
  }

  // A project holds just its own gifts, their matches and the bonuses that it has earned, and a
  // bonus is earned exactly while its appeal has raised its target.
  claim @funds.agrees_with(@matching)

  // An invoiced sponsor is charged just its matches and its earned bonuses, and has never paid
  // beyond its cap less its kept credit.
  claim @billing.agrees_with(@matching, @funds)

  // A sponsor's own money is never taken for a public gift, which would be matched.
  claim every sponsor in @terms.sponsors {
    if name_key(sponsor.name) returns key { @sponsor_keys.has(key) }
  }
  claim every key in @sponsor_keys {
    any sponsor in @terms.sponsors {
      name_key(sponsor.name) returns _ and name_key(sponsor.name) == key
    }
  }
  claim every gift in @matching.gifts {
    not gift.is_public or every sponsor in @terms.sponsors { gift.donor != sponsor.name }
  }
  claim every gift in @matching.gifts {
    not gift.is_public
      or (name_key(gift.donor) returns _ and not @sponsor_keys.has(name_key(gift.donor)))
  }

  // Kept credit was paid as matching money, so no sponsor ever matches it.
  claim every gift in @matching.gifts { not (gift.is_kept and gift.is_public) }
  claim every backer in @matching.backers {
    every i, gift in @matching.gifts { not gift.is_kept or backer.granted(i) == 0 }
  }

  claim every key, position in @gift_positions {
    position < @matching.gifts.size
      and as_printed(@matching.gifts[position].id) returns _
      and as_printed(@matching.gifts[position].id) == key
  }
  claim every position, gift in @matching.gifts {
    as_printed(gift.id) returns _ and @gift_positions.get(as_printed(gift.id)) == position
  }
  claim every gift in @matching.gifts { @latest_date is some(latest) and gift.date <= latest }

spec fn Ledger.can_enter(self, date: Date, project: Name, amount: Amount) -> Bool {
  (@latest_date else date) <= date
    and @terms.projects.has(project)
    and @turnover.units + amount.units <= Int.max_value()
}

pub fn Ledger.new(terms: Terms) -> Ledger fails Refusal {
  claim if succeeds { result.terms == terms and result.matching.gifts.is_empty() }
  claim if succeeds {
    every sponsor in terms.sponsors { not sponsor.hides_a_pledge() }
  }

  claim if succeeds {
    result.latest_date is none and result.turnover == terms.sponsors.sum(sponsor => sponsor.cap)
  }

  claim if succeeds {
    every project: Name { result.funds.accounts.spent(project) == 0 }
  }

  claim if succeeds {
    (every invoice in result.billing.invoices { (invoice?.paid else 0) == 0 })
      and every backer in result.matching.backers { backer.kept == 0 }
  }

  check_terms(terms)
  var backers = List<Backer>(), turnover: Amount = 0
  for sponsor in terms.sponsors {
    backers.push(Backer.of(sponsor) else fail Refusal.bonuses_beyond_cap(sponsor.name))
    turnover = checked_total(turnover, sponsor.cap)
  }

  matching = Matching.new(backers)
  var funds = Funds.new(terms)
  bonuses = funds.retest_targets(matching)  // A target of nothing is already reached.
  billing = Billing.new(matching, funds)
  var history = History.new(terms.sponsors)
  history.add_movements(none, bonuses)
  Ledger {
    terms: proof_only(terms),
    matching,
    funds,
    billing,
    history,
    sponsor_keys: Set.of(terms.sponsors.map(sponsor => name_key(sponsor.name))),
    turnover,
  }
}

fn checked_total(total: Amount, amount: Amount) -> Amount {
  total.checked_add(amount) else fail Refusal.too_large
}

fn Ledger.check_date(self, date: Date) {
  if @latest_date is some(latest) and date < latest { fail Refusal.out_of_order(date, latest) }
}

fn Ledger.check_project(self, project: Name) {
  if not @funds.accounts.has(project) { fail Refusal.unknown_project(project) }
}

// Records a gift, matches it as far as each sponsor's cap allows, and pays any bonus it earns.
pub fn Ledger.give(edit self, gift: Gift) fails Refusal {
  claim if fails { identical(self, old self) }
  claim succeeds
    == ((old self).can_enter(gift.date, gift.project, gift.amount)
      and not gift.is_kept
      and every earlier in old @matching.gifts { as_printed(earlier.id) != as_printed(gift.id) }
      and not (gift.is_public and (old @sponsor_keys).has(name_key(gift.donor))))
  claim if succeeds {
    @latest_date == gift.date and @turnover == old @turnover + gift.amount
  }

  // The gift goes last in the queue. It gets what each sponsor offers it, as far as that's left,
  // and the other gifts keep what they have.
  spec was = old @matching
  claim if succeeds { @matching.gifts == was.gifts + [gift] }
  claim @matching.backers.size == was.backers.size
  claim if succeeds {
    every b, backer in was.backers {
      @matching.backers[b].pool.shares[..was.gifts.size] == backer.pool.shares
        and @matching.backers[b].granted(was.gifts.size)
          == min(backer.sponsor.offer(gift), backer.pool.limit - backer.pool.used)
    }
  }

  // A sponsor's credit pays for what falls due, and the rest of its money stays where it is.
  claim if succeeds {
    @billing.follows(old @billing) and @billing.has_payments_of(old @billing)
  }

  if gift.is_kept { fail Refusal.kept_without_refund }
  printed_id = @check_gift(gift)
  @enter_gift(gift, printed_id)
}

// Returns the gift's id as it prints.
fn Ledger.check_gift(self, gift: Gift) -> Text {
  claim if succeeds { @can_enter(gift.date, gift.project, gift.amount) }
  claim if succeeds {
    as_printed(gift.id) returns _ and as_printed(gift.id) == result
  }

  @check_date(gift.date)
  @check_project(gift.project)
  printed_id = as_printed(gift.id)
  if @gift_positions.has(printed_id) { fail Refusal.repeated_gift(gift.id) }

  // A sponsor's payment that was entered as a gift would be counted twice, and then be matched.
  if gift.is_public and @sponsor_keys.has(name_key(gift.donor)) {
    fail Refusal.gift_from_sponsor(gift.donor)
  }

  _ = checked_total(@turnover, gift.amount)
  printed_id
}

// Enters a gift that has passed `check_gift`.
fn Ledger.enter_gift(edit self, gift: Gift, take printed_id: Text) {
  proved require (@latest_date else gift.date) <= gift.date
  proved require as_printed(gift.id) returns _ and as_printed(gift.id) == printed_id
  proved require not @gift_positions.has(printed_id)
  proved require not gift.is_public
    or (not gift.is_kept
      and name_key(gift.donor) returns _
      and not @sponsor_keys.has(name_key(gift.donor)))
  claim @matching.has_one_more_gift(old @matching) and @matching.has_limits_of(old @matching)
  claim @matching.gifts[(old @matching).gifts.size] == gift
  claim @latest_date == gift.date and @turnover == old @turnover + gift.amount
  claim @billing.follows(old @billing) and @billing.has_payments_of(old @billing)

  @turnover += gift.amount
  @latest_date = gift.date
  @gift_positions[printed_id] = @matching.gifts.size
  spec was = @matching
  @matching.add(gift)
  spec had = @funds
  bonuses = @funds.receive(@matching, proof_only(was))
  @billing.receive(@matching, @funds, proof_only(was), proof_only(had))
  @history.add_gift(@matching, bonuses)
}

pub fn Ledger.spend(edit self, spending: Spending) fails Refusal {
  claim if fails { identical(self, old self) }

  // Spending is never refused for lack of funds.
  claim succeeds == (old self).can_enter(spending.date, spending.project, spending.amount)
  claim if succeeds {
    @latest_date == spending.date and @turnover == old @turnover + spending.amount
  }

  // It's charged to its own project alone.
  claim identical(@matching, old @matching) and identical(@billing, old @billing)
  claim if succeeds {
    every project: Name {
      @funds.accounts.spent(project) - (old @funds).accounts.spent(project)
        == if project == spending.project { spending.amount } else { 0 }
    }
  }

  @check_date(spending.date)
  @check_project(spending.project)
  @turnover = checked_total(@turnover, spending.amount)
  @latest_date = spending.date
  @funds.spend(spending.project, spending.amount)
}

// Reduces or redirects a gift. This releases the matching that the gift is no longer offered,
// passes that on to the earliest gifts that lack it, and retests the targets.
pub fn Ledger.change(edit self, change: Change) -> Outcome fails Refusal {
  claim if fails { identical(self, old self) }
  claim if succeeds { @latest_date == change.date and @turnover == old @turnover }

  // A change is accepted whenever the rules allow it, and does to its gift just what was asked.
  spec was = old @matching
  claim if succeeds { was.gifts.any(gift => gift.id == change.gift) }
  claim every gift in was.gifts {
    if gift.id == change.gift {
      spec project = change.redirect_to else gift.project
      succeeds == (change.can_apply_to(gift) and (old self).can_enter(change.date, project, 0))
    }
  }

  claim if succeeds {
    spec position = (old @gift_positions)[as_printed(change.gift)]
    result.original == was.gifts[position]
      and result.changed == change.as_asked(result.original)
      and @matching.gifts[position] == result.changed
  }

  // Every other gift stays as it was, and loses no matching.
  claim @matching.gifts.size == was.gifts.size and @matching.backers.size == was.backers.size
  claim every i, gift in was.gifts {
    gift.id == change.gift
      or (@matching.gifts[i] == gift and every b, backer in was.backers {
        @matching.backers[b].pool.shares[i].granted >= backer.pool.shares[i].granted
      })
  }

  // The changed gift keeps as much of its match as it's still offered.
  claim every i, gift in @matching.gifts {
    every b, backer in @matching.backers {
      backer.granted(i) >= min(was.backers[b].granted(i), backer.sponsor.offer(gift))
    }
  }

  // No gift gains from a sponsor, not even the changed one, while an earlier gift lacks what that
  // sponsor offers it.
  claim every b, backer in @matching.backers {
    every later in 0..was.gifts.size {
      if backer.granted(later) > was.backers[b].granted(later) {
        every earlier in 0..later {
          backer.granted(earlier) == backer.sponsor.offer(@matching.gifts[earlier])
        }
      }
    }
  }

  // A sponsor gets matching back only if no gift lacks it.
  claim every b, backer in @matching.backers {
    if backer.pool.used < was.backers[b].pool.used {
      every i, gift in @matching.gifts { backer.granted(i) == backer.sponsor.offer(gift) }
    }
  }

  // No sponsor goes on matching a gift that was refunded in full, and a project that a gift has
  // left keeps none of it, nor of its matches.
  claim every i, gift in @matching.gifts {
    every backer in @matching.backers { gift.amount > 0 or backer.granted(i) == 0 }
  }

  claim if succeeds and result.changed.project != result.original.project {
    spec left = result.original
    @funds.accounts.held(left.project, :gift(left.id, left.donor)) == 0
      and every sponsor in @terms.sponsors {
        @funds.accounts.held(left.project, :matching(sponsor.name, left.id)) == 0
      }
  }

  // A sponsor's money stays with each match and bonus as far as that's still due.
  claim if succeeds {
    @billing.follows(old @billing) and @billing.has_payments_of(old @billing)
  }

  // The outcome tells all that happened.
  claim if succeeds {
    @funds.accounts.differ_by(old @funds.accounts, result.movements) and result.date == change.date
  }

  claim if succeeds and (old self).position() returns first and @position() returns last {
    if Effects.between(first, last) returns between { result.effects == between }
  }

  @check_date(change.date)
  position =
    @gift_positions.get(as_printed(change.gift)) else fail Refusal.unknown_gift(change.gift)
  original = @matching.gifts[position]
  if original.id != change.gift { fail Refusal.unknown_gift(change.gift) }
  changed = change.applied_to(original)
  @check_project(changed.project)

  before = @position()
  @latest_date = change.date
  grants = @matching.replace(position, changed)
  spec had = @funds
  movements = @funds.follow(@matching, position, original, grants, proof_only(was))
  @billing.follow(@matching, @funds, position, grants, proof_only(was), proof_only(had))
  @history.add_movements(change.date, movements)

  // Each sponsor's match for the gift is in the gift's project alone.
  prove every b, sponsor in @terms.sponsors {
    @funds.accounts.hold_only(
      changed.project,
      :matching(sponsor.name, changed.id),
      @matching.backers[b].granted(position),
    )
  }

  effects = Effects.between(before, @position())
  Outcome { date: change.date, original, changed, movements, effects }
}
