// All that the treasurer has entered, in any order, and how to run it through a ledger.
import format
import json { Json }
import time { Date }
import ./change { Change, Outcome }
import ./collector { Collector, GiftOutcome }
import ./ledger { Ledger }
import ./money { show }
import ./overall { Overall, compare }
import ./refusal { Refusal }
import ./spending { Spending }
import ./terms { Gift, Terms }
import ./transfers { Transfer }

pub data Book {
  terms: format.Flat<Terms>,
  gifts: List<Gift> = [],
  spending: List<Spending> = [],
  changes: List<Change> = [],
  payments: List<Transfer> = [],
  refunds: List<Transfer> = [],
}

pub Book is Json

// An unknown field is refused, since skipping a misspelled one would silently change who gets paid.
pub fn Book.from_json(source: [u8]) -> Book fails json.Error { json.decode_strict<Book>(source) }

pub type Entry =
  | gift(Gift)
  | spending(Spending)
  | change(Change)
  | payment(Transfer)
  | refund(Transfer)

fn Entry.date(self) -> Date {
  // The claims on a book's order are in terms of this.
  claim if self is :gift(gift) { result == gift.date }
  claim if self is :spending(spending) { result == spending.date }
  claim if self is :change(change) { result == change.date }
  claim if self is :payment(payment) { result == payment.date }
  claim if self is :refund(refund) { result == refund.date }

  match self {
    :gift(gift) => gift.date
    :spending(spending) => spending.date
    :change(change) => change.date
    :payment(transfer) | :refund(transfer) => transfer.date
  }
}

// The first entry that the ledger refused, or none if it refused the terms.
pub data Mistake { entry: Entry?, refusal: Refusal }

Mistake is Shown {
  fn text(self) -> Text {
    entry = @entry else return "{@refusal}"
    subject = match entry {
      :gift(gift) => "gift {gift.id}"
      :spending(spending) => "spending of {show(spending.amount)}"
      :change(change) => "the change to {change.gift}"
      :payment(payment) => "the payment of {show(payment.amount)} from {payment.sponsor}"
      :refund(refund) => "the refund of {show(refund.amount)} to {refund.sponsor}"
    }

    "{subject} on {entry.date()}: {@refusal}"
  }
}

pub data Replay {
  // The ledger after the last entry.
  ledger: Ledger,
  // What each change did on its own date, earliest first.
  outcomes: List<Outcome>,
  // Each new gift that made refunded money due again, earliest first.
  gift_outcomes: List<GiftOutcome>,
  // How the book ends, compared with the same book without its changes or its kept credit. Unlike
  // the outcomes, this counts released matching that a gift took up after the change's date.
  overall: Overall,
}

pub fn Book.replay(self) -> Replay fails Mistake {
  claim if succeeds {
    result.ledger.terms == @terms.value and result.outcomes.size == @changes.size
  }

  entries = @entries_by_date()
  Progress { ledger, outcomes, gift_outcomes, .. } = take run(@terms.value, entries)

  // Without the changes there may be no credit to refund or to keep. Payments, and refunds that
  // aren't kept, alter nothing that's compared, so they're left out too.
  unchanged = run(@terms.value, entries.filter(entry => entry is :gift(_) | :spending(_)))
  overall = compare(unchanged.ledger.position(), ledger.position())
  Replay { ledger, outcomes, gift_outcomes, overall }
}

// The sort is stable, so a day's gifts come first, then its spending, its changes, its payments and
// last its refunds, each in the order that the book lists them.
fn Book.entries_by_date(self) -> List<Entry> {
  claim every i in 1..result.size { result[i - 1].date() <= result[i].date() }
  spec listed = @gifts.map(gift => Entry.gift(gift))
    + @spending.map(spending => Entry.spending(spending))
    + @changes.map(change => Entry.change(change))
    + @payments.map(payment => Entry.payment(payment))
    + @refunds.map(refund => Entry.refund(refund))
  claim is_permutation(result, listed)
  claim keeps_ties(result, listed, (a, b) => a.date() < b.date())
  claim result.count(entry => entry is :change(_)) == @changes.size

  var entries = @gifts.map(gift => Entry.gift(gift))
  entries += @spending.map(spending => Entry.spending(spending))
  entries += @changes.map(change => Entry.change(change))
  entries += @payments.map(payment => Entry.payment(payment))
  entries += @refunds.map(refund => Entry.refund(refund))
  prove entries.count(entry => entry is :change(_)) == @changes.size
  entries.sort_by(entry => entry.date())
  entries
}

// A ledger, and what has followed from the entries that it has taken so far.
data Progress {
  ledger: Ledger,
  collector: Collector,
  outcomes: List<Outcome> = [],
  gift_outcomes: List<GiftOutcome> = [],
}

fn run(terms: Terms, entries: [Entry]) -> Progress fails Mistake {
  claim if succeeds {
    result.ledger.terms == terms
      and result.outcomes.size == entries.count(entry => entry is :change(_))
  }

  ledger = Ledger.new(terms) catch refusal { fail Mistake { entry: none, refusal } }
  var progress = Progress { ledger, collector: Collector.new(terms.sponsors) }
  for entry in entries {
    progress.enter(entry) catch refusal { fail Mistake { entry, refusal } }
  }

  progress
}

fn Progress.enter(edit self, entry: Entry) fails Refusal {
  match entry {
    :gift(gift) => {
      @ledger.give(gift)
      @collect_for_latest_gift()
    }
    :spending(spending) => @ledger.spend(spending)
    :change(change) => {
      outcome = @ledger.change(change)
      @collector.follow(@ledger, outcome.effects)
      @outcomes.push(outcome)
    }
    :payment(payment) => @ledger.pay(payment)
    :refund(refund) => {
      @ledger.refund(refund)
      if not refund.is_plain() { @collect_for_latest_gift() }
    }
  }
}

// Gives the gift that was just made an outcome, if it has made refunded money due again.
fn Progress.collect_for_latest_gift(edit self) {
  collect_again = @collector.collect(@ledger)
  if collect_again.is_empty() { return }
  gift = @ledger.latest_gift() else panic("the ledger has just taken a gift")
  @gift_outcomes.push(GiftOutcome { gift, changes_before: @outcomes.size, collect_again })
}
