// Works out what to collect again from sponsors that aren't invoiced, when money that a change has
// refunded to them falls due again.
import ./effects { Effects }
import ./ledger { Ledger }
import ./money { Amount }
import ./terms { Gift, Name, Sponsor }

// A new gift, public or kept, that made refunded money due again.
pub data GiftOutcome {
  gift: Gift,
  // How many of the book's changes came before the gift.
  changes_before: Size,
  // The sponsors are in the order of the terms.
  collect_again: List<Collection>,
}

pub data Collection { sponsor: Name, amount: Amount }

// `out` has been refunded, and not yet collected. `due` is only kept up to date while some is out,
// so that a gift costs no more in a book that has refunded nothing.
data Tab { sponsor: Name, out: Amount = 0, due: Amount = 0 }

// Returns how much of the rise in what's due is to be collected again.
fn Tab.collect(edit self, due: Amount) -> Amount {
  require due >= @due
  claim result == min(due - old @due, old @out)
  claim @out == old @out - result and @due == due

  // What stays out is just the refunded money that still isn't due.
  claim @out.units == max(old @due.units + old @out.units - due.units, 0)

  amount = min(due - @due, @out)
  @out -= amount
  @due = due
  amount
}

// There's a tab for each sponsor, in the order of the terms.
pub type Collector { tabs: List<Tab> }

pub fn Collector.new(sponsors: [Sponsor]) -> Collector {
  Collector { tabs: sponsors.map(sponsor => Tab { sponsor: sponsor.name }) }
}

// Follows the change that the ledger has just taken, which had these effects.
pub fn Collector.follow(edit self, ledger: Ledger, effects: Effects) {
  for b, effect in effects.sponsors {
    edit tab = @tabs[b]
    tab.out = max(tab.out + effect.refund - effect.extra, 0)
    if tab.out > 0 { tab.due = ledger.due(b) }
  }
}

// Lists what to collect again for the gift that the ledger has just taken.
pub fn Collector.collect(edit self, ledger: Ledger) -> List<Collection> {
  var collections = List<Collection>()
  for b, edit tab in @tabs {
    if tab.out == 0 { continue }
    amount = tab.collect(ledger.due(b))
    if amount > 0 {
      collections.push(Collection { sponsor: tab.sponsor, amount })
    }
  }

  collections
}
