import ./change { Change }
import ./effects { InvoiceEffect, SponsorEffect }
import ./ledger { Ledger }
import ./money { Dollars }
import ./samples { gift, march, sponsor, transfer }
import ./terms { Sponsor, Terms }

// Kea Bank is invoiced, and owes $300 for G1. Tūī Trust isn't invoiced.
fn owing() -> Ledger {
  bank = Sponsor { ..sponsor("Kea Bank", 1000, ["wetlands"]), is_invoiced: true }
  sponsors: List<Sponsor> = [sponsor("Tūī Trust", 100, ["wetlands"]), bank]
  var ledger = Ledger.new(Terms { projects: ["wetlands"], sponsors })
  ledger.give(gift("G1", 2, "wetlands", 300))
  ledger
}

fn Ledger.balances(self) -> List<Dollars> { @position().sponsors.map(shown => shown.balance()) }

test "an invoiced sponsor owes what's due until it pays, and any other is always settled" {
  var ledger = owing()
  expect ledger.balances() == [0, 300]
  ledger.pay(transfer("Kea Bank", 3, 120))
  expect ledger.balances() == [0, 180]
  expect ledger.position().sponsors.map(shown => shown.paid) == [none, some(120)]
}

test "only what's paid and is no longer due can be refunded" {
  var ledger = owing()
  ledger.pay(transfer("Kea Bank", 3, 120))
  expect ledger.refund(transfer("Kea Bank", 3, 0.01)) fails :refund_beyond_credit("Kea Bank", 0)

  _ = ledger.change(Change { date: march(4), gift: "G1", reduce_to: 100 })
  expect ledger.refund(transfer("Kea Bank", 4, 20.01)) fails :refund_beyond_credit("Kea Bank", 20)
  ledger.refund(transfer("Kea Bank", 4, 20))
  expect ledger.balances() == [0, 0]
}

test "a change asks for no refund to an invoiced sponsor" {
  var ledger = owing()
  effects = ledger.change(Change { date: march(4), gift: "G1", reduce_to: 60 }).effects
  invoiced = InvoiceEffect { difference: -240, balance: 60 }
  expect effects.sponsors == [
    SponsorEffect { name: "Tūī Trust", refund: 40, extra: 0 },
    SponsorEffect { name: "Kea Bank", refund: 0, extra: 0, invoiced },
  ]
}

test "credit that a later gift has taken up can't be refunded" {
  var ledger = owing()
  ledger.pay(transfer("Kea Bank", 3, 500))
  ledger.give(gift("G2", 4, "wetlands", 150))
  expect ledger.refund(transfer("Kea Bank", 4, 200)) fails :refund_beyond_credit("Kea Bank", 50)
}

test "a sponsor can pay ahead up to its cap, and again after a refund" {
  var ledger = owing()
  ledger.pay(transfer("Kea Bank", 3, 1000))
  ledger.refund(transfer("Kea Bank", 3, 40))
  amount: Amount = each(40.01, Amount.units(Int.max_value()))
  expect ledger.pay(transfer("Kea Bank", 3, amount)) fails :payment_beyond_cap("Kea Bank", 40)
  ledger.pay(transfer("Kea Bank", 3, 40))
  expect ledger.balances() == [0, -700]
}

test "mistaken payments and refunds are refused" {
  var ledger = owing()
  expect ledger.pay(transfer("kea bank", 3, 1)) fails :unknown_sponsor("kea bank")
  expect ledger.pay(transfer("Tūī Trust", 3, 1)) fails :not_invoiced("Tūī Trust")
  expect ledger.pay(transfer("Kea Bank", 3, 0)) fails :zero_amount
  expect ledger.pay(transfer("Kea Bank", 1, 1)) fails :out_of_order(_, _)
  expect ledger.refund(transfer("kea bank", 3, 1)) fails :unknown_sponsor("kea bank")
  expect ledger.refund(transfer("Tūī Trust", 3, 1)) fails :not_invoiced("Tūī Trust")
  expect ledger.refund(transfer("Kea Bank", 3, 0)) fails :zero_amount
  expect ledger.refund(transfer("Kea Bank", 1, 1)) fails :out_of_order(_, _)
}
