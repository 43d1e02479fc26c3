// Credit that a sponsor leaves with a project.
import ./accounts { Holding }
import ./change { Change }
import ./ledger { Ledger }
import ./money { Amount }
import ./samples { gift, kept, march, sponsor, transfer }
import ./terms { Appeal, Bonus, Gift, Name, Scope, Sponsor, Terms }
import ./transfers { Transfer }

// Both sponsors match any gift to the wetlands, and have plenty left. Kea Bank is invoiced, and has
// paid for a match that then fell by $300.
fn in_credit() -> Ledger {
  bank = Sponsor { ..sponsor("Kea Bank", 5000, ["wetlands"]), is_invoiced: true }
  sponsors: List<Sponsor> = [bank, sponsor("Tūī Trust", 5000, ["wetlands"])]
  var ledger = Ledger.new(Terms { projects: ["wetlands", "seabirds"], sponsors })
  ledger.give(gift("G1", 1, "wetlands", 1000))
  ledger.pay(transfer("Kea Bank", 2, 1000))
  _ = ledger.change(Change { date: march(3), gift: "G1", reduce_to: 700 })
  ledger
}

fn Ledger.credit(self) -> Amount { @position().sponsors[0].credit() }

fn Ledger.received(self) -> List<Amount> { @position().projects.map(project => project.funds) }

test "kept credit leaves the sponsor, and reaches the project as its gift" {
  var ledger = in_credit()
  ledger.refund(kept("Kea Bank", 4, 100, "seabirds", "K1"))
  expect ledger.credit() == 200 and ledger.position().sponsors[0].paid == 900
  expect ledger.received() == [2100, 100]
  expect (ledger.holdings("seabirds") else [])
    == [Holding { source: :gift("K1", "Kea Bank"), amount: 100 }]
}

test "a kept gift is never matched, even after it's redirected into a pledge" {
  var ledger = in_credit()
  ledger.refund(kept("Kea Bank", 4, 100, "wetlands", "K1"))
  ledger.refund(kept("Kea Bank", 4, 200, "seabirds", "K2"))
  _ = ledger.change(Change { date: march(5), gift: "K2", redirect_to: "wetlands" })
  expect ledger.position().sponsors.map(shown => shown.matching) == [700, 700]
  expect ledger.received() == [2400, 0]
}

test "reducing a kept gift doesn't restore the credit" {
  var ledger = in_credit()
  ledger.refund(kept("Kea Bank", 4, 300, "seabirds", "K1"))
  _ = ledger.change(Change { date: march(5), gift: "K1", reduce_to: 0 })
  expect ledger.credit() == 0 and ledger.received() == [2100, 0]
}

test "a refused entry leaves the credit as it was" {
  var ledger = in_credit()
  entry = kept("Kea Bank", 9, 300, "wetlands", "K1")
  expect ledger.refund(Transfer { ..entry, amount: 300.01 }) fails :refund_beyond_credit(_, 300)
  expect ledger.refund(Transfer { ..entry, amount: 0 }) fails :zero_amount
  expect ledger.refund(Transfer { ..entry, date: march(2) }) fails :out_of_order(_, _)
  expect ledger.refund(Transfer { ..entry, sponsor: "Tūī Trust" }) fails :not_invoiced(_)
  expect ledger.refund(Transfer { ..entry, keep_for: "kauri" }) fails :unknown_project("kauri")
  expect ledger.refund(Transfer { ..entry, gift: "G1" }) fails :repeated_gift("G1")
  expect ledger.refund(Transfer { ..entry, gift: "G1 " }) fails :repeated_gift("G1 ")
  expect ledger.refund(Transfer { ..entry, gift: none }) fails :half_kept
  expect ledger.refund(Transfer { ..entry, keep_for: none }) fails :half_kept
  expect ledger.credit() == 300 and ledger.position() == in_credit().position()
  expect ledger.statement("Kea Bank") == in_credit().statement("Kea Bank")

  // Nor have they used up the id, or moved the date on.
  ledger.refund(Transfer { ..entry, date: march(3) })
  expect ledger.credit() == 0
}

test "kept credit that can't be added up is refused, and stays as credit" {
  var ledger = in_credit()
  ledger.give(gift("G2", 3, "seabirds", Amount.units(Int.max_value()) - 11_100))
  expect ledger.refund(kept("Kea Bank", 4, 100.01, "seabirds", "K1")) fails :too_large
  expect ledger.credit() == 300
  ledger.refund(kept("Kea Bank", 4, 100, "seabirds", "K1"))
}

test "neither a payment nor a gift can pass for kept credit" {
  var ledger = in_credit()
  payment = transfer("Kea Bank", 4, 1)
  expect ledger.pay(Transfer { ..payment, keep_for: "wetlands" }) fails :kept_without_refund
  expect ledger.pay(Transfer { ..payment, gift: "K1" }) fails :kept_without_refund
  expect ledger.pay(kept("Kea Bank", 4, 1, "wetlands", "K1")) fails :kept_without_refund

  forged = Gift { ..gift("K1", 4, "wetlands", 1), is_public: each(true, false), is_kept: true }
  expect ledger.give(forged) fails :kept_without_refund
}

// Kea Bank has paid $500 ahead. That's its bonus for raising $300 for the wetlands, from the 5th to
// the 7th. Its cap has room for $300 of kept credit as well.
fn paid_ahead() -> Ledger {
  covers = Scope { projects: ["wetlands"], opens: march(5), closes: march(7) }
  bonus = Bonus { appeal: "Autumn", project: "wetlands", amount: 500 }
  var ledger = Ledger.new(Terms {
    projects: ["wetlands", "seabirds"],
    sponsors: [Sponsor { name: "Kea Bank", cap: 800, bonuses: [bonus], is_invoiced: true }],
    appeals: [Appeal { name: "Autumn", covers, target: 300 }],
  })

  ledger.pay(transfer("Kea Bank", 1, 500))
  ledger
}

fn raised_by(entry: Transfer) -> Amount {
  var ledger = paid_ahead()
  ledger.refund(entry)
  ledger.position().appeals[0].raised
}

test "a kept gift counts towards an appeal for its project, from the first day to the last" {
  expect raised_by(kept("Kea Bank", each(5, 7), 20, "wetlands", "K1")) == 20
  expect raised_by(kept("Kea Bank", each(4, 8), 20, "wetlands", "K1")) == 0
  expect raised_by(kept("Kea Bank", 6, 20, "seabirds", "K1")) == 0
}

test "a kept gift that's redirected into an appeal counts by its own date" {
  var ledger = paid_ahead()
  ledger.refund(kept("Kea Bank", 6, 20, "seabirds", "K1"))
  _ = ledger.change(Change { date: march(30), gift: "K1", redirect_to: "wetlands" })
  expect ledger.position().appeals[0].raised == 20
}

test "credit that's kept can't also pay the bonus that it earns" {
  var ledger = paid_ahead()
  ledger.refund(kept("Kea Bank", 6, 300, "wetlands", "K1"))
  expect ledger.received() == [800, 0] and ledger.cash()[0].cash == 500
  expect ledger.credit() == 0 and ledger.position().sponsors[0].owes() == 300

  // When the bonus is lost, only the $200 that paid for it is credit again.
  _ = ledger.change(Change { date: march(7), gift: "K1", reduce_to: 299.99 })
  expect ledger.received() == [299.99, 0] and ledger.credit() == 200
}

// Kea Bank has paid its whole cap of $600. That's $100 for matching, and five bonuses of $100 for
// the wetlands. "Won" is earned, the two that start with "Shut" closed on the 2nd, and the others
// are open. A gift of $1 to the seabirds on the 1st would earn them all.
fn five_bonuses() -> Ledger {
  names: List<Name> = ["Open A", "Won", "Shut A", "Open B", "Shut B"]
  appeals = names.map(name => {
    closes = if name.starts_with("Open") { none } else { march(2) }
    target: Amount = if name == "Won" { 0 } else { 1 }
    Appeal { name, covers: Scope { projects: ["seabirds"], closes }, target }
  })

  bonuses = names.map(appeal => Bonus { appeal, project: "wetlands", amount: 100 })
  bank = Sponsor { ..sponsor("Kea Bank", 600, ["kauri"]), bonuses, is_invoiced: true }
  projects: List<Name> = ["wetlands", "seabirds", "kauri", "dunes"]
  var ledger = Ledger.new(Terms { projects, sponsors: [bank], appeals })
  ledger.give(gift("G1", 1, "dunes", 1))
  ledger.pay(transfer("Kea Bank", 1, 600))
  ledger
}

// Keeps each of these amounts, and then makes all that's left of the cap fall due. Returns the
// matching, and then each bonus as it's listed.
fn left_after(amounts: [Amount]) -> List<Amount> {
  var ledger = five_bonuses()
  for i, amount in amounts { ledger.refund(kept("Kea Bank", 3, amount, "dunes", "K{i}")) }
  ledger.give(gift("G2", 4, "kauri", 1000))
  _ = ledger.change(Change { date: march(4), gift: "G1", redirect_to: "seabirds" })
  position = ledger.position()
  holdings = ledger.holdings("wetlands") else []
  [position.sponsors[0].matching] + position.appeals.map(appeal => {
    holdings.first_where(held => held.source == :bonus("Kea Bank", appeal.name))?.amount else 0
  })
}

test "kept credit comes off closed bonuses, then matching, then open bonuses, each as listed" {
  expect left_after([30]) == [100, 100, 100, 70, 100, 100]
  expect left_after([130]) == [100, 100, 100, 0, 100, 70]
  expect left_after([230]) == [70, 100, 100, 0, 100, 0]
  expect left_after([330]) == [0, 70, 100, 0, 100, 0]
  expect left_after([430]) == [0, 0, 100, 0, 70, 0]
  expect left_after([500]) == [0, 0, 100, 0, 0, 0]
  expect left_after([150, 130, 150]) == left_after([430])
}
