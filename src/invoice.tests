fn shares_of(matches: [Amount]) -> List<Share> {
  matches.map(granted => Share { offered: granted, granted })
}

// Returns what's paid of each match, what's paid of each bonus, and the credit.
fn Invoice.money(self) -> (List<Amount>, List<Amount>, Amount) {
  (@matches.items.map(item => item.paid), @bonuses.items.map(item => item.paid), @credit)
}

// A match of $300 is paid, and so is half of a bonus of $200. A later match of $150 is unpaid.
fn part_paid() -> Invoice {
  var invoice = Invoice.new([0])
  invoice.update(shares_of([300]), [], [200])
  invoice.pay(400)
  invoice.update(shares_of([300, 150]), [], [200])
  invoice
}

test "a payment goes to matches, then to bonuses as listed, and then to credit" {
  var invoice = Invoice.new([50, 20])
  invoice.update(shares_of([100]), [], [50, 20])
  invoice.pay(130)
  expect invoice.money() == ([100], [30, 0], 0)
  invoice.pay(45)
  expect invoice.money() == ([100], [50, 20], 5)
}

test "credit pays a new match before the bonus that falls due with it" {
  var invoice = Invoice.new([0])
  invoice.pay(120)
  invoice.update(shares_of([100]), [], [50])
  expect invoice.money() == ([100], [20], 0)
}

test "a bonus keeps its money when a new match falls due" {
  expect part_paid().money() == ([300, 0], [100], 0)
}

test "freed money goes to an unpaid match, ahead of a bonus" {
  var invoice = part_paid()
  invoice.update(shares_of([200, 150]), [0], [200])
  expect invoice.money() == ([200, 100], [100], 0)
}

test "a lost bonus frees its money for a match" {
  var invoice = part_paid()
  invoice.update(shares_of([300, 150]), [0], [0])
  expect invoice.money() == ([300, 100], [0], 0)
}

test "a refund comes out of the credit, and lowers what's paid" {
  var invoice = part_paid()
  invoice.pay(600)
  expect invoice.paid == 1000
  invoice.refund(300)
  expect invoice.money() == ([300, 150], [200], 50) and invoice.paid == 700
}
