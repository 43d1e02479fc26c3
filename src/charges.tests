fn charges_of(dues: [Amount]) -> Charges {
  var charges = Charges.new()
  for due in dues { charges.add(due) }
  charges
}

fn Charges.paid(self) -> List<Amount> { @items.map(charge => charge.paid) }

test "money pays the earliest charges, in part if need be, and the rest is left over" {
  var charges = charges_of([30, 0, 20, 10])
  expect charges.pay(35) == 0 and charges.paid() == [30, 0, 5, 0]
  expect charges.pay(25.01) == 0.01 and charges.paid() == [30, 0, 20, 10]
}

test "a fall cancels the unpaid part first" {
  var charges = charges_of([30])
  _ = charges.pay(20)
  expect charges.revise(0, 20) == 0 and charges.paid() == [20]
  expect charges.revise(0, 15) == 5 and charges.paid() == [15]
  expect charges.pay(1) == 1
}

test "a charge that rises takes nothing from later ones, but is the next to be paid" {
  var charges = charges_of([0, 20, 10])
  _ = charges.pay(25)
  expect charges.revise(0, 8) == 0 and charges.paid() == [0, 20, 5]
  expect charges.pay(9) == 0 and charges.paid() == [8, 20, 6]
}
