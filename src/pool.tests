fn pool_of(limit: Amount, offers: [Amount]) -> Pool {
  var pool = Pool.new(limit)
  for offered in offers { _ = pool.add(offered) }
  pool
}

fn Pool.granted(self) -> List<Amount> { @shares.map(share => share.granted) }

test "gifts are matched in order until the money runs out" {
  expect pool_of(100, [60, 0, 50, 30]).granted() == [60, 0, 40, 0]
}

test "released matching goes to the earliest gifts that lack it" {
  var pool = pool_of(100, [60, 0, 50, 30, 30])
  expect pool.revise(0, 35)
    == [Grant { position: 2, amount: 10 }, Grant { position: 3, amount: 15 }]
  expect pool.granted() == [35, 0, 50, 15, 0]
}

test "matching that no gift lacks is left over" {
  var pool = pool_of(100, [60, 50])
  expect pool.revise(0, 0) == [Grant { position: 1, amount: 10 }]
  expect pool.used == 50
}

test "a gift that had less than its new offer releases nothing" {
  var pool = pool_of(100, [60, 90, 10])
  expect pool.revise(1, 50).is_empty()
  expect pool.granted() == [60, 40, 0]
}

test "a gift that becomes eligible takes nothing from others, but keeps its place in the queue" {
  var pool = pool_of(100, [0, 70, 30, 20])
  expect pool.revise(0, 40).is_empty()
  expect pool.granted() == [0, 70, 30, 0]
  expect pool.revise(2, 0) == [Grant { position: 0, amount: 30 }]
}

// This would take minutes if each release searched the gifts that are already matched.
test "early gifts can keep joining a long queue" {
  early = 20_000
  matched = 200_000
  var pool = Pool.new(Amount(matched))
  for _ in 0..early { _ = pool.add(0) }
  for _ in 0..matched + early { _ = pool.add(1) }
  for i in 0..early {
    _ = pool.revise(i, 0.5)
    expect pool.revise(early + i, 0).map(grant => grant.position) == [i, early + matched + i / 2]
  }
}
