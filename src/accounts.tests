test "an account lists its funds by source, and leaves out a source that was refunded" {
  var accounts = Accounts.new(["wetlands"])
  _ = accounts.hold("wetlands", :gift("G1", "Aroha"), 100)
  _ = accounts.hold("wetlands", :matching("Kea Bank", "G1"), 50)
  _ = accounts.hold("wetlands", :gift("G2", "Ben"), 20)
  _ = accounts.hold("wetlands", :matching("Kea Bank", "G1"), 0)

  expect accounts.by_project["wetlands"].funds == 120
  expect accounts.by_project["wetlands"].holdings() == [
    Holding { source: :gift("G1", "Aroha"), amount: 100 },
    Holding { source: :gift("G2", "Ben"), amount: 20 },
  ]
}

test "only a difference is a movement" {
  var accounts = Accounts.new(["wetlands"])
  source = Source.gift("G1", "Aroha")
  expect accounts.hold("wetlands", source, 100)?.amount == 100
  expect accounts.hold("wetlands", source, 100) is none
  expect accounts.hold("wetlands", source, 30)
    == Movement { project: "wetlands", source, amount: -70 }
}

test "a project's spending doesn't touch another's money" {
  var accounts = Accounts.new(["wetlands", "seabirds"])
  _ = accounts.hold("seabirds", :gift("G1", "Aroha"), 100)
  accounts.spend("wetlands", 60)
  expect accounts.by_project.map((_, account) => (account.funds, account.spent))
    == [(0, 60), (100, 0)]
}
