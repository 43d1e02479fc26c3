import ./samples { gift, march, sponsor }
import ./terms { Appeal, Bonus, Pledge, Scope, Sponsor }

fn bank() -> Sponsor { sponsor("Kea Bank", 1000, ["wetlands"]) }

fn terms_of(sponsors: List<Sponsor>) -> Terms {
  Terms { projects: ["wetlands", "seabirds"], sponsors }
}

fn ledger_of(terms: Terms, gifts: [Gift]) -> Ledger {
  var ledger = Ledger.new(terms)
  for gift in gifts { ledger.give(gift) }
  ledger
}

fn Ledger.funds(self) -> List<Amount> { @position().projects.map(project => project.funds) }

test "gifts are matched up to the cap, and each amount names its source" {
  gifts = [
    gift("G1", 1, "wetlands", 700),
    gift("G2", 1, "seabirds", 50),
    gift("G3", 2, "wetlands", 400),
  ]
  ledger = ledger_of(terms_of([bank()]), gifts)
  expect ledger.funds() == [2100, 50]
  expect ledger.position().sponsors[0].matching == 1000
  expect (ledger.holdings("wetlands") else []) == [
    Holding { source: :gift("G1", "Aroha"), amount: 700 },
    Holding { source: :matching("Kea Bank", "G1"), amount: 700 },
    Holding { source: :gift("G3", "Aroha"), amount: 400 },
    Holding { source: :matching("Kea Bank", "G3"), amount: 300 },
  ]
  expect ledger.holdings("kauri") is none
}

test "a project is overspent however much another has" {
  var ledger =
    ledger_of(terms_of([]), [gift("G1", 1, "wetlands", 10), gift("G2", 1, "seabirds", 900)])
  ledger.spend(Spending { date: march(2), project: "wetlands", amount: 10.01 })
  expect ledger.position().projects.map(project => (project.shortfall(), project.unspent()))
    == [(0.01, 0), (0, 900)]
}

test "a sponsor's money can't pass for a public gift" {
  var ledger = Ledger.new(terms_of([bank(), sponsor("Tūī Trust", 1000, ["wetlands"])]))
  donor: Name = each("Kea Bank", " kea bank", "TU\u{304}I\u{304} TRUST")
  cheque = Gift { ..gift("G1", 1, "wetlands", 100), donor }
  expect ledger.give(cheque) fails :gift_from_sponsor(_)

  ledger.give(Gift { ..cheque, is_public: false })
  expect ledger.funds() == [100, 0]
}

test "a sponsor's payment isn't matched for having a no-break space in its name" {
  var ledger = Ledger.new(terms_of([bank()]))
  cheque = Gift { ..gift("G1", 1, "wetlands", 100), donor: "Kea\u{a0}Bank" }
  expect ledger.give(cheque) fails :gift_from_sponsor(_)
}

test "a sponsor that's pasted in twice doesn't get a second cap" {
  twin = Sponsor { ..bank(), name: "Kea\u{a0}Bank" }
  expect Ledger.new(terms_of([bank(), twin])) fails :repeated_name(_)
}

test "a gift that's pasted in twice isn't counted twice" {
  var ledger = ledger_of(terms_of([bank()]), [gift("G1", 1, "wetlands", 100)])
  expect ledger.give(gift("G1 ", 1, "wetlands", 100)) fails :repeated_gift(_)
}

test "mistaken terms are refused" {
  expect Ledger.new(Terms { projects: ["kauri", "Kauri"] }) fails :repeated_name("Kauri")
  expect Ledger.new(terms_of([bank(), bank()])) fails :repeated_name("Kea Bank")
  expect Ledger.new(terms_of([sponsor("Kea Bank", 1, ["kauri"])])) fails :unknown_project("kauri")
}

fn with_pledges(scopes: [Scope]) -> Ledger {
  Ledger.new(terms_of([Sponsor { ..bank(), pledges: scopes.map(covers => Pledge { covers }) }]))
}

test "a pledge is refused if any one before it covers all that it does" {
  wetlands = Scope { projects: ["wetlands"] }
  seabirds = Scope { projects: ["seabirds"] }
  both = Scope { projects: ["seabirds", "wetlands"] }
  expect with_pledges([wetlands, seabirds, wetlands]) fails :hidden_pledge("Kea Bank")
  expect with_pledges([both, wetlands]) fails :hidden_pledge("Kea Bank")
  _ = with_pledges([wetlands, seabirds, both])

  // No day comes after this one.
  forever = Scope { ..wetlands, closes: Date.of(9999, 12, 31) }
  expect with_pledges([forever, wetlands]) fails :hidden_pledge("Kea Bank")
}

test "mistaken entries are refused" {
  var ledger = ledger_of(terms_of([bank()]), [gift("G1", 2, "wetlands", 10)])
  expect ledger.give(gift("G1", 2, "seabirds", 10)) fails :repeated_gift("G1")
  expect ledger.give(gift("G2", 2, "kauri", 10)) fails :unknown_project("kauri")
  expect ledger.give(gift("G2", 1, "wetlands", 10)) fails :out_of_order(_, _)
  expect ledger.spend(Spending {
    date: march(2),
    project: "kauri",
    amount: 1,
  }) fails :unknown_project("kauri")

  expect ledger.spend(Spending {
    date: march(1),
    project: "wetlands",
    amount: 1,
  }) fails :out_of_order(_, _)
}

test "amounts that can't be added up are refused" {
  most = Amount.units(Int.max_value())
  huge = sponsor("Moa Foods", most, ["wetlands"])
  expect Ledger.new(terms_of([bank(), huge])) fails :too_large

  var ledger = ledger_of(terms_of([bank()]), [gift("G1", 1, "wetlands", most - 1000)])
  expect ledger.funds() == [most, 0]
  expect ledger.give(gift("G2", 1, "wetlands", 0.01)) fails :too_large
  expect ledger.spend(Spending {
    date: march(1),
    project: "wetlands",
    amount: 0.01,
  }) fails :too_large
}

fn autumn(target: Amount) -> Appeal {
  Appeal { name: "Autumn", covers: Scope { projects: ["wetlands"] }, target }
}

fn bonus(amount: Amount) -> Bonus { Bonus { appeal: "Autumn", project: "wetlands", amount } }

// The bank has $700 for matching, and a bonus of $300.
fn challenge(appeal: Appeal) -> Terms {
  Terms { ..terms_of([Sponsor { ..bank(), bonuses: [bonus(300)] }]), appeals: [appeal] }
}

test "a bonus is paid when the gifts reach the target, and not a cent before" {
  gifts = [gift("G1", 1, "wetlands", 799.99), gift("G2", 1, "seabirds", 50)]
  var ledger = ledger_of(challenge(autumn(800)), gifts)
  ledger.give(Gift { ..gift("G3", 1, "wetlands", 20), is_public: false })
  expect ledger.position().sponsors[0].due() == 700

  ledger.give(gift("G4", 2, "wetlands", 0.01))
  expect ledger.position().sponsors[0].due() == 1000
  expect (ledger.holdings("wetlands") else []).last()
    == Holding { source: :bonus("Kea Bank", "Autumn"), amount: 300 }
}

test "matching counts towards a target if the appeal says so, and a bonus never does" {
  appeal = Appeal { ..autumn(800), counts_matching: true }
  ledger = ledger_of(challenge(appeal), [gift("G1", 1, "wetlands", 400)])
  expect ledger.position().appeals[0].raised == 800
  expect ledger.funds() == [1100, 0]
}

test "a target of nothing is reached from the start" {
  expect Ledger.new(challenge(autumn(0))).funds() == [300, 0]
}

fn with_bonuses(bonuses: List<Bonus>) -> Ledger {
  Ledger.new(Terms { ..terms_of([Sponsor { ..bank(), bonuses }]), appeals: [autumn(1)] })
}

test "mistaken bonuses are refused" {
  expect with_bonuses([bonus(1000.01)]) fails :bonuses_beyond_cap("Kea Bank")
  expect with_bonuses([bonus(1), bonus(2)]) fails :repeated_bonus("Kea Bank", "Autumn")
  expect with_bonuses([Bonus { ..bonus(1), appeal: "Spring" }]) fails :unknown_appeal("Spring")
  expect with_bonuses([Bonus { ..bonus(1), project: "kauri" }]) fails :unknown_project("kauri")
}

test "mistaken appeals are refused" {
  expect Ledger.new(Terms { ..terms_of([]), appeals: [autumn(1), autumn(2)] }) fails :repeated_name(
    "Autumn"
  )
  expect Ledger.new(Terms { projects: ["kauri"], appeals: [autumn(1)] }) fails :unknown_project(
    "wetlands"
  )
}
