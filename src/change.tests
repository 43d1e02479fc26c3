import ./effects { SponsorEffect }
import ./ledger { Ledger }
import ./money { Dollars }
import ./samples { gift, march, sponsor }
import ./spending { Spending }
import ./terms { Appeal, Bonus, Scope, Sponsor, Terms }

// Kea Bank's $1,000 is used up by G1 and part of G2. The wetlands have just reached their target.
fn autumn() -> Ledger {
  bonus = Bonus { appeal: "Autumn", project: "wetlands", amount: 500 }
  var ledger = Ledger.new(Terms {
    projects: ["wetlands", "seabirds", "kauri"],
    sponsors: [
      sponsor("Kea Bank", 1000, ["wetlands", "kauri"]),
      sponsor("Tūī Trust", 300, ["seabirds"]),
      Sponsor { name: "Moa Foods", cap: 500, bonuses: [bonus] },
    ],
    appeals: [Appeal { name: "Autumn", covers: Scope { projects: ["wetlands"] }, target: 900 }],
  })

  ledger.give(gift("G1", 1, "wetlands", 800))
  ledger.give(gift("G2", 2, "kauri", 400))
  ledger.give(gift("G3", 3, "wetlands", 100))
  ledger.spend(Spending { date: march(4), project: "wetlands", amount: 2000 })
  ledger
}

fn reduce(gift: Name, amount: Amount) -> Change {
  Change { date: march(9), gift, reduce_to: amount }
}

fn redirect(gift: Name, project: Name) -> Change {
  Change { date: march(9), gift, redirect_to: project }
}

fn Outcome.gains(self) -> List<Dollars> { @effects.projects.map(project => project.gain) }

test "a redirection releases matching, passes it on, loses a bonus and leaves a project overspent" {
  var ledger = autumn()
  outcome = ledger.change(redirect("G1", "seabirds"))
  expect outcome.movements == [
    Movement { project: "wetlands", source: :gift("G1", "Aroha"), amount: -800 },
    Movement { project: "seabirds", source: :gift("G1", "Aroha"), amount: 800 },
    Movement { project: "wetlands", source: :matching("Kea Bank", "G1"), amount: -800 },
    Movement { project: "kauri", source: :matching("Kea Bank", "G2"), amount: 200 },
    Movement { project: "wetlands", source: :matching("Kea Bank", "G3"), amount: 100 },
    Movement { project: "seabirds", source: :matching("Tūī Trust", "G1"), amount: 300 },
    Movement { project: "wetlands", source: :bonus("Moa Foods", "Autumn"), amount: -500 },
  ]
  expect outcome.gains() == [-2000, 1100, 200]
  expect outcome.effects.projects.map(project => project.shortfall) == [1800, 0, 0]
  expect outcome.effects.sponsors == [
    SponsorEffect { name: "Kea Bank", refund: 500, extra: 0 },
    SponsorEffect { name: "Tūī Trust", refund: 0, extra: 300 },
    SponsorEffect { name: "Moa Foods", refund: 500, extra: 0 },
  ]
  expect outcome.effects.appeals.map(appeal => (appeal.was_reached, appeal.is_reached))
    == [(true, false)]
}

test "a sponsor gets no refund while another gift lacks its matching" {
  var ledger = autumn()
  outcome = ledger.change(reduce("G2", 120))
  expect outcome.gains() == [80, 0, -360]
  expect outcome.effects.sponsors.all(sponsor => sponsor.refund == 0)
}

test "a match follows a gift to another project that its sponsor covers" {
  var ledger = autumn()
  expect ledger.change(redirect("G2", "wetlands")).gains() == [600, 0, -600]
}

test "a gift that's sent away and back doesn't take its match from those that got it" {
  var ledger = autumn()
  _ = ledger.change(redirect("G1", "seabirds"))
  expect ledger.change(redirect("G1", "wetlands")).gains() == [800 + 500 + 500, -1100, 0]
}

test "one change can reduce a gift and redirect it" {
  var ledger = autumn()
  outcome = ledger.change(Change { ..redirect("G3", "seabirds"), reduce_to: 40 })
  expect outcome.gains() == [-600, 80, 0]
}

test "mistaken changes are refused" {
  var ledger = autumn()
  expect ledger.change(reduce("G9", 0)) fails :unknown_gift("G9")
  expect ledger.change(reduce("G1 ", 0)) fails :unknown_gift("G1 ")
  expect ledger.change(reduce("G1", 800.01)) fails :not_a_reduction("G1", _)
  expect ledger.change(reduce("G1", 800)) fails :nothing_changed("G1")
  expect ledger.change(redirect("G1", "wetlands")) fails :nothing_changed("G1")
  expect ledger.change(redirect("G1", "dunes")) fails :unknown_project("dunes")
  expect ledger.change(Change { ..reduce("G1", 0), date: march(3) }) fails :out_of_order(_, _)

  _ = ledger.change(reduce("G1", 0))
  expect ledger.change(redirect("G1", "kauri")) fails :nothing_left("G1")
}

test "a redirection takes back every bonus for one appeal, and earns those for another" {
  bonus = Bonus { appeal: "Autumn", project: "wetlands", amount: 10 }
  bonuses: List<Bonus> = [
    bonus,
    Bonus { ..bonus, project: "seabirds", amount: 20 },
    Bonus { ..bonus, appeal: "Spring", amount: 45 },
  ]
  var ledger = Ledger.new(Terms {
    projects: ["wetlands", "seabirds"],
    sponsors: [
      Sponsor { name: "Kea Bank", cap: 75, bonuses },
      Sponsor { name: "Moa Foods", cap: 10, bonuses: [bonus] },
    ],
    appeals: [
      Appeal { name: "Autumn", covers: Scope { projects: ["wetlands"] }, target: 100 },
      Appeal { name: "Spring", covers: Scope { projects: ["seabirds"] }, target: 100 },
    ],
  })

  ledger.give(gift("G1", 1, "wetlands", 100))
  outcome = ledger.change(redirect("G1", "seabirds"))
  expect outcome.movements[2..] == [
    Movement { project: "wetlands", source: :bonus("Kea Bank", "Autumn"), amount: -10 },
    Movement { project: "seabirds", source: :bonus("Kea Bank", "Autumn"), amount: -20 },
    Movement { project: "wetlands", source: :bonus("Kea Bank", "Spring"), amount: 45 },
    Movement { project: "wetlands", source: :bonus("Moa Foods", "Autumn"), amount: -10 },
  ]
  expect outcome.effects.sponsors == [
    SponsorEffect { name: "Kea Bank", refund: 0, extra: 15 },
    SponsorEffect { name: "Moa Foods", refund: 10, extra: 0 },
  ]
}

test "a change can move the most that can be counted, with no total overflowing on the way" {
  most = Amount.units(Int.max_value())
  covers = Scope { projects: ["wetlands", "seabirds"] }
  var ledger = Ledger.new(Terms {
    projects: covers.projects,
    sponsors: [sponsor("Kea Bank", 1000, covers.projects)],
    appeals: [Appeal { name: "Autumn", covers, target: most, counts_matching: true }],
  })

  ledger.give(gift("G1", 1, "wetlands", most - 1000))
  outcome = ledger.change(redirect("G1", "seabirds"))
  expect outcome.gains() == [-most, most]
  expect outcome.effects.appeals[0].raised == most
}
