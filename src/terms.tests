import ./samples { gift, march, sponsor }

fn pledging(pledges: List<Pledge>) -> Sponsor { Sponsor { name: "Kea Bank", cap: 1000, pledges } }

fn wetlands() -> Scope { Scope { projects: ["wetlands"] } }

test "only a public gift to a pledge's project is offered matching" {
  bank = sponsor("Kea Bank", 1000, ["wetlands"])
  public = gift("G1", 1, "wetlands", 50)
  expect bank.offer(public) == 50
  expect bank.offer(Gift { ..public, project: "seabirds" }) == 0
  expect bank.offer(Gift { ..public, is_public: false }) == 0
}

test "a pledge covers its first and last days" {
  bank = pledging([Pledge { covers: Scope { ..wetlands(), opens: march(2), closes: march(4) } }])
  expect [1, 2, 4, 5].map(day => bank.offer(gift("G1", day, "wetlands", 50))) == [0, 50, 50, 0]
}

test "an offer is rounded down, and stops at the limit for one gift" {
  bank = pledging([Pledge { covers: wetlands(), pays: 2, for_every: 3, per_gift: 200 }])
  expect bank.offer(gift("G1", 1, "wetlands", 100)) == 66.66
  expect bank.offer(gift("G1", 1, "wetlands", 0.01)) == 0
  expect bank.offer(gift("G1", 1, "wetlands", 301)) == 200
}

test "the first pledge that covers a gift applies" {
  launch_day = Pledge { covers: Scope { ..wetlands(), closes: march(1) }, pays: 2 }
  bank = pledging([launch_day, Pledge { covers: wetlands() }])
  expect [1, 2].map(day => bank.offer(gift("G1", day, "wetlands", 50))) == [100, 50]
}

test "an offer that's too large to hold stops at the cap" {
  bank = pledging([Pledge { covers: wetlands(), pays: Int.max_value() }])
  expect bank.offer(gift("G1", 1, "wetlands", 50)) == 1000
}

test "bonuses are set aside from the cap" {
  bonus = Bonus { appeal: "Autumn", project: "wetlands", amount: 500 }
  expect Sponsor { ..pledging([]), bonuses: [bonus] }.matching_limit() == 500
  expect Sponsor { ..pledging([]), bonuses: [bonus, bonus] }.matching_limit() == 0
  expect Sponsor { ..pledging([]), bonuses: [bonus, bonus, bonus] }.matching_limit() is none
}

test "a name can be in any language, but has to show on one line" {
  expect is_name("Tūī Trust")
  expect not is_name(each("", " ", "\u{a0}", "a\nb", "a\u{1b}[2J"))
}

test "a name that prints as nothing is blank" { expect not is_name("\u{200b}") }
