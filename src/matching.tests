import ./samples { gift, sponsor }
import ./terms { Bonus }

fn matching_of(sponsors: [Sponsor], gifts: [Gift]) -> Matching {
  var matching = Matching.new(sponsors.filter_map(sponsor => Backer.of(sponsor)))
  for gift in gifts { matching.add(gift) }
  matching
}

fn Matching.granted(self) -> List<List<Amount>> {
  @backers.map(backer => backer.pool.shares.map(share => share.granted))
}

test "two sponsors each match the gift, and not each other" {
  sponsors = [sponsor("Kea Bank", 1000, ["wetlands"]), sponsor("Tūī Trust", 1000, ["wetlands"])]
  expect matching_of(sponsors, [gift("G1", 1, "wetlands", 100)]).granted() == [[100], [100]]
}

test "matching leaves room for a bonus" {
  bonus = Bonus { appeal: "Autumn", project: "wetlands", amount: 30 }
  bank = Sponsor { ..sponsor("Kea Bank", 100, ["wetlands"]), bonuses: [bonus] }
  expect matching_of([bank], [gift("G1", 1, "wetlands", 100)]).granted() == [[70]]
}

test "a redirected gift leaves one sponsor, joins another, and stays with a third" {
  sponsors = [
    sponsor("Kea Bank", 100, ["wetlands"]),
    sponsor("Tūī Trust", 60, ["seabirds"]),
    sponsor("Moa Foods", 100, ["wetlands", "seabirds"]),
  ]
  gifts = [gift("G1", 1, "wetlands", 100), gift("G2", 2, "wetlands", 80)]
  var matching = matching_of(sponsors, gifts)
  expect matching.granted() == [[100, 0], [0, 0], [100, 0]]

  grants = matching.replace(0, gift("G1", 1, "seabirds", 100))
  expect grants == [[Grant { position: 1, amount: 80 }], [], []]
  expect matching.granted() == [[0, 80], [60, 0], [100, 0]]
}
