// Moving part of a gift by entering it as two, as README.md says to.
import format
import matched_gifts { Amount, Appeal, Book, Pledge, Scope, Sponsor, Terms }
import server/scenarios
import ./books { gift, october, redirection, september, spring_bonus }
import ./running { amount_from, report_rows, report_sections }

with scenarios

const both_projects = Scope { projects: ["Wetlands", "Seabirds"] }

// A gift to Wetlands is entered as two, so that $300 of it can move to Seabirds.
fn split_book(staying: Amount, sponsor: Sponsor) -> Book {
  spring = Appeal { name: "Spring", target: 1000, covers: both_projects }
  terms = Terms { projects: ["Wetlands", "Seabirds"], sponsors: [sponsor], appeals: [spring] }
  Book {
    terms: format.Flat(terms),
    gifts: [
      gift("G1", "Aroha Ngata", september(1), "Wetlands", staying),
      gift("G2", "Aroha Ngata", september(1), "Wetlands", 300),
    ],
    changes: [redirection("G2", october(5), to: "Seabirds")],
  }
}

test "moving part of a gift neither earns nor refunds a bonus" {
  moa_foods = Sponsor { name: "Moa Foods", cap: 500, bonuses: [spring_bonus()] }
  change = """
    2027-10-05: Aroha Ngata redirects gift G2 from Wetlands to Seabirds
        Wetlands  -$300.00  gift G2 from Aroha Ngata
        Seabirds  +$300.00  gift G2 from Aroha Ngata

    """
  ending = "  Wetlands loses $300.00\n  Seabirds gains $300.00"
  for (staying, bonus) in [(500, none), (700, some("$500.00"))] {
    book = split_book(Amount(staying), moa_foods)
    expect report_sections(book)[..2]
      == [change + ending, "Overall, compared with no changes\n" + ending]
    expect amount_from(book, "bonus for Spring") == bonus
  }
}

fn rows_under(pledge: Pledge) -> List<Text> {
  bank = Sponsor { name: "Kea Bank", cap: 1000, pledges: [pledge] }
  report_rows(split_book(500, bank))
}

// As one gift of $800, these would get $114.28 and $100.
test "rounding, and the limit for one gift, apply to each part of a gift" {
  expect rows_under(Pledge { covers: both_projects, for_every: 7 })
    .has("Kea Bank $114.27 $0.00 $114.27 $1,000.00")
  expect rows_under(Pledge { covers: both_projects, per_gift: 100 })
    .has("Kea Bank $200.00 $0.00 $200.00 $1,000.00")
}
