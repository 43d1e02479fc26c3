// How a book ends, compared with the same book without its changes or its kept credit. That other
// book never happened, so nothing here is a refund or a payment. A sponsor may pay less by a bonus
// that it never owed.
import ./effects { AppealEffect, Effects, ProjectEffect }
import ./money { Dollars }
import ./position { Position }
import ./terms { Name }

// Here `shortfall_before` and `was_reached` say how the book would have ended without its changes.
pub data Overall {
  projects: List<ProjectEffect>,
  sponsors: List<SponsorDifference>,
  appeals: List<AppealEffect>,
}

// The difference is negative if the sponsor pays less than it would have.
pub data SponsorDifference { name: Name, difference: Dollars }

// Both positions have to come from the same terms.
pub fn compare(unchanged: Position, actual: Position) -> Overall {
  Effects { projects, sponsors, appeals } = Effects.between(unchanged, actual)
  differences = sponsors.map(sponsor => {
    difference = sponsor.invoiced?.difference else (sponsor.extra - sponsor.refund)
    SponsorDifference { name: sponsor.name, difference }
  })

  Overall { projects, sponsors: differences, appeals }
}
