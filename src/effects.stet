// Who gained and who lost between two positions.
import ./money { Amount, Dollars }
import ./position { Position }
import ./terms { Name }

// Each list has everything in the terms, in their order, whether it was affected or not.
pub data Effects {
  projects: List<ProjectEffect>,
  sponsors: List<SponsorEffect>,
  appeals: List<AppealEffect>,
}

// A loss is a negative gain.
pub data ProjectEffect { name: Name, gain: Dollars, shortfall_before: Amount, shortfall: Amount }

// A sponsor gets a refund, or pays extra, or neither. For an invoiced sponsor it's always neither,
// since it may not have paid what's no longer due, and `invoiced` says what happened.
pub data SponsorEffect {
  name: Name,
  refund: Amount,
  extra: Amount,
  invoiced: InvoiceEffect? = none,
}

// The difference is negative if less is due than before. The balance is what the sponsor now owes,
// and is negative if it has credit.
pub data InvoiceEffect { difference: Dollars, balance: Dollars }

pub data AppealEffect {
  name: Name,
  was_reached: Bool,
  is_reached: Bool,
  raised: Amount,
  target: Amount,
}

// Both positions have to come from the same terms.
pub fn Effects.between(before: Position, after: Position) -> Effects {
  require before.projects.size == after.projects.size
  require before.sponsors.size == after.sponsors.size
  require before.appeals.size == after.appeals.size

  // A project's shortfall is its own spending beyond its own funds.
  claim result.projects.size == after.projects.size
  claim every i, project in after.projects {
    result.projects[i].shortfall == max(project.spent - project.funds, 0)
  }

  claim every i, effect in result.projects {
    spec was = before.projects[i]
    effect.name == after.projects[i].name
      and was.funds + effect.gain == after.projects[i].funds
      and effect.shortfall_before == max(was.spent - was.funds, 0)
  }

  claim result.appeals.size == after.appeals.size
  claim every i, effect in result.appeals {
    spec now = after.appeals[i]
    (effect.name, effect.raised, effect.target) == (now.name, now.raised, now.target)
      and effect.was_reached == before.appeals[i].is_reached
      and effect.is_reached == now.is_reached
  }

  // A sponsor that pays as amounts fall due is never refunded more than it had paid, and ends up
  // having paid what's now due.
  claim result.sponsors.size == after.sponsors.size
  claim every i, effect in result.sponsors {
    spec paid = before.sponsors[i].matching + before.sponsors[i].bonuses
    if after.sponsors[i].paid is none {
      effect.invoiced is none
        and effect.refund <= paid
        and paid - effect.refund + effect.extra
          == after.sponsors[i].matching + after.sponsors[i].bonuses
    }
  }

  // An invoiced sponsor is neither refunded nor asked for more. Only its balance changes.
  claim every i, effect in result.sponsors {
    spec due = after.sponsors[i].matching + after.sponsors[i].bonuses
    if after.sponsors[i].paid is some(paid) {
      effect.refund == 0
        and effect.extra == 0
        and effect.invoiced is some(invoiced)
        and before.sponsors[i].matching + before.sponsors[i].bonuses + invoiced.difference == due
        and invoiced.balance == due - paid
    }
  }

  // No sponsor is both refunded and asked for more.
  claim every i, effect in result.sponsors {
    effect.name == after.sponsors[i].name and (effect.refund == 0 or effect.extra == 0)
  }

  projects = List.filled_by(after.projects.size, i => {
    was = before.projects[i]
    now = after.projects[i]
    ProjectEffect {
      name: now.name,
      gain: now.funds - was.funds,
      shortfall_before: was.shortfall(),
      shortfall: now.shortfall(),
    }
  })

  sponsors = List.filled_by(after.sponsors.size, i => {
    now = after.sponsors[i]
    fall = before.sponsors[i].due() - now.due()
    if now.paid is none {
      SponsorEffect { name: now.name, refund: max(fall, 0), extra: max(-fall, 0) }
    } else {
      invoiced = InvoiceEffect { difference: -fall, balance: now.balance() }
      SponsorEffect { name: now.name, refund: 0, extra: 0, invoiced }
    }
  })

  appeals = List.filled_by(after.appeals.size, i => {
    now = after.appeals[i]
    AppealEffect {
      name: now.name,
      was_reached: before.appeals[i].is_reached,
      is_reached: now.is_reached,
      raised: now.raised,
      target: now.target,
    }
  })

  Effects { projects, sponsors, appeals }
}
