// Who gained and who lost between two positions.
import ./money { Amount, Dollars }
import ./position { Position }
import ./terms { Name }

// Each list has everything in the terms, in their order, whether it was affected or not.
pub data Effects {
  projects: List<ProjectEffect>,
  sponsors: List<SponsorEffect>,
  appeals: List<AppealEffect>,
}

// A loss is a negative gain.
pub data ProjectEffect { name: Name, gain: Dollars, shortfall_before: Amount, shortfall: Amount }

// A sponsor gets a refund, or pays extra, or neither.
pub data SponsorEffect { name: Name, refund: Amount, extra: Amount }

pub data AppealEffect {
  name: Name,
  was_reached: Bool,
  is_reached: Bool,
  raised: Amount,
  target: Amount,
}

// Both positions have to come from the same terms.
pub fn Effects.between(before: Position, after: Position) -> Effects {
  require before.projects.size == after.projects.size
  require before.sponsors.size == after.sponsors.size
  require before.appeals.size == after.appeals.size

  // A project's shortfall is its own spending beyond its own funds.
  claim result.projects.size == after.projects.size
  claim every i, project in after.projects {
    result.projects[i].shortfall == max(project.spent - project.funds, 0)
  }

  claim every i, effect in result.projects {
    spec was = before.projects[i]
    effect.name == after.projects[i].name
      and was.funds + effect.gain == after.projects[i].funds
      and effect.shortfall_before == max(was.spent - was.funds, 0)
  }

  claim result.appeals.size == after.appeals.size
  claim every i, effect in result.appeals {
    spec now = after.appeals[i]
    (effect.name, effect.raised, effect.target) == (now.name, now.raised, now.target)
      and effect.was_reached == before.appeals[i].is_reached
      and effect.is_reached == now.is_reached
  }

  // A sponsor is never refunded more than it had paid, and ends up having paid what's now due.
  claim result.sponsors.size == after.sponsors.size
  claim every i, effect in result.sponsors {
    spec paid = before.sponsors[i].matching + before.sponsors[i].bonuses
    effect.refund <= paid
      and paid - effect.refund + effect.extra
        == after.sponsors[i].matching + after.sponsors[i].bonuses
  }

  // No sponsor is both refunded and asked for more.
  claim every i, effect in result.sponsors {
    effect.name == after.sponsors[i].name and (effect.refund == 0 or effect.extra == 0)
  }

  projects = List.filled_by(after.projects.size, i => {
    was = before.projects[i]
    now = after.projects[i]
    ProjectEffect {
      name: now.name,
      gain: now.funds - was.funds,
      shortfall_before: was.shortfall(),
      shortfall: now.shortfall(),
    }
  })

  sponsors = List.filled_by(after.sponsors.size, i => {
    fall = before.sponsors[i].due() - after.sponsors[i].due()
    SponsorEffect { name: after.sponsors[i].name, refund: max(fall, 0), extra: max(-fall, 0) }
  })

  appeals = List.filled_by(after.appeals.size, i => {
    now = after.appeals[i]
    AppealEffect {
      name: now.name,
      was_reached: before.appeals[i].is_reached,
      is_reached: now.is_reached,
      raised: now.raised,
      target: now.target,
    }
  })

  Effects { projects, sponsors, appeals }
}
