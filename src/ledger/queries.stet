// What a ledger can be asked. Nothing here changes it.
part of ledger

pub fn Ledger.position(self) -> Position {
  // Neither what's due from a sponsor nor what it has paid is beyond its cap less its kept credit.
  claim every shown in result.sponsors { shown.matching + shown.bonuses <= shown.cap - shown.kept }
  claim every shown in result.sponsors { (shown.paid else 0) <= shown.cap - shown.kept }

  // Each sponsor is shown to pay just what the projects hold from it.
  claim result.sponsors.size == @terms.sponsors.size
  claim every b, shown in result.sponsors {
    shown.name == @terms.sponsors[b].name
      and shown.cap == @terms.sponsors[b].cap
      and shown.matching == @matching.backers[b].pool.used
      and shown.matching.units + shown.bonuses.units == @funds.accounts.total_from(shown.name)
  } by {
    holds_what_is_paid(@funds, @matching, b)
  }

  // An invoiced sponsor is shown with what it has paid and kept, and with the credit that none of
  // its matches and bonuses has.
  claim every b, shown in result.sponsors {
    if @billing.invoices[b] is some(invoice) {
      shown.paid == invoice.paid
        and shown.kept == @matching.backers[b].kept
        and shown.credit() == invoice.credit
    } else {
      shown.paid is none and shown.kept == 0
    }
  }

  // Each project is shown with its own account's totals.
  claim result.projects.size == @terms.projects.size
  claim every p, shown in result.projects {
    shown.name == @terms.projects[p]
      and shown.funds == @funds.accounts.by_project[shown.name].funds
      and shown.spent == @funds.accounts.spent(shown.name)
  }

  // Each appeal is shown with what the gifts now come to.
  claim result.appeals.size == @terms.appeals.size
  claim every a, shown in result.appeals {
    spec appeal = @terms.appeals[a]
    shown.name == appeal.name
      and shown.target == appeal.target
      and shown.raised.units == raised_for(appeal, @matching.gifts, @matching.backers)
      and shown.is_reached == (shown.raised >= shown.target)
  }

  projects = @funds.accounts.by_project.map((name, account) => {
    ProjectPosition { name, funds: account.funds, spent: account.spent }
  })

  appeals = @funds.tallies.map((name, tally) => {
    AppealPosition {
      name,
      target: tally.appeal.target,
      raised: tally.raised,
      is_reached: tally.is_reached(),
    }
  })

  sponsors = List.filled_by(@matching.backers.size, b => {
    @position_of(@matching.backers[b], @billing.paid(b))
  })

  Position { projects, sponsors, appeals }
}

fn Ledger.position_of(self, backer: Backer, paid: Amount?) -> SponsorPosition {
  claim result.cap == backer.sponsor.cap and result.kept == backer.kept
  claim result.matching + result.bonuses <= result.cap - result.kept

  SponsorPosition {
    name: backer.sponsor.name,
    cap: backer.sponsor.cap,
    matching: backer.pool.used,
    bonuses: @funds.bonuses_due(backer),
    paid,
    kept: backer.kept,
  }
}

// Returns what's due from the sponsor at this position in the terms. A replay may ask this of each
// sponsor after each gift, so it doesn't build a position, which would copy names.
internal fn Ledger.due(self, sponsor: Size) -> Amount {
  claim if @position() returns shown { result == shown.sponsors[sponsor].due() }

  backer = @matching.backers[sponsor]
  backer.pool.used + @funds.bonuses_due(backer)
}

internal fn Ledger.latest_gift(self) -> read Gift? { @matching.gifts.last() }

// Lists a project's funds by source, or returns none if there's no such project.
pub fn Ledger.holdings(self, project: Name) -> List<Holding>? {
  claim (result is not none) == @terms.projects.has(project)
  claim if result is some(holdings) {
    holdings.sum(holding => holding.amount) == @funds.accounts.by_project[project].funds
      and holdings.all_distinct(holding => holding.source)
      and every holding in holdings {
        holding.amount == @funds.accounts.held(project, holding.source)
      }
  }

  (try @funds.accounts.by_project.get(project)).holdings()
}

// Lists the unpaid part of each match and bonus from an invoiced sponsor.
pub fn Ledger.awaited(self) -> List<Awaited> {
  // A project never awaits more from a source than it's shown to have received from it.
  claim every item in result {
    0 < item.amount <= @funds.accounts.held(item.project, item.source)
  }

  // Together they come to all that's unpaid.
  claim result.sum(item => item.amount.units)
    == @billing.invoices.sum(invoice => unpaid_on(invoice))

  @billing.awaited(@matching, proof_only(@funds))
}

// Gives what each project awaits, and its cash, in the order of the terms.
pub fn Ledger.cash(self) -> List<ProjectCash> {
  claim if @position() returns position and @awaited() returns unpaid {
    if cash_of(position.projects, unpaid) returns shown { result == shown }
  }

  cash_of(@position().projects, @awaited())
}

// Returns a sponsor's statement, or none if no invoiced sponsor has just that name.
pub fn Ledger.statement(self, name: Str) -> Statement? {
  sponsors = @position().sponsors
  sponsor = try sponsors.first_where(sponsor => sponsor.name == name)
  lines = try @history.lines(sponsor.name)
  Statement { sponsor: sponsor.name, lines, balance: sponsor.balance() }
}
