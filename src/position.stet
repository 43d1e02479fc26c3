// Where the projects, sponsors and appeals stand at one moment.
import ./money { Amount, Dollars }
import ./terms { Name }

// Each list is in the order that the ledger's terms give.
pub data Position {
  projects: List<ProjectPosition>,
  sponsors: List<SponsorPosition>,
  appeals: List<AppealPosition>,
}

pub data ProjectPosition { name: Name, funds: Amount, spent: Amount }

pub fn ProjectPosition.unspent(self) -> Amount { max(@funds - @spent, 0) }

// Returns how far the project is overspent. Only its own funds count.
pub fn ProjectPosition.shortfall(self) -> Amount {
  claim (result > 0) == (@spent > @funds)
  claim @funds + result == @spent + @unspent()

  max(@spent - @funds, 0)
}

pub data SponsorPosition {
  name: Name,
  cap: Amount,
  matching: Amount,
  bonuses: Amount,
  // Payments less refunds, or none if the sponsor isn't invoiced.
  paid: Amount? = none,
  // All the credit that it has left with projects, whatever has since become of those gifts.
  kept: Amount = 0,
}

// Returns all that the sponsor pays.
pub fn SponsorPosition.due(self) -> Amount { @matching + @bonuses }

// Returns what the sponsor owes, which is negative if it has credit. One that isn't invoiced is
// always settled.
pub fn SponsorPosition.balance(self) -> Dollars { @due() - (@paid else @due()) }

pub fn SponsorPosition.owes(self) -> Amount { max(@balance(), 0) }

// Returns the most that the sponsor can be refunded.
pub fn SponsorPosition.credit(self) -> Amount { max(-@balance(), 0) }

pub data AppealPosition { name: Name, target: Amount, raised: Amount, is_reached: Bool }
