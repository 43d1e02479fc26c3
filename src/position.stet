// Where the projects and the sponsors stand at one moment.
import ./money { Amount }
import ./terms { Name }

// Each list is in the order that the ledger's terms give.
pub data Position { projects: List<ProjectPosition>, sponsors: List<SponsorPosition> }

pub data ProjectPosition { name: Name, funds: Amount, spent: Amount }

pub fn ProjectPosition.unspent(self) -> Amount { max(@funds - @spent, 0) }

// Returns how far the project is overspent. Only its own funds count.
pub fn ProjectPosition.shortfall(self) -> Amount {
  claim (result > 0) == (@spent > @funds)
  claim @funds + result == @spent + @unspent()

  max(@spent - @funds, 0)
}

pub data SponsorPosition { name: Name, cap: Amount, matching: Amount }
