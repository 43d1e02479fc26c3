// Each invoiced sponsor's history, in the order that things happened.
import time { Date }
import ./accounts { Movement }
import ./matching { Matching }
import ./money { Dollars }
import ./terms { Name, Sponsor }

// A balance is what the sponsor owes, and is negative if it has credit.
pub data Statement { sponsor: Name, lines: List<StatementLine>, balance: Dollars }

// The amount is added to the balance. There's no date for a bonus that's due from the start.
pub data StatementLine { date: Date?, amount: Dollars, balance: Dollars, reason: Reason }

// A statement is sent to its sponsor, so nothing here names a donor.
pub type Reason =
  | payment
  | refund
  | kept(gift: Name, project: Name)
  | matching(gift: Name, project: Name)
  | bonus(appeal: Name, project: Name)

pub type History { by_sponsor: Map<Name, List<StatementLine>> }

pub fn History.new(sponsors: [Sponsor]) -> History {
  invoiced = sponsors.filter(sponsor => sponsor.is_invoiced)
  History { by_sponsor: Map.of(invoiced, sponsor => (sponsor.name, List<StatementLine>())) }
}

// Adds a line to a sponsor's history. One that isn't invoiced has none.
pub fn History.add(edit self, sponsor: Name, date: Date?, amount: Dollars, take reason: Reason) {
  edit lines = @by_sponsor.get(sponsor) else return
  balance = (lines.last()?.balance else 0) + amount
  lines.push(StatementLine { date, amount, balance, reason })
}

// Adds each match for the latest gift, and then the bonuses that it earned.
pub fn History.add_gift(edit self, matching: Matching, bonuses: [Movement]) {
  if @by_sponsor.is_empty() { return }
  position = matching.gifts.size - 1
  gift = matching.gifts[position]
  for backer in matching.backers {
    amount = backer.granted(position)
    if amount > 0 {
      @add(backer.sponsor.name, gift.date, amount, :matching(gift.id, gift.project))
    }
  }

  @add_movements(gift.date, bonuses)
}

pub fn History.add_movements(edit self, date: Date?, movements: [Movement]) {
  if @by_sponsor.is_empty() { return }
  for movement in movements {
    Movement { project, source, amount } = movement
    match source {
      :gift(_, _) => {}
      :matching(sponsor, gift) => @add(sponsor, date, amount, :matching(gift, project))
      :bonus(sponsor, appeal) => @add(sponsor, date, amount, :bonus(appeal, project))
    }
  }
}

// Returns none if the sponsor isn't invoiced.
pub fn History.lines(self, sponsor: Name) -> read List<StatementLine>? { @by_sponsor.get(sponsor) }
