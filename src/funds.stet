// The projects' accounts, with what each appeal has raised and the bonuses that depend on it.
import ./accounts { Accounts, Movement, Source }
import ./matching { Backer }
import ./money { Amount }
import ./terms { Appeal, Bonus, Gift, Name, Sponsor, Terms }

pub data Tally { appeal: Appeal, raised: Amount = 0 }

pub fn Tally.is_reached(self) -> Bool { @raised >= @appeal.target }

pub type Funds { pub readonly accounts: Accounts, pub readonly tallies: Map<Name, Tally> }
  claim every name, tally in @tallies { tally.appeal.name == name }
  claim every method {
    @has_appeals((old @tallies).values().map(tally => tally.appeal))
  }
  claim every method { @accounts.are_for((old @accounts).by_project.keys()) }

pub spec fn Funds.has_appeals(self, appeals: [Appeal]) -> Bool {
  @tallies.size == appeals.size
    and every a, entry in @tallies.entry_list() { entry.value.appeal == appeals[a] }
}

pub fn Funds.new(terms: Terms) -> Funds {
  claim if terms.is_consistent() {
    result.has_appeals(terms.appeals) and result.accounts.are_for(terms.projects)
  }

  Funds {
    accounts: Accounts.new(terms.projects),
    tallies: Map.of(terms.appeals, appeal => (appeal.name, Tally { appeal })),
  }
}

pub fn Funds.spend(edit self, project: Name, amount: Amount) { @accounts.spend(project, amount) }

// Sets how much a gift's project holds of the gift itself, or of one sponsor's match for it.
// Returns the movement, if there is one.
pub fn Funds.hold(edit self, gift: Gift, source: Source, amount: Amount) -> List<Movement> {
  movement = @accounts.hold(gift.project, source, amount) else return []
  for _, edit tally in @tallies {
    if counts_towards(tally.appeal, gift, source) { tally.raised += movement.amount }
  }

  [movement]
}

// Does the same for a gift that has changed. If it was redirected, its old project keeps nothing.
pub fn Funds.move(
  edit self,
  original: Gift,
  changed: Gift,
  source: Source,
  amount: Amount,
) -> List<Movement> {
  if original.project == changed.project { return @hold(changed, source, amount) }
  withdrawn = @hold(original, source, 0)
  withdrawn + @hold(changed, source, amount)
}

// A bonus never counts, so it can't keep itself or another bonus above a target.
fn counts_towards(appeal: Appeal, gift: Gift, source: Source) -> Bool {
  match source {
    :gift(_, _) => appeal.covers.covers(gift)
    :matching(_, _) => appeal.counts_matching and appeal.covers.covers(gift)
    :bonus(_, _) => false
  }
}

fn Funds.due(self, bonus: Bonus) -> Amount {
  tally = @tallies.get(bonus.appeal) else panic("a ledger checks that each bonus has an appeal")
  if tally.is_reached() { bonus.amount } else { 0 }
}

pub fn Funds.bonuses_due(self, sponsor: Sponsor) -> Amount {
  claim result.units <= sponsor.bonuses.sum(bonus => bonus.amount.units)

  var total: Amount = 0
  for bonus in sponsor.bonuses { total += @due(bonus) }
  total
}

// Pays each bonus whose appeal has reached its target, and takes back each of the others.
pub fn Funds.retest_targets(edit self, backers: [Backer]) -> List<Movement> {
  var movements = List<Movement>()
  for backer in backers {
    for bonus in backer.sponsor.bonuses {
      source = Source.bonus(backer.sponsor.name, bonus.appeal)
      if @accounts.hold(bonus.project, source, @due(bonus)) is some(movement) {
        movements.push(movement)
      }
    }
  }

  movements
}
