// What it means for the funds to agree with the gifts and their matching. Only claims use this.
part of funds

// True if each project holds just its own gifts, their matches and the bonuses that it has earned,
// and each tally shows what its appeal has raised.
pub spec fn Funds.agrees_with(self, matching: Matching) -> Bool {
  opaque
  @agrees_but_for_bonuses(matching) and every backer in matching.backers { @holds_bonuses(backer) }
}

pub spec fn Funds.agrees_but_for_bonuses(self, matching: Matching) -> Bool {
  @holds_gifts(matching.gifts)
    and (every backer in matching.backers { @holds_matches(backer, matching.gifts) })
    and @holds_nothing_else(matching.gifts, matching.backers)
    and every appeal in @appeals() {
      @raised(appeal) == raised_for(appeal, matching.gifts, matching.backers)
    }
}

// Each gift is in its own project's account, in full, and in no other.
pub spec fn Funds.holds_gifts(self, gifts: [Gift]) -> Bool {
  every gift in gifts {
    @accounts.hold_only(gift.project, :gift(gift.id, gift.donor), gift.amount)
  }
}

// So is the match that this sponsor has granted it.
pub spec fn Funds.holds_matches(self, backer: Backer, gifts: [Gift]) -> Bool {
  backer.pool.shares.size == gifts.size and every i, gift in gifts {
    @accounts.hold_only(gift.project, :matching(backer.sponsor.name, gift.id), backer.granted(i))
  }
}

// Each bonus is in its project's account exactly while its appeal is at or above its target.
pub spec fn Funds.holds_bonuses(self, backer: Backer) -> Bool {
  every bonus in backer.bonuses {
    @accounts.held(bonus.project, :bonus(backer.sponsor.name, bonus.appeal)) == @earned(bonus)
  }
}

pub spec fn Funds.earned(self, bonus: Bonus) -> Amount {
  if @tallies.get(bonus.appeal) is some(tally) and tally.raised >= tally.appeal.target {
    bonus.amount
  } else {
    0
  }
}

pub spec fn Funds.prospect_of(self, bonus: Bonus, date: Date) -> Prospect {
  tally = @tallies.get(bonus.appeal) else return :open
  if tally.raised >= tally.appeal.target {
    :earned
  } else if date <= (tally.appeal.covers.closes else date) {
    :open
  } else {
    :closed
  }
}

pub spec fn Funds.prospects(self, backer: Backer, date: Date) -> [Prospect] {
  backer.bonuses.map(bonus => @prospect_of(bonus, date))
}

// No account holds anything but those three.
pub spec fn Funds.holds_nothing_else(self, gifts: [Gift], backers: [Backer]) -> Bool {
  every project: Name {
    every source: Source {
      @accounts.held(project, source) == 0 or is_known(project, source, gifts, backers)
    }
  }
}

pub spec fn is_known(project: Name, source: Source, gifts: [Gift], backers: [Backer]) -> Bool {
  match source {
    :gift(id, donor) => any gift in gifts { gift.id == id and gift.donor == donor }
    :matching(name, id) => (any backer in backers { backer.sponsor.name == name })
      and (any gift in gifts { gift.id == id })
    :bonus(name, appeal) => any backer in backers {
      backer.sponsor.name == name
        and any bonus in backer.bonuses { bonus.appeal == appeal and bonus.project == project }
    }
  }
}

// True if the project has gained this amount from the source, and nothing else has changed but
// bonuses.
pub spec fn Funds.has_gained_only(
  self,
  was: Funds,
  project: Name,
  source: Source,
  amount: Amount,
) -> Bool {
  every holder: Name {
    every other: Source {
      other is :bonus(_, _)
        or @accounts.held(holder, other).units - was.accounts.held(holder, other).units
          == if holder == project and other == source { amount.units } else { 0 }
    }
  }
}

// An appeal has raised the gifts that it counts, and their matching too if it says so.
pub spec fn raised_for(appeal: Appeal, gifts: [Gift], backers: [Backer]) -> Int {
  given_for(appeal, gifts) + backers.sum(backer => matched_for(appeal, gifts, backer.pool.shares))
}

pub spec fn given_for(appeal: Appeal, gifts: [Gift]) -> Int {
  gifts.sum(gift => if appeal.counts(gift) { gift.amount.units } else { 0 })
}

pub spec fn matched_for(appeal: Appeal, gifts: [Gift], shares: [Share]) -> Int {
  opaque
  range_list(0, min(gifts.size, shares.size)).sum(i => match_for(appeal, gifts[i], shares[i]))
}

pub spec fn match_for(appeal: Appeal, gift: Gift, share: Share) -> Int {
  if appeal.counts_matching and appeal.counts(gift) { share.granted.units } else { 0 }
}

// Returns what the appeal's tally shows.
pub spec fn Funds.raised(self, appeal: Appeal) -> Int {
  if @tallies.get(appeal.name) is some(tally) { tally.raised.units } else { 0 }
}

pub spec fn Funds.appeals(self) -> [Appeal] {
  @tallies.entry_list().map(entry => entry.value.appeal)
}
