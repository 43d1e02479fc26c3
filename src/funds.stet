// The projects' accounts, with what each appeal has raised and the bonuses that depend on it.
part agreement, proofs/arrivals, proofs/keeping, proofs/payments, proofs/tallies

import time { Date }
import ./accounts { Accounts, Movement, Source, total_of_items }
import ./matching { Backer, Matching }
import ./money { Amount }
import ./pool { Grant, Share }
import ./terms { Appeal, Bonus, Gift, Name, Prospect, Terms }

pub data Tally { appeal: Appeal, raised: Amount = 0 }

pub fn Tally.is_reached(self) -> Bool { @raised >= @appeal.target }

pub type Funds { pub readonly accounts: Accounts, pub readonly tallies: Map<Name, Tally> }
  claim every name, tally in @tallies { tally.appeal.name == name }
  claim every method { @appeals() == (old self).appeals() }
  claim every method { @accounts.are_for((old @accounts).by_project.keys()) }
  claim every method except [spend] {
    every project: Name { @accounts.spent(project) == (old @accounts).spent(project) }
  }

pub fn Funds.new(terms: Terms) -> Funds {
  claim result.accounts.hold_nothing()
  claim every appeal in result.appeals() { result.raised(appeal) == 0 }
  claim if terms.is_consistent() {
    result.appeals() == terms.appeals and result.accounts.are_for(terms.projects)
  }

  Funds {
    accounts: Accounts.new(terms.projects),
    tallies: Map.of(terms.appeals, appeal => (appeal.name, Tally { appeal })),
  }
}

pub fn Funds.spend(edit self, project: Name, amount: Amount) {
  claim @accounts.spent(project) == (old @accounts).spent(project) + amount
  claim every matching: Matching {
    if (old self).agrees_with(matching) { @agrees_with(matching) }
  }

  @accounts.spend(project, amount)
}

// Sets how much a gift's project holds of the gift itself, or of one sponsor's match for it.
// Returns the movement, if there is one.
fn Funds.hold(edit self, gift: Gift, source: Source, amount: Amount) -> List<Movement> {
  claim @accounts.held(gift.project, source) == amount
  claim @accounts.differ_only_at(old @accounts, gift.project, source)
  claim @accounts.differ_by(old @accounts, result)
  spec gain = amount.units - (old @accounts).held(gift.project, source).units
  claim every appeal in @appeals() {
    @raised(appeal) - (old self).raised(appeal)
      == if counts_towards(appeal, gift, source) { gain } else { 0 }
  }

  movement = @accounts.hold(gift.project, source, amount) else return []
  for _, edit tally in @tallies {
    if counts_towards(tally.appeal, gift, source) { tally.raised += movement.amount }
  }

  [movement]
}

// Does the same for a gift that has changed. If it was redirected, its old project keeps nothing.
fn Funds.move(
  edit self,
  original: Gift,
  changed: Gift,
  source: Source,
  amount: Amount,
) -> List<Movement> {
  claim @accounts.differ_by(old @accounts, result)
  claim every project: Name {
    every other: Source {
      @accounts.held(project, other)
        == if other == source and project == changed.project {
          amount
        } else if other == source and project == original.project {
          0
        } else {
          (old @accounts).held(project, other)
        }
    }
  }

  claim every appeal in @appeals() {
    spec had = (old @accounts).held(original.project, source)
    if changed.is_version_of(original)
        and (old @accounts).hold_only(original.project, source, had) {
      @raised(appeal) - (old self).raised(appeal)
        == (if counts_towards(appeal, changed, source) { amount.units } else { 0 })
          - (if counts_towards(appeal, original, source) { had.units } else { 0 })
    }
  }

  if original.project == changed.project { return @hold(changed, source, amount) }
  withdrawn = @hold(original, source, 0)
  withdrawn + @hold(changed, source, amount)
}

// Enters the latest gift and each sponsor's match for it, and pays any bonus that it earns. Returns
// the movements of those bonuses.
pub fn Funds.receive(edit self, matching: Matching, was: ProofOnly<Matching>) -> List<Movement> {
  proved require @agrees_with(was)
  proved require matching.has_one_more_gift(was) and matching.has_limits_of(was)
  claim @agrees_with(matching)

  position = matching.gifts.size - 1
  gift = matching.gifts[position]
  _ = @hold(gift, :gift(gift.id, gift.donor), gift.amount)
  for index, backer in matching.backers {
    invariant @holds_gifts(matching.gifts)
    invariant @holds_nothing_else(matching.gifts, matching.backers)
    invariant every b in 0..index { @holds_matches(matching.backers[b], matching.gifts) }
    invariant every b in index..was.backers.size { @holds_matches(was.backers[b], was.gifts) }
    invariant every b in index..was.backers.size {
      @accounts.hold_only(gift.project, :matching(was.backers[b].sponsor.name, gift.id), 0)
    }

    invariant every appeal in @appeals() {
      @raised(appeal) == raised_midway(appeal, was, matching, index)
    }

    _ = @hold(gift, :matching(backer.sponsor.name, gift.id), backer.granted(position))
    proof after_next_backer(@appeals(), was, matching, index)
    proof after_one_more_gift(@appeals(), matching.gifts, backer.pool.shares)
  }

  @retest_targets(matching)
}

// Follows a change to the gift at `position`. Returns the movements in the order that one leads to
// the next: the gift's own, each sponsor's matching, and then the bonuses.
pub fn Funds.follow(
  edit self,
  matching: Matching,
  position: Size,
  original: Gift,
  grants: [List<Grant>],
  was: ProofOnly<Matching>,
) -> List<Movement> {
  proved require @agrees_with(was) and matching.revises(was, position, grants)
  proved require original == was.gifts[position]
  claim @agrees_with(matching)
  claim @accounts.differ_by(old @accounts, result)

  changed = matching.gifts[position]
  var movements = @move(original, changed, :gift(changed.id, changed.donor), changed.amount)
  for index, backer in matching.backers {
    invariant @holds_gifts(matching.gifts)
    invariant @holds_nothing_else(matching.gifts, matching.backers)
    invariant every b in 0..index { @holds_matches(matching.backers[b], matching.gifts) }
    invariant every b in index..was.backers.size { @holds_matches(was.backers[b], was.gifts) }
    invariant every appeal in @appeals() {
      @raised(appeal) == raised_midway(appeal, was, matching, index)
    }

    movements += @move_matches(
      backer,
      matching.gifts,
      position,
      original,
      grants[index],
      proof_only(was.backers[index]),
    )
    proof after_next_backer(@appeals(), was, matching, index)
  }

  movements + @retest_targets(matching)
}

// Brings one sponsor's matches up to date, after the gift at `position` has changed from
// `original`.
fn Funds.move_matches(
  edit self,
  backer: Backer,
  gifts: [Gift],
  position: Size,
  original: Gift,
  grants: [Grant],
  was: ProofOnly<Backer>,
) -> List<Movement> {
  require position < gifts.size
  proved require gifts.all_distinct(gift => gift.id) and gifts[position].is_version_of(original)
  proved require backer.differs_only_at(was, position, grants)
  proved require @holds_matches(was, gifts.with_item_at(position, original))
  claim @holds_matches(backer, gifts)
  claim @accounts.differ_by(old @accounts, result)
  claim every project: Name {
    every source: Source {
      @accounts.held(project, source) == (old @accounts).held(project, source)
        or (source is :matching(name, id)
          and name == backer.sponsor.name
          and any gift in gifts { gift.id == id })
    }
  }

  spec were = gifts.with_item_at(position, original)
  claim every appeal in @appeals() {
    @raised(appeal) - (old self).raised(appeal)
      == matched_for(appeal, gifts, backer.pool.shares) - matched_for(appeal, were, was.pool.shares)
  }

  sponsor = backer.sponsor.name
  changed = gifts[position]
  var movements = @move(original, changed, :matching(sponsor, changed.id), backer.granted(position))

  // The matches as the accounts have them so far. Any that's out of date has a grant still to come.
  spec var entered = was.pool.shares.with_item_at(position, backer.pool.shares[position])
  proof after_one_match(@appeals(), were, was.pool.shares, gifts, entered, position)
  for done, grant in grants {
    invariant every i, gift in gifts {
      @accounts.hold_only(gift.project, :matching(sponsor, gift.id), entered[i].granted)
    }

    invariant every i, share in entered {
      share.granted == backer.granted(i) or any k in done..grants.size { grants[k].position == i }
    }

    invariant every appeal in @appeals() {
      @raised(appeal) - (old self).raised(appeal)
        == matched_for(appeal, gifts, entered) - matched_for(appeal, were, was.pool.shares)
    }

    other = gifts[grant.position]
    movements += @hold(other, :matching(sponsor, other.id), backer.granted(grant.position))
    spec had = entered
    spec entered = entered.with_item_at(grant.position, backer.pool.shares[grant.position])
    proof after_one_match(@appeals(), gifts, had, gifts, entered, grant.position)
  }

  proof after_one_match(@appeals(), gifts, entered, gifts, backer.pool.shares, position)
  movements
}

// A bonus never counts, so it can't keep itself or another bonus above a target.
fn counts_towards(appeal: Appeal, gift: Gift, source: Source) -> Bool {
  match source {
    :gift(_, _) => appeal.counts(gift)
    :matching(_, _) => appeal.counts_matching and appeal.counts(gift)
    :bonus(_, _) => false
  }
}

fn Funds.tally_for(self, bonus: Bonus) -> read Tally {
  @tallies.get(bonus.appeal) else panic("a ledger checks that each bonus has an appeal")
}

pub fn Funds.due(self, bonus: Bonus) -> Amount {
  if @tally_for(bonus).is_reached() { bonus.amount } else { 0 }
}

pub fn Funds.prospect(self, bonus: Bonus, date: Date) -> Prospect {
  claim result == @prospect_of(bonus, date)

  tally = @tally_for(bonus)
  if tally.is_reached() { return :earned }
  if tally.appeal.covers.is_closed_before(date) { :closed } else { :open }
}

pub fn Funds.bonuses_due(self, backer: Backer) -> Amount {
  claim result.units <= backer.bonuses.sum(bonus => bonus.amount.units)
  claim result.units == backer.bonuses.sum(bonus => @earned(bonus).units)

  var total: Amount = 0
  for bonus in backer.bonuses { total += @due(bonus) }
  total
}

// Pays each bonus whose appeal has reached its target, and takes back each of the others.
pub fn Funds.retest_targets(edit self, matching: Matching) -> List<Movement> {
  proved require @agrees_but_for_bonuses(matching)
  claim @agrees_with(matching)
  claim @accounts.differ_by(old @accounts, result)

  var movements = List<Movement>()
  for backer in matching.backers {
    for bonus in backer.bonuses {
      source = Source.bonus(backer.sponsor.name, bonus.appeal)
      if @accounts.hold(bonus.project, source, @due(bonus)) is some(movement) {
        movements.push(movement)
      }
    }
  }

  movements
}
