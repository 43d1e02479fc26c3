// The gifts as they now stand, and what each sponsor adds to each of them. Matching is kept apart
// from the gifts, and is worked out only from them, so it can't attract a match itself.
import ./money { Amount }
import ./pool { Grant, Pool }
import ./terms { Bonus, Gift, Prospect, Sponsor, are_lowered }

// A sponsor, with its cap divided among its bonuses, its matching and the credit that it has kept.
pub type Backer {
  // These are the agreed terms, which never change.
  pub readonly sponsor: Sponsor,
  // What kept credit has left of each agreed bonus. These are the ones that can be earned.
  pub readonly bonuses: List<Bonus>,
  pub readonly pool: Pool,
  // All the credit that it has left with projects.
  pub readonly kept: Amount = 0,
}
  // Only kept credit alters a bonus, and it can only lower it.
  claim Sponsor { ..@sponsor, bonuses: @bonuses }.is_version_of(@sponsor)
  claim @kept > 0 or @bonuses == @sponsor.bonuses
  // There's always room under the cap for every bonus.
  claim @pool.used.units + worth(@bonuses) <= @sponsor.cap.units - @kept.units
  claim @pool.limit.units + worth(@bonuses) == @sponsor.cap.units - @kept.units

spec fn worth(bonuses: [Bonus]) -> Int { bonuses.sum(bonus => bonus.amount.units) }

// Returns none if the sponsor's bonuses alone are beyond its cap.
pub fn Backer.of(take sponsor: Sponsor) -> Backer? {
  claim if result is some(backer) {
    backer.sponsor == old sponsor and backer.pool.shares.is_empty() and backer.kept == 0
  }

  limit = try sponsor.matching_limit()
  Backer { bonuses: sponsor.bonuses, sponsor, pool: Pool.new(limit) }
}

pub fn Backer.cap_less_kept(self) -> Amount { @sponsor.cap - @kept }

pub fn Backer.granted(self, position: Size) -> Amount {
  require position < @pool.shares.size

  @pool.shares[position].granted
}

// Returns what isn't due of the cap, in cents. `prospects` has an item for each bonus.
pub spec fn Backer.unused(self, prospects: [Prospect]) -> Int {
  require prospects.size == @bonuses.size

  earned = range_list(0, prospects.size).sum(k => {
    if prospects[k] == :earned { @bonuses[k].amount.units } else { 0 }
  })

  @sponsor.cap.units - @kept.units - @pool.used.units - earned
}

// True if this much more is kept, and it has come off the closed bonuses, then the matching that
// was left, and last the open bonuses. Nothing that was due is touched.
pub spec fn Backer.has_kept(self, was: Backer, amount: Amount, prospects: [Prospect]) -> Bool {
  @kept.units == was.kept.units + amount.units
    and @sponsor == was.sponsor
    and are_lowered(@bonuses, was.bonuses)
    and prospects.size == @bonuses.size
    and @pool.used == was.pool.used
    and (@pool.limit == was.pool.limit
      or (@pool.limit < was.pool.limit and are_gone(@bonuses, prospects, :closed)))
    and every k, bonus in @bonuses {
      bonus == was.bonuses[k]
        or (are_gone(@bonuses[..k], prospects, prospects[k]) and match prospects[k] {
          :earned => false
          :closed => true
          :open => @pool.limit == @pool.used and are_gone(@bonuses, prospects, :closed)
        })
    }
}

// True if nothing is left of the bonuses that have this prospect.
spec fn are_gone(bonuses: [Bonus], prospects: [Prospect], prospect: Prospect) -> Bool {
  every k, bonus in bonuses { prospects.get(k) != prospect or bonus.amount == 0 }
}

// True if the cap is divided as it was.
pub spec fn Backer.has_limits_of(self, was: Backer) -> Bool {
  @sponsor == was.sponsor
    and @bonuses == was.bonuses
    and @pool.limit == was.pool.limit
    and @kept == was.kept
}

fn Backer.keep(edit self, amount: Amount, prospects: [Prospect]) {
  proved require prospects.size == @bonuses.size and amount.units <= @unused(prospects)
  claim @has_kept(old self, amount, prospects) and @pool.shares == old @pool.shares

  var left = lower_bonuses(edit @bonuses, prospects, :closed, amount)
  left = @pool.give_up(left)
  _ = lower_bonuses(edit @bonuses, prospects, :open, left)
  @kept += amount
}

// Takes the amount off the bonuses with this prospect, as they're listed. Returns what they can't
// cover.
fn lower_bonuses(
  edit bonuses: List<Bonus>,
  prospects: [Prospect],
  prospect: Prospect,
  amount: Amount,
) -> Amount {
  require prospects.size == bonuses.size
  spec were = old bonuses
  claim are_lowered(bonuses, were)
  claim worth(were) - worth(bonuses) == amount.units - result.units
  claim result == 0 or are_gone(bonuses, prospects, prospect)
  claim every k, bonus in bonuses {
    bonus == were[k]
      or (amount > 0 and prospects[k] == prospect and are_gone(bonuses[..k], prospects, prospect))
  }

  var left = amount
  for k, edit bonus in bonuses {
    if prospects[k] != prospect { continue }
    part = min(bonus.amount, left)
    bonus.amount -= part
    left -= part
  }

  left
}

spec fn Backer.has_offers_for(self, gifts: [Gift]) -> Bool {
  @pool.shares.size == gifts.size
    and every i in 0..gifts.size { @pool.shares[i].offered == @sponsor.offer(gifts[i]) }
}

// True if the same gifts have the same matches as before, but for the one at `position` and those
// that got these grants.
pub spec fn Backer.differs_only_at(self, was: Backer, position: Size, grants: [Grant]) -> Bool {
  @has_limits_of(was)
    and @pool.shares.size == was.pool.shares.size
    and (every grant in grants { grant.position < @pool.shares.size })
    and every i in 0..@pool.shares.size {
      i == position or @granted(i) == was.granted(i) or any grant in grants { grant.position == i }
    }
}

pub type Matching { pub readonly gifts: List<Gift> = [], pub readonly backers: List<Backer> }
  // The accounts tell sources apart by these names.
  claim @gifts.all_distinct(gift => gift.id)
  claim @backers.all_distinct(backer => backer.sponsor.name)
  claim every backer in @backers { backer.sponsor.has_distinct_bonuses() }
  // A pool serves gifts by position, which this makes the order of their dates.
  claim every i in 1..@gifts.size { @gifts[i - 1].date <= @gifts[i].date }
  claim every backer in @backers { backer.has_offers_for(@gifts) }
  // Money that isn't a public gift is never matched.
  claim every backer in @backers {
    every i in 0..@gifts.size { @gifts[i].is_public or backer.pool.shares[i].granted == 0 }
  }

pub spec fn Matching.has_sponsors(self, sponsors: [Sponsor]) -> Bool {
  @backers.size == sponsors.size and every b, backer in @backers { backer.sponsor == sponsors[b] }
}

// True if every sponsor's cap is divided as it was.
pub spec fn Matching.has_limits_of(self, was: Matching) -> Bool {
  @backers.size == was.backers.size
    and every b, backer in @backers { backer.has_limits_of(was.backers[b]) }
}

// True if there's one more gift than before, and the others have the same matches.
pub spec fn Matching.has_one_more_gift(self, was: Matching) -> Bool {
  @gifts.size == was.gifts.size + 1
    and @gifts[..was.gifts.size] == was.gifts
    and @backers.size == was.backers.size
    and every b, backer in @backers {
      backer.pool.shares[..was.gifts.size] == was.backers[b].pool.shares
    }
}

// True if just one gift has changed, and the grants list each other gift whose match did.
pub spec fn Matching.revises(self, was: Matching, position: Size, grants: [List<Grant>]) -> Bool {
  position < @gifts.size == was.gifts.size
    and @gifts[position].is_version_of(was.gifts[position])
    and @gifts.with_item_at(position, was.gifts[position]) == was.gifts
    and @backers.size == was.backers.size == grants.size
    and every b, backer in @backers { backer.differs_only_at(was.backers[b], position, grants[b]) }
}

pub fn Matching.new(take backers: List<Backer>) -> Matching {
  require backers.all(backer => backer.pool.shares.is_empty())
  proved require backers.all_distinct(backer => backer.sponsor.name)
  proved require every backer in backers { backer.sponsor.has_distinct_bonuses() }

  Matching { backers }
}

pub fn Matching.add(edit self, take gift: Gift) {
  require @gifts.is_empty() or @gifts[@gifts.size - 1].date <= gift.date
  proved require every earlier in @gifts { earlier.id != gift.id }
  spec before = old @backers
  spec position = (old @gifts).size
  claim @gifts == old @gifts + [old gift]
  claim @has_one_more_gift(old self) and @has_limits_of(old self)

  // The gift gets what it's offered, as far as that's left.
  claim every b, was in before {
    @backers[b].granted(position)
      == min(was.sponsor.offer(old gift), was.pool.limit - was.pool.used)
  }

  for edit backer in @backers { _ = backer.pool.add(backer.sponsor.offer(gift)) }
  @gifts.push(gift)
}

// Takes credit that the sponsor at this position has kept off what isn't due of its cap.
pub fn Matching.keep(edit self, sponsor: Size, amount: Amount, prospects: [Prospect]) {
  require sponsor < @backers.size
  proved require prospects.size == @backers[sponsor].bonuses.size
  proved require amount.units <= @backers[sponsor].unused(prospects)
  spec before = old @backers
  claim @gifts == old @gifts and @backers.size == before.size
  claim @backers[sponsor].has_kept(before[sponsor], amount, prospects)
  claim @backers[sponsor].pool.shares == before[sponsor].pool.shares
  claim every b, backer in @backers { b == sponsor or identical(backer, before[b]) }

  @backers[sponsor].keep(amount, prospects)
}

// Puts a changed gift in place of the original. Returns the matching that was passed on to other
// gifts, in a list for each backer.
pub fn Matching.replace(edit self, position: Size, take gift: Gift) -> List<List<Grant>> {
  require position < @gifts.size and gift.date == @gifts[position].date
  proved require gift.is_version_of(@gifts[position])
  spec before = old @backers
  claim @gifts == (old @gifts).with_item_at(position, old gift)
  claim @revises(old self, position, result)

  // No other gift loses matching from any sponsor.
  claim every b in 0..before.size {
    every i in 0..@gifts.size {
      i == position or @backers[b].pool.shares[i].granted >= before[b].pool.shares[i].granted
    }
  }

  // The changed gift keeps what it's still offered, and can add only what no other gift has.
  claim every b, was in before {
    @backers[b].granted(position)
      == min(was.sponsor.offer(old gift), was.granted(position) + was.pool.limit - was.pool.used)
  }

  // No gift gains from a sponsor while an earlier one lacks what that sponsor offers it.
  claim every b in 0..before.size {
    spec shares = @backers[b].pool.shares
    every later in 0..@gifts.size {
      if shares[later].granted > before[b].pool.shares[later].granted {
        every earlier in 0..later { shares[earlier].is_full() }
      }
    }
  }

  var grants = List<List<Grant>>()
  for edit backer in @backers {
    grants.push(backer.pool.revise(position, backer.sponsor.offer(gift)))
  }

  @gifts[position] = gift
  grants
}
