// The gifts as they now stand, and what each sponsor adds to each of them. Matching is kept apart
// from the gifts, and is worked out only from them, so it can't attract a match itself.
import ./money { Amount }
import ./pool { Grant, Pool }
import ./terms { Gift, Sponsor }

// A sponsor, with the part of its cap that's for matching.
pub type Backer { pub readonly sponsor: Sponsor, pub readonly pool: Pool }
  // There's always room under the cap for every bonus.
  claim @pool.used.units + @sponsor.bonuses.sum(bonus => bonus.amount.units) <= @sponsor.cap.units
  claim @pool.limit.units + @sponsor.bonuses.sum(bonus => bonus.amount.units) == @sponsor.cap.units

// Returns none if the sponsor's bonuses alone are beyond its cap.
pub fn Backer.of(take sponsor: Sponsor) -> Backer? {
  claim if result is some(backer) {
    backer.sponsor == old sponsor and backer.pool.shares.is_empty()
  }

  limit = try sponsor.matching_limit()
  Backer { sponsor, pool: Pool.new(limit) }
}

pub fn Backer.granted(self, position: Size) -> Amount { @pool.shares[position].granted }

spec fn Backer.has_offers_for(self, gifts: [Gift]) -> Bool {
  @pool.shares.size == gifts.size
    and every i in 0..gifts.size { @pool.shares[i].offered == @sponsor.offer(gifts[i]) }
}

pub type Matching { pub readonly gifts: List<Gift> = [], pub readonly backers: List<Backer> }
  // A pool serves gifts by position, which this makes the order of their dates.
  claim every i in 1..@gifts.size { @gifts[i - 1].date <= @gifts[i].date }
  claim every backer in @backers { backer.has_offers_for(@gifts) }
  // Money that isn't a public gift is never matched.
  claim every backer in @backers {
    every i in 0..@gifts.size { @gifts[i].is_public or backer.pool.shares[i].granted == 0 }
  }

pub spec fn Matching.has_sponsors(self, sponsors: [Sponsor]) -> Bool {
  @backers.size == sponsors.size and every b, backer in @backers { backer.sponsor == sponsors[b] }
}

pub fn Matching.new(take backers: List<Backer>) -> Matching {
  require backers.all(backer => backer.pool.shares.is_empty())

  Matching { backers }
}

pub fn Matching.add(edit self, take gift: Gift) {
  require @gifts.is_empty() or @gifts[@gifts.size - 1].date <= gift.date
  spec before = old @backers
  spec position = (old @gifts).size
  claim @gifts == old @gifts + [old gift]
  claim @has_sponsors(before.map(backer => backer.sponsor))

  // The gift gets what it's offered, as far as that's left, and the others keep what they have.
  claim every b, was in before {
    @backers[b].pool.shares[..position] == was.pool.shares
      and @backers[b].granted(position)
        == min(was.sponsor.offer(old gift), was.pool.limit - was.pool.used)
  }

  for edit backer in @backers { _ = backer.pool.add(backer.sponsor.offer(gift)) }
  @gifts.push(gift)
}

// Puts a changed gift in place of the original. Returns the matching that was passed on to other
// gifts, in a list for each backer.
pub fn Matching.replace(edit self, position: Size, take gift: Gift) -> List<List<Grant>> {
  require position < @gifts.size and gift.date == @gifts[position].date
  spec before = old @backers
  claim @gifts == (old @gifts).with_item_at(position, old gift)
  claim @has_sponsors(before.map(backer => backer.sponsor)) and result.size == before.size

  // No other gift loses matching from any sponsor.
  claim every b in 0..before.size {
    every i in 0..@gifts.size {
      i == position or @backers[b].pool.shares[i].granted >= before[b].pool.shares[i].granted
    }
  }

  // The changed gift keeps what it's still offered, and can add only what no other gift has.
  claim every b, was in before {
    @backers[b].granted(position)
      == min(was.sponsor.offer(old gift), was.granted(position) + was.pool.limit - was.pool.used)
  }

  // No gift gains from a sponsor while an earlier one lacks what that sponsor offers it.
  claim every b in 0..before.size {
    spec shares = @backers[b].pool.shares
    every later in 0..@gifts.size {
      if shares[later].granted > before[b].pool.shares[later].granted {
        every earlier in 0..later { shares[earlier].is_full() }
      }
    }
  }

  var grants = List<List<Grant>>()
  for edit backer in @backers {
    grants.push(backer.pool.revise(position, backer.sponsor.offer(gift)))
  }

  @gifts[position] = gift
  grants
}
