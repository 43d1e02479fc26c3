// One sponsor's matching money, shared among gifts in the order that they were made. A gift is
// known here only by its position in that order.
import ./money { Amount, Dollars }

// What a sponsor's pledge offers one gift, and how much of that the pool could pay.
pub data Share { offered: Amount, granted: Amount } where granted <= offered

pub fn Share.is_full(self) -> Bool { @granted == @offered }

// Released matching that went to the gift at this position.
pub data Grant { position: Size, amount: Amount }

pub type Pool {
  pub readonly limit: Amount,
  pub readonly used: Amount = 0,
  pub readonly shares: List<Share> = [],
  // Where to start looking for a gift that lacks matching.
  full_before: Size = 0,
}
  claim @used == @shares.sum(share => share.granted)
  claim @used <= @limit
  // Money is left over only if no gift lacks any.
  claim @used == @limit or every share in @shares { share.is_full() }
  claim @full_before <= @shares.size and every i in 0..@full_before { @shares[i].is_full() }

pub fn Pool.new(limit: Amount) -> Pool {
  claim result.limit == limit and result.shares.is_empty()

  Pool { limit }
}

// Adds the latest gift, and returns the matching that it gets.
pub fn Pool.add(edit self, offered: Amount) -> Amount {
  claim result == min(offered, old @limit - old @used)
  claim @shares == old @shares + [Share { offered, granted: result }]
  claim @limit == old @limit

  granted = min(offered, @limit - @used)
  @shares.push(Share { offered, granted })
  @used += granted
  granted
}

// Changes what one gift is offered. Any matching that this releases goes to the earliest gifts that
// lack it, and the result lists those.
pub fn Pool.revise(edit self, position: Size, offered: Amount) -> List<Grant> {
  require position < @shares.size
  spec before = old @shares
  claim @limit == old @limit and @shares.size == before.size

  // The gift keeps what it's still offered, and can add only what no other gift has.
  claim @shares[position].offered == offered
  claim @shares[position].granted == min(offered, before[position].granted + old @limit - old @used)

  // No other gift loses anything.
  claim every i in 0..before.size {
    i == position
      or (@shares[i].offered == before[i].offered and @shares[i].granted >= before[i].granted)
  }

  // No other gift gains while an earlier one still lacks matching.
  claim every later in 0..before.size {
    if later != position and @shares[later].granted > before[later].granted {
      every earlier in 0..later { @shares[earlier].is_full() }
    }
  }

  // The result accounts for all that the other gifts gained.
  claim every grant in result {
    grant.position < before.size
      and grant.position != position
      and grant.amount == @shares[grant.position].granted - before[grant.position].granted
  }

  claim @used - old @used
    == @shares[position].granted - before[position].granted + result.sum(grant => grant.amount)

  used_by_others = @used - @shares[position].granted
  granted = min(offered, @limit - used_by_others)
  @shares[position] = Share { offered, granted }
  @used = used_by_others + granted
  if granted < offered { @full_before = min(@full_before, position) }

  var grants = List<Grant>()
  while @used < @limit and @full_before < @shares.size {
    invariant @used == @limit or @shares[position].is_full()
    invariant every i in @full_before..before.size {
      i == position or @used == @limit or @shares[i] == before[i]
    }

    invariant every grant in grants {
      grant.position < before.size
        and grant.position != position
        and (@used == @limit or grant.position < @full_before)
        and grant.amount == @shares[grant.position].granted - before[grant.position].granted
    }

    edit share = @shares[@full_before]
    amount = min(share.offered - share.granted, @limit - @used)
    share.granted += amount
    @used += amount
    if amount > 0 { grants.push(Grant { position: @full_before, amount }) }
    if share.is_full() { @full_before += 1 }
  }

  grants
}
