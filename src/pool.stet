// One sponsor's matching money, shared among gifts in the order that they were made. A gift is
// known here only by its position in that order.
import sorted { SortedMap }
import ./money { Amount, Dollars }

// What a sponsor's pledge offers one gift, and how much of that the pool could pay.
pub data Share { offered: Amount, granted: Amount } where granted <= offered

pub fn Share.is_full(self) -> Bool { @granted == @offered }

// Released matching that went to the gift at this position.
pub data Grant { position: Size, amount: Amount }

pub type Pool {
  pub readonly limit: Amount,
  pub readonly used: Amount = 0,
  pub readonly shares: List<Share> = [],
  // The positions of the gifts that lack matching.
  waiting: SortedMap<Size, ()>,
}
  claim @used == @shares.sum(share => share.granted)
  claim @used <= @limit
  // Money is left over only if no gift lacks any.
  claim @used == @limit or every share in @shares { share.is_full() }
  claim @waiting.is_valid()
  claim every entry in @waiting.entries() { entry.key < @shares.size }
  claim every i in 0..@shares.size { @waiting.has(i) == not @shares[i].is_full() }

pub fn Pool.new(limit: Amount) -> Pool {
  claim result.limit == limit and result.shares.is_empty()

  Pool { limit, waiting: SortedMap.new() }
}

// Adds the latest gift, and returns the matching that it gets.
pub fn Pool.add(edit self, offered: Amount) -> Amount {
  claim result == min(offered, old @limit - old @used)
  claim @shares == old @shares + [Share { offered, granted: result }]
  claim @limit == old @limit

  granted = min(offered, @limit - @used)
  if granted < offered { _ = @waiting.put(@shares.size, ()) }
  @shares.push(Share { offered, granted })
  @used += granted
  granted
}

// Gives up as much of this amount as no gift has, for good. Returns the rest of the amount.
pub fn Pool.give_up(edit self, amount: Amount) -> Amount {
  claim @limit == max(old @limit - amount, @used) and result == amount - (old @limit - @limit)
  claim @shares == old @shares and @used == old @used

  part = min(amount, @limit - @used)
  @limit -= part
  amount - part
}

// Changes what one gift is offered. Any matching that this releases goes to the earliest gifts that
// lack it, and the result lists those.
pub fn Pool.revise(edit self, position: Size, offered: Amount) -> List<Grant> {
  require position < @shares.size
  spec before = old @shares
  claim @limit == old @limit and @shares.size == before.size

  // The gift keeps what it's still offered, and can add only what no other gift has.
  claim @shares[position].offered == offered
  claim @shares[position].granted == min(offered, before[position].granted + old @limit - old @used)

  // No other gift loses anything.
  claim every i in 0..before.size {
    i == position
      or (@shares[i].offered == before[i].offered and @shares[i].granted >= before[i].granted)
  }

  // No gift gains, not even this one, while an earlier one still lacks matching.
  claim every later in 0..before.size {
    if @shares[later].granted > before[later].granted {
      every earlier in 0..later { @shares[earlier].is_full() }
    }
  }

  // The result accounts for all that the other gifts gained.
  claim every grant in result {
    grant.position < before.size
      and grant.position != position
      and grant.amount == @shares[grant.position].granted - before[grant.position].granted
  }

  claim every i in 0..before.size {
    i == position or @shares[i] == before[i] or any grant in result { grant.position == i }
  }

  claim @used - old @used
    == @shares[position].granted - before[position].granted + result.sum(grant => grant.amount)

  used_by_others = @used - @shares[position].granted
  granted = min(offered, @limit - used_by_others)
  @shares[position] = Share { offered, granted }
  @used = used_by_others + granted
  if granted < offered { _ = @waiting.put(position, ()) } else { _ = @waiting.remove(position) }

  var grants = List<Grant>()
  while @used < @limit {
    invariant @used == @limit or @shares[position].is_full()
    invariant every i in 0..before.size {
      i == position or @used == @limit or @shares[i].is_full() or @shares[i] == before[i]
    }

    invariant every grant in grants {
      grant.position < before.size
        and grant.position != position
        and (@used == @limit or @shares[grant.position].is_full())
        and grant.amount == @shares[grant.position].granted - before[grant.position].granted
    }

    earliest = @waiting.first()?.key else break
    edit share = @shares[earliest]
    amount = min(share.offered - share.granted, @limit - @used)
    share.granted += amount
    @used += amount
    grants.push(Grant { position: earliest, amount })
    if share.is_full() { _ = @waiting.remove(earliest) }
  }

  grants
}
