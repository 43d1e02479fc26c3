// How each posting changes what an appeal has raised.
part of funds

// What an appeal has raised once the gifts are entered, and just the first `done` sponsors'
// matches.
spec fn raised_midway(appeal: Appeal, was: Matching, now: Matching, done: Int) -> Int {
  require 0 <= done <= now.backers.size == was.backers.size

  raised_for(appeal, now.gifts, now.backers[..done])
    + was.backers[done..].sum(backer => matched_for(appeal, was.gifts, backer.pool.shares))
}

proof fn after_next_backer(appeals: [Appeal], was: Matching, now: Matching, done: Int) {
  require 0 <= done < now.backers.size == was.backers.size
  claim every appeal in appeals {
    raised_midway(appeal, was, now, done + 1) - raised_midway(appeal, was, now, done)
      == matched_for(appeal, now.gifts, now.backers[done].pool.shares)
        - matched_for(appeal, was.gifts, was.backers[done].pool.shares)
  }
}

proof fn after_one_more_gift(appeals: [Appeal], gifts: [Gift], shares: [Share]) {
  require gifts.size == shares.size and gifts.size > 0

  spec last = gifts.size - 1
  claim every appeal in appeals {
    matched_for(appeal, gifts, shares)
      == matched_for(appeal, gifts[..last], shares[..last])
        + match_for(appeal, gifts[last], shares[last])
  }
}

// If two lists of matches differ at one position, their totals differ by that one.
proof fn after_one_match(
  appeals: [Appeal],
  were: [Gift],
  had: [Share],
  gifts: [Gift],
  shares: [Share],
  at: Int,
) {
  require 0 <= at < gifts.size and gifts.size == were.size == had.size == shares.size
  require every i in 0..gifts.size {
    i == at or (gifts[i] == were[i] and shares[i].granted == had[i].granted)
  }

  claim every appeal in appeals {
    matched_for(appeal, gifts, shares) - matched_for(appeal, were, had)
      == match_for(appeal, gifts[at], shares[at]) - match_for(appeal, were[at], had[at])
  } by {
    sum_differs_at(
      range_list(0, gifts.size),
      at,
      i => match_for(appeal, gifts[i], shares[i]),
      i => match_for(appeal, were[i], had[i]),
    )
  }
}
