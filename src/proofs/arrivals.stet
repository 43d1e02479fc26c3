// A new gift that gets no match moves no other money, apart from bonuses.
part of funds

pub proof fn only_the_gift_arrives(funds: Funds, matching: Matching, had: Funds, was: Matching) {
  require funds.agrees_with(matching) and had.agrees_with(was)
  require matching.has_one_more_gift(was) and matching.has_limits_of(was)
  require not matching.gifts[was.gifts.size].is_public

  spec gift = matching.gifts[was.gifts.size]
  claim funds.has_gained_only(had, gift.project, :gift(gift.id, gift.donor), gift.amount)

  prove every holder: Name {
    every source: Source {
      source is :bonus(_, _)
        or funds.accounts.held(holder, source).units - had.accounts.held(holder, source).units
          == if holder == gift.project and source == :gift(gift.id, gift.donor) {
            gift.amount.units
          } else {
            0
          }
    }
  } by {
    gain_from_source(funds, matching, had, was, holder, source)
  }
}

proof fn gain_from_source(
  funds: Funds,
  matching: Matching,
  had: Funds,
  was: Matching,
  holder: Name,
  source: Source,
) {
  require funds.agrees_with(matching) and had.agrees_with(was)
  require matching.has_one_more_gift(was) and matching.has_limits_of(was)
  require not matching.gifts[was.gifts.size].is_public

  spec gift = matching.gifts[was.gifts.size]
  spec gain = funds.accounts.held(holder, source).units - had.accounts.held(holder, source).units
  spec is_the_gift = holder == gift.project and source == :gift(gift.id, gift.donor)
  claim source is :bonus(_, _) or gain == if is_the_gift { gift.amount.units } else { 0 }

  prove funds.holds_nothing_else(matching.gifts, matching.backers)
  prove had.holds_nothing_else(was.gifts, was.backers)
  prove funds.holds_gifts(matching.gifts) and had.holds_gifts(was.gifts)
  prove every i, earlier in was.gifts { matching.gifts[i] == earlier and earlier.id != gift.id }
  match source {
    :gift(id, donor) => {
      if was.gifts.find_where(earlier => earlier.id == id and earlier.donor == donor) is some(i) {
        prove matching.gifts[i] == was.gifts[i]
      }
    }
    :matching(name, id) => {
      if matching.backers.find_where(backer => backer.sponsor.name == name) is some(b)
          and matching.gifts.find_where(given => given.id == id) is some(i) {
        prove funds.holds_matches(matching.backers[b], matching.gifts)
        prove had.holds_matches(was.backers[b], was.gifts)
        if i < was.gifts.size {
          prove matching.gifts[i] == was.gifts[i]
          prove matching.backers[b].granted(i) == was.backers[b].granted(i)
          prove gain == 0
        } else {
          prove matching.backers[b].granted(i) == 0
          prove had.accounts.held(holder, source) == 0
          prove gain == 0
        }
      } else {
        // There's no such match, so no account holds it now, and none did before.
        prove funds.accounts.held(holder, source) == 0
        prove had.accounts.held(holder, source) == 0
      }
    }
    :bonus(_, _) => {}
  }
}
