// The projects hold from each sponsor just what it pays.
part of funds

pub proof fn holds_what_is_paid(funds: Funds, matching: Matching, b: Int) {
  require funds.agrees_with(matching) and 0 <= b < matching.backers.size

  spec backer = matching.backers[b]
  claim funds.accounts.total_from(backer.sponsor.name)
    == backer.pool.used.units + backer.bonuses.sum(bonus => funds.earned(bonus).units)

  // List the sponsor's matches and bonuses, and show that the accounts have those and no more.
  name = backer.sponsor.name
  gifts = matching.gifts
  matches = range_list(0, gifts.size).map(i => Movement {
    project: gifts[i].project,
    source: :matching(name, gifts[i].id),
    amount: backer.pool.shares[i].granted,
  })

  bonuses = backer.bonuses.map(bonus => Movement {
    project: bonus.project,
    source: :bonus(name, bonus.appeal),
    amount: funds.earned(bonus),
  })

  prove funds.holds_matches(backer, gifts) and funds.holds_bonuses(backer)
  prove funds.holds_nothing_else(gifts, matching.backers)
  items = matches + bonuses
  prove every i, gift in gifts {
    items[i].project == gift.project and items[i].source == :matching(name, gift.id)
  }

  prove every k, bonus in backer.bonuses {
    items[gifts.size + k].project == bonus.project
      and items[gifts.size + k].source == :bonus(name, bonus.appeal)
  }

  total_of_items(funds.accounts, items, name)
}
