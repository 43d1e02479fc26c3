// Lowering a sponsor's bonuses leaves every source of money known.
part of funds

pub proof fn sources_stay_known(funds: Funds, gifts: [Gift], backers: [Backer], were: [Backer]) {
  require funds.holds_nothing_else(gifts, were) and backers.size == were.size
  require every b, was in were { backers[b].sponsor == was.sponsor }
  claim funds.holds_nothing_else(gifts, backers)

  prove every project: Name {
    every source: Source {
      not is_known(project, source, gifts, were) or is_known(project, source, gifts, backers)
    }
  }
}
