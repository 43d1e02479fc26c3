// Lowering a sponsor's bonuses leaves every source of money known.
part of funds

pub proof fn sources_stay_known(funds: Funds, gifts: [Gift], backers: [Backer], were: [Backer]) {
  require funds.holds_nothing_else(gifts, were) and backers.size == were.size
  require every b, was in were { backers[b].sponsor == was.sponsor }
  claim funds.holds_nothing_else(gifts, backers)

  prove every project: Name {
    every source: Source {
      not is_known(project, source, gifts, were) or is_known(project, source, gifts, backers)
    }
  } by {
    stays_known(project, source, gifts, backers, were)
  }
}

proof fn stays_known(
  project: Name,
  source: Source,
  gifts: [Gift],
  backers: [Backer],
  were: [Backer],
) {
  require backers.size == were.size and every b, was in were { backers[b].sponsor == was.sponsor }
  claim not is_known(project, source, gifts, were) or is_known(project, source, gifts, backers)

  prove every b, was in were {
    backers[b].bonuses.size == was.bonuses.size and every k, bonus in was.bonuses {
      backers[b].bonuses[k].appeal == bonus.appeal
        and backers[b].bonuses[k].project == bonus.project
    }
  }
}
