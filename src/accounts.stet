// Each project's money, by where it came from, and what the project has spent.
part proofs/totals

import ./money { Amount, Dollars }
import ./terms { Name }

pub type Source =
  | gift(id: Name, donor: Name)
  | matching(sponsor: Name, gift: Name)
  | bonus(sponsor: Name, appeal: Name)

pub spec fn Source.is_from(self, sponsor: Name) -> Bool {
  match self {
    :gift(_, _) => false
    :matching(name, _) | :bonus(name, _) => name == sponsor
  }
}

// Money from one source that a project gained, or lost if the amount is negative.
pub data Movement { project: Name, source: Source, amount: Dollars }

pub data Holding { source: Source, amount: Amount }

pub type Account {
  pub readonly funds: Amount = 0,
  pub readonly spent: Amount = 0,
  // A source that has fallen to nothing stays here, which keeps the rest in order.
  sources: Map<Source, Amount> = Map(),
}
  // Every cent has a source.
  claim @funds == @sources.values().sum()

pub fn Account.held_from(self, source: Source) -> Amount { @sources.get(source) else 0 }

// Lists the project's funds by source, in the order that the sources first paid.
pub fn Account.holdings(self) -> List<Holding> {
  claim result.sum(holding => holding.amount) == @funds
  claim result.all_distinct(holding => holding.source)
  claim every holding in result { holding.amount == @held_from(holding.source) }

  @sources.entry_list()
    .filter(entry => entry.value > 0)
    .map(entry => Holding { source: entry.key, amount: entry.value })
}

// Nothing here moves money from one account to another.
pub type Accounts { pub readonly by_project: Map<Name, Account> }
  claim every method { @by_project.keys() == (old @by_project).keys() }
  claim every method except [spend] {
    every project: Name { @spent(project) == (old self).spent(project) }
  }

pub spec fn Accounts.are_for(self, projects: [Name]) -> Bool { @by_project.keys() == projects }

pub spec fn Accounts.held(self, project: Name, source: Source) -> Amount {
  if @by_project.get(project) is some(account) { account.held_from(source) } else { 0 }
}

pub spec fn Accounts.spent(self, project: Name) -> Amount {
  if @by_project.get(project) is some(account) { account.spent } else { 0 }
}

// True if the project holds this amount from the source, and no other project holds any.
pub spec fn Accounts.hold_only(self, project: Name, source: Source, amount: Amount) -> Bool {
  every holder: Name {
    @held(holder, source) == if holder == project { amount } else { 0 }
  }
}

// Adds up every cent, in every project, whose source names this sponsor.
pub spec fn Accounts.total_from(self, sponsor: Name) -> Int {
  @by_project.entry_list().sum(entry => entry.value.total_from(sponsor))
}

spec fn Account.total_from(self, sponsor: Name) -> Int {
  @sources.entry_list().sum(entry => if entry.key.is_from(sponsor) { entry.value.units } else { 0 })
}

pub spec fn Accounts.hold_nothing(self) -> Bool {
  every project: Name {
    every source: Source { @held(project, source) == 0 }
  }
}

// True if every project holds what it did before, apart from what this one has from this source.
pub spec fn Accounts.differ_only_at(self, was: Accounts, project: Name, source: Source) -> Bool {
  every holder: Name {
    every other: Source {
      (holder == project and other == source) or @held(holder, other) == was.held(holder, other)
    }
  }
}

// True if the movements explain every difference from before, for each project and source.
pub spec fn Accounts.differ_by(self, was: Accounts, movements: [Movement]) -> Bool {
  every project: Name {
    every source: Source {
      @held(project, source).units - was.held(project, source).units == movements.sum(moved => {
        if moved.project == project and moved.source == source { moved.amount.units } else { 0 }
      })
    }
  }
}

pub fn Accounts.new(projects: [Name]) -> Accounts {
  claim result.hold_nothing() and every project: Name { result.spent(project) == 0 }
  claim if projects.all_distinct(project => project) { result.are_for(projects) }

  Accounts { by_project: Map.of(projects, project => (project, Account {})) }
}

pub fn Accounts.has(self, project: Name) -> Bool { @by_project.has(project) }

// Sets how much a project holds from one source, and returns the difference, if there is one.
pub fn Accounts.hold(edit self, project: Name, source: Source, amount: Amount) -> Movement? {
  require @has(project)
  spec before = (old @by_project)[project]
  spec gain = amount - before.held_from(source)
  claim @by_project[project].held_from(source) == amount
  claim @by_project[project].funds == before.funds + gain
  claim @by_project[project].spent == before.spent
  claim if result is some(moved) {
    moved.project == project and moved.source == source and moved.amount == gain
  } else {
    gain == 0
  }

  claim every other: Name {
    other == project or identical(@by_project.get(other), (old @by_project).get(other))
  }

  claim @differ_only_at(old self, project, source)

  edit account = @by_project[project]
  difference = amount - account.held_from(source)
  if difference == 0 { return none }
  account.sources[source] = amount
  account.funds += difference
  Movement { project, source, amount: difference }
}

// Spending has already happened, so it's recorded even if the project can't afford it.
pub fn Accounts.spend(edit self, project: Name, amount: Amount) {
  require @has(project)
  spec before = (old @by_project)[project]
  claim @by_project[project].spent == before.spent + amount
  claim @by_project[project].funds == before.funds
  claim every holder: Name {
    every source: Source { @held(holder, source) == (old self).held(holder, source) }
  }

  claim every other: Name {
    other == project or identical(@by_project.get(other), (old @by_project).get(other))
  }

  @by_project[project].spent += amount
}
