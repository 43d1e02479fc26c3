// From what each project holds of each source, to what they all hold from one sponsor.
part of accounts

// True if the list has all that the projects hold from this sponsor, each amount once.
pub spec fn Accounts.are_itemized_by(self, items: [Movement], sponsor: Name) -> Bool {
  items.all_distinct(item => (item.project, item.source))
    and (every item in items {
      item.source.is_from(sponsor) and @held(item.project, item.source) == item.amount
    })
    and every project: Name {
      every source: Source {
        if source.is_from(sponsor) and @held(project, source) != 0 {
          any item in items { item.project == project and item.source == source }
        }
      }
    }
}

pub proof fn total_of_items(accounts: Accounts, items: [Movement], sponsor: Name) {
  require accounts.are_itemized_by(items, sponsor)
  claim accounts.total_from(sponsor) == items.sum(item => item.amount.units)

  entries = accounts.by_project.entry_list()
  prove every entry in entries {
    entry.value.total_from(sponsor) == items.sum(item => part_for(entry.key, item))
  } by {
    total_for_project(accounts, items, sponsor, entry.key)
  }

  // Each item is in one project, so adding up by project or by item gives the same total.
  prove every item in items {
    item.amount.units == entries.sum(entry => part_for(entry.key, item))
  }

  sum_by_rows_or_columns(
    entries,
    items,
    (entry, item) => part_for(entry.key, item),
    entry => entry.value.total_from(sponsor),
    item => item.amount.units,
  )
}

spec fn part_for(project: Name, item: Movement) -> Int {
  if item.project == project { item.amount.units } else { 0 }
}

spec fn part_from(project: Name, source: Source, item: Movement) -> Int {
  if item.source == source { part_for(project, item) } else { 0 }
}

proof fn total_for_project(accounts: Accounts, items: [Movement], sponsor: Name, project: Name) {
  require accounts.are_itemized_by(items, sponsor) and accounts.by_project.has(project)
  claim accounts.by_project[project].total_from(sponsor)
    == items.sum(item => part_for(project, item))

  entries = accounts.by_project[project].sources.entry_list()
  prove every entry in entries {
    (if entry.key.is_from(sponsor) { entry.value.units } else { 0 })
      == items.sum(item => part_from(project, entry.key, item))
  } by {
    prove accounts.held(project, entry.key) == entry.value
  }

  prove every item in items {
    part_for(project, item) == entries.sum(entry => part_from(project, entry.key, item))
  } by {
    sum_of_one(entries, entry => part_from(project, entry.key, item))
  }

  sum_by_rows_or_columns(
    entries,
    items,
    (entry, item) => part_from(project, entry.key, item),
    entry => if entry.key.is_from(sponsor) { entry.value.units } else { 0 },
    item => part_for(project, item),
  )
}

// If at most one term isn't zero, the sum is that term.
proof fn sum_of_one<T: Exact>(xs: [T], term: fn(T) -> Int) {
  require every i in 0..xs.size {
    every j in 0..i { term(xs[i]) == 0 or term(xs[j]) == 0 }
  }

  claim every x in xs { term(x) == 0 or xs.sum(term) == term(x) }
  claim xs.sum(term) == 0 or any x in xs { term(x) != 0 }

  if xs.size > 0 { sum_of_one(xs[..xs.size - 1], term) }
}
