// Refuses terms whose names clash or refer to nothing, or that have a pledge that can never apply.
import ./refusal { Refusal }
import ./terms { Name, Sponsor, Terms, name_key }

pub fn check_terms(terms: Terms) {
  claim if succeeds { terms.is_consistent() }
  claim if succeeds {
    every sponsor in terms.sponsors { not sponsor.hides_a_pledge() }
  }

  check_distinct(terms.projects)
  check_distinct(terms.sponsors.map(sponsor => sponsor.name))
  check_distinct(terms.appeals.map(appeal => appeal.name))
  for appeal in terms.appeals { check_projects(terms, appeal.covers.projects) }
  for sponsor in terms.sponsors {
    for pledge in sponsor.pledges { check_projects(terms, pledge.covers.projects) }
    check_bonuses(terms, sponsor)
    check_pledge_order(sponsor)
  }
}

// A gift gets the first pledge that covers it, so a hidden one would silently pay nothing.
fn check_pledge_order(sponsor: Sponsor) {
  claim fails == sponsor.hides_a_pledge()

  for later, pledge in sponsor.pledges {
    if sponsor.pledges[..later].any(earlier => earlier.covers.hides(pledge.covers)) {
      fail Refusal.hidden_pledge(sponsor.name)
    }
  }
}

fn check_bonuses(terms: Terms, sponsor: Sponsor) {
  claim if succeeds { terms.allows_bonuses_of(sponsor) }

  var seen = Set<(Name, Name)>()
  for bonus in sponsor.bonuses {
    check_projects(terms, [bonus.project])
    if not terms.appeals.any(appeal => appeal.name == bonus.appeal) {
      fail Refusal.unknown_appeal(bonus.appeal)
    }

    // The two would share one source in the project's account.
    if not seen.add((bonus.appeal, bonus.project)) {
      fail Refusal.repeated_bonus(sponsor.name, bonus.appeal)
    }
  }
}

// Names that differ only in case, spacing or invisible characters would look like one in a report.
fn check_distinct(names: [Name]) {
  claim if succeeds { names.all_distinct(name => name) }

  var keys = Set<Text>()
  for name in names {
    if not keys.add(name_key(name)) { fail Refusal.repeated_name(name) }
  }
}

fn check_projects(terms: Terms, projects: [Name]) {
  claim succeeds == every project in projects { terms.projects.has(project) }

  for project in projects {
    if not terms.projects.has(project) { fail Refusal.unknown_project(project) }
  }
}
