// What the projects are still waiting for from invoiced sponsors, and what that leaves them.
import ./accounts { Source }
import ./money { Amount, Dollars }
import ./position { ProjectPosition }
import ./terms { Name }

// The unpaid part of one match or bonus.
pub data Awaited { project: Name, source: Source, amount: Amount }

// The cash is negative if the project has spent more than has really arrived.
pub data ProjectCash { name: Name, awaited: Amount, cash: Dollars }

pub fn cash_of(projects: [ProjectPosition], unpaid: [Awaited]) -> List<ProjectCash> {
  claim result.size == projects.size
  claim every p, shown in result {
    shown.name == projects[p].name
      and shown.awaited.units == awaited_by(shown.name, unpaid)
      and shown.cash == projects[p].funds - shown.awaited - projects[p].spent
  }

  var totals = Map<Name, Amount>()
  for done, item in unpaid {
    invariant every project: Name {
      (totals.get(project) else 0).units == awaited_by(project, unpaid[..done])
    }

    totals.get_or_insert(item.project, 0) += item.amount
  }

  projects.map(project => {
    awaited = totals.get(project.name) else 0
    ProjectCash { name: project.name, awaited, cash: project.funds - awaited - project.spent }
  })
}

spec fn awaited_by(project: Name, unpaid: [Awaited]) -> Int {
  unpaid.sum(item => if item.project == project { item.amount.units } else { 0 })
}
