// Short ways to write gifts and sponsors in tests.
import time { Date }
import ./money { Amount }
import ./terms { Gift, Name, Pledge, Projects, Scope, Sponsor }
import ./transfers { Transfer }

pub fn march(day: Int) -> Date { Date.of(2027, 3, day) else panic("not a day in March") }

pub fn gift(id: Name, day: Int, project: Name, amount: Amount) -> Gift {
  Gift { id, donor: "Aroha", date: march(day), project, amount }
}

// A sponsor that matches dollar for dollar.
pub fn sponsor(name: Name, cap: Amount, projects: Projects) -> Sponsor {
  Sponsor { name, cap, pledges: [Pledge { covers: Scope { projects } }] }
}

pub fn transfer(sponsor: Name, day: Int, amount: Amount) -> Transfer {
  Transfer { date: march(day), sponsor, amount }
}

// A refund that's kept for a project, as the gift with this id.
pub fn kept(sponsor: Name, day: Int, amount: Amount, project: Name, id: Name) -> Transfer {
  Transfer { ..transfer(sponsor, day, amount), keep_for: project, gift: id }
}
