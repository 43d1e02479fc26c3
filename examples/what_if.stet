// Uses the library directly, to see what a redirection would do before it's agreed.
import matched_gifts { Change, Gift, Ledger, Pledge, Scope, Sponsor, Terms, show }
import time { Date }

fn main() {
  date = Date.of(2027, 3, 1) else panic("that's a date")
  pledge = Pledge { covers: Scope { projects: ["Wetlands"] } }
  bank = Sponsor { name: "Kea Bank", cap: 1000, pledges: [pledge] }
  var ledger = Ledger.new(Terms { projects: ["Wetlands", "Seabirds"], sponsors: [bank] })
  ledger.give(Gift { id: "G1", donor: "Aroha", date, project: "Wetlands", amount: 800 })
  ledger.give(Gift { id: "G2", donor: "Ben", date, project: "Wetlands", amount: 500 })

  var trial = copy ledger
  effects = trial.change(Change { date, gift: "G1", redirect_to: "Seabirds" }).effects
  for project in effects.projects { Console.print("{project.name}: {show(project.gain)}") }
  for sponsor in effects.sponsors {
    Console.print("Refund {show(sponsor.refund)} to {sponsor.name}")
  }
}
