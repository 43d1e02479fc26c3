// Plays a treasurer who acts on each Refund and Collect line, and on nothing else in the report.
import format
import ./book { Book }
import ./change { Change }
import ./money { Amount, Dollars }
import ./report
import ./samples { gift, kept, march, sponsor, transfer }
import ./terms { Appeal, Bonus, Name, Scope, Sponsor, Terms }

type Few = Int where 1 <= it <= 9
type Place = wetlands | seabirds
type Step = give(Place, Few) | keep(Place, Few) | reduce(which: u8, to: Few?) | redirect(u8, Place)

fn Place.project(self) -> Name { @name }

// The first two sponsors aren't invoiced. The third has paid ahead, so it has credit to keep.
fn empty_book(limit: Few, target: Few) -> Book {
  bonuses: List<Bonus> = [Bonus { appeal: "Spring", project: "seabirds", amount: 5 }]
  sponsors: List<Sponsor> = [
    Sponsor { ..sponsor("Moa Foods", Amount(5 + limit), ["seabirds"]), bonuses },
    sponsor("Tūī Trust", 100, ["wetlands"]),
    Sponsor { name: "Kea Bank", cap: 200, is_invoiced: true },
  ]
  covers = Scope { projects: ["wetlands"] }
  appeals: List<Appeal> = [Appeal { name: "Spring", covers, target: Amount(target) }]
  Book {
    terms: format.Flat(Terms { projects: ["wetlands", "seabirds"], sponsors, appeals }),
    payments: [transfer("Kea Bank", 1, 200)],
  }
}

// A gift's id is its day, so a change can name any step before it.
fn Book.enter(edit self, step: Step, day: Int) {
  date = march(day)
  match step {
    :give(place, given) => @gifts.push(gift("G{day}", day, place.project(), Amount(given)))
    :keep(place, given) =>
      @refunds.push(kept("Kea Bank", day, Amount(given), place.project(), "G{day}"))
    :reduce(which, to) =>
      @changes.push(Change { date, gift: "G{1 + which % day}", reduce_to: Amount(to else 0) })
    :redirect(which, to) =>
      @changes.push(Change { date, gift: "G{1 + which % day}", redirect_to: to.project() })
  }
}

// Returns all that the report says to collect from the sponsor, less all that it says to refund.
fn net_collected(printed: Str, name: Name) -> Dollars {
  var total: Dollars = 0
  for line in printed.lines() {
    if not line.ends_with(name) { continue }
    [verb, figure, ..] = line.words().list() else continue
    if verb is not "Collect" | "Refund" { continue }
    cents = figure.trim_prefix("$").replace(".", "").to_int() else panic("that's an amount")
    amount = Dollars.units(cents)
    total += if verb == "Collect" { amount } else { -amount }
  }

  total
}

// A sponsor pays unasked only when a new gift makes more due than it ever was before.
test "acting on the report leaves the charity with just what's due from each sponsor" (
  limit: Few,
  target: Few,
  steps: [Step; 14],
) {
  var book = empty_book(limit, target)
  var most_due: [Amount; 2] = [0, 0], paid_unasked: [Amount; 2] = [0, 0]
  for index, step in steps {
    var longer = copy book
    longer.enter(step, index + 1)
    replay = longer.replay() catch mistake {
      expect mistake.entry is some(:change(_))
      continue
    }

    book = longer
    printed = report.changes(replay)
    for b, shown in replay.ledger.position().sponsors.first_items(2) {
      if step is :give(_, _) | :keep(_, _) { paid_unasked[b] += max(shown.due() - most_due[b], 0) }
      most_due[b] = max(most_due[b], shown.due())
      expect paid_unasked[b] + net_collected(printed, shown.name) == shown.due()
    }
  }
}
