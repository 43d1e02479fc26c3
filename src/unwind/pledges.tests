// Which of a sponsor's pledges applies to a gift.
import matched_gifts { Book, Pledge, Scope }
import server/scenarios
import ./books { one_gift_book, september, terms_of }
import ./running { amount_from, refused, run_report }

with scenarios

const any_day = Pledge { covers: Scope { projects: ["Wetlands"] } }

const first_week = Pledge {
  covers: Scope { projects: ["Wetlands"], opens: september(1), closes: september(7) },
  pays: 2,
}

// Wetlands is given $300 on 1 September.
fn pledging(pledges: List<Pledge>) -> Book {
  var book = one_gift_book(300)
  terms_of(edit book, "Kea Bank").pledges = pledges
  book
}

test "a pledge that an earlier one hides is refused" {
  expect run_report(pledging([any_day, each(first_week, any_day)])) == refused(
    "a pledge of Kea Bank can never apply, since an earlier one covers all of its projects and "
      + "days. Remove one, or list the narrower pledge first"
  )
}

test "of two pledges that can each apply, a gift gets the first that covers it" {
  expect amount_from(pledging([first_week, any_day]), "match for") == "$600.00"

  var closes_sooner = any_day
  closes_sooner.covers.closes = september(6)
  expect amount_from(pledging([closes_sooner, first_week]), "match for") == "$300.00"

  var covers_more = first_week
  covers_more.covers.projects = ["Wetlands", "Seabirds"]
  expect amount_from(pledging([any_day, covers_more]), "match for") == "$300.00"
}

test "a pledge that's hidden only by two together is accepted, and never applies" {
  book = pledging([
    Pledge { covers: Scope { projects: ["Wetlands"], closes: september(15) } },
    Pledge { covers: Scope { projects: ["Wetlands"], opens: september(16) } },
    Pledge {
      covers: Scope { projects: ["Wetlands"], opens: september(1), closes: september(30) },
      pays: 2,
    },
  ])

  expect amount_from(book, "match for G1") == "$300.00"
}
