import ./samples { gift, kept, march, sponsor, transfer }
import ./terms { Appeal, Bonus, Pledge, Scope, Sponsor }

fn book_of(gifts: List<Gift>, changes: List<Change>) -> Book {
  terms = Terms { projects: ["wetlands"], sponsors: [sponsor("Kea Bank", 100, ["wetlands"])] }
  Book { terms: format.Flat(terms), gifts, changes }
}

fn Replay.matched_gifts(self) -> List<Text> {
  (@ledger.holdings("wetlands") else []).filter_map(holding => {
    if holding.source is :matching(_, id) { Text(id) } else { none }
  })
}

test "the earliest gift is the one with the earliest date, and then the one listed first" {
  gifts = [
    gift("late", 5, "wetlands", 100),
    gift("Z", 2, "wetlands", 100),
    gift("A", 2, "wetlands", 100),
  ]
  expect book_of(gifts, []).replay().matched_gifts() == ["Z"]

  refund = Change { date: march(5), gift: "Z", reduce_to: 0 }
  expect book_of(gifts, [refund]).replay().matched_gifts() == ["A"]
}

test "a change sees the gifts and spending of its own day" {
  var book =
    book_of([gift("G1", 1, "wetlands", 50)], [Change { date: march(1), gift: "G1", reduce_to: 10 }])
  book.spending.push(Spending { date: march(1), project: "wetlands", amount: 90 })
  expect book.replay().outcomes[0].effects.projects[0].shortfall == 70
}

test "the overall difference leaves out matching that a later gift took up" {
  gifts = [gift("G1", 1, "wetlands", 100), gift("G2", 9, "wetlands", 70)]
  replay = book_of(gifts, [Change { date: march(5), gift: "G1", reduce_to: 0 }]).replay()
  expect replay.outcomes[0].effects.sponsors[0].refund == 100
  expect replay.overall.sponsors[0].difference == -30
  expect replay.overall.projects[0].gain == -130
}

test "a replay gives each gift that makes a refund due again, and its place among the changes" {
  gifts = [
    gift("G1", 1, "wetlands", 100),
    gift("G2", 6, "wetlands", 70),
    gift("G3", 9, "wetlands", 0),
  ]
  changes = [
    Change { date: march(5), gift: "G1", reduce_to: 20 },
    Change { date: march(6), gift: "G1", reduce_to: 0 },
  ]
  [outcome] = book_of(gifts, changes).replay().gift_outcomes else panic("only G2 has one")
  expect outcome.gift == gifts[1] and outcome.changes_before == 1
  expect outcome.collect_again.map(item => (item.sponsor, item.amount)) == [("Kea Bank", 70)]
}

test "a change can't come before its gift" {
  book =
    book_of([gift("G1", 2, "wetlands", 50)], [Change { date: march(1), gift: "G1", reduce_to: 0 }])
  expect book.replay() fails Mistake { entry: some(:change(_)), refusal: :unknown_gift("G1") }
}

test "a day's payments follow its changes, and its refunds come last" {
  var book =
    book_of([gift("G1", 1, "wetlands", 50)], [Change { date: march(1), gift: "G1", reduce_to: 10 }])
  book.terms.value.sponsors[0].is_invoiced = true
  book.payments = [transfer("Kea Bank", 1, 100)]
  book.refunds = [transfer("Kea Bank", 1, 90)]
  expect book.replay().ledger.position().sponsors[0].paid == 10

  // So a refund makes no room for a payment until the next day.
  book.payments.push(transfer("Kea Bank", 1, 5))
  expect book.replay() fails Mistake {
    entry: some(:payment(_)),
    refusal: :payment_beyond_cap(_, 0),
  }

  book.payments[1].date = march(2)
  expect book.replay().ledger.position().sponsors[0].paid == 15
}

const small_book = `{"projects":["wetlands"],"sponsors":[{"name":"Kea Bank","cap":100,"pledges":[{"covers":{"projects":["wetlands"]}}]}],"gifts":[{"id":"G1","donor":"Aroha","date":"2027-03-01","project":"wetlands","amount":19.99}]}`

test "a book is read from JSON" {
  expect Book.from_json(small_book) == book_of([gift("G1", 1, "wetlands", 19.99)], [])
}

// The command's tests write their books from values, so they wouldn't notice a field's new name.
test "each field that may be left out is read under its name in README.md" {
  book = Book.from_json(`
    {"projects": ["wetlands"],
     "appeals": [{"name": "Autumn", "target": 9, "counts_matching": true,
       "covers": {"projects": ["wetlands"], "opens": "2027-03-01", "closes": "2027-03-02"}}],
     "sponsors": [{"name": "Kea Bank", "cap": 100, "is_invoiced": true,
       "pledges": [{"covers": {"projects": ["wetlands"]},
         "pays": 2, "for_every": 3, "per_gift": 4}],
       "bonuses": [{"appeal": "Autumn", "project": "wetlands", "amount": 5}]}],
     "gifts": [{"id": "G1", "donor": "Aroha", "date": "2027-03-01", "project": "wetlands",
       "amount": 6, "is_public": false}],
     "spending": [{"date": "2027-03-02", "project": "wetlands", "amount": 7}],
     "changes": [{"date": "2027-03-03", "gift": "G1", "reduce_to": 1, "redirect_to": "kauri"}],
     "payments": [{"date": "2027-03-04", "sponsor": "Kea Bank", "amount": 8}],
     "refunds": [{"date": "2027-03-05", "sponsor": "Kea Bank", "amount": 2,
       "keep_for": "wetlands", "gift": "K1"}]}
    `)

  wetlands = Scope { projects: ["wetlands"] }
  covers = Scope { ..wetlands, opens: march(1), closes: march(2) }
  autumn = Appeal { name: "Autumn", covers, target: 9, counts_matching: true }
  bank = Sponsor {
    name: "Kea Bank",
    cap: 100,
    pledges: [Pledge { covers: wetlands, pays: 2, for_every: 3, per_gift: 4 }],
    bonuses: [Bonus { appeal: "Autumn", project: "wetlands", amount: 5 }],
    is_invoiced: true,
  }

  expect book == Book {
    terms: format.Flat(Terms { projects: ["wetlands"], sponsors: [bank], appeals: [autumn] }),
    gifts: [Gift { ..gift("G1", 1, "wetlands", 6), is_public: false }],
    spending: [Spending { date: march(2), project: "wetlands", amount: 7 }],
    changes: [Change { date: march(3), gift: "G1", reduce_to: 1, redirect_to: "kauri" }],
    payments: [transfer("Kea Bank", 4, 8)],
    refunds: [kept("Kea Bank", 5, 2, "wetlands", "K1")],
  }
}

test "a refund whose keep_for and gift are null isn't kept" {
  book = Book.from_json(`
    {"projects": ["wetlands"],
     "refunds": [{"date": "2027-03-06", "sponsor": "Kea Bank", "amount": 200,
       "keep_for": null, "gift": null}]}
    `)

  expect book.refunds == [transfer("Kea Bank", 6, 200)]
}

table Slip          | right: Str      | wrong: Str {
  misspelled_list   | `"gifts"`       | `"gift"`
  misspelled_terms  | `"sponsors"`    | `"sponsor"`
  misspelled_option | `"covers"`      | `"per_gfit":5,"covers"`
  marked_as_kept    | `"donor"`       | `"is_kept":true,"donor"`
  part_of_a_cent    | "19.99"         | "19.999"
  negative          | "19.99"         | "-19.99"
  huge              | "19.99"         | "1e30"
  no_such_day       | "03-01"         | "02-30"
  blank_name        | "Aroha"         | " "
  escape_in_name    | "Aroha"         | `\u001b[2J`
  zero_ratio        | `"covers"`      | `"for_every":0,"covers"`
  covers_nothing    | `["wetlands"]}` | "[]}"
  dates_reversed    | `["wetlands"]}` | `["wetlands"],"opens":"2027-03-02","closes":"2027-03-01"}`
}

test "JSON with a slip in it is refused" {
  slip = each(Slip.all)
  expect Book.from_json(small_book.replace(slip.right, slip.wrong)) fails json.Error { .. }
}

test "of several mistakes, the one with the earliest date is named" {
  early = Change { date: march(2), gift: "G1", reduce_to: 60 }
  late = Change { date: march(4), gift: "G9", reduce_to: 0 }
  book = book_of([gift("G2", 3, "kauri", 50), gift("G1", 1, "wetlands", 50)], [late, early])
  expect book.replay() fails Mistake { entry: some(:change(_)), refusal: :not_a_reduction("G1", _) }
}

test "dates are ordered across months and years" {
  dates = ["9999-01-01", "2028-01-01", "2027-10-01", "2027-02-28"]
  gifts = dates.map(text => Gift {
    ..gift(text, 1, "wetlands", 40),
    date: Date.parse(text) else panic("that's a date"),
  })

  expect book_of(gifts, []).replay().matched_gifts() == ["2027-02-28", "2027-10-01", "2028-01-01"]
}
