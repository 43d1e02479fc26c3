// Compares the ledger, and a book's replay, with a slow model, which hands out matching and
// payments a cent at a time and adds up every total afresh. The amounts are a few cents, so that
// caps and targets are often met exactly.
import format
import ./accounts { Source }
import ./book { Book, Replay }
import ./change { Change, Outcome }
import ./effects { AppealEffect, Effects, ProjectEffect }
import ./ledger { Ledger }
import ./money { Amount, Dollars, show }
import ./overall { Overall }
import ./report
import ./samples { march }
import ./spending { Spending }
import ./statement { Reason, StatementLine }
import ./terms { Appeal, Bonus, Gift, Name, Pledge, Scope, Sponsor, Terms }
import ./transfers { Transfer }

type Cents = Int where 0 <= it <= 12
type Total = Int where 0 <= it <= 30
type Small = Int where 1 <= it <= 3
type Day = Int where 1 <= it <= 4
type Place = wetlands | seabirds | kauri
type Who = Int where 0 <= it <= 2
type Season = autumn | spring

// A pledge or an appeal covers every project but `without`, on the days from `opens` to `closes`.
data Reach { without: Place?, opens: Small, closes: Day? }
data Offer { reach: Reach, pays: Small, for_every: Small, per_gift: Cents? }
data Prize { drive: Season, place: Place, cents: Cents }
data Patron { limit: Total, offers: (Offer?, Offer?), prizes: [Prize?; 3], is_invoiced: Bool }
data Drive { reach: Reach, target: Total, counts_matching: Bool }

// There's a drive for each season, and any patron may have prizes for either or both.
data World { patrons: [Patron; 3], drives: [Drive; 2] }

data Donation { day: Day, place: Place, cents: Cents, is_public: Bool, kept_by: Who? = none }

type Step =
  | reduce(which: u8, by: Cents)
  | redirect(which: u8, to: Place, by: Small?)
  | give(Place, Cents)
  | give_privately(Place, Cents)
  | spend(Place, Total)
  | pay(Who, Cents)
  | refund(Who, Cents)
  | keep(Who, Cents, Place)
  | next_day

data Model {
  // The agreed terms, which never change.
  world: World,
  allowances: List<Allowance>,
  day: Day = 1,
  gifts: List<Donation> = [],
  // For each patron, the cents of matching that each gift has.
  matched: [List<Int>; 3] = [[], [], []],
  spent: List<(Place, Int)> = [],
  purses: [Purse; 3] = [Purse {}, Purse {}, Purse {}],
}

// How a patron's cap is now divided, in cents. It falls as credit is kept.
data Allowance { matching: Int, prizes: List<Prize> }

fn Allowance.total(self) -> Int { @matching + @prizes.sum(prize => Int(prize.cents)) }

// Where an invoiced patron's money is, in cents, and the lines of its statement.
data Purse {
  in_matches: List<Int> = [],
  in_prizes: List<Int> = [0, 0, 0],
  credit: Int = 0,
  kept: Int = 0,
  lines: List<(Day?, Int, Reason)> = [],
}

fn Purse.paid(self) -> Int { @in_matches.sum() + @in_prizes.sum() + @credit }

fn Reach.last_day(self) -> Int? { max(try @closes, @opens) }

fn Reach.has(self, place: Place, day: Int) -> Bool {
  @without != place and @opens <= day <= (@last_day() else 31)
}

fn Reach.includes(self, gift: Donation) -> Bool { @has(gift.place, gift.day) }

fn Patron.drawn_offers(self) -> List<Offer> { [@offers.0, @offers.1].filter_map(offer => offer) }

// True if the first offer covers every gift that the second does. Day 5 stands for all later ones.
fn Patron.hides_an_offer(self) -> Bool {
  (some(first), some(second)) = @offers else return false
  for place in Place.all {
    for day in 1..=5 {
      if second.reach.has(place, day) and not first.reach.has(place, day) { return false }
    }
  }

  true
}

// A ledger refuses a hidden pledge.
fn Patron.all_offers(self) -> List<Offer> {
  if @hides_an_offer() { copy @drawn_offers()[..1] } else { @drawn_offers() }
}

// A ledger refuses two bonuses from one sponsor for the same appeal and project.
fn Patron.all_prizes(self) -> List<Prize> {
  prizes = @prizes.filter_map(prize => prize)
  Map.of(prizes, prize => ((prize.drive, prize.place), prize)).values()
}

fn Patron.would_pay(self, gift: Donation) -> Int {
  if not gift.is_public or gift.kept_by is not none { return 0 }
  offer = @all_offers().filter(offer => offer.reach.includes(gift)).first() else return 0
  cents = gift.cents * offer.pays / offer.for_every
  if offer.per_gift is some(most) and cents > most { most } else { cents }
}

fn Patron.cap(self) -> Int { @limit + @all_prizes().sum(prize => Int(prize.cents)) }

fn Model.new(world: World) -> Model {
  allowances = world.patrons.map(patron => {
    Allowance { matching: patron.limit, prizes: patron.all_prizes() }
  })

  var model = Model { world, allowances }
  for p, patron in world.patrons {
    for prize in patron.all_prizes() { model.add_line(p, none, model.won(prize), prize.reason()) }
  }

  model
}

fn Model.rematch(edit self) {
  for p, patron in @world.patrons {
    edit matched = @matched[p]
    matched.grow_to(@gifts.size, 0)
    for i, gift in @gifts { matched[i] = min(matched[i], patron.would_pay(gift)) }
    limit = @allowances[p].matching
    for i, gift in @gifts {
      while matched[i] < patron.would_pay(gift) and matched.sum() < limit { matched[i] += 1 }
    }
  }
}

fn Model.raised(self, drive: Drive) -> Int {
  var raised = 0
  for i, gift in @gifts {
    if not gift.is_public and gift.kept_by is none { continue }
    if not drive.reach.includes(gift) { continue }
    raised += gift.cents
    if drive.counts_matching { raised += @matched.sum(matched => matched[i]) }
  }

  raised
}

fn Model.is_reached(self, drive: Drive) -> Bool { @raised(drive) >= drive.target }

fn Model.won(self, prize: Prize) -> Int {
  if @is_reached(@world.drives[Int(prize.drive)]) { prize.cents } else { 0 }
}

fn Model.bonuses(self, p: Size) -> Int { @allowances[p].prizes.sum(prize => @won(prize)) }

fn Model.due(self, p: Size) -> Int { @matched[p].sum() + @bonuses(p) }

fn Model.donor(self, i: Size) -> Name {
  if @gifts[i].kept_by is some(p) { "S{p}" } else { "D{i}" }
}

fn Model.sources(self, place: Place) -> Map<Source, Int> {
  var sources = Map<Source, Int>()
  for p, allowance in @allowances {
    for prize in allowance.prizes {
      if prize.place == place { sources[:bonus("S{p}", prize.drive.appeal())] = @won(prize) }
    }
  }

  for i, gift in @gifts {
    if gift.place != place { continue }
    sources[:gift("G{i}", @donor(i))] = gift.cents
    for p, matched in @matched { sources[:matching("S{p}", "G{i}")] = matched[i] }
  }

  sources.retain((_, cents) => cents > 0)
  sources
}

fn Model.funds(self, place: Place) -> Int { @sources(place).values().sum() }

fn Model.shortfall(self, place: Place) -> Int {
  max(0, @spent.filter(entry => entry.0 == place).sum(entry => entry.1) - @funds(place))
}

// Takes back each cent that's no longer due, and then hands out every free one.
fn Model.settle(edit self) {
  for p, allowance in @allowances {
    won = allowance.prizes.map(prize => @won(prize))
    var purse = copy @purses[p]
    purse.in_matches.grow_to(@gifts.size, 0)
    take_back(edit purse.in_matches, @matched[p], edit purse.credit)
    take_back(edit purse.in_prizes, won, edit purse.credit)
    hand_out(edit purse.in_matches, @matched[p], edit purse.credit)
    hand_out(edit purse.in_prizes, won, edit purse.credit)
    @purses[p] = purse
  }
}

fn take_back(edit paid: List<Int>, dues: [Int], edit credit: Int) {
  for i, due in dues {
    while paid[i] > due {
      paid[i] -= 1
      credit += 1
    }
  }
}

fn hand_out(edit paid: List<Int>, dues: [Int], edit credit: Int) {
  for i, due in dues {
    while paid[i] < due and credit > 0 {
      paid[i] += 1
      credit -= 1
    }
  }
}

fn Model.awaited(self, place: Place) -> Map<Source, Int> {
  var awaited = Map<Source, Int>()
  for p, patron in @world.patrons {
    if not patron.is_invoiced { continue }
    for i, gift in @gifts {
      if gift.place != place { continue }
      awaited[:matching("S{p}", "G{i}")] = @matched[p][i] - @purses[p].in_matches[i]
    }

    for k, prize in @allowances[p].prizes {
      if prize.place != place { continue }
      awaited[:bonus("S{p}", prize.drive.appeal())] = @won(prize) - @purses[p].in_prizes[k]
    }
  }

  awaited.retain((_, cents) => cents != 0)
  awaited
}

fn Prize.reason(self) -> Reason { :bonus(@drive.appeal(), @place.project()) }

fn Model.add_line(edit self, p: Size, day: Day?, cents: Int, reason: Reason) {
  if cents != 0 { @purses[p].lines.push((day, cents, reason)) }
}

// Works out all that follows from making or changing one gift. On a statement, that gift's match
// comes first, then the other gifts' and then the bonuses.
fn Model.follow(edit self, before: Model, which: Size) {
  @rematch()
  @settle()
  for p, allowance in before.allowances {
    for i in [which] + List.filled_by(@gifts.size, i => i).filter(i => i != which) {
      place = @gifts[i].place
      var had = before.matched[p].get(i) else 0
      if before.gifts.get(i) is some(was) and was.place != place {
        @add_line(p, @day, -had, :matching("G{i}", was.place.project()))
        had = 0
      }

      @add_line(p, @day, @matched[p][i] - had, :matching("G{i}", place.project()))
    }

    for prize in allowance.prizes {
      @add_line(p, @day, @won(prize) - before.won(prize), prize.reason())
    }
  }
}

fn Reach.scope(self) -> Scope {
  projects: List<Name> = Place.all.filter(place => @without != place).map(place => place.project())
  Scope { projects, opens: march(@opens), closes: @last_day().map(day => march(day)) }
}

fn Place.project(self) -> Name { @name }

fn Season.appeal(self) -> Name { @name }

fn World.terms(self) -> Terms {
  var terms = Terms { projects: Place.all.map(place => place.project()) }
  for p, patron in @patrons {
    pledges = patron.all_offers().map(offer => Pledge {
      covers: offer.reach.scope(),
      pays: offer.pays,
      for_every: offer.for_every,
      per_gift: offer.per_gift.map(cents => Amount.units(cents)),
    })

    bonuses = patron.all_prizes().map(prize => Bonus {
      appeal: prize.drive.appeal(),
      project: prize.place.project(),
      amount: Amount.units(prize.cents),
    })

    cap = Amount.units(patron.cap())
    terms.sponsors.push(Sponsor {
      name: "S{p}",
      cap,
      pledges,
      bonuses,
      is_invoiced: patron.is_invoiced,
    })
  }

  for d, drive in @drives {
    terms.appeals.push(Appeal {
      name: Season.all[d].appeal(),
      covers: drive.reach.scope(),
      target: Amount.units(drive.target),
      counts_matching: drive.counts_matching,
    })
  }

  terms
}

// Each of these six takes a step in the model, and returns the entry for a ledger to take.
fn Model.give(edit self, place: Place, cents: Cents, is_public: Bool) -> Gift {
  i = @gifts.size
  before = copy self
  @gifts.push(Donation { day: @day, place, cents, is_public })
  @follow(before, i)
  amount = Amount.units(cents)
  Gift { id: "G{i}", donor: "D{i}", date: march(@day), project: place.project(), amount, is_public }
}

fn Model.spend(edit self, place: Place, cents: Total) -> Spending {
  @spent.push((place, cents))
  Spending { date: march(@day), project: place.project(), amount: Amount.units(cents) }
}

// Also returns false if the change should be refused.
fn Model.change(edit self, which: u8, to: Place?, by: Int) -> (Change, Bool) {
  i = Int(which) % @gifts.size
  was = copy @gifts[i]
  now = Donation { ..was, place: to else was.place, cents: max(0, was.cents - by) }
  entry = Change {
    date: march(@day),
    gift: "G{i}",
    reduce_to: if by > 0 { Amount.units(now.cents) } else { none },
    redirect_to: to.map(place => place.project()),
  }

  if was.cents == 0 or now == was { return (entry, false) }
  before = copy self
  @gifts[i] = now
  @follow(before, i)
  (entry, true)
}

// Also returns false if the payment should be refused.
fn Model.pay(edit self, p: Who, cents: Cents) -> (Transfer, Bool) {
  entry = @transfer(p, cents)
  room = @allowances[p].total() - @purses[p].paid()
  if not @can_transfer(p, cents, most: room) { return (entry, false) }
  @purses[p].credit += cents
  @settle()
  @add_line(p, @day, -cents, :payment)
  (entry, true)
}

// Also returns false if the refund should be refused.
fn Model.refund(edit self, p: Who, cents: Cents) -> (Transfer, Bool) {
  entry = @transfer(p, cents)
  if not @can_transfer(p, cents, most: @purses[p].credit) { return (entry, false) }
  @purses[p].credit -= cents
  @add_line(p, @day, cents, :refund)
  (entry, true)
}

// Also returns false if the refund should be refused.
fn Model.keep(edit self, p: Who, cents: Cents, place: Place) -> (Transfer, Bool) {
  i = @gifts.size
  entry = Transfer { ..@transfer(p, cents), keep_for: place.project(), gift: "G{i}" }
  if not @can_transfer(p, cents, most: @purses[p].credit) { return (entry, false) }
  @purses[p].credit -= cents
  @purses[p].kept += cents
  @add_line(p, @day, cents, :kept("G{i}", place.project()))
  for _ in 0..cents { @use_up_a_cent(p) }

  before = copy self
  @gifts.push(Donation { day: @day, place, cents, is_public: false, kept_by: p })
  @follow(before, i)
  (entry, true)
}

fn Model.transfer(self, p: Who, cents: Cents) -> Transfer {
  Transfer { date: march(@day), sponsor: "S{p}", amount: Amount.units(cents) }
}

fn Model.can_transfer(self, p: Who, cents: Cents, most: Int) -> Bool {
  @world.patrons[p].is_invoiced and 0 < cents <= most
}

fn Model.use_up_a_cent(edit self, p: Who) {
  prizes = @allowances[p].prizes
  unearned = prizes.find_where(prize => prize.cents > @won(prize))
  closed = prizes.find_where(prize => {
    last_day = @world.drives[Int(prize.drive)].reach.last_day() else 31
    prize.cents > @won(prize) and last_day < @day
  })

  if closed is none and @matched[p].sum() < @allowances[p].matching {
    @allowances[p].matching -= 1
    return
  }

  k = closed else unearned else panic("credit is part of the cap that isn't due")
  @allowances[p].prizes[k].cents -= 1
}

// Each of these three gives the ledger an entry, and expects it to be refused just when the model
// says so.
fn pay(edit ledger: Ledger, step: (Transfer, Bool)) {
  (entry, is_valid) = step
  if is_valid {
    ledger.pay(entry)
  } else {
    expect ledger.pay(entry) fails :not_invoiced(_) | :zero_amount | :payment_beyond_cap(_, _)
  }
}

fn refund(edit ledger: Ledger, step: (Transfer, Bool)) {
  (entry, is_valid) = step
  if is_valid {
    ledger.refund(entry)
  } else {
    expect ledger.refund(entry) fails :not_invoiced(_) | :zero_amount | :refund_beyond_credit(_, _)
  }
}

fn change(edit ledger: Ledger, edit model: Model, which: u8, to: Place?, by: Int) {
  before = copy model
  (entry, is_valid) = model.change(which, to, by)
  if is_valid {
    expect_outcome(ledger.change(entry), before, model)
  } else {
    expect ledger.change(entry) fails :nothing_left(_) | :nothing_changed(_)
  }
}

fn expect_outcome(outcome: Outcome, before: Model, after: Model) {
  expect_effects(outcome.effects, before, after)
  for place in Place.all {
    var sources = before.sources(place)
    for movement in outcome.movements {
      if movement.project == place.name {
        sources.get_or_insert(movement.source, 0) += movement.amount.units
      }
    }

    sources.retain((_, cents) => cents != 0)
    expect sources == after.sources(place)
  }
}

fn expect_effects(effects: Effects, before: Model, after: Model) {
  expect_projects(effects.projects, before, after)
  expect_appeals(effects.appeals, before, after)
  for p, patron in after.world.patrons {
    effect = effects.sponsors[p]
    rise = after.due(p) - before.due(p)
    if patron.is_invoiced {
      expect effect.refund == 0 and effect.extra == 0
      expect effect.invoiced?.difference == Dollars.units(rise)
      expect effect.invoiced?.balance == Dollars.units(after.due(p) - after.purses[p].paid())
    } else {
      expect effect.refund.units == max(0, -rise) and effect.extra.units == max(0, rise)
      expect effect.invoiced is none
    }
  }
}

fn expect_overall(overall: Overall, unchanged: Model, actual: Model) {
  expect_projects(overall.projects, unchanged, actual)
  expect_appeals(overall.appeals, unchanged, actual)
  for p in 0..actual.world.patrons.size {
    expect overall.sponsors[p].difference.units == actual.due(p) - unchanged.due(p)
  }
}

fn expect_projects(projects: [ProjectEffect], before: Model, after: Model) {
  for i, place in Place.all {
    effect = projects[i]
    expect effect.gain.units == after.funds(place) - before.funds(place)
    expect effect.shortfall_before.units == before.shortfall(place)
    expect effect.shortfall.units == after.shortfall(place)
  }
}

fn expect_appeals(appeals: [AppealEffect], before: Model, after: Model) {
  for d, drive in after.world.drives {
    expect appeals[d].was_reached == before.is_reached(drive)
    expect appeals[d].is_reached == after.is_reached(drive)
  }
}

fn expect_same(ledger: Ledger, model: Model) {
  position = ledger.position()
  for i, place in Place.all {
    holdings = ledger.holdings(place.project()) else panic("every place is a project")
    expect Map.of(holdings, holding => (holding.source, holding.amount.units))
      == model.sources(place)
    expect position.projects[i].funds.units == model.funds(place)
    expect position.projects[i].shortfall().units == model.shortfall(place)
  }

  for p in 0..model.world.patrons.size {
    expect position.sponsors[p].due().units == model.due(p)
    expect position.sponsors[p].bonuses.units == model.bonuses(p)
  }

  for d, drive in model.world.drives {
    expect position.appeals[d].raised.units == model.raised(drive)
  }

  expect_same_cash(ledger, model)
  expect_same_accounts(ledger, model)
}

fn expect_same_cash(ledger: Ledger, model: Model) {
  for i, place in Place.all {
    awaited = ledger.awaited().filter(item => item.project == place.name)
    expect Map.of(awaited, item => (item.source, item.amount.units)) == model.awaited(place)

    total = model.awaited(place).values().sum()
    spent = model.spent.filter(entry => entry.0 == place).sum(entry => entry.1)
    shown = ledger.cash()[i]
    expect shown.awaited.units == total and shown.cash.units == model.funds(place) - total - spent
  }
}

fn expect_same_accounts(ledger: Ledger, model: Model) {
  for p, shown in ledger.position().sponsors {
    if not model.world.patrons[p].is_invoiced {
      expect shown.paid is none and ledger.statement("S{p}") is none
      continue
    }

    purse = model.purses[p]
    expect shown.paid == Amount.units(purse.paid()) and shown.credit().units == purse.credit
    expect shown.kept.units == purse.kept
    expect max(model.due(p), purse.paid()) <= shown.cap.units - purse.kept
    expect shown.owes().units == model.due(p) - purse.in_matches.sum() - purse.in_prizes.sum()

    var lines = List<StatementLine>(), balance: Dollars = 0
    for (day, cents, reason) in purse.lines {
      amount = Dollars.units(cents)
      balance += amount
      lines.push(StatementLine { date: day.map(number => march(number)), amount, balance, reason })
    }

    statement = ledger.statement("S{p}") else panic("an invoiced sponsor has a statement")
    expect statement.lines == lines and statement.balance == balance
  }
}

test "the ledger agrees with the model after every step" (
  world: World,
  first_gifts: [(Place, Cents); 4],
  steps: List<Step>,
) {
  var ledger = Ledger.new(world.terms()), model = Model.new(world)
  for i, (place, cents) in first_gifts {
    model.day = 1 + i / 2
    ledger.give(model.give(place, cents, true))
  }

  for step in steps {
    match step {
      :reduce(which, by) => change(edit ledger, edit model, which, none, by)
      :redirect(which, to, by) => change(edit ledger, edit model, which, to, by else 0)
      :give(place, cents) => ledger.give(model.give(place, cents, true))
      :give_privately(place, cents) => ledger.give(model.give(place, cents, false))
      :spend(place, cents) => ledger.spend(model.spend(place, cents))
      :pay(p, cents) => pay(edit ledger, model.pay(p, cents))
      :refund(p, cents) => refund(edit ledger, model.refund(p, cents))
      :keep(p, cents, place) => refund(edit ledger, model.keep(p, cents, place))
      :next_day => model.day = min(model.day + 1, 4)
    }

    expect_same(ledger, model)
  }
}

test "terms are refused exactly when the model finds a hidden pledge" (patron: Patron) {
  pledges = patron.drawn_offers().map(offer => Pledge { covers: offer.reach.scope() })
  sponsors: List<Sponsor> = [Sponsor { name: "S0", cap: 1, pledges }]
  terms = Terms { projects: Place.all.map(place => place.project()), sponsors }
  if patron.hides_an_offer() {
    expect Ledger.new(terms) fails :hidden_pledge("S0")
  } else {
    _ = Ledger.new(terms)
  }
}

data Cost { day: Day, place: Place, cents: Total }
data Request { day: Day, which: u8, to: Place?, by: Cents }
data Cheque { day: Day, who: Who, cents: Cents }

// A new gift, public or kept, or a change to an earlier one.
data Event { before: Model, after: Model, is_change: Bool }

// A book that's being written, and what the model makes of it. Each entry is kept under its
// position in its generated list, and one that should be refused is left out.
data Draft {
  model: Model,
  // This one takes only the gifts and the spending.
  unchanged: Model,
  events: List<Event> = [],
  gifts: Map<Int, Gift> = Map(),
  spending: Map<Int, Spending> = Map(),
  changes: Map<Int, Change> = Map(),
  payments: Map<Int, Transfer> = Map(),
  refunds: Map<Int, Transfer> = Map(),
}

fn Draft.give(edit self, position: Int, gift: Donation) {
  before = copy @model
  @gifts[position] = @model.give(gift.place, gift.cents, gift.is_public)
  @events.push(Event { before, after: @model, is_change: false })
  _ = @unchanged.give(gift.place, gift.cents, gift.is_public)
}

fn Draft.spend(edit self, position: Int, cost: Cost) {
  @spending[position] = @model.spend(cost.place, cost.cents)
  _ = @unchanged.spend(cost.place, cost.cents)
}

fn Draft.change(edit self, position: Int, request: Request) {
  if @model.gifts.is_empty() { return }
  before = copy @model
  (entry, true) = @model.change(request.which, request.to, request.by) else return
  @changes[position] = entry
  @events.push(Event { before, after: @model, is_change: true })
}

fn Draft.pay(edit self, position: Int, cheque: Cheque) {
  if @model.pay(cheque.who, cheque.cents) is (entry, true) { @payments[position] = entry }
}

fn Draft.refund(edit self, position: Int, cheque: Cheque) {
  if @model.refund(cheque.who, cheque.cents) is (entry, true) { @refunds[position] = entry }
}

fn Draft.keep(edit self, position: Int, cheque: Cheque, place: Place) {
  before = copy @model
  (entry, true) = @model.keep(cheque.who, cheque.cents, place) else return
  @refunds[position] = entry
  @events.push(Event { before, after: @model, is_change: false })
}

fn Draft.book(self) -> Book {
  Book {
    terms: format.Flat(@model.world.terms()),
    gifts: as_listed(@gifts),
    spending: as_listed(@spending),
    changes: as_listed(@changes),
    payments: as_listed(@payments),
    refunds: as_listed(@refunds),
  }
}

// The model goes through the days in turn, and sorts nothing. The book lists each entry wherever it
// was generated, so its dates are in any order.
test "a book's replay agrees with the model" (
  world: World,
  first_gifts: [Donation; 3],
  more_gifts: List<Donation>,
  costs: List<Cost>,
  requests: List<Request>,
  cheques_in: List<Cheque>,
  cheques_out: List<(Cheque, Place?)>,
) {
  var draft = Draft { model: Model.new(world), unchanged: Model.new(world) }
  gifts = first_gifts.map(gift => Donation { ..gift, is_public: true }) + more_gifts
  for day in 1..=4 {
    draft.model.day = day
    draft.unchanged.day = day
    for i, gift in gifts {
      if gift.day == day { draft.give(i, gift) }
    }

    for i, cost in costs {
      if cost.day == day { draft.spend(i, cost) }
    }

    for i, request in requests {
      if request.day == day { draft.change(i, request) }
    }

    for i, cheque in cheques_in {
      if cheque.day == day { draft.pay(i, cheque) }
    }

    for i, (cheque, keep_for) in cheques_out {
      if cheque.day != day { continue }
      if keep_for is some(place) { draft.keep(i, cheque, place) } else { draft.refund(i, cheque) }
    }
  }

  expect_replay(draft.book().replay(), draft)
}

fn expect_replay(replay: Replay, draft: Draft) {
  expect_same(replay.ledger, draft.model)
  expect_overall(replay.overall, draft.unchanged, draft.model)
  changes = draft.events.filter(event => event.is_change)
  expect replay.outcomes.size == changes.size
  for i, event in changes {
    expect_outcome(replay.outcomes[i], event.before, event.after)
  }

  printed = report.changes(replay)
  expect_only_what_happened(printed, draft.events)

  // The heading has to name all that the unchanged model left out, and nothing else.
  keeps_credit = draft.model.gifts.any(gift => gift.kept_by is not none)
  left_out = if keeps_credit { "changes or kept credit" } else { "changes" }
  expect printed.lines().filter(line => line.starts_with("Overall")).join("\n")
    == if changes.is_empty() { "" } else { "Overall, compared with no {left_out}" }
}

// A treasurer acts on these lines, so each has to tell of something that really happened, and none
// may be missing or repeated.
fn expect_only_what_happened(printed: Str, events: [Event]) {
  var expected_lines = List<Text>(), targets_lost = 0, shortfalls_cleared = 0
  var still_out = [0, 0, 0]
  for event in events {
    Event { before, after, is_change } = event
    if not is_change {
      expected_lines += gift_section(before, after, edit still_out)
      continue
    }

    for p, patron in after.world.patrons {
      rise = Dollars.units(after.due(p) - before.due(p))
      if patron.is_invoiced {
        if rise != 0 { expected_lines.push(standing_line(p, rise, after)) }
        continue
      }

      if rise < 0 { expected_lines.push("Refund {show(-rise)} to S{p}") }
      if rise > 0 { expected_lines.push("Collect {show(rise)} more from S{p}") }
      still_out[p] = max(0, still_out[p] - rise.units)
    }

    targets_lost += after.world.drives.count(
      drive => before.is_reached(drive) and not after.is_reached(drive)
    )
    shortfalls_cleared += Place.all.count(
      place => before.shortfall(place) > 0 and after.shortfall(place) == 0
    )
  }

  lines = printed.lines().map(line => Text(line.trim()))
  lines_to_act_on = lines.filter(line => {
    ["Refund", "Collect", " gives ", "less, and", "more, and"].any(words => line.contains(words))
  })

  expect lines_to_act_on == expected_lines
  expect printed.count("falls below") == targets_lost
  expect printed.count("no longer overspent") == shortfalls_cleared
}

fn gift_section(before: Model, after: Model, edit still_out: [Int; 3]) -> List<Text> {
  var lines = List<Text>()
  for p in 0..after.world.patrons.size {
    cents = min(after.due(p) - before.due(p), still_out[p])
    still_out[p] -= cents
    if cents != 0 {
      lines.push("Collect {show(Dollars.units(cents))} again from S{p}")
    }
  }

  if lines.is_empty() { return [] }
  i = before.gifts.size
  gift = after.gifts[i]
  given = "{show(Dollars.units(gift.cents))} to {gift.place.project()}"
  ["{march(gift.day)}: {after.donor(i)} gives {given}, as gift G{i}"] + lines
}

fn standing_line(p: Size, rise: Dollars, after: Model) -> Text {
  purse = after.purses[p]
  unpaid = after.due(p) - purse.in_matches.sum() - purse.in_prizes.sum()
  standing = match (unpaid, purse.credit) {
    (0, 0) => "is settled"
    (0, credit) => "can be refunded {show(Dollars.units(credit))}"
    else => "owes {show(Dollars.units(unpaid))}"
  }

  "S{p} pays {show(rise.abs())} {if rise > 0 { "more" } else { "less" }}, and {standing}"
}

fn as_listed<T: Copy>(entries: Map<Int, T>) -> List<T> {
  entries.entry_list().sorted_by(entry => entry.key).map(entry => entry.value)
}
