// Writes a replayed book for the treasurer to read.
import unicode
import ./accounts { Holding, Movement, Source }
import ./book { Replay }
import ./change { Outcome }
import ./collector { GiftOutcome }
import ./effects { AppealEffect, Effects, ProjectEffect }
import ./ledger { Ledger }
import ./money { Amount, Dollars, show }
import ./overall { Overall, SponsorDifference }
import ./position { Position }
import ./statement { Reason, Statement }
import ./terms { Name }

// Each row of a table is a list of its cells.
type Rows = List<List<Text>>

// Reports each change, and each gift that makes refunded money due again, in the order that they
// happened. Then come what the changes amount to together, and where everything now stands.
pub fn changes(replay: Replay) -> Text {
  position = replay.ledger.position()
  var sections = describe_events(replay.outcomes, replay.gift_outcomes)
  if not replay.outcomes.is_empty() { sections.push(describe_overall(replay.overall, position)) }

  (sections + position_tables(position) + invoice_tables(replay.ledger)).join("\n")
}

// Lists every project's funds by source.
pub fn sources(ledger: Ledger) -> Text {
  var awaited = Map<Name, Map<Source, Amount>>()
  for item in ledger.awaited() {
    awaited.get_or_insert(item.project, Map())[item.source] = item.amount
  }

  sections = ledger.position().projects.map(project => {
    holdings = ledger.holdings(project.name) else panic("a position lists the ledger's projects")
    unpaid: read Map<Source, Amount>? = awaited.get(project.name)
    rows = holdings.map(holding => holding_row(holding, unpaid?.get(holding.source)))
    "{project.name} has received {show(project.funds)}\n"
      + indented(unicode.format_table(rows, [:right]))
  })

  sections.join("\n")
}

// Lists all that has changed an invoiced sponsor's balance, and says where it now stands.
pub fn sponsor_statement(statement: Statement) -> Text {
  rows: Rows = statement.lines.map(line => {
    date = if line.date is some(date) { "{date}" } else { "start" }
    [date, signed(line.amount), show(line.balance), describe_reason(line.reason)]
  })

  "Statement for {statement.sponsor}\n"
    + indented(unicode.format_table(rows, [:left, :right, :right]))
    + "{statement.sponsor} {standing(statement.balance)}\n"
}

fn describe_reason(reason: Reason) -> Text {
  match reason {
    :payment => "payment"
    :refund => "refund"
    :kept(gift, project) => "kept as gift {gift}, for {project}"
    :matching(gift, project) => "match for {gift}, to {project}"
    :bonus(appeal, project) => "bonus for {appeal}, to {project}"
  }
}

fn holding_row(holding: Holding, awaited: Amount?) -> List<Text> {
  var source = describe_source(holding.source)
  if awaited is some(amount) { source += " ({show(amount)} awaited)" }
  [show(holding.amount), source]
}

fn indented(text: Str) -> Text { text.lines().map(line => "  {line}\n").join("") }

// Returns a section for each change and each gift, in the order that they happened.
fn describe_events(outcomes: [Outcome], gifts: [GiftOutcome]) -> List<Text> {
  var sections = List<Text>(), done = 0
  for gift in gifts {
    sections += outcomes[done..gift.changes_before].map(outcome => describe_outcome(outcome))
    sections.push(describe_gift(gift))
    done = gift.changes_before
  }

  sections + outcomes[done..].map(outcome => describe_outcome(outcome))
}

fn describe_gift(outcome: GiftOutcome) -> Text {
  gift = outcome.gift
  lines = outcome.collect_again.map(item => "Collect {show(item.amount)} again from {item.sponsor}")
  "{gift.date}: {gift.donor} gives {show(gift.amount)} to {gift.project}, as gift {gift.id}\n"
    + indented(lines.join("\n"))
}

fn describe_outcome(outcome: Outcome) -> Text {
  rows = outcome.movements.map(movement => movement_row(movement))
  "{outcome.date}: {headline(outcome)}\n"
    + indented(indented(unicode.format_table(rows, [:left, :right])))
    + describe_effects(outcome.effects)
}

fn headline(outcome: Outcome) -> Text {
  Outcome { original, changed, .. } = outcome
  amounts = "from {show(original.amount)} to {show(changed.amount)}"
  projects = "from {original.project} to {changed.project}"
  if original.project == changed.project {
    "{original.donor} reduces gift {original.id} {amounts}"
  } else if original.amount == changed.amount {
    "{original.donor} redirects gift {original.id} {projects}"
  } else {
    "{original.donor} reduces gift {original.id} {amounts}, and redirects it {projects}"
  }
}

fn movement_row(movement: Movement) -> List<Text> {
  [movement.project, signed(movement.amount), describe_source(movement.source)]
}

fn signed(amount: Dollars) -> Text {
  if amount > 0 { "+{show(amount)}" } else { show(amount) }
}

fn describe_source(source: Source) -> Text {
  match source {
    :gift(id, donor) => "gift {id} from {donor}"
    :matching(sponsor, gift) => "match for {gift} from {sponsor}"
    :bonus(sponsor, appeal) => "bonus for {appeal} from {sponsor}"
  }
}

fn describe_effects(effects: Effects) -> Text {
  var lines = effects.appeals.filter_map(appeal => describe_appeal(appeal, :before_the_change))
  lines += effects.projects.filter_map(project => describe_project(project, :before_the_change))
  for sponsor in effects.sponsors {
    if sponsor.refund > 0 {
      lines.push("Refund {show(sponsor.refund)} to {sponsor.name}")
    }

    if sponsor.extra > 0 {
      lines.push("Collect {show(sponsor.extra)} more from {sponsor.name}")
    }

    if sponsor.invoiced is some(invoiced) and invoiced.difference != 0 {
      pays = describe_difference(invoiced.difference)
      lines.push("{sponsor.name} {pays}, and {standing(invoiced.balance)}")
    }
  }

  summary(lines)
}

fn describe_difference(difference: Dollars) -> Text {
  direction = if difference > 0 { "more" } else { "less" }
  "pays {show(difference.abs())} {direction}"
}

fn standing(balance: Dollars) -> Text {
  if balance > 0 {
    "owes {show(balance)}"
  } else if balance < 0 {
    "can be refunded {show(-balance)}"
  } else {
    "is settled"
  }
}

fn summary(lines: [Text]) -> Text {
  if lines.is_empty() {
    return indented("No project gains or loses, and no sponsor's total changes")
  }

  indented(lines.join("\n"))
}

// What a section compares with. A change's own section has the moment before it. The overall one
// has a book that never happened, so it can't say that anything has fallen or is no longer so.
table Baseline      | reached: Str | missed: Str {
  before_the_change | "reaches"    | "falls below"
  without_changes   | "meets"      | "misses"
}

fn describe_appeal(appeal: AppealEffect, baseline: Baseline) -> Text? {
  if appeal.was_reached == appeal.is_reached { return none }
  verb = if appeal.is_reached { baseline.reached } else { baseline.missed }
  "{appeal.name} {verb} its target of {show(appeal.target)}, with {show(appeal.raised)}"
}

fn describe_project(project: ProjectEffect, baseline: Baseline) -> Text? {
  if project.gain == 0 { return none }
  verb = if project.gain > 0 { "gains" } else { "loses" }
  ending = describe_shortfall(project.shortfall_before, project.shortfall, baseline)
  "{project.name} {verb} {show(project.gain.abs())}{ending}"
}

fn describe_shortfall(was: Amount, now: Amount, baseline: Baseline) -> Text {
  match (baseline, was > 0, now > 0) {
    (_, false, false) => ""
    (:before_the_change, false, true) => ", and is now overspent by {show(now)}"
    (:before_the_change, true, true) => ", and is still overspent, by {show(now)}"
    (:before_the_change, true, false) => ", and is no longer overspent"
    (:without_changes, false, true) => ", and ends overspent by {show(now)}"
    (:without_changes, true, true) => ", and ends overspent by {show(now)} instead of {show(was)}"
    (:without_changes, true, false) => ", and avoids being overspent by {show(was)}"
  }
}

fn describe_overall(overall: Overall, actual: Position) -> Text {
  var lines = overall.appeals.filter_map(appeal => describe_appeal(appeal, :without_changes))
  lines += overall.projects.filter_map(project => describe_project(project, :without_changes))
  lines += overall.sponsors.filter_map(sponsor => compare_sponsor(sponsor))
  keeps_credit = actual.sponsors.any(sponsor => sponsor.kept > 0)
  left_out = if keeps_credit { "changes or kept credit" } else { "changes" }
  "Overall, compared with no {left_out}\n" + summary(lines)
}

fn compare_sponsor(sponsor: SponsorDifference) -> Text? {
  if sponsor.difference == 0 { return none }
  "{sponsor.name} {describe_difference(sponsor.difference)}"
}

fn position_tables(position: Position) -> List<Text> {
  projects: Rows = position.projects.map(project => {
    overspent = if project.shortfall() > 0 { show(project.shortfall()) } else { "-" }
    [project.name, show(project.funds), show(project.spent), show(project.unspent()), overspent]
  })

  sponsors: Rows = position.sponsors.map(sponsor => {
    [
      sponsor.name,
      show(sponsor.matching),
      show(sponsor.bonuses),
      show(sponsor.due()),
      show(sponsor.cap),
    ]
  })

  appeals: Rows = position.appeals.map(appeal => {
    reached = if appeal.is_reached { "yes" } else { "no" }
    [appeal.name, show(appeal.raised), show(appeal.target), reached]
  })

  var tables = List<Text>()
  add_table(edit tables, ["Project", "Received", "Spent", "Left", "Overspent"], projects)
  add_table(edit tables, ["Sponsor", "Matching", "Bonuses", "Total", "Cap"], sponsors)
  add_table(edit tables, ["Appeal", "Raised", "Target", "Reached"], appeals)
  tables
}

// There are none unless a sponsor is invoiced.
fn invoice_tables(ledger: Ledger) -> List<Text> {
  accounts: Rows = ledger.position().sponsors.filter_map(sponsor => {
    paid = try sponsor.paid
    [sponsor.name, show(sponsor.due()), show(paid), show(sponsor.owes()), show(sponsor.credit())]
  })

  if accounts.is_empty() { return [] }
  cash: Rows =
    ledger.cash().map(project => [project.name, show(project.awaited), show(project.cash)])
  var tables = List<Text>()
  add_table(edit tables, ["Account", "Due", "Paid", "Owes", "Credit"], accounts)
  add_table(edit tables, ["Project", "Awaited", "Cash"], cash)
  tables
}

fn add_table(edit tables: List<Text>, headings: List<Text>, rows: Rows) {
  if rows.is_empty() { return }
  tables.push(unicode.format_table([headings] + rows, [:left, :right, :right, :right, :right]))
}
