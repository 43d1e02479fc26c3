// Follows a refunded or redirected gift through matching pledges and challenge targets, to show
// which projects gain or lose money, and what each sponsor should get back.
pub module

import ./src/accounts
import ./src/book
import ./src/cash
import ./src/change
import ./src/collector
import ./src/effects
import ./src/ledger
import ./src/money
import ./src/overall
import ./src/position
import ./src/refusal
import ./src/report
import ./src/spending
import ./src/statement
import ./src/terms
import ./src/transfers

// What's agreed before the first gift.
pub type Terms = terms.Terms
pub type Sponsor = terms.Sponsor
pub type Pledge = terms.Pledge
pub type Bonus = terms.Bonus
pub type Appeal = terms.Appeal
pub type Scope = terms.Scope

// A ledger, and the entries that it takes in order of date.
pub type Ledger = ledger.Ledger
pub type Gift = terms.Gift
pub type Spending = spending.Spending
pub type Change = change.Change
pub type Transfer = transfers.Transfer
pub type Refusal = refusal.Refusal

// What a change did.
pub type Outcome = change.Outcome
pub type Movement = accounts.Movement
pub type Effects = effects.Effects
pub type ProjectEffect = effects.ProjectEffect
pub type SponsorEffect = effects.SponsorEffect
pub type InvoiceEffect = effects.InvoiceEffect
pub type AppealEffect = effects.AppealEffect

// What a later gift made due again.
pub type GiftOutcome = collector.GiftOutcome
pub type Collection = collector.Collection

// Where things stand.
pub type Position = position.Position
pub type ProjectPosition = position.ProjectPosition
pub type SponsorPosition = position.SponsorPosition
pub type AppealPosition = position.AppealPosition
pub type Holding = accounts.Holding
pub type Source = accounts.Source
pub type Awaited = cash.Awaited
pub type ProjectCash = cash.ProjectCash

// An invoiced sponsor's history.
pub type Statement = statement.Statement
pub type StatementLine = statement.StatementLine
pub type Reason = statement.Reason

// A whole book, whose entries may be in any order.
pub type Book = book.Book
pub type Entry = book.Entry
pub type Mistake = book.Mistake
pub type Replay = book.Replay
pub type Overall = overall.Overall
pub type SponsorDifference = overall.SponsorDifference

// The values in all of those. To test one that comes from outside, use `of`, as in `Name.of(text)`.
pub type Dollars = money.Dollars
pub type Amount = money.Amount
pub type Name = terms.Name
pub type Projects = terms.Projects
pub type Ratio = terms.Ratio

// Formats money as in "$1,234.50" or "-$0.05".
pub fn show(dollars: Dollars) -> Text { money.show(dollars) }

// Reports each change, and each gift that makes refunded money due again, in the order that they
// happened. Then come what the changes amount to together, and where everything now stands.
pub fn report_changes(replay: Replay) -> Text { report.changes(replay) }

// Lists every project's funds by source.
pub fn report_sources(ledger: Ledger) -> Text { report.sources(ledger) }

// Lists all that has changed an invoiced sponsor's balance, and says where it now stands.
pub fn report_statement(statement: Statement) -> Text { report.sponsor_statement(statement) }
