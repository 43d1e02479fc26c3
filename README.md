# Matched Gifts Unwound

Sponsors often add their own money to the public's gifts to a conservation charity. When a donor
later reduces a gift, or redirects it to another project, some of that money has to move too. This
library works out what moves. It tells the treasurer which projects gain or lose money, which are
now overspent, and what to refund to each sponsor or collect from it. A small command drives it.

It uses these words:

- A **gift** is money that a donor gives to one project, and a **change** reduces or redirects one.
- A **match** is money that a sponsor adds to a public gift, for the same project. The sponsor's
  **pledge** says which gifts it matches and at what rate, such as dollar for dollar. Each sponsor
  matches a gift separately.
- An **appeal** is a drive to raise a **target** from gifts to certain projects.
- A **bonus** is a fixed sum that a sponsor pays to a project if an appeal reaches its target. It's
  lost again if a change takes the appeal below that target.
- A **cap** is the most that a sponsor will pay in all. Its bonuses are set aside from the cap
  first, whether they're earned or not, and the rest matches the earliest gifts until it runs out.
  If a change releases some of that money, it goes to the earliest gifts that still lack a match.
- A project is **overspent** if it has spent more than it has received.
- The **book** is a file in which the treasurer enters all of this.

## Running it

Build the command from this folder:

    stet build src/unwind/main.stet -o tmp/unwind

Here is a small book. Kea Bank matches gifts to Wetlands dollar for dollar until 30 September, and
Moa Foods pays a bonus of $500 if the Spring appeal raises $1,000. Aroha Ngata gives $1,000,
Wetlands spends $2,000, and she then reduces her gift to $700.

```console
$ cat examples/spring.json
{
  "projects": ["Wetlands", "Seabirds"],
  "appeals": [
    {"name": "Spring", "target": 1000, "covers": {"projects": ["Wetlands"], "closes": "2027-10-31"}}
  ],
  "sponsors": [
    {"name": "Kea Bank", "cap": 1000,
     "pledges": [{"covers": {"projects": ["Wetlands"], "closes": "2027-09-30"}}]},
    {"name": "Moa Foods", "cap": 500,
     "bonuses": [{"appeal": "Spring", "project": "Wetlands", "amount": 500}]}
  ],
  "gifts": [
    {"id": "G1", "donor": "Aroha Ngata", "date": "2027-09-01",
     "project": "Wetlands", "amount": 1000}
  ],
  "spending": [{"date": "2027-09-20", "project": "Wetlands", "amount": 2000}],
  "changes": [{"date": "2027-10-05", "gift": "G1", "reduce_to": 700}]
}
```

Give the command that book, and it prints the report:

```console
$ tmp/unwind examples/spring.json
2027-10-05: Aroha Ngata reduces gift G1 from $1,000.00 to $700.00
    Wetlands  -$300.00  gift G1 from Aroha Ngata
    Wetlands  -$300.00  match for G1 from Kea Bank
    Wetlands  -$500.00  bonus for Spring from Moa Foods
  Spring falls below its target of $1,000.00, with $700.00
  Wetlands loses $1,100.00, and is now overspent by $600.00
  Refund $300.00 to Kea Bank
  Refund $500.00 to Moa Foods

Overall, compared with no changes
  Spring misses its target of $1,000.00, with $700.00
  Wetlands loses $1,100.00, and ends overspent by $600.00
  Kea Bank pays $300.00 less
  Moa Foods pays $500.00 less

Project    Received      Spent   Left  Overspent
Wetlands  $1,400.00  $2,000.00  $0.00    $600.00
Seabirds      $0.00      $0.00  $0.00          -

Sponsor    Matching  Bonuses    Total        Cap
Kea Bank    $700.00    $0.00  $700.00  $1,000.00
Moa Foods     $0.00    $0.00    $0.00    $500.00

Appeal   Raised     Target  Reached
Spring  $700.00  $1,000.00       no
```

Wetlands loses $300 of the gift, $300 of its match and the whole bonus, so the treasurer has two
sponsors to refund. To see where each project's money now comes from, add `--sources`:

```console
$ tmp/unwind examples/spring.json --sources
Wetlands has received $1,400.00
  $700.00  gift G1 from Aroha Ngata
  $700.00  match for G1 from Kea Bank

Seabirds has received $0.00
```

There's a larger book in [examples/autumn.json](examples/autumn.json), in which a gift is redirected
and its matching passes to another. Its report is [examples/autumn.txt](examples/autumn.txt).

### Reading the report

Each change has a section, which is worked out as of its own date. It lists the money that moved,
and then what that means for each appeal, project and sponsor. A Refund line says to pay a sponsor
back, and a Collect line says to ask it for more.

If a new gift makes refunded money due again, it has a section too, in the order that things
happened. If Kea Bank's pledge were still open, a gift on 8 October would add this:

    2027-10-08: Ben Carter gives $200.00 to Wetlands, as gift G2
      Collect $200.00 again from Kea Bank

That amount is the rise in what's due from the sponsor, up to what has been refunded and is still
out. A Refund line adds to what's out, and any Collect line lowers it, as far as zero.

The Overall section compares the whole book with the same book without its changes. So it also
counts released matching that later gifts took up, and a bonus that later gifts would have earned.
**It says how much more or less each sponsor pays, and that isn't a refund or a payment.** A book
with no changes has no such section. The tables at the end say where everything now stands.

The command writes no file. It exits with 0 after a report, even if a project is overspent, and with
1 for a mistake in the book. It exits with 2 for a wrong option or an unreadable file, with 3 if the
output was lost, and with 141 if its reader closed the pipe.

## Writing a book

A book is one JSON object, which has the lists below. Only `projects` is required. Amounts are in
dollars, to the cent, and dates are written as `2027-03-01`. Fields in brackets may be left out, and
an unknown field is refused.

| List | The fields of each item | What they mean |
|-|-|-|
| `projects` | | Each item is just a name. |
| `sponsors` | `name`, `cap`, [`pledges`], [`bonuses`], [`is_invoiced`] | A sponsor isn't [invoiced](#invoiced-sponsors) unless it says so. |
| a sponsor's `pledges` | `covers`, [`pays`], [`for_every`], [`per_gift`] | The sponsor pays `pays` dollars for every `for_every` given, and both are 1 by default. It pays at most `per_gift` for one gift, and a match is rounded down to the cent. |
| a sponsor's `bonuses` | `appeal`, `project`, `amount` | The project gets the amount while the appeal is at or above its target. |
| `appeals` | `name`, `covers`, `target`, [`counts_matching`] | Matches count towards the target only if `counts_matching` is true. Bonuses never do. |
| `gifts` | `id`, `donor`, `date`, `project`, `amount`, [`is_public`] | A gift is public by default. One that isn't funds its project, but isn't matched and counts towards no target. |
| `spending` | `date`, `project`, `amount` | Spending is accepted even if the project can't afford it. |
| `changes` | `date`, `gift`, and `reduce_to`, `redirect_to` or both | To refund a gift in full, reduce it to 0. A redirection moves all that's left of the gift. |
| `payments` | `date`, `sponsor`, `amount` | An invoiced sponsor paid this. Its payments, less the refunds that aren't kept, can't go beyond its cap. |
| `refunds` | `date`, `sponsor`, `amount`, [`keep_for`], [`gift`] | An invoiced sponsor got this back, out of its credit at that moment. With the last two fields, it's [kept](#kept-credit). |

`covers` says which gifts count, by `projects`, [`opens`] and [`closes`]. Both days are included.

Entries may be listed in any order, and are taken by date. Within a day, gifts come first, then
spending, changes, payments and refunds, each in the order that the book lists them.

[NOTES.md](NOTES.md) has the finer rules, such as which names count as the same.

### What to watch for

**A gift that's entered late can shrink or erase a Refund line that you've already acted on,** and
nothing then says to collect that money. Each report is worked out afresh, and a book doesn't record
which Refund lines were acted on. So after entering such a gift, compare the report with the last.

**Delete a change that was entered by mistake, and don't reverse it.** If a gift is redirected and
then redirected back, its match may have passed to other gifts, which keep it.

**A payment or spending that's entered twice counts twice.** Neither has an id, so nothing spots the
second one.

**To move part of a gift, enter the gift as two, both under its original date, and redirect one.**
List them together, so that they keep the gift's place in the queue for matching. Rounding, and the
limit for one gift (`per_gift`), then apply to each part, so together they can get a little less
matching than the whole gift would, or up to twice that limit. Don't reduce the gift and enter a new
one. The book can't tell that from a second gift, so the part can count twice towards a target, and
the report can refund a bonus that was never earned.

**If several of one sponsor's pledges cover a gift, the first that's listed applies,** even if a
later one pays more. So list the narrower pledge first. The book is refused if one earlier pledge of
the same sponsor covers every project and day of a later one.

**Don't enter a sponsor's matching or bonus as a gift,** since those are worked out for you. Set
`is_public` to false for a sponsor's separate gift, or for matching from elsewhere, such as a
donor's employer.

**A sponsor's money that's entered as a gift under another spelling isn't spotted.** A public gift
from "kea bank" is refused, but one from "Kea Bank Ltd", or from "Tui Trust" for "Tūī Trust", is
taken as any other donor's. It's then matched, counts towards targets, and pays nothing that the
sponsor owes. Enter an invoiced sponsor's money under `payments`.

## Invoiced sponsors

A sponsor is taken to pay as amounts fall due, unless it has `is_invoiced`. Then it has paid just
the book's `payments` from it, less the `refunds` to it, and it may pay ahead. That money pays its
matches, earliest gift first, and then its bonuses. Any more is its **credit,** which belongs to no
project and is all that can be refunded.

[examples/invoiced.json](examples/invoiced.json) is the first book, except that Kea Bank is invoiced
and pays $1,000 on 10 September. In place of a Refund or Collect line, a change says where such a
sponsor stands just after it:

```console
$ tmp/unwind examples/invoiced.json | grep "can be refunded"
  Kea Bank pays $300.00 less, and can be refunded $300.00
```

Two more tables end the report. A project **awaits** its unpaid matches and bonuses. Its **cash** is
what it has received, less what it awaits and what it has spent.

```console
$ tmp/unwind examples/invoiced.json | tail -n 6
Account       Due       Paid   Owes   Credit
Kea Bank  $700.00  $1,000.00  $0.00  $300.00

Project   Awaited      Cash
Wetlands    $0.00  -$600.00
Seabirds    $0.00     $0.00
```

In `--sources`, a line with an unpaid part ends as in "($300.00 awaited)".

A statement lists each payment, each refund, and each rise or fall in one sponsor's matches and
bonuses, with the balance that it then owes. It names no donor. `--statement` needs an invoiced
sponsor's exact name, and can't go with `--sources`.

```console
$ tmp/unwind examples/invoiced.json --statement "Kea Bank"
Statement for Kea Bank
  2027-09-01  +$1,000.00  $1,000.00  match for G1, to Wetlands
  2027-09-10  -$1,000.00      $0.00  payment
  2027-10-05    -$300.00   -$300.00  match for G1, to Wetlands
Kea Bank can be refunded $300.00
```

A gift that's entered late can use up credit that has since been refunded or kept, and the book is
then refused. **Date such a gift after the refund's day.** It's then matched only if a pledge covers
that day, and kept credit has left room under the cap.

### Kept credit

If a sponsor tells the charity to keep its credit for a project, enter a refund with that project
and a new gift's id. For Kea Bank's $300, add this list to the book:

    "refunds": [{"date": "2027-10-06", "sponsor": "Kea Bank", "amount": 300,
                 "keep_for": "Wetlands", "gift": "K1"}]

It lowers what the sponsor has paid, like any refund, but the money stays, and becomes a gift from
the sponsor on that date. The gift counts towards each appeal that covers its project and date, even
one that doesn't count matching, so it can earn a bonus. **No sponsor matches it,** since matching
money never attracts a match. A change on a later day can reduce or redirect it, which restores
neither the credit nor the cap.

**Kept credit uses up the sponsor's cap, for good.** Before the gift counts towards anything, its
amount comes off these, in order:

1. The sponsor's unearned bonuses whose appeals closed before that day.
2. What it has left for matching.
3. Its other unearned bonuses.

Bonuses go as they're listed, and are worth that much less from then on. The Cap column still gives
the whole cap, and Paid is still payments less refunds, kept or not.

The entry has a section in the report only if there's money to collect again. Overall compares the
book with one that has no kept credit either, and its heading says so. The statement says "kept as
gift K1, for Wetlands" in place of "refund", and `--sources` lists "gift K1 from Kea Bank".

## Large books

A book of 100,000 gifts, 10,000 changes and five sponsors takes about a second and 300 MB. If those
sponsors are invoiced and make 10,000 payments, it takes just over a second and 450 MB. Five
sponsors that keep their credit as 100,000 gifts take under half a second and 140 MB.

The time grows with gifts times sponsors, and with changes times projects. With 200 sponsors,
100,000 gifts take about 10 seconds and 1 GB. Memory grows with the matches that are granted, so 200
invoiced sponsors that each match most of those gifts take about 30 seconds and 10 GB.

**Many bonuses, or many broad appeals, slow a large book.** With 100,000 gifts, five invoiced
sponsors that each have a bonus for 100 appeals take nearly 10 seconds, and for 500 appeals about
40. That many gifts can take 25 seconds if 200 appeals each cover 200 projects.

## The library

To use the library in another Stet project, run `stet add DIR charity/matched_gifts` there, where
DIR is this folder, and write `import charity/matched_gifts`. It does no input or output. Its main
type is the `Ledger`, which takes one entry at a time, and keeps track of where all the money is.
[matched_gifts.stet](matched_gifts.stet) lists all that it offers, and
[examples/what_if.stet](examples/what_if.stet) is a short program that uses it.

| Call | What it does |
|-|-|
| `Ledger.new(terms)` | It starts a ledger from the projects, sponsors and appeals. |
| `ledger.give(gift)`, `ledger.spend(spending)` | They take entries, in order of date. |
| `ledger.change(change)` | It returns each movement of money, and the effects on projects, sponsors and appeals. To try a change out, make it on a copy. |
| `ledger.pay(payment)`, `ledger.refund(refund)` | They take an invoiced sponsor's payment, or a refund to it, which may be kept. |
| `ledger.position()`, `ledger.holdings(project)` | They give the totals, and a project's money by source. |
| `ledger.awaited()`, `ledger.cash()`, `ledger.statement(name)` | They give each unpaid match and bonus, each project's cash, and a sponsor's statement. |
| `Book.from_json(bytes)`, `book.replay()` | They read a whole book, and run it through a ledger. A replay's `outcomes` are the changes', and its `gift_outcomes` say what to collect again. Its `overall` has the comparison, even if the book has no changes. |
| `report_changes(replay)`, `report_sources(ledger)`, `report_statement(statement)` | They return the text that the command prints. |

A ledger fails with a `Refusal`, and a replay with a `Mistake`, which adds the entry at fault. In a
change's effects, an invoiced sponsor's `refund` and `extra` are always 0, and `invoiced` has the
difference and its balance. Payments and refunds are both `Transfer`s, but `pay` refuses one with
`keep_for` or `gift`. A kept gift has `is_kept`, and isn't public. Only `refund` can make one, so
`give` refuses it. A position gives each sponsor's whole `cap`, and all that it has `kept`.

## What's proved, and what's only tested

A proved rule holds for every ledger, whatever its terms and entries. A tested one has held for the
cases that were tried. These are the rules that a treasurer relies on most, and they're proved:

- **No sponsor pays beyond its cap.** Neither what's due from a sponsor nor what an invoiced one has
  paid is ever more than its cap less its kept credit.
- **Matching money never attracts a match.** Only public gifts are matched, so a match, a bonus and
  a kept gift never are. No public gift's donor has a sponsor's name. Which other spellings count as
  that name is only tested.
- **Released matching goes to the earliest eligible gift that lacks it.** In a change, no gift gains
  matching from a sponsor while an earlier one lacks what that sponsor offers it, and no other gift
  loses any. A sponsor gets matching back only if no gift lacks it.
- **A bonus is due exactly while its appeal is at or above its target.**
- **One project's money never covers another's shortfall.** A project holds just its own gifts,
  their matches and the bonuses that it has earned. It's overspent by its own spending beyond those.
- **Every cent has a named source.** A project's funds are the sum of its sources, and what's due
  from a sponsor equals all the matches and bonuses that the projects hold from it.
- **A change refunds a sponsor that isn't invoiced just the fall in what's due from it,** and
  collects just the rise. An invoiced sponsor can be refunded only out of its credit.

The proofs stop at the ledger and at sorting a book's entries. **Reading a book, passing its entries
to the ledger and printing the report are only tested.** So are the lines that say to collect money
again, the Overall section and statements. It isn't proved that the program never crashes.

### The other rules that are proved

These are about matching and appeals:

- A pledge covers just the public gifts to its projects, from its first day to its last. An appeal
  does the same, and covers kept gifts too.
- Each sponsor offers a gift the full rate of its first pledge that covers it, rounded down, up to
  the limit for one gift and the cap.
- No terms are accepted in which one pledge covers every project and day of a later one from the
  same sponsor.
- A sponsor's money for matching is its cap, less its kept credit and what's left of all its
  bonuses, earned or not. A new gift gets what it's offered, or the rest of that money if that's
  less. None of it is left over while a gift lacks matching.
- A changed gift keeps as much of its match as it's still offered, and none if it's refunded in
  full. A project that it has left keeps none of it, nor of its matches.
- An appeal has raised just the gifts that it covers, as they now stand, and their matching if it
  says so.

These are about invoiced sponsors:

- A sponsor is charged just its matches and its earned bonuses, and has paid just its own payments
  less its refunds, kept or not.
- All that it has paid is in its matches, its bonuses or its credit. It has no credit while a match
  or a bonus is unpaid, and a position shows its credit.
- A change never asks for a refund to an invoiced sponsor, nor for an extra payment. It gives the
  sponsor's balance, which is what's then due less what it has paid.
- Money that has paid a match or a bonus stays with it, as far as it's still due. Other money pays
  the earliest unpaid match first, and pays no bonus while a match is unpaid.
- Payments, and refunds that aren't kept, alter no gift, match, bonus, target or project's account.
- The amounts that are listed as awaited add up to all that's unpaid, and none is more than its
  project holds from that source. A project's cash is its funds, less what it's listed as awaiting
  and what it has spent. That each amount is listed under the right project is only tested, and a
  project's cash depends on that.

These are about kept credit:

- A refund that's kept makes one new gift, with its id, project, date and amount, and the sponsor as
  the donor. Neither a gift nor a payment can be entered as kept credit.
- That project gains just that amount from the gift. No other money comes to or leaves any project,
  apart from bonuses.
- Just that amount comes off that sponsor's cap, in the order given above, and never off a match or
  an earned bonus. Nothing else alters a sponsor's kept credit or what its bonuses are worth, not
  even a change to the kept gift.

These are about entries and results:

- A ledger keeps to the projects, sponsors and appeals that it started from. A position shows each
  of them with its own totals, and a project's holdings list each of its sources once.
- A gift, spending, a change, a payment or a refund is accepted exactly when none of the reasons to
  refuse it applies. One that's refused changes nothing.
- Spending is charged to its own project alone, and nothing else changes what a project has spent.
- A change does to its gift just what was asked, and leaves every other gift as it was. Its
  movements add up to the difference in each project's money from each source. Its gains and targets
  compare just before it with just after it.
- A book's entries are sorted in the order given above, with none lost or repeated. There's one
  outcome for each change.

The ledger's claims are in src/ledger.stet and src/ledger/. src/agreement.stet defines what they say
of the accounts and appeals, and src/proofs/ has their lemmas. src/billing.stet and src/invoice.stet
define what they say of invoiced sponsors, and src/matching.stet how kept credit uses up a cap.

### How the rest is tested

Examples, and a slow model on generated books, test that valid terms are accepted and that a replay
gives each sorted entry to the ledger. They also test the overall comparison, a statement's lines
and closing balance, the Owes column, and that each awaited amount is listed under its own project
and source. The model checks the ledger's totals, sources and outcomes after every step, and that a
report gives just the refunds, payments and standings that the changes and gifts caused. It has
three projects, three sponsors with up to two pledges and three bonuses each, two appeals, four days
and amounts of a few cents.

Generated books of up to 14 entries test that acting on each Refund and Collect line leaves the
charity with just what's due from a sponsor that isn't invoiced. Generated spellings of one name
test which of them count as the same name or id.

Examples alone test that other mistaken terms are refused, which reason a refusal gives, and the
most that it says was allowed. They also test the order of a change's movements, reading a book, the
rest of the printed text and the exit codes. A script runs each command above that begins with `$`.

A book whose amounts are too large to add up is refused as a mistake. That no total then overflows
is only tested. Indexes and arithmetic that aren't proved safe are checked as the program runs, so a
bug there would stop it.

To check all of this, run `stet prove --thorough` and `stet test --thorough --scripts`.
