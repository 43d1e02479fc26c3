# Matched Gifts Unwound

A library that follows a refunded or redirected donation through sponsors' matching pledges and
challenge targets. It shows which conservation projects gain or lose money, which are now
overspent, and what each sponsor should get back. For a sponsor that's invoiced, it also keeps an
account of what has really been paid. A small command drives it.

## The command

    stet build src/unwind/main.stet -o tmp/unwind
    tmp/unwind examples/autumn.json             # what each change does, and where things stand
    tmp/unwind examples/autumn.json --sources   # each project's money, by source
    tmp/unwind BOOK --statement "Kea Bank"      # an invoiced sponsor's statement

Here is part of [the first report](examples/autumn.txt):

    2027-03-27: Aroha Ngata redirects gift G1 from Wetlands to Seabirds
        Wetlands  -$8,000.00  gift G1 from Aroha Ngata
        Seabirds  +$8,000.00  gift G1 from Aroha Ngata
        Wetlands  -$8,000.00  match for G1 from Kea Bank
        Wetlands    +$750.50  match for G3 from Kea Bank
        Seabirds  +$3,000.00  match for G1 from Tūī Trust
        Wetlands  -$5,000.00  bonus for Autumn Appeal from Moa Foods
      Autumn Appeal falls below its target of $9,000.00, with $1,250.50
      Wetlands loses $20,249.50, and is now overspent by $9,499.00
      Seabirds gains $11,000.00
      Refund $7,249.50 to Kea Bank
      Collect $3,000.00 more from Tūī Trust
      Refund $5,000.00 to Moa Foods

Each change is reported as of its own date, with the refunds that it calls for. If a new gift,
public or kept, makes refunded money due again, it has a section too, in the order that things
happened:

    2027-10-08: Ben Carter gives $200.00 to Wetlands, as gift G2
      Collect $200.00 again from Kea Bank

That's the rise in what's due from the sponsor, up to what's still out. A Refund line adds to what's
out, and any Collect line lowers it, as far as zero.

Each report is worked out afresh. **A gift that's entered late can shrink or erase a Refund line
that you've already acted on,** and nothing then says to collect that money. So after entering one,
compare the report with the last.

The "Overall" section after them compares the whole book with the same book without its changes or
its kept credit, and its heading names kept credit if there is any. So it also counts released
matching that later gifts took up, and a bonus that later gifts would have earned. It says how much
more or less each sponsor pays, and that isn't a refund or a payment. A book with no changes has no
such section.

### Invoiced sponsors

A sponsor is taken to pay as amounts fall due, unless it has `is_invoiced`. Then it has paid just
the book's `payments` from it, less the `refunds` to it. That money pays its matches, earliest gift
first, and then its bonuses. Any more is its credit, which belongs to no project and is all that can
be refunded. A change gives such a sponsor's standing, in place of a Refund or Collect line:

      Kea Bank pays $7,249.50 less, and can be refunded $2,249.50

Two more tables then end the report. A project awaits its unpaid matches and bonuses, and its cash
is what it has received, less that and its spending.

    Account          Due       Paid   Owes     Credit
    Kea Bank   $2,750.50  $5,000.00  $0.00  $2,249.50
    Moa Foods      $0.00      $0.00  $0.00      $0.00

    Project   Awaited        Cash
    Wetlands    $0.00  -$9,499.00
    Seabirds    $0.00  $11,000.00
    Kauri       $0.00     $500.00

In `--sources`, a line with an unpaid part ends as in "($3,000.00 awaited)". `--statement` lists
each payment, refund, and rise or fall in one sponsor's matches and bonuses, with the balance that
it then owes. It names no donor. It needs an invoiced sponsor's exact name, and can't go with
`--sources`.

A gift that's entered late can use up credit that has since been refunded or kept, and the book is
then refused. **Date such a gift after the refund's day.** It's then matched only if a pledge covers
that day, and kept credit has left room under the cap.

### Kept credit

If a sponsor says to keep its credit for a project, enter a refund with that project and a new
gift's id:

    {"date": "2027-10-06", "sponsor": "Kea Bank", "amount": 300,
     "keep_for": "Wetlands", "gift": "K1"}

It lowers what the sponsor has paid, like any refund, but the money stays, and becomes a gift from
the sponsor on that date. The gift counts towards each appeal that covers its project and date, so
it can earn a bonus. **No sponsor matches it,** since matching money never attracts a match. A
change on a later day can reduce or redirect it, which restores neither the credit nor the cap.

**Kept credit uses up the sponsor's cap, for good.** Before the gift counts towards anything, its
amount comes off:

1. the sponsor's unearned bonuses whose appeals closed before that day
2. what it has left for matching
3. its other unearned bonuses.

Bonuses go as they're listed, and are worth that much less from then on. The Cap column still gives
the whole cap, and Paid is still payments less refunds, kept or not.

The entry has a section in the report only if there's money to collect again. The statement says
"kept as gift K1, for Wetlands" in place of "refund", and `--sources` lists "gift K1 from Kea Bank".

### Exit codes and speed

The command writes no file. It exits with 0 after a report, even if a project is overspent, with 1
for a mistake in the book, with 2 for a wrong option or an unreadable file, and with 3 if the output
was lost, or 141 if its reader closed the pipe.

A book of 100,000 gifts, 10,000 changes and five sponsors takes about a second and 300 MB. The cost
grows with gifts times sponsors, and with changes times projects. With 200 sponsors, that many gifts
take about 10 seconds and 1 GB. With the five sponsors invoiced and 10,000 payments, it takes just
over a second and 450 MB. Memory grows with the matches that are granted, so 200 invoiced sponsors
that each match most of those gifts take about 30 seconds and 10 GB. Five sponsors that keep their
credit as 100,000 gifts take under half a second and 140 MB.

## The book

A book is one JSON object, such as [examples/autumn.json](examples/autumn.json). Only `projects` is
required, and entries may be in any order. Amounts are in dollars, to the cent, and dates are written
as `2027-03-01`. Fields in brackets may be left out, and an unknown field is refused.

| List | Each item |
|-|-|
| `projects` | A name |
| `sponsors` | `name`, `cap`, [`pledges`], [`bonuses`], [`is_invoiced`], which is false by default. The cap covers matching, bonuses and kept credit together |
| a sponsor's `pledges` | `covers`, [`pays`], [`for_every`], [`per_gift`]. It pays `pays` dollars for every `for_every` given, both 1 by default, up to `per_gift` for one gift |
| a sponsor's `bonuses` | `appeal`, `project`, `amount`. The project gets it once the appeal reaches its target |
| `appeals` | `name`, `covers`, `target`, [`counts_matching`], which is false by default |
| `gifts` | `id`, `donor`, `date`, `project`, `amount`, [`is_public`] |
| `spending` | `date`, `project`, `amount` |
| `changes` | `date`, `gift`, and `reduce_to`, `redirect_to` or both. Reduce to 0 for a full refund |
| `payments` | `date`, `sponsor`, `amount`, from an invoiced sponsor. Less the refunds that aren't kept, they can't go beyond its cap |
| `refunds` | `date`, `sponsor`, `amount`, to an invoiced sponsor, up to its credit at that moment. With both [`keep_for`] and [`gift`], it's kept for that project as a new gift with that id |

`covers` says which gifts count, by `projects`, [`opens`] and [`closes`]. Both days are included.

If several of one sponsor's pledges cover a gift, **the first that's listed applies,** even if a
later one pays more. So list the narrower pledge first. The book is refused if one earlier pledge of
the same sponsor covers every project and day of a later one.

**To move part of a gift, enter the gift as two, both under its original date, and redirect one.**
List them together, so that they keep the gift's place in the queue for matching. Rounding, and the
limit for one gift (`per_gift`), then apply to each part, so together they can get a little less
matching than the whole gift would, or up to twice that limit. Don't reduce the gift and enter a new
one. The book can't tell that from a second gift, so the part can count twice towards a target, and
the report can refund a bonus that was never earned.

Don't enter a sponsor's matching or bonus as a gift, since those are worked out for you. Set
`is_public` to false for a sponsor's separate gift, or for matching from elsewhere, such as a
donor's employer. It then funds its project, but isn't matched and counts towards no target.

**A sponsor's money that's entered as a gift under another spelling isn't spotted.** A public gift
from "kea bank" is refused, but one from "Kea Bank Ltd", or from "Tui Trust" for "Tūī Trust", is
taken as any other donor's. It's then matched, counts towards targets, and pays nothing that the
sponsor owes. Enter an invoiced sponsor's money under `payments`.

[NOTES.md](NOTES.md) has the choices made where the spec is silent.

## The library

To use the library in another Stet project, run `stet add DIR charity/matched_gifts` there, where
DIR is this folder, and write `import charity/matched_gifts`. It does no input or output.
[matched_gifts.stet](matched_gifts.stet) lists all that it offers, and
[examples/what_if.stet](examples/what_if.stet) is a short program that uses it.

| Call | What it does |
|-|-|
| `Ledger.new(terms)` | Starts from the projects, sponsors and appeals |
| `ledger.give(gift)`, `ledger.spend(spending)` | Take entries, in order of date |
| `ledger.change(change)` | Returns each movement of money, and the effects on projects, sponsors and appeals. To try a change out, make it on a copy |
| `ledger.pay(payment)`, `ledger.refund(refund)` | Take an invoiced sponsor's payment, or a refund to it, which may be kept |
| `ledger.position()`, `ledger.holdings(project)` | Give the totals, and a project's money by source |
| `ledger.awaited()`, `ledger.cash()`, `ledger.statement(name)` | Give each unpaid match and bonus, each project's cash, and a sponsor's statement |
| `Book.from_json(bytes)`, `book.replay()` | Read a whole book, and run it through a ledger. A replay's `outcomes` are the changes', and its `gift_outcomes` say what to collect again |
| `report_changes(replay)`, `report_sources(ledger)`, `report_statement(statement)` | Return the text that the command prints |

A ledger fails with a `Refusal`, and a replay with a `Mistake`, which adds the entry at fault. In a
change's effects, an invoiced sponsor's `refund` and `extra` are always 0, and `invoiced` has the
difference and its balance. Payments and refunds are both `Transfer`s, but `pay` refuses one with
`keep_for` or `gift`. A kept gift has `is_kept`, and isn't public. Only `refund` can make one, so
`give` refuses it. A position gives each sponsor's whole `cap`, and all that it has `kept`.

## What's proved, and what's tested

These rules are proved of a ledger, whatever its terms and entries. Reading a book, printing a
report and never crashing aren't proved. The end of this section lists what's only tested.

Sponsors and matching:

- A sponsor's matching and bonuses together are never beyond its cap less its kept credit.
- A pledge covers just the public gifts to its projects, from its first day to its last. An appeal
  does the same, and covers kept gifts too.
- Each sponsor offers a gift the full rate of its first pledge that covers it, rounded down, up to
  the limit for one gift and the cap.
- No terms are accepted in which one pledge covers every project and day of a later one from the
  same sponsor.
- Matching is worked out from the gifts alone, and one that's marked as not public gets none. No
  public gift's donor has a name that counts as a sponsor's.
- A sponsor's money for matching is its cap, less its kept credit and what's left of all its
  bonuses, earned or not. A new gift gets what it's offered while that money lasts, and none of it
  is left over while a gift lacks matching.
- In a change, no gift gains matching, not even the changed one, while an earlier gift lacks what
  that sponsor offers it. A sponsor gets matching back only if no gift lacks it.
- A change leaves every other gift as it was, and takes no matching from it. The changed gift keeps
  as much of its match as it's still offered, and none if it's refunded in full.

Projects and appeals:

- A project's account holds just its own gifts, the matches granted to them and the bonuses that it
  has earned, each in full and under its own source. So a project that a gift has left keeps none of
  it, nor of its matches.
- A project's funds are the sum of its named sources, and its holdings list each of those once.
- What a sponsor is shown to pay equals all the matches and bonuses that the projects hold from it.
- An appeal has raised just the gifts that it covers, as they now stand, and their matching if it
  says so. A bonus is earned exactly while that's at or above the target.
- Spending is charged to its own project alone, and nothing else changes what a project has spent.
  Its shortfall is its own spending beyond its own funds.

Invoiced sponsors:

- A sponsor is charged just its matches and its earned bonuses.
- What it has paid is just its own payments less its refunds, kept or not. That's never beyond its
  cap less its kept credit.
- All that it has paid is in its matches, its bonuses or its credit. It has no credit while a match
  or a bonus is unpaid, and a position shows its credit.
- A refund is accepted only out of the sponsor's credit at that moment. One that's kept may then
  earn a bonus that the sponsor owes.
- A change never asks for a refund to an invoiced sponsor, nor for an extra payment. It gives the
  sponsor's balance, which is what's then due less what it has paid.
- Money that has paid a match or a bonus stays with it, as far as it's still due. Other money pays
  the earliest unpaid match first, and pays no bonus while a match is unpaid.
- Payments, and refunds that aren't kept, alter no gift, match, bonus, target or project's account.
- The amounts that are listed as awaited add up to all that's unpaid, and none is more than its
  project holds from that source. A project's cash is its funds, less what it's listed as awaiting
  and what it has spent. That each amount is listed under the right project is only tested, and a
  project's cash depends on that.

Kept credit:

- A refund that's kept lowers what its sponsor has paid by just its amount, and makes one new gift,
  with its id, project, date and amount, and the sponsor as the donor.
- That project gains just that amount from the gift. No other money comes to or leaves any project,
  apart from bonuses.
- Just that amount comes off that sponsor's cap, in the order given above, and never off a match or
  an earned bonus. Nothing else alters a sponsor's kept credit or what its bonuses are worth, not
  even a change to the kept gift.
- No sponsor ever matches a kept gift, and neither a gift nor a payment can be entered as one.
  Changing one doesn't alter what an invoiced sponsor has paid.

Entries and results:

- A ledger keeps to the projects, sponsors and appeals that it started from, apart from the bonuses
  that kept credit lowers. A position shows each of them with its own totals.
- A gift, spending, a change, a payment or a refund is accepted exactly when none of the reasons to
  refuse it applies. One that's refused changes nothing.
- A change does to its gift just what was asked. Its movements add up to the difference in each
  project's money from each source.
- A change's gains, refunds and targets are the differences from just before it to just after it. So
  a sponsor is never refunded more than was then due. That it's collected again when a later gift
  makes it due is only tested.
- A book's entries are sorted by date, with none lost or repeated. Within a day, gifts come first,
  then spending, changes, payments and refunds, each in the book's order. There's one outcome for
  each change.

The ledger's claims are in src/ledger.stet. src/agreement.stet defines what they say of the accounts
and appeals, and src/proofs/ has their lemmas. src/billing.stet and src/invoice.stet define what
they say of invoiced sponsors, and src/matching.stet how kept credit uses up a cap.

The proofs stop at the ledger and the sorting. These are only tested:

- By examples, and against a slow model on generated books: that valid terms are accepted, that a
  replay gives each sorted entry to the ledger, the overall comparison, a statement's lines and
  closing balance, the Owes column, and that each awaited amount is listed under its own project and
  source. The model also checks the ledger's totals, sources and outcomes after every step, and that
  a report gives just the refunds, payments and standings that the changes and gifts caused. It has
  three projects, three sponsors with up to two pledges and three bonuses each, two appeals, four
  days and amounts of a few cents.
- On generated books of up to 14 entries: that acting on each Refund and Collect line leaves the
  charity with just what's due from a sponsor that isn't invoiced.
- On generated spellings of one name: which of them count as the same name or id.
- By examples alone: that other mistaken terms are refused, which reason a refusal gives and the most
  that it says was allowed, the order of a change's movements, reading a book, the rest of the
  printed text and the exit codes.

Checked at run time: that the amounts aren't too large to add up, which is refused as a mistake.
That no total then overflows is only tested. Indexes and arithmetic that aren't proved safe are
guarded, so a bug there would stop the program.
