# Notes

## Rules that must always hold
1. Neither what's due from a sponsor, in matching and bonuses together, nor what an invoiced one has
   paid, less its refunds, kept or not, ever exceeds its cap less its kept credit.
2. Matching money never attracts a match itself. So a kept gift is never matched, by any sponsor,
   even after it's redirected, and even if the credit was paid ahead.
3. A change to one gift never takes matching away from another. What it releases goes to the
   earliest eligible gift still lacking it, and only what no gift lacks goes back to the sponsor.
4. A bonus, less any kept credit that came off it, is due exactly while its appeal is at or above
   its target.
5. Money restricted to one project never covers another's shortfall.
6. Every cent keeps a named source.
7. Every cent that an invoiced sponsor has paid is in exactly one place: a named match or bonus, its
   credit, a refund, or a kept gift to the project that it chose.
8. An invoiced sponsor has no credit while anything of its own is unpaid, and only credit is
   refunded or kept. So it's never refunded money that it hasn't paid, or that's still due.
9. When money that a report says to refund falls due again, that report says to collect it, exactly
   once. A book doesn't record which Refund lines were acted on, so this holds within one report.

## Other rules
These are the rules that neither SPEC.md nor README.md gives.

Matching and changes:
- A sponsor's pledges share one cap, so matching that's released from one can go to a gift under
  another. To keep two apart, enter the sponsor twice under different names.
- A pledge that's hidden only by several earlier ones together is accepted, and never applies. One
  that's hidden by a single pledge is refused, whatever their rates.
- A changed gift keeps its original date, and so its place in the queue for matching. It can be
  redirected into a pledge or an appeal that has closed, even years later, and the sponsor is then
  asked for the match and any bonus. If that sponsor has nothing left, the gift waits for matching
  to be released.
- There's no unrestricted money. Every gift is for one project, and nothing but a donor's
  redirection moves it. A general fund can be entered as a project of its own.

Refusals:
- One mistake refuses the whole book, and only the first is named. It's named ahead of a statement's
  wrong name.
- A change is refused if it raises the gift, leaves it as it is, comes before it, or is to a gift
  with nothing left.
- A sponsor is refused if its bonuses add up to more than its cap, or if two of them are for the
  same appeal and the same project.
- A payment or a refund is refused if its sponsor is unknown or isn't invoiced, or if it's of
  nothing. If it's beyond the cap or the credit, the message gives the most that was allowed.
- A refund is refused if it has only one of `keep_for` and `gift`, if that project is unknown, or if
  another gift has that id. A null counts as no field.

Names:
- Two names count as the same if they differ only in case, invisible characters, spaces at the ends,
  or the kind and number of spaces between words. No two projects, sponsors or appeals can have the
  same name, and nor can a sponsor and a public gift's donor.
- No two gifts can have the same id, compared in that way, except that case counts.
- A reference to a name or to a gift's id has to be exact.
- A name or an id is refused if it has a control character, or only spaces and invisible characters.

The report:
- A Refund line stands even if a later gift makes the money due again. What a new gift makes due
  beyond the most that ever was has no line.
- What's still out is one sum for each sponsor. So a refunded bonus can be collected again as a
  match, and a refunded match as a bonus.
- A later change to a gift doesn't alter the gift's own section, or the statement's line for a kept
  gift. The overall section's heading names kept credit even if that gift is reduced to nothing.
- Payments, and refunds that aren't kept, alter no line of the overall section.

Invoiced sponsors:
- A sponsor's money pays its bonuses as they're listed, and pays part of a match or a bonus if
  that's all that is left. Credit pays new ones as they fall due.
- Money goes with a redirected gift's match. A fall in a match or a bonus cancels the unpaid part
  first. Money that's freed is used like a payment, once the whole change is worked out.
- A statement's lines are in the order that things happened. A bonus that's due from the start comes
  first, and a new gift's match or a kept gift's line comes before the bonuses that it earns. A
  change's lines are as the report lists them, so a match that follows its gift to another project
  has two.

Kept credit:
- A sponsor can keep all its credit, and then owe what's left of a bonus that its own gift has
  earned.
- An appeal with no last day never counts as closed. A closed bonus that kept credit came off stays
  worth less, even if a redirected gift earns it later.
- Using up the cap adds no line to a statement, since it takes only what isn't due.
- What a change takes off a kept gift goes back to its donor, as with any gift.
- One refund is kept for one project. To split credit between projects, enter two refunds.
