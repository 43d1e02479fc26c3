# Notes

## Rules that must always hold
1. Neither what's due from a sponsor, in matching and bonuses together, nor what an invoiced one has
   paid, less its refunds, kept or not, ever exceeds its cap less its kept credit.
2. Matching money never attracts a match itself. So a kept gift is never matched, by any sponsor,
   even after it's redirected, and even if the credit was paid ahead.
3. A change to one gift never takes matching away from another. What it releases goes to the
   earliest eligible gift still lacking it, and only what no gift lacks goes back to the sponsor.
4. A bonus, less any kept credit that came off it, is due exactly while its appeal is at or above
   its target.
5. Money restricted to one project never covers another's shortfall.
6. Every cent keeps a named source.
7. Every cent that an invoiced sponsor has paid is in exactly one place: a named match or bonus, its
   credit, a refund, or a kept gift to the project that it chose.
8. An invoiced sponsor has no credit while anything of its own is unpaid, and only credit is
   refunded or kept. So it's never refunded money that it hasn't paid, or that's still due.
9. When money that a report says to refund falls due again, that report says to collect it, exactly
   once. A book doesn't record which Refund lines were acted on, so this holds within one report.

## Other rules
- A sponsor's bonuses are set aside from its cap first, and the rest is for matching. A bonus that
  isn't earned stays set aside, so a sponsor can get a bonus back while a gift lacks its matching.
- A sponsor's pledges share one cap, so matching that's released from one can go to a gift under
  another. To keep two apart, enter the sponsor twice under different names.
- A changed gift keeps its original date. So it can be redirected into a pledge or an appeal that
  has closed, even years later, and the sponsor is then asked for the match and any bonus.
- A redirected gift takes no matching from later gifts. If its new project's sponsor has nothing
  left, it waits for matching to be released, in the place that its own date gives it.
- Matching counts towards a target only if the appeal says so. A bonus never does.
- There's no unrestricted money. Every gift is for one project, and nothing but a donor's
  redirection moves it. A general fund can be entered as a project of its own.
- Gifts on the same day queue for matching in the order that the book lists them. A day's changes
  come after its gifts and its spending, then its payments and last its refunds, each in the book's
  order.
- A redirected gift keeps its match if the same sponsor offers as much for the new project.
- A redirection moves all that's left of a gift. README.md says how to move a part.
- Each sponsor matches a gift separately.
- A pledge is refused for being hidden by one earlier pledge, whatever their rates. One that's
  hidden only by several together is accepted, and never applies.
- A match is rounded down to the cent. A gift gets a part of its match if that's all that is left.
- Spending is never refused for lack of funds. It makes the project overspent.
- A change is refused if it raises the gift, leaves it as it is, comes before it, or is to a gift
  with nothing left.
- A public gift is refused if its donor has a sponsor's name, ignoring case, invisible characters,
  spaces at the ends, and the kind and number of spaces between words. Any other spelling is another
  name, so "Tui Trust" isn't "Tūī Trust", and "Kea Bank Ltd" isn't "Kea Bank".
- Two projects, two sponsors or two appeals can't have the same name, compared in that way. Nor can
  two gifts have the same id, though there case counts.
- A reference to a name or to a gift's id has to be exact.
- A name or an id is refused if it has a control character, or only spaces and invisible characters.
- A sponsor is refused if its bonuses add up to more than its cap, or if two of them are for the
  same appeal and the same project.
- A book with no changes has no overall section, even if it keeps credit. The library's `overall`
  still has the comparison.
- One mistake refuses the whole book, and only the first is named.

Sponsors' payments:
- A sponsor that isn't invoiced pays as each amount falls due, so a fall in what's due is a refund.
  That stands even if a later gift makes the money due again, and that gift's section collects it.
  What a new gift makes due beyond the most that ever was has no line in the report.
- What's still out is one sum for each sponsor. So a refunded bonus can be collected again as a
  match, and a refunded match as a bonus.
- A gift's section gives the gift as it was made, even if it's changed later.
- An invoiced sponsor has paid just its payments less its refunds. What's due is its matching and
  its earned bonuses. What it has paid beyond that is credit, which belongs to no project. It may
  pay ahead.
- A payment or a refund is refused if its sponsor is unknown or isn't invoiced, or if it's of
  nothing. So is a payment that takes paid and kept credit together beyond the cap, and a refund
  beyond the credit at that moment. Those two messages give the most that was allowed.
- A gift that's entered late, under a date up to a refund's, can use up the credit that was refunded
  or kept. That book is refused, so such a gift has to be dated after the refund's day.
- A sponsor's money pays its unpaid matches, earliest gift first, and then its unpaid bonuses as
  they're listed, in part if need be. Credit pays new ones as they fall due.
- Money stays with its match or bonus until that falls, and goes with a redirected gift's match. A
  fall cancels the unpaid part first. Money that's freed is used like a payment, once the whole
  change is worked out.
- A change never asks for a refund to an invoiced sponsor, or to collect from one. It gives the rise
  or fall in what's due, and the sponsor's standing just after it, before that day's payments.
- A project awaits its unpaid matches and bonuses. Its cash is what it has received, less what it
  awaits and what it has spent, and may be negative.
- Payments, and refunds that aren't kept, alter no match, bonus, target, overspending or line of the
  overall section.
- A statement has a line for each payment, refund, and rise or fall in the sponsor's matches and
  bonuses, in the order that they happened. A bonus that's due from the start comes first, a new
  gift's match comes before the bonuses that it earns, and a change's lines are as the report lists
  them. So a match that follows its gift to another project has two lines. No donor is named.
- A mistake in the book is named ahead of a statement's wrong name.

Kept credit:
- A refund with `keep_for` and `gift` is kept. For the sponsor's account it's a refund like any
  other, with the same limits and the same place in the day. But it makes no room under the cap.
- At that moment it becomes a gift to that project, with the refund's date and the sponsor as its
  donor. It counts towards each appeal that covers that project and date, even one that doesn't
  count matching.
- The credit leaves, and uses up the cap, before the gift earns any bonus. So a sponsor can keep all
  its credit, and then owe what's left of a bonus that its own gift has earned.
- An appeal with no last day never counts as closed. A closed bonus that kept credit came off stays
  worth less, even if a redirected gift earns it later.
- Using up the cap adds no line to a statement, since it takes only what isn't due.
- A change on a later day can reduce or redirect a kept gift. What's taken off it goes back to its
  donor, as with any gift, and doesn't restore the credit.
- A refund is refused if it has only one of the two fields, if the project is unknown, or if another
  gift has that id. A payment is refused if it has either. A null counts as no field.
- Only a refund can make a kept gift. So to split one between projects, enter two refunds.
- A statement says "kept as gift K1, for Wetlands" in place of "refund", ahead of any bonus that the
  gift earns. That line stays as it is if the gift is changed.
- The overall section's heading names kept credit even if that gift was later reduced to nothing.
