# Notes

## Open questions
SPEC.md is silent on these. Each says what the program does today.

- **Does a sponsor's cap cover its bonuses?** Yes, since no sponsor may pay beyond its cap. Its
  bonuses are set aside first, and the rest is for matching. A bonus that isn't earned stays set
  aside, since the appeal may yet reach its target. So a sponsor can be refunded a bonus while a
  gift lacks its matching. The alternative is a cap for matching alone.
- **Does each pledge have a cap of its own?** No, a sponsor's pledges share one. So matching that's
  released from its wetlands pledge can go to a gift under its seabirds pledge. To keep the two
  apart, enter the sponsor twice under different names.
- **Can a gift be redirected into a pledge or an appeal that has closed?** Yes, even years later,
  since a changed gift keeps its original date. The sponsor is then asked for the match and any
  bonus. The alternative is that a closed pledge or appeal can only lose gifts.
- **Can a redirected gift take matching from later gifts?** No. If its new project's sponsor has
  nothing left, it waits for matching to be released, in the place that its own date gives it.
- **Does matching count towards a target?** Only if the appeal says so. A bonus never does.
- **When do sponsors pay?** The book doesn't record their payments, so a sponsor is taken to pay
  as each amount falls due, and a refund is a fall in what's due. If it hasn't paid yet, take the
  refund off its invoice. A refund stands even if a later gift takes up the released matching. The
  sponsor then owes that again, which shows only in the report's overall section and its totals.
- **Is "Tui Trust" the sponsor "Tūī Trust", or "Kea Bank Ltd" the sponsor "Kea Bank"?** No. So a
  sponsor's payment that's entered as a public gift under such a name is matched, against rule 2.
  Ignoring macrons would catch some, but would also refuse a real donor whose name differs only by
  them. A list of each sponsor's other names would avoid that.
- **Is there unrestricted money?** No. Every gift is for one project, and nothing but a donor's
  redirection moves it. A general fund can be entered as a project of its own.

## Rules that must always hold
1. No sponsor pays beyond its cap, counting its matching and its bonuses together.
2. Matching money never attracts a match itself.
3. Released matching goes to the earliest eligible gift still lacking it, and only what no gift
   lacks goes back to the sponsor.
4. A change to one gift never takes matching away from another.
5. A bonus is due exactly while its appeal is at or above its target.
6. Money restricted to one project never covers another's shortfall.
7. Every cent keeps a named source.

## Other rules
- Gifts on the same day queue for matching in the order that the book lists them. A day's changes
  come after its gifts and its spending.
- A redirected gift keeps its match if the same sponsor offers as much for the new project.
- A redirection moves all that's left of a gift. To move a part, reduce it and enter a new gift.
- Each sponsor matches a gift separately. If several of one sponsor's pledges cover it, the first
  applies.
- A match is rounded down to the cent. A gift gets a part of its match if that's all that is left.
- Spending is never refused for lack of funds. It makes the project overspent.
- A change is refused if it raises the gift, leaves it as it is, comes before it, or is to a gift
  with nothing left.
- A public gift is refused if its donor has a sponsor's name, ignoring case, invisible characters,
  spaces at the ends, and the kind and number of spaces between words.
- Two projects, two sponsors or two appeals can't have the same name, compared in that way. Nor can
  two gifts have the same id, though there case counts.
- A reference to a name or to a gift's id has to be exact.
- A name or an id is refused if it has a control character, or only spaces and invisible characters.
- A sponsor is refused if its bonuses add up to more than its cap, or if two of them are for the
  same appeal and the same project.
- One mistake refuses the whole book, and only the first is named.
