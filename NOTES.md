# Notes

## Open questions
SPEC.md is silent on these. Each says what the program does today.

- **Does a sponsor's cap cover its bonuses?** Yes, since no sponsor may pay beyond its cap. Its
  bonuses are set aside first, and the rest is for matching. A bonus that isn't earned stays set
  aside, since the appeal may yet reach its target.
- **Can a redirected gift take matching from later gifts?** No. If its new project's sponsor has
  nothing left, it waits for matching to be released, in the place that its own date gives it.
- **Does matching count towards a target?** Only if the appeal says so. A bonus never does.
- **When do sponsors pay?** The book doesn't record their payments, so a sponsor is taken to pay
  as each amount falls due, and a refund is a fall in what's due. If it hasn't paid yet, take the
  refund off its invoice.
- **Is there unrestricted money?** No. Every gift is for one project, and nothing but a donor's
  redirection moves it. A general fund can be entered as a project of its own.

## Rules that must always hold
1. No sponsor pays beyond its cap, counting its matching and its bonuses together.
2. Matching money never attracts a match itself.
3. Released matching goes to the earliest eligible gift still lacking it, and only what no gift
   lacks goes back to the sponsor.
4. A change to one gift never takes matching away from another.
5. A bonus is due exactly while its appeal is at or above its target.
6. Money restricted to one project never covers another's shortfall.
7. Every cent keeps a named source.
