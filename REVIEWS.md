# Reviews

## 2027-01-07, of 1e8978e (kept credit)

**No bug was found.** Some cases could still hurt a user, and are listed below for the owner.

### What was tried
- 20,000 generated books, against a separate model of NOTES.md's rules. Every line of the report,
  `--sources` and each statement agreed. About 11,000 kept credit, and 2,700 were rightly refused.
  They had up to four sponsors, many entries on one day, and amounts from a cent to beyond the
  limit.
- About 100 odd books: exponents, parts of a cent, impossible dates, repeated, unknown and null
  fields, odd names, other encodings, and a book that's cut short, doubled or inside another. Also a
  link, a pipe, a full disk, and the command piped into itself. None panicked or was misread.
- The library from another project: refused and repeated entries, a change on a copy, a book written
  as JSON and read back, and 50,000 tied gifts with 25,000 changes.
- Large books. 400,000 gifts with 40,000 changes take 4 seconds. Broad appeals have a cost that
  README.md doesn't give: 100,000 gifts take 25 seconds if 200 appeals each cover 200 projects, and
  under 2 if each covers one. That's too unlikely a book to count as a bug.

### For the owner to decide
Each of these follows the ticket or NOTES.md. The likeliest to cost money come first. Book C, its
entry and the cases are those of the ticket "Let a sponsor leave its credit with a project".

1. **A report can say to refund a bonus, and never say to collect it again.** In case 1 it says
   "Refund $500.00 to Moa Foods". The next day K1 earns that bonus back, which only the totals show.
   Overall doesn't mention Moa Foods, since it ends where it would have. In case 5 the report says
   to refund $500 twice, with no Collect between, to a sponsor whose cap is $500. A treasurer who
   acts on just those lines is $500 short in both cases. A later public gift does the same to a
   refunded match. Should the report say when a sponsor that isn't invoiced owes a refunded amount
   again?
2. **A sponsor that keeps credit can be billed beyond its cap.** Take case 1, with Kea Bank's pledge
   open until 31 October, and a gift of $300 to Wetlands on the 10th. Kea Bank owes $300 more, and
   that payment is accepted. It has then sent $1,300 against a cap of $1,000, and had nothing back,
   while the report shows Paid as $1,000.00. Redirecting an older gift does this even after the
   pledge has closed. So does case 6, if all $800 is kept: Kea Bank sends $2,000 against $1,500.
   SPEC.md says that no sponsor pays beyond its cap. Should kept credit count against it?
3. **Redating a late gift, as README.md says to, can lose its match.** Add $300 for Wetlands on 25
   September to case 1, and the book is refused, by a message that names the refund and not the
   gift. Dated 7 October, the gift is accepted, but Kea Bank's pledge has closed, so it gets no
   match and nothing says so. Is that loss intended?
4. **Overall's heading doesn't mention kept credit.** Take case 1 with G1 given as $700 and not
   changed. There's no Overall section. Add a $10 gift to Seabirds and reduce it by $1, and
   "Overall, compared with no changes" says "Wetlands gains $800.00" and "Moa Foods pays $500.00
   more". Both come from K1, which no section mentions. Should the heading say so?
5. **A sponsor's money under another spelling is matched.** In book C, a gift of $300 from "Kea Bank
   Ltd" on 25 September gets $300 from Kea Bank. README.md warns of it, but the command doesn't.
6. **A payment or spending that's entered twice counts twice,** since neither has an id. Repeating
   book C's spending takes Wetlands from $600 overspent to $2,600, with no warning.
7. **Reducing a kept gift leaves no record that the sponsor is owed the money.** In case 1, reduce
   K1 to 0 on 10 October. Wetlands loses the $300, but no line says to pay Kea Bank, and its
   statement still ends with "kept as gift K1, for Wetlands" and "Kea Bank is settled".
8. **A closed pledge or appeal can be reopened years later.** In book C, a $300 gift to Seabirds on
   25 September that's redirected to Wetlands in 2030 takes $300 from Kea Bank, and says "Collect
   $500.00 more from Moa Foods".
9. **A bonus that's never earned still holds back matching.** In case 6 without the entry, give
   Spring a target of $5,000, and add $800 for Wetlands on 25 September. That gift ends $500 short
   of its match, though Kea Bank has used only $1,000 of its $1,500.
10. **Overall doesn't follow a gift that's moved in part.** In book C, enter the $300 that's taken
    off G1 as a new gift to Seabirds, as NOTES.md says to. Overall has Wetlands' loss, but no gain
    for Seabirds.
