# Reviews

## 2027-01-07, of 1e8978e (kept credit)

**No bug was found.** Some cases could still hurt a user, and are listed below for the owner.

### What was tried
- 20,000 generated books, against a separate model of NOTES.md's rules. Every line of the report,
  `--sources` and each statement agreed. About 11,000 kept credit, and 2,700 were rightly refused.
  They had up to four sponsors, many entries on one day, and amounts from a cent to beyond the
  limit.
- About 100 odd books: exponents, parts of a cent, impossible dates, repeated, unknown and null
  fields, odd names, other encodings, and a book that's cut short, doubled or inside another. Also a
  link, a pipe, a full disk, and the command piped into itself. None panicked or was misread.
- The library from another project: refused and repeated entries, a change on a copy, a book written
  as JSON and read back, and 50,000 tied gifts with 25,000 changes.
- Large books. 400,000 gifts with 40,000 changes take 4 seconds. Broad appeals have a cost that
  README.md doesn't give: 100,000 gifts take 25 seconds if 200 appeals each cover 200 projects, and
  under 2 if each covers one. That's too unlikely a book to count as a bug.

### For the owner to decide
Each of these follows the ticket or NOTES.md. The likeliest to cost money come first. Book C, its
entry and the cases are those of the ticket "Let a sponsor leave its credit with a project".

1. **A report can say to refund a bonus, and never say to collect it again.** In case 1 it says
   "Refund $500.00 to Moa Foods". The next day K1 earns that bonus back, which only the totals show.
   Overall doesn't mention Moa Foods, since it ends where it would have. In case 5 the report says
   to refund $500 twice, with no Collect between, to a sponsor whose cap is $500. A treasurer who
   acts on just those lines is $500 short in both cases. A later public gift does the same to a
   refunded match. Should the report say when a sponsor that isn't invoiced owes a refunded amount
   again?
2. **A sponsor that keeps credit can be billed beyond its cap.** Take case 1, with Kea Bank's pledge
   open until 31 October, and a gift of $300 to Wetlands on the 10th. Kea Bank owes $300 more, and
   that payment is accepted. It has then sent $1,300 against a cap of $1,000, and had nothing back,
   while the report shows Paid as $1,000.00. Redirecting an older gift does this even after the
   pledge has closed. So does case 6, if all $800 is kept: Kea Bank sends $2,000 against $1,500.
   SPEC.md says that no sponsor pays beyond its cap. Should kept credit count against it?
3. **Redating a late gift, as README.md says to, can lose its match.** Add $300 for Wetlands on 25
   September to case 1, and the book is refused, by a message that names the refund and not the
   gift. Dated 7 October, the gift is accepted, but Kea Bank's pledge has closed, so it gets no
   match and nothing says so. Is that loss intended?
4. **Overall's heading doesn't mention kept credit.** Take case 1 with G1 given as $700 and not
   changed. There's no Overall section. Add a $10 gift to Seabirds and reduce it by $1, and
   "Overall, compared with no changes" says "Wetlands gains $800.00" and "Moa Foods pays $500.00
   more". Both come from K1, which no section mentions. Should the heading say so?
5. **A sponsor's money under another spelling is matched.** In book C, a gift of $300 from "Kea Bank
   Ltd" on 25 September gets $300 from Kea Bank. README.md warns of it, but the command doesn't.
6. **A payment or spending that's entered twice counts twice,** since neither has an id. Repeating
   book C's spending takes Wetlands from $600 overspent to $2,600, with no warning.
7. **Reducing a kept gift leaves no record that the sponsor is owed the money.** In case 1, reduce
   K1 to 0 on 10 October. Wetlands loses the $300, but no line says to pay Kea Bank, and its
   statement still ends with "kept as gift K1, for Wetlands" and "Kea Bank is settled".
8. **A closed pledge or appeal can be reopened years later.** In book C, a $300 gift to Seabirds on
   25 September that's redirected to Wetlands in 2030 takes $300 from Kea Bank, and says "Collect
   $500.00 more from Moa Foods".
9. **A bonus that's never earned still holds back matching.** In case 6 without the entry, give
   Spring a target of $5,000, and add $800 for Wetlands on 25 September. That gift ends $500 short
   of its match, though Kea Bank has used only $1,000 of its $1,500.
10. **Overall doesn't follow a gift that's moved in part.** In book C, enter the $300 that's taken
    off G1 as a new gift to Seabirds, as NOTES.md says to. Overall has Wetlands' loss, but no gain
    for Seabirds.

## 2027-01-07, of ffd5cdf (a second look)

**No bug was found.** This looked where the review above didn't, and adds seven cases for the owner.

### What was tried
- About 4,700 versions of one full book. Each value, at every depth, was replaced by odd ones, and
  each field was left out, repeated or joined by an unknown one. None panicked or was misread, and
  each message that gave a line gave the right one.
- 1,000 generated books of 300 days and up to eight sponsors, each compared with altered copies.
  Reordering the entries, projects, sponsors or appeals changed no figure. Later entries changed no
  earlier section or statement line. Spending and invoicing changed no source's amount.
- The command's options, odd paths, closed and non-blocking streams, a limit on the output's size,
  pipes that stall for two minutes, and JSON that's nested a million deep. Also 34 pairs of names,
  with ligatures, other scripts, direction marks and unusual rules of case.
- The library from another project, optimized and not, with 100,000 gifts and 10,000 changes.
- Other shapes of large book. 2,000,000 gifts take 5 seconds and 2.3 GB. One change that passes
  matching to 400,000 gifts takes 2 seconds, and 200,000 changes to one gift take 1. Bonuses have a
  cost that README.md doesn't give: with 100,000 gifts, five invoiced sponsors that each have a
  bonus for 100 appeals take 9 seconds, and for 500 appeals 39. That's too unlikely to count as a
  bug.

### For the owner to decide
Each of these follows NOTES.md or README.md as written. The likeliest to cost money come first, and
the numbers go on from those above. In book K, Kea Bank isn't invoiced, has a cap of $1,000, and
matches Wetlands dollar for dollar. G1 gives Wetlands $1,000 on 1 September 2027.

11. **Moving part of a gift, as NOTES.md says to, can call for a refund of a bonus that was never
    earned.** Spring covers Wetlands and Seabirds, with a target of $1,000, and Moa Foods gives
    Wetlands a bonus of $500 for it. The only gift is G1, of $800 to Wetlands. To move $300 on 5
    October, reduce G1 to $500, and enter $300 for Seabirds on that day. The appeal never has more
    than $800. But a day's gifts come before its changes, so the $300 counts twice, and the report
    says "Spring falls below its target" and "Refund $500.00 to Moa Foods". G1's own date does the
    same. Dating the new gift 6 October avoids that, but if G1 was $1,000 it then says to refund a
    bonus that's still due in the end. With $800, Overall says "Moa Foods pays $500.00 less" for all
    three dates. This isn't counted as a bug only because the book can't tell a moved part from a
    second gift, for which those answers are right. Should a change be able to redirect a part?
12. **A better pledge that's listed second never applies.** In book K, make G1 $300, and add a
    second pledge of $2 for every $1 to Wetlands from 1 to 7 September. G1 gets $300, and it gets
    $600 if the two pledges are swapped. Nothing says that the second can never apply, and
    README.md's table of the book doesn't say that their order matters. Should such a pledge be
    refused?
13. **A gift that's entered late rewrites what was already reported.** In book K, reduce G1 to $700
    on 5 October, and the report says "Refund $300.00 to Kea Bank". Make that refund, and then enter
    $300 for Wetlands on 25 September. The Refund line is gone, and nothing says to collect the $300
    again. That book is refused only if the sponsor is invoiced and the refund is entered. A late
    gift can also take another project's match: let the pledge cover Kauri too, and have Wetlands
    spend $2,000. A $1,000 gift to Kauri dated 30 August leaves Wetlands overspent by $1,000, and no
    section says why.
14. **An invoice that's really paid twice can't be recorded.** In book K with Kea Bank invoiced,
    payments of $1,000 on 10 and 11 September refuse the whole book, even with a refund of $1,000 on
    the 12th. So money that the charity holds and has to return appears in no credit or statement.
    The ticket for invoiced sponsors asked for that refusal. How should such a payment be entered?
15. **A mistyped year is taken without warning,** since a report has no date of its own. In book K
    with Kea Bank invoiced, a payment of $1,000 dated 2072 shows as paid, with nothing awaited. If
    the pledge closes on 30 September and G1 is dated 2072, G1 funds Wetlands but gets no match.
16. **Redirecting a gift and then redirecting it back loses its match.** In book K, let the pledge
    cover Kauri too, and give Kauri $1,000 on 2 September. Redirect G1 to Seabirds and back on one
    day. Wetlands ends $1,000 down, and Kauri $1,000 up. So a redirection that was entered by
    mistake has to be deleted and not reversed, which README.md doesn't say.
17. **A curly apostrophe makes another name.** If the sponsor is "Pak'nSave", a gift from
    "Pak’nSave" is matched by it. So is one with a non-breaking hyphen in place of a plain one. This
    is case 5, but here the names look the same, and a word processor can make the change unasked.
