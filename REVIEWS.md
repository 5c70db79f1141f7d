# Reviews

## 7 January 2027, at af275e0
**No bug was found.** This is what was tried, on the built program and Postgres:
- README.md's short winter and its three statements, which come out as it says.
- 900 random winters of up to 12 loaders, with exact lookalikes, noisy surveys and stretches set aside, against a separate 150-digit fit. Every fitted weight agreed, no lookalike was missed, and four statements on each added up to its report.
- Two servers on one database for 40 seconds, one of them killed three times, with 16 clients logging and voiding scoops while others removed departments, billed, closed and reopened. Each of 9,316 entries counted once, no removed department kept scoops or a balance, and all 150 statements added up.
- Strangers, each role, revoked tokens and reused keys. Odd names, numbers and dates, the largest survey, unknown fields, and paging through ties.
- A million entries: a report took 7 seconds, and six at once took 12. With four clients logging, the final statement took 34 seconds and matched the report, and no entry was refused before it.

### For the owner to decide
These look deliberate, and README.md or NOTES.md gives the rule behind all but the last. But each could hurt someone. Salt is $80 a ton here, and a loader is nominally 2 tons, with bounds of 1.6 and 2.5, unless it says otherwise.

1. **One surveyed scoop can price a whole winter.** A pile opens with 2,000 tons, a loader takes one scoop, a survey finds 1,990, and it takes 400 more. That survey is out by 0.4%, but the scoop is put at 2.5 tons, and the department pays $80,200. With an exact survey it pays $64,160. Should a fit need a least number of scoops?
2. **A busy stretch can undo surveys that told two loaders apart.** Each takes 40 scoops alone, and they're fitted at 2.4 and 1.8 tons. Then each takes 1,500 in one stretch, and its survey agrees exactly with those weights. Both become `indistinguishable`. Their departments pay $246,400 each, and not $295,680 and $221,760, and $24,640 is called loss. So README.md's advice to survey them apart only works if that's a large enough share of their work.
3. **One stray scoop stops a fit.** A loader takes 400 scoops, and is fitted at 2.4 tons. Log one scoop by another before the same survey, and its department's $76,800 becomes $64,000, with $12,640 of loss.
4. **A theft that was set aside can go back on a department's bill without warning.** In README.md's theft, void the third survey and log it again at 281 tons. The mark is gone, and Streets pays $57,520.22, and not $48,000. Logging a late survey within a marked stretch does the same, if the theft was before it. A surveyor can do either, and the budget office isn't told. A theft that's never set aside is billed too: with 100 scoops and 250 tons gone, the loss is $0.
5. **Overdrawing a pile erases a loss that a survey found.** A pile opens with 1,000 tons, and its loader is fixed at 2. After 100 scoops a survey finds 700, which is an $8,000 loss. After 400 more the pile `is_overdrawn`, and the loss is $0. A later surplus erases it too.
6. **A department pays for dearer salt that came after its own was gone.** It empties a pile that cost $80,000. Months later 1,000 tons come for $160,000, and it takes none, but its charge is now $120,000.
7. **A storm that's logged without its loading overstates the supply.** Trucks take 200 scoops the day before a storm, and one during it. The remaining 598 tons are then 299 storms' supply, and not the plan's 2.9.
8. **A department that was billed can't be removed as its ticket says.** Bill it, void its scoops and remove it: that's 409 until the next statement, where the ticket has 204. This is the open question in NOTES.md.
9. **A dismissed admin can stay an admin.** They make a token for account 1, and it still works once their own is revoked. What they then do is recorded as account 1's.
10. **Smaller ones.** A delivery that's sent again under its key from another account counts twice. "Écoles" and "écoles" are two departments, and so are "Parks" with and without a trailing no-break space. A surveyor can list what deliveries cost.
11. **A misspelled `through` is ignored.** `/report?thru=TIME` answers 200 with the whole winter, and a report doesn't say what time it goes through. In one winter that was $64,160 in place of $160.

## 7 January 2027, at 7fac32f
**No bug was found.** This review looked where the first didn't, again on the built program and Postgres:
- A failing database. Its connections were cut 4,329 times, 729 of them in place of a commit's reply, and it was out of reach four times, while clients retried under their keys. Each of 6,352 entries counted once, and 106 statements were numbered without a gap and added up to the report.
- Upgrading from the builds at 16157d2 and 555745a, with a million entries. The new build was killed while it made its index, and then two copies started at once. The index was mended, charges and retries were as before, and neither old build would start again.
- 192 winters of up to 200 loaders, with nominal weights on a bound, bounds 0.0001 apart, and a survey that's out by a million tons. A separate search found no better fit. With 200 loaders and too few surveys, a report took half a second.
- A winter in progress, fractions of a microsecond, leap seconds, years 0 and 9999, repeated fields, each PATCH route, another list's `after`, and a key that's used again on another route or after a later change.
- A winter that cost $630 billion, and 500 statements of 300 lines, which were listed in 0.3 seconds. A new winter of 90,000 entries beside an old one of a million took 2 seconds to report or bill, with Postgres's statistics out of date.

### For the owner to decide
These go on from the list above, with the same price and loader. A pile opens with 1,000 tons unless it says otherwise.

12. **Salt that's moved between piles can't be recorded.** Streets takes 100 scoops from North before each of two surveys, which find 800 and 400 tons, since 200 were trucked to an empty South. Streets pays $40,000, and not $32,000. Setting that stretch aside mends its bill, but $16,000 is called loss, and Parks then takes South's 200 tons for $0. Logging them as a delivery makes the cost supplied $96,000, where the city paid $80,000. Should there be an entry for a move?
13. **A missing delivery ticket at one pile changes the bills at another.** Streets takes 400 scoops from North, which is surveyed at 40 tons, and pays $76,800. The same loader takes 400 for Parks from South, which is surveyed at 1,040, since a delivery of 1,000 hasn't been logged. Streets now pays $51,200, and North has a $25,600 loss. The report shows `at_minimum` and a surplus, but a statement has neither, and nothing stops it from being final.
14. **A tally that's dated after a survey takes its salt twice.** A crew takes 200 scoops, and a survey finds exactly 600 tons. If the last 100 are logged at the end of their shift, after the survey, Streets pays $40,000 and not $32,000, the loss is $12,000, and the stock is 350 tons. README.md doesn't tell the yard to split a tally at a survey.
15. **A pair of lookalikes can cost a third loader its fit.** Two loaders always work together at North, with 400 scoops each over ten surveys. A third takes 400 at South, and a survey puts it at 2.405 tons. Both piles open with 2,000. Log one scoop at South by one of the pair, and the third is `indistinguishable` from both, since its counts match the *difference* between theirs. Its department's $76,960 becomes $64,000, with $12,800 of loss, though that one scoop could move its weight by only about 0.001 tons.
16. **Reopening a winter doesn't correct the next one's opening stock.** Close one with 800 tons left, and open the next with those, at $64,000. Reopen the first, log 100 late scoops, and close it again. That $16,000 is billed, and is also still in the next winter's stock, to be billed again or called loss. Nothing warns of it.
17. **Two kinds of retry don't get their first reply.** A refusal isn't remembered, so a removal that got 409 is carried out if it's sent again under its key once the scoops are voided. And `POST /accounts/:id/token` ignores its key, so a duplicate ends the token that the first reply gave. README.md and NOTES.md mention neither.
