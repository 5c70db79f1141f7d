# Notes

## Rules that must always hold
1. Departmental charges, unexplained loss and remaining stock add up to the salt's cost, to the cent, whatever is set aside, and none is negative.
2. A department pays only for its share of the piles that it drew from.
3. Unless a pile is overdrawn, its stretches' missing tons add up exactly to its unexplained loss less its surplus.
4. A scoop weight that comes from the surveys stays within the loader's stated bounds. It rests on at least 50 of the loader's scoops in stretches that aren't set aside, unless its winter was closed before 50 were needed and hasn't been reopened.
5. When surveys can't tell two loaders apart, the report says so and keeps their nominal weights.
6. A stretch that's set aside doesn't tell loaders apart, and its deliveries and scoops have no effect on any loader's scoop weight or basis.
7. A stretch that's set aside keeps the surveys at its ends, and gains none between them, until it's put back, even when requests race.
8. An entry counts once, even if it's sent again under the same key, and not at all once it's voided. A void can't be undone.
9. An issued statement never changes, whatever happens afterward.
10. On every statement, the departments' amounts due so far, the unexplained loss and the remaining stock add up to the cost supplied, to the cent, even when requests race.
11. While a winter is closed, each department's amounts due add up to its charge in the report. A write that races the final statement is either counted in it or refused.
12. Removing a department can't be undone, and changes no other department's tons or cost, and no loss or stock, in any report. No scoops that count ever belong to a removed department, even when requests race.
13. Only yard staff log deliveries, scoops and storms, and only surveyors log surveys. Only the budget office sets a stretch aside, puts it back, issues or reads statements, reopens a winter, or gets the report, which alone shows why a stretch was set aside. An admin may do all of those, and only an admin removes a department.
14. Only the token from the settings acts as account 1. Once any other token is revoked or replaced, no route starts work for it, even on a request that was already arriving.

## Other rules
These are the ones that neither SPEC.md nor README.md gives.

### Entries and their times
- Entries count by their `at`, whenever they were logged. A survey includes the deliveries and scoops at its own time.
- An entry's times, and a `through`, have to be within the winter, and no more than five minutes in the future. So a winter can't be closed until five minutes before its end. Its dates can't be changed so as to leave out an entry that counts.
- A storm includes its start but not its end, and should cover the loading that was done for it. One with no scoops isn't averaged.
- A voided entry stays in its list, with who voided it.
- Correcting a pile's density weighs its earlier surveys again.

### Scoop weights
- Every stretch that isn't set aside counts equally in the fit.
- A loader is in doubt if another's counts are like its own to within 5%, whatever their sizes, or if a mix of others matches them that closely and it didn't work alone. So if one takes 400 scoops and another just one, before their only survey, both are in doubt. It's grouped with those that are like it, and with those in the mix that are in doubt too. If none in the mix is, it's grouped with the nearest, though one that worked alone is spared unless the loader would otherwise name nobody. The rest of the mix stay fitted. Every loader in a group is `indistinguishable`, even if it also has too few scoops, and names all the others.
- What a loader that's indistinguishable, or has too few scoops, really took beyond its nominal weight is unexplained loss. It isn't pushed onto other loaders, unless it's more than its own bounds allow.
- A stored set-aside on a voided survey covers nothing and blocks nothing, and can't be changed or removed.

### Costs and statements
- In the report, a ton costs its pile's average for the winter, including the opening stock. So a late delivery or survey changes earlier charges. A pile with a surplus has its cost spread over more tons.
- A pile's loss and surplus are netted over the winter, since counting survey by survey would turn measuring error into loss. So a later surplus, or overdrawing the pile, cancels its earlier loss. One pile's surplus doesn't hide another's loss.
- An odd cent goes to the share that rounding took most from. A tie goes to the older department, then to loss, and then to stock.
- A winter that was reopened may have several `final` statements. Only its `is_closed` says whether it's closed.

### Requests
- A write to a closed winter that's wrong in another way gets that other refusal, even if it's a 409 such as `out_of_order`. One that would change nothing, such as voiding an entry again, is `winter_closed`.
- An empty `?through=` is refused.
- A department's name is stored as it was sent, and can't be changed. Departments can't be merged. In matching names, a tab or a no-break space isn't a space.
- A winter has at most 200 loaders. A scoop is at most 50 tons, an entry 100,000 scoops, and a delivery 10 million tons and $1 billion. A survey has at most 50 shapes, of up to 1,000 feet each way. A density is 20 to 200 pounds per cubic foot.
- `/healthz` says that the server is up, and doesn't ask the database.
