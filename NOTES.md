# Notes

## Open questions
None.

## Rules that must always hold
1. Departmental charges, unexplained loss and remaining stock add up to the salt's cost, to the cent, whatever is set aside.
2. A fitted scoop weight stays within the loader's stated bounds.
3. When surveys can't tell two loaders apart, the report says so and keeps their nominal weights. Stretches that are set aside don't count toward that.
4. A department pays only for its share of the piles that it drew from, and no charge, loss or stock is negative.
5. An entry counts once, even if it's sent again under the same key, and not at all once it's voided.
6. Only yard staff log deliveries, scoops and storms, only surveyors log surveys, and only the budget office gets the report, sets a stretch aside, puts it back, issues or reads statements, or reopens a winter. An admin may do all of those.
7. Once a token is revoked or replaced, no route starts work for it, even on a request that was already arriving.
8. The deliveries and scoops in a stretch that's set aside have no effect on any loader's scoop weight or basis.
9. Unless a pile is overdrawn, its stretches' missing tons add up exactly to its unexplained loss less its surplus.
10. Only the report shows why a stretch was set aside.
11. An issued statement never changes, whatever happens afterward.
12. On every statement, the departments' amounts due so far, the unexplained loss and the remaining stock add up to the cost supplied, to the cent, even when requests race.
13. While a winter is closed, each department's amounts due add up to its charge in the report. A write that races the final statement is either counted in it or refused.
14. No scoops that count ever belong to a removed department, even when requests race.
15. Removing a department changes no other department's tons or cost, and no loss or stock, in any report.
16. Only an admin removes a department, and a removal can't be undone.
17. A stretch that's set aside keeps the surveys at its ends, and gains none between them, until it's put back, even when requests race.
18. No weight comes from the surveys unless the loader has at least 50 scoops in stretches that aren't set aside, apart from in a winter that was closed before that rule and hasn't been reopened.
19. Only the token from the settings acts as account 1.

## Other rules
- A winter's piles and loaders are its own, and departments are shared. To carry salt over, give the new winter's pile the old one's remaining tons and cost as its opening stock.
- A new department is refused if its name matches that of one that hasn't been removed, apart from outer spaces and the case of the letters A to Z. A tab or a no-break space isn't a space here. A name is stored as it was sent, and departments that already match stay as they are. None can be renamed or merged.
- A department can't be removed while it has scoops that aren't voided, or while its amounts due on any winter's statements don't add up to zero. Both are 409 `department_in_use`, with different messages.
- A removed department stays on the statements that were already issued, and its voided entries keep its id. It's left out of everything else, even a closed winter's report.
- A retry of the request that added a department, or that logged its scoops, gets its first reply after the removal, and brings nothing back.
- The opening stock counts as a pile's first survey. Every stretch between two surveys counts equally in the fit, unless it's set aside. The service never sets one aside by itself.
- A stretch that's set aside is only left out of the fit. Its scoops are charged at the reported weights, its deliveries count, and its survey still gives the pile's weight.
- A new survey at the same time as one that ends or starts a stretch that's set aside is `already_surveyed`, as it is anywhere else. Voiding a survey that's already voided is 204, even within such a stretch.
- Deliveries and scoops can still be logged and voided in a stretch that's set aside.
- A stored mark on a voided survey covers nothing and blocks nothing, and can't be changed or removed.
- A pile's loss and surplus are netted over the winter, since counting survey by survey would turn measuring error into loss. So a later surplus, or overdrawing the pile, cancels its earlier loss. One pile's surplus doesn't hide another's loss.
- Nobody is billed for more than the city paid. A pile with a surplus has no loss, and its cost is spread over more tons.
- In the report, a ton costs its pile's average for the winter, including the opening stock. So a late delivery or survey changes earlier charges, and the next statement trues them up.
- Entries count by their `at`, whenever they were logged. A survey includes the deliveries and scoops at its own time.
- An entry or a storm has to be within its winter, and no more than five minutes in the future. A winter's dates can't be changed so as to leave one out, or a statement's `through`.
- A `through` is checked like an entry's time, so a winter can't be closed until five minutes before its end. An empty `?through=` is refused. Only the report refuses a query name that it doesn't know.
- A preview leaves out a storm that hadn't ended, but still charges the scoops that were taken in it by then.
- A scoop is new by its date, and not by when it was logged. So one that's logged late, in a billed period, is all true-up.
- A write to a closed winter that's wrong in another way gets that other refusal, even if it's a 409 such as `out_of_order`. One that would change nothing, such as voiding an entry again, is `winter_closed`.
- A final statement stays `final` after its winter is reopened, so a winter may have several. Only the winter's `is_closed` says whether it's closed.
- A voided entry stays in its list, with who voided it. A void can't be undone, so log the entry again.
- Correcting a pile's density weighs its earlier surveys again.
- Remaining stock is the last survey, plus later deliveries, less later scoops. If that's below zero, it's zero and the pile `is_overdrawn`.
- Two loaders can't be told apart if their counts are alike to within 5%, whatever their sizes. If one takes 400 scoops and another just one, before their only survey, both keep their nominal weights.
- A loader with too few scoops still counts in judging which loaders can be told apart, and is `indistinguishable` if it's both. A preview counts only the scoops in its own stretches.
- What a loader that's indistinguishable, or has too few scoops, really took beyond its nominal weight is unexplained loss. It isn't pushed onto other loaders, unless it's more than its own bounds allow.
- A loader is also indistinguishable if a mix of others matches its counts to within 5%, unless it worked alone, as README.md describes. Those in the mix that aren't in doubt themselves stay fitted. But if none of them is in doubt, the one that's nearest to it is named, and keeps its nominal weight too. If that one worked alone, it's only named if the loader in doubt would otherwise name nobody.
- Two loaders that are alike always name each other. A loader also names the rest of their group, even one that it's only linked to through a third.
- An odd cent goes to the share that rounding took most from. A tie goes to the older department, then to loss, and then to stock.
- A storm's worth of salt is the average that was scooped during this winter's logged storms. Until there's one, it's the winter's planned figure.
- A storm includes its start but not its end, and should cover the loading that was done for it. One with no scoops isn't averaged.
- A winter has at most 200 loaders. A scoop is at most 50 tons, an entry 100,000 scoops, and a delivery 10 million tons and $1 billion. A survey has at most 50 shapes, of up to 1,000 feet each way. A density is 20 to 200 pounds per cubic foot.
- A retry's key is remembered for a day, and for the account that sent it. After that, or from another account, a delivery or scoops are logged again, and one has to be voided.
- Any employee may list the deliveries, scoops and surveys, though the charges could be worked out from those.
- Tokens outlast the admin who handed them out.
- `/healthz` says that the server is up, and doesn't ask the database.
- The admin token from the settings can't be revoked by a route. `DELETE /accounts/1/token` is 204, and leaves it working. Change the setting instead.
