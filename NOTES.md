# Notes

## Open questions
The spec is silent on these. Each says what the service does today.

- **Is salt that goes missing while crews are scooping a loss, or a heavier scoop?** The fit takes it for a heavier scoop, as far as the loader's bounds allow, so the departments pay. That goes for one theft as well as for steady loss. If 100 scoops take 200 tons, then 200, and then 320, the report shows a 2.4-ton scoop and no loss. A delivery that was never logged likewise makes scoops look lighter. Tight bounds are the remedy today. The report could instead show the stretches that fit badly, or leave them out.
- **Who gains when a pile holds more than its records explain?** Nobody is billed for more than the city paid. That pile's loss is zero, the extra tons are reported as a surplus, and its cost is spread over more tons. One pile's surplus doesn't hide another's loss, but it does cancel the same pile's earlier loss, and so does overdrawing it. Loss could instead be counted survey by survey.
- **How alike are two loaders that "can't be told apart"?** Alike to within 5%, and not only exactly. At that point a 1% error in the surveys can move a scoop weight by about 20%. Their sizes don't matter: if one takes 400 scoops and another just one, before their only survey, both keep their nominal weights. The busy one could instead be fitted, since the other's bounds leave little doubt.
- **What does a ton cost?** Each pile's average over the whole winter, including its opening stock. So a late delivery or survey changes earlier charges, and a report is never final until the entries are.
- **How much salt is a storm?** The average that was scooped during this winter's logged storms. Until there's one, it's the winter's planned figure.
- **How late may a retry be?** A key is remembered for a day, and for the account that sent it. After that, or from another account, a delivery or scoops would be logged again, and one has to be voided.
- **Are the charges secret?** Only the budget office gets the report. But any employee may list the deliveries, scoops and surveys, and could work the charges out from those.
- **Should dismissing an admin end the tokens that they handed out?** It doesn't, and an admin sees each token that they make, even one for the first admin account. So replace those too. The service could instead record who made each token, and end it with them.
- **When are two names the same?** Only when they're spelled exactly alike. "Parks", "parks" and "Parks " are three departments with three bills, and a department can't be renamed or merged. Case and outer spaces could be ignored instead.

## Rules that must always hold
1. Departmental charges, unexplained loss and remaining stock add up to the salt's cost, to the cent.
2. A fitted scoop weight stays within the loader's stated bounds.
3. When surveys can't tell two loaders apart, the report says so and keeps their nominal weights.
4. A department pays only for its share of the piles that it drew from, and no charge, loss or stock is negative.
5. An entry counts once, even if it's sent again under the same key, and not at all once it's voided.
6. Only yard staff log deliveries, scoops and storms, only surveyors log surveys, and only the budget office reads the charges. An admin may do all of those.
7. Once a token is revoked or replaced, no route starts work for it, even on a request that was already arriving.

## Other rules
- A winter's piles and loaders are its own, and departments are shared. To carry salt over, give the new winter's pile the old one's remaining tons and cost as its opening stock.
- The opening stock counts as a pile's first survey. Every stretch between two surveys counts equally in the fit.
- Entries count by their `at`, whenever they were logged. A survey includes the deliveries and scoops at its own time.
- An entry or a storm has to be within its winter, and no more than five minutes in the future. A winter's dates can't be changed so as to leave one out.
- A voided entry stays in its list, with who voided it. A void can't be undone, so log the entry again.
- Correcting a pile's density weighs its earlier surveys again.
- Remaining stock is the last survey, plus later deliveries, less later scoops. If that's below zero, it's zero and the pile `is_overdrawn`.
- What indistinguishable loaders really took beyond their nominal weights is unexplained loss. It isn't pushed onto other loaders, unless it's more than their own bounds allow.
- A loader is also indistinguishable if a mix of others matches its counts to within 5%. Those in the mix that aren't in doubt themselves stay fitted. But if none of them is in doubt, the one that's nearest to it is named, and keeps its nominal weight too.
- Two loaders that are alike always name each other. A loader also names the rest of their group, even one that it's only linked to through a third.
- An odd cent goes to the share that rounding took most from. A tie goes to the older department, then to loss, and then to stock.
- A storm includes its start but not its end, and should cover the loading that was done for it. One with no scoops isn't averaged.
- A winter has at most 200 loaders. A scoop is at most 50 tons, an entry 100,000 scoops, and a delivery 10 million tons and $1 billion. A survey has at most 50 shapes, of up to 1,000 feet each way. A density is 20 to 200 pounds per cubic foot.
- `/healthz` says that the server is up, and doesn't ask the database.
- The admin token from the settings can't be revoked by a route. Change the setting instead. That doesn't end a token that a route made for the same account.
