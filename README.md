# Who Used the Road Salt

A city buys road salt by the ton, but its crews take it by the scoop, and nobody knows just what a scoop weighs. This service works that out from surveys of the piles, and bills each department for the salt that it really took. It's an HTTP service that keeps its data in Postgres.

Yard staff log deliveries and scoops, and surveyors measure the piles now and then. A **stretch** is the time from one survey of a pile to the next. A pile's first stretch starts from its opening stock. In each stretch, the salt that's gone should equal the scoops that were taken. The service finds the scoop weights, within each loader's bounds, that come closest to that across the whole winter, by least squares. That's called the **fit**. Where the surveys can't weigh a loader's scoop, it keeps its **nominal** weight, which is the one that you gave it.

Each pile's cost is then divided by weight among the departments, the unexplained loss and the remaining stock. The budget office reads those figures in a report, which also says how many storms' supply is left, and bills them by statements.

Read [Limits](#limits) before you bill anyone. NOTES.md has the rules that must always hold, and the finer ones that this page leaves out.

## Running it
Build it with `stet release`, which writes out/main. It needs an empty database on Postgres 14 or later, and makes its own tables. Put that database's address in DATABASE_URL:

    export ADMIN_TOKEN=$(openssl rand -hex 16)
    DATABASE_URL=postgres://salt@localhost/salt out/main &

It listens on 127.0.0.1:8080, unless you set HOST or PORT. Set HOSTS to the names that it's called by.

The examples below are meant to be run in order, in that same shell, on a new database. These lines wait for the service to start, and define a command that calls it as the admin:

    curl -s -o /dev/null --retry 5 --retry-connrefused 127.0.0.1:8080/healthz
    salt() { route=$1; shift; curl -sS "127.0.0.1:8080$route" -H "Authorization: Bearer $ADMIN_TOKEN" "$@"; echo; }

## A short winter
First add a department, and a winter with a pile and a loader:

    salt /departments --json '{"name": "Streets"}'
    salt /winters --json '{"name": "2025-26", "starts_at": "2025-11-01T00:00:00Z", "ends_at": "2026-05-01T00:00:00Z", "planned_tons_per_storm": 200}'
    salt /winters/1/piles --json '{"name": "North", "lb_per_cubic_ft": 80, "opening_tons": 0, "opening_cost": 0}'
    salt /winters/1/loaders --json '{"name": "Cat 930", "nominal_tons": 2, "min_tons": 1.6, "max_tons": 2.4}'

Then log a delivery, some scoops, a storm and two surveys, and ask for the report:

    salt /piles/1/deliveries --json '{"at": "2025-11-10T14:00:00Z", "tons": 1000, "cost": 80000}'
    salt /piles/1/scoops --json '{"at": "2025-12-02T06:00:00Z", "loader_id": 1, "department_id": 1, "count": 100}'
    salt /winters/1/storms --json '{"starts_at": "2025-12-02T00:00:00Z", "ends_at": "2025-12-03T00:00:00Z"}'
    salt /piles/1/surveys --json '{"at": "2025-12-05T15:00:00Z", "shapes": [{"type": "windrow", "length_ft": 100, "width_ft": 40, "height_ft": 12}]}'
    salt /piles/1/surveys --json '{"at": "2026-01-05T15:00:00Z", "shapes": [{"type": "windrow", "length_ft": 98, "width_ft": 40, "height_ft": 12}]}'

    salt /winters/1/report

The report finds that a scoop is 2.2294 tons. Of the $80,000, Streets pays $17,835.20, $1,535.84 is unexplained loss, and $60,628.96 is still in stock, which is 3.3 storms' supply.

Deliveries, scoops, surveys and storms are called **entries**. An entry is never edited. If one is wrong, you **void** it, so that it no longer counts, and log it again.

## The report
`GET /winters/:id/report` is for the budget office. With `?through=TIME` it's a preview, as if the winter had only the entries dated at or before that time, and the storms that had ended by then. A preview goes by today's voids, set-asides, piles and loaders. Write a `+` in the time as `%2B`. Any other name in the query gets 400 `unknown_name`.
- `total`, and each pile's `account`, have what was `supplied`, the departments' `charges`, the `unexplained_loss` and what's `remaining`, each in `tons` and `cost`. `surplus_tons` is salt beyond what the records explain.
- Each pile has its `stretches`, which are described under [When salt goes missing](#when-salt-goes-missing). It `is_overdrawn` if more has been scooped since its last survey than it had left.
- `supply` has `storms_left`, and the `tons_per_storm` and `storms_averaged` behind it.
- `loaders` has each one's `scoop_tons`, and a `basis` that says where that weight came from. A stretch is **set aside** if the budget office has left it out of the fit.

| `basis` | The scoop weight is |
|-|-|
| `fitted` | From the surveys |
| `at_minimum`, `at_maximum` | From the surveys, but stopped at a bound |
| `indistinguishable` | Nominal, since surveys can't tell it from the loaders in `indistinguishable_from`, or from a mix that they're part of. Survey after they've worked apart, or weigh a bucket and set its bounds equal |
| `too_few_scoops` | Nominal, since it has fewer than 50 scoops in all, in the stretches that aren't set aside |
| `unsurveyed` | Nominal, since no survey has followed its scoops, or only in stretches that are set aside |
| `fixed` | Nominal, since its bounds are equal |

**A weight from 50 scoops can still follow a survey's error.** If a survey is out by 8 tons, that moves it by 0.16 tons, and all of the loader's later scoops are charged at that weight.

**A mix of other loaders doesn't put one in doubt if it worked alone.** That means that in some stretch that isn't set aside, it took at least 50 scoops, and at least 95% of those by loaders that aren't `fixed`. The others' scoops there can still move its weight a little. It's `indistinguishable` all the same if another loader's counts are like its own to within 5%, or if it's the nearest to a loader in doubt that has nobody else to name.

On four cores, a report on a million scoop entries and 200 loaders takes about 8 seconds and 250 MB.

## Billing, and closing a winter
The report keeps moving, so the budget office bills by statements, which never change. Each asks a department for what the preview charges it, less what it has been billed already.

Going on from the short winter above, bill it through December. Then a dearer delivery comes, Streets takes more salt, and a final statement closes the winter:

    salt '/winters/1/report?through=2025-12-31T00:00:00Z'
    salt /winters/1/statements --json '{"through": "2025-12-31T00:00:00Z"}'

    salt /piles/1/deliveries --json '{"at": "2026-02-01T14:00:00Z", "tons": 1000, "cost": 110000}'
    salt /piles/1/scoops --json '{"at": "2026-02-10T06:00:00Z", "loader_id": 1, "department_id": 1, "count": 50}'
    salt /winters/1/statements --json '{"through": "2026-05-01T00:00:00Z", "final": true}'

| Streets' line | | Statement 1 | Statement 2 |
|-|-|-|-|
| `tons`, `cost` | Its charge in the preview | 222.94 tons, $17,835.16 | 334.41 tons, $31,768.95 |
| `billed_before` | Its amounts due on this winter's earlier statements | $0 | $17,835.16 |
| `amount_due` | Cost less billed before. If it's negative, it's a credit | $17,835.16 | $13,933.79 |
| `new_tons`, `new_cost` | Its scoops dated after the previous statement's `through`, and their share of its cost at each pile, to the nearest cent | 222.94 tons, $17,835.16 | 111.47 tons, $10,589.65 |
| `true_up` | Amount due less new cost: what changed prices, changed weights and late corrections did to earlier bills | $0 | $3,344.14 |

`lines` has one for every department that hasn't been removed, oldest first, with its `department_id` and `name`. A statement also has its `id`, `winter_id`, `number`, `through`, `final`, `issued_by` and `issued_at`, and the preview's `supplied`, `unexplained_loss` and `remaining`.

The winter now `is_closed`. Any write to it, or to its piles, loaders, entries, storms, set-asides or statements, gets 409 `winter_closed`. To correct something, reopen it, and close it again. This statement credits Streets $10,589.65:

    salt /winters/1/reopen -X POST
    salt /scoops/2/void -X POST
    salt /winters/1/statements --json '{"through": "2026-05-01T00:00:00Z", "final": true}'

`GET /statements/:id` gives one as it was issued, and `GET /winters/:id/statements` lists them, oldest first. All of these routes are for the budget office.

- A `through` is checked like an entry's time. A final one has to be the winter's end, or it's 400.
- One that's before the previous statement's is 409 `out_of_order`. Use the same time again to bill a correction.
- Entries in a billed period can still be logged or voided while the winter is open, and the next statement trues them up.
- Dates for the winter that would leave out a statement's `through` are refused with 409.

A statement takes a little longer than a report, and keeps one core from other requests while it's worked out. If it keeps losing a race with new entries, all writes wait while it's tried alone. With a million entries that wait is about 9 seconds. A statement that takes over 15 seconds may get 503 until the yard is quiet.

## When salt goes missing
Salt that's stolen while crews are scooping looks like heavier scoops, and the departments pay for it. The service can't know which figures to distrust, so it never sets a stretch aside by itself. It shows where the salt went, and the budget office decides.

A pile's `stretches` has one for each survey that isn't voided, oldest first:

| Field | |
|-|-|
| `survey_id`, `ends_at` | The survey that ends it |
| `starts_at` | The previous survey's time, or else the winter's start |
| `gone_tons` | The previous survey or the opening stock, plus the stretch's deliveries, less this survey. It may be negative |
| `scooped_tons` | Its scoops, at the reported weights |
| `missing_tons` | Gone less scooped. It may be negative |
| `set_aside` | Only if it is: the `reason`, the account's id (`by`) and the time (`at`) |

In this second winter, a pile opens with 1,000 tons at $80. Streets takes 100 scoops before each of three surveys, which find 800, 600 and 280 tons:

    salt /winters --json '{"name": "2024-25", "starts_at": "2024-11-01T00:00:00Z", "ends_at": "2025-05-01T00:00:00Z", "planned_tons_per_storm": 200}'
    salt /winters/2/piles --json '{"name": "South", "lb_per_cubic_ft": 80, "opening_tons": 1000, "opening_cost": 80000}'
    salt /winters/2/loaders --json '{"name": "Deere 544", "nominal_tons": 2, "min_tons": 1.6, "max_tons": 2.5}'

    salt /piles/2/scoops --json '{"at": "2025-01-10T06:00:00Z", "loader_id": 2, "department_id": 1, "count": 100}'
    salt /piles/2/surveys --json '{"at": "2025-01-20T15:00:00Z", "shapes": [{"type": "bay", "length_ft": 80, "top_length_ft": 80, "width_ft": 25, "height_ft": 10}]}'
    salt /piles/2/scoops --json '{"at": "2025-02-10T06:00:00Z", "loader_id": 2, "department_id": 1, "count": 100}'
    salt /piles/2/surveys --json '{"at": "2025-02-20T15:00:00Z", "shapes": [{"type": "bay", "length_ft": 60, "top_length_ft": 60, "width_ft": 25, "height_ft": 10}]}'
    salt /piles/2/scoops --json '{"at": "2025-03-10T06:00:00Z", "loader_id": 2, "department_id": 1, "count": 100}'
    salt /piles/2/surveys --json '{"at": "2025-03-20T15:00:00Z", "shapes": [{"type": "bay", "length_ft": 28, "top_length_ft": 28, "width_ft": 25, "height_ft": 10}]}'

    salt /winters/2/report

The third stretch stands out, so the budget office sets it aside, by the id of the survey that ends it:

    salt /surveys/5/set-aside --json '{"reason": "Gate found open"}'
    salt /winters/2/report

| | A scoop | `missing_tons` | Streets pays | Loss | Remaining |
|-|-|-|-|-|-|
| Before | 2.4 tons | -40, -40, 80 | $57,600 | $0 | $22,400 |
| After | 2 tons | 0, 0, 120 | $48,000 | $9,600 | $22,400 |

That stretch is now left out of the fit, and out of judging whether loaders can be told apart. Its scoops are still charged, at the reported weights, its deliveries count, and its survey still gives the pile's weight. Sending it again replaces the reason, account and time. This puts it back:

    salt /surveys/5/set-aside -X DELETE

Both routes are for the budget office, and answer 204. An unknown survey is 404, and a voided one 409. A reason can't be blank or over 500 characters, and only the report shows it.

- **A steady leak, or a theft that nobody sets aside, still reads as heavier scoops,** as far as the loaders' bounds allow.
- **A wrong survey is voided, not set aside.** Otherwise it would still give the pile's weight, and spoil the next stretch too.
- **A stretch keeps its surveys while it's set aside.** Voiding the survey at either end, or logging one within it, is 409 `stretch_set_aside`, even for an admin. The budget office puts it back first, and sets it aside again once the surveys are right. Its deliveries and scoops can be logged and voided meanwhile.

## Accounts
Each person has an account, whose role is `yard`, `surveyor`, `budget` or `admin`. An admin adds the account, and then makes its token:

    salt /accounts --json '{"name": "Ann", "role": "yard"}'
    salt /accounts/2/token -X POST

A token outlasts the admin who handed it out, and they saw it. So when an admin leaves, revoke their token and replace each one that they handed out. If they knew ADMIN_TOKEN, change that too.

Only ADMIN_TOKEN signs in as account 1. Making a token for that account is 409 `settings_account`. `DELETE /accounts/1/token` is 204, but ADMIN_TOKEN works until you change the setting.

## Removing a department
An admin can remove a department that was added by mistake. That can't be undone.

    salt /departments --json '{"name": "Prks"}'
    salt /departments/2 -X DELETE

It answers 204, or 404 if the department is unknown or already removed. It's 409 `department_in_use`, and changes nothing, in two cases, which its message tells apart:
- **It has scoops that aren't voided,** in any winter. Void those, and log them again for the right department.
- **A statement has billed it, and none has credited that yet.** Once its scoops are voided, have the budget office issue that winter's next statement, which may have the same `through` as the last.

It's then left out of the list, of every winter's report and previews (even a closed one's), and of later statements, and scoops for it are 400. Its voided entries and the statements that were already issued stay as they are. Its name is free for a new department, which gets a new id.

## Routes
Weights are US short tons, lengths are feet, costs are dollars and times are RFC 3339. An admin may use every route.

| POST to add, GET to list | Who adds | Body | To correct one |
|-|-|-|-|
| `/accounts` | admin | `name`, `role` | POST or DELETE `/accounts/:id/token` |
| `/departments` | admin | `name` | DELETE `/departments/:id` |
| `/winters` | admin | `name`, `starts_at`, `ends_at`, `planned_tons_per_storm` | PATCH `/winters/:id` |
| `/winters/:id/piles` | admin | `name`, `lb_per_cubic_ft`, `opening_tons`, `opening_cost` | PATCH `/piles/:id` |
| `/winters/:id/loaders` | admin | `name`, `nominal_tons`, `min_tons`, `max_tons` | PATCH `/loaders/:id` |
| `/winters/:id/storms` | yard | `starts_at`, `ends_at` | POST `/storms/:id/void` |
| `/piles/:id/deliveries` | yard | `at`, `tons`, `cost` (for the whole delivery) | POST `/deliveries/:id/void` |
| `/piles/:id/scoops` | yard | `at`, `loader_id`, `department_id`, `count` | POST `/scoops/:id/void` |
| `/piles/:id/surveys` | surveyor | `at`, `shapes` | POST `/surveys/:id/void` |

Anyone who's signed in may read those lists, apart from the accounts, and could work out the charges from them. A list takes `limit`, and `after` set to the last page's `next`. To retry a write safely, give it a retry key in an `Idempotency-Key` header, and send it again from the same account within a day. It then gets its first reply and changes nothing, whatever has been voided or removed since. After a day, or from another account, a delivery or scoops are logged twice, and one has to be voided. `/healthz` needs no token.

A new department gets 409 `name_taken` if its name matches another's, apart from outer spaces and the case of the letters A to Z.

A survey's `shapes` are added together:

| `type` | Measurements |
|-|-|
| `cone` | `diameter_ft`, `height_ft` |
| `windrow`, a ridge with rounded ends | `length_ft` (tip to tip), `width_ft`, `height_ft` |
| `flat_top`, on a rectangular base | `length_ft`, `width_ft`, `top_length_ft`, `top_width_ft`, `height_ft` |
| `bay`, between three walls | `length_ft` and `top_length_ft` (from the back wall), `width_ft`, `height_ft` |
| `empty` | None |

## Limits
- **Salt that's moved between piles can't be recorded.** At the pile that it left, it reads as heavier scoops or as a loss. Logging it as a delivery to the other pile would count it as bought twice.
- **A missing delivery at one pile can change the bills at another,** because a loader has one scoop weight for all of the piles. Before you bill, look in the report for weights that are `at_minimum` or `at_maximum`, and for `surplus_tons`. A statement shows neither.
- **A tally that spans a survey should be split at it.** An entry of scoops counts wholly at its own time. If it's dated after a survey that already found some of that salt gone, the salt is taken twice. Date the earlier scoops at or before the survey.
- **Reopening a winter doesn't correct the next one's opening stock.** Each winter has its own piles and loaders, and only the departments are shared. You carry salt over by giving the new pile the old one's remaining tons and cost. If a correction changes those, correct the new pile too.
- **A refusal isn't remembered under its retry key.** If you send the request again once the obstacle is gone, it's carried out.
- **A retried request for a token makes another,** even under the same key, and the first one stops working.

## Upgrading from an older build
The service brings an older database up to date when it starts. **Stop every older build first, and don't run one on that database again.** A build from before the rules on too few scoops and on working alone won't start on it any more, but one that's still running can do harm:
- Such a build accepts a stored token for account 1, which this one answers with 401.
- A build from before removals would list a removed department, and log scoops for it.
- A build from before statements would write to a closed winter.

A winter that was closed before those two rules keeps its report and its previews until it's reopened. Its next statement then trues up the difference.

## What's proved, and what's only tested
The proofs are about the arithmetic. They start from a winter's *books*, which are its surveys, and its deliveries and scoops added up by stretch and by storm. Reading those from the database is only tested, and so is writing the answer as JSON. Nor is it proved that a report or a statement can't fail or run out of time.

**These are proved of a report's costs and tons:**
- Charges, unexplained loss and remaining stock add up to the salt's cost to the cent, for each pile and in total, and none is negative, whatever is set aside. A pile's cost is that of its opening stock and its deliveries.
- A pile's cost is divided by weight, and each share is less than a cent from exact. The total's figures are the sums of the piles', so a share there can be out by that much for each pile.
- A department's tons at a pile are its own scoops there, at the reported scoop weights. It pays nothing toward a pile that it never drew from.
- A pile's remaining stock is its last survey (or its opening stock), plus later deliveries, less later scoops. If that's below zero, and only then, the pile is overdrawn and its stock is zero. The tons left unaccounted for are its loss or its surplus, and it never has both.
- A pile has one stretch for each survey, with the times, tons and set-aside that are described above. Unless it's overdrawn, their missing tons add up exactly to its unexplained loss less its surplus.
- `tons_per_storm` is the average that was scooped in a storm, rounded up, or the planned figure if no storm has scoops. At that rate the total stock covers `storms_left`, and not a tenth of a storm more.
- A survey's volume is turned into tons to the nearest ten-thousandth.

**These are proved of its scoop weights:**
- Every scoop weight is within its loader's bounds. `at_minimum` and `at_maximum` are at that bound, and `fitted` is strictly between. That a fitted weight agrees with the surveys is only tested.
- The fit is given every stretch that isn't set aside, and no other. What was delivered or scooped in one that's set aside changes no loader's scoop weight or basis.
- A loader is `fixed` just if its bounds are equal. Otherwise it's `unsurveyed` just if it has no scoops in the stretches that the fit is given. A `fixed`, `unsurveyed`, `too_few_scoops` or `indistinguishable` loader has its nominal weight.
- A loader with fewer than 50 scoops in those stretches gets no weight from the surveys, and no other is called `too_few_scoops`. That leaves out a winter that was closed before this rule, and finding which winters those are is only tested.
- Of the loaders that aren't `fixed` or `unsurveyed`, any two whose scoop counts are in proportion to within 5% are both `indistinguishable`, and name each other. The 5% is over all of those stretches together, so a busy one can outweigh quiet ones in which they worked apart. That no loader is called `indistinguishable`, or named, without a reason is only tested.

**These are proved of a statement:**
- The amounts due on it and on the winter's earlier statements, its unexplained loss and its remaining stock add up to the cost supplied, to the cent. This relies on a removed department's earlier amounts adding up to zero, which is checked each time a statement is issued.
- It has one line for each department. That department's amounts due so far add up to its charge in the preview.
- Its tons and dollars are worked out as described above, with a half cent of new cost rounded up at each pile.

**This is proved of who may call:** the checks for yard staff, surveyors and the budget office each admit that role and admins, and nobody else, and only after confirming the caller's token. No stored token signs in as account 1. The check for admins alone is only tested.

**These are only tested:**
- The shapes' volumes are compared with worked examples.
- Generated tests check that no nearby fit suits the surveys better, and that extreme loaders and counts don't make the fit fail. A script plays a noisy winter whose real weights are known.
- Generated tests check that a loader's having too few scoops changes no other's weight or basis.
- Generated tests compare which loaders name each other with a simpler version, on up to seven loaders. They cover a loader that's matched only by a mix of several others and one that worked alone, and check that one which the surveys weigh clearly is never named.
- Reading the books leaves out voided entries and removed departments, adds each entry to the right stretch and storm, puts surveys in order, and finds their pile's density and what's set aside. Generated tests send a winter to the server, and compare its weights, tons, costs, odd cents, stretches and supply with a plain walk through the log. Those winters have two piles, two fitted loaders and a fixed one.
- Tests set stretches aside, put them back and match departments' names, even as requests race. They check that neither the list of surveys nor a refusal shows why a stretch was set aside.
- A stretch stays as it was set aside. Generated tests compare it with a plain list, and a script holds up a surveyor's request while the stretch is set aside.
- The report refuses any other query name than `through`. That's tried on generated names.
- A preview or a statement has the right entries and the right new scoops, and a statement is saved and finds the earlier ones. Generated tests compare both with the plain walk, while entries are logged and voided in billed periods.
- Statements are in order and numbered without a gap. A closed winter refuses every write, and a write that races the final statement is counted in it or refused. So it's only tested that a closed winter's report stays as it was billed. The tests try each route that writes to a winter, and a script closes one under real load.
- Tests check when removing a department is refused, what it's then left out of, and that it moves no other figure, not even an odd cent. Generated tests compare it with a plain list. Tests and a script race it with scoops and with statements.
- A retry counts once, for all four kinds of entry. That's tried after a lost reply, a restart or a void, and when it races its first try. A retried statement is issued once, and a retry gets its first reply after the closing.
- Confirming a token refuses one that has ended. A test revokes or replaces one partway through a request to every route.
- Tests cover races between other requests, signing in, which check each route has, and that only an admin can tell who has an account. A search also sends generated requests to every route, and fails on a 500.

**Some rules are checked at run time.** The service checks the ranges of all inputs, and that a department's new tons at a pile are no more than all its tons there. The database also refuses overlapping storms, two surveys of a pile at one time, scoops by another winter's loader, voiding a survey at either end of a stretch that's set aside or adding one within it, any change that would undo a void or a department's removal, and any change to a statement or its deletion.

## Working on it
`stet test` runs the tests, and starts Postgres itself. A change has to pass `stet prove --thorough`, and then `stet test --thorough --scripts`. AGENTS.md says where things are.

slow/largest_bills.py bills the largest winters. It takes a few minutes, so those commands leave it out. Run it on a new database, with psql installed:

    stet build
    DATA=$(mktemp -d) PORT=8311 URL=http://127.0.0.1:8311 PROGRAM=tmp/main kit/bin/with-database slow/largest_bills.py
