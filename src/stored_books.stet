// Reads a winter's books from the database, leaving out whatever was voided. The database adds up
// the entries between surveys, so that a busy winter doesn't have to fit in memory.
//
// An entry belongs to the first survey of its pile that's at or after its time.
import sql { Row }
import server/db { Tx }
import server/row
import ./access { BudgetOffice }
import ./bills { NewScoops }
import ./books { Activity, Books, Department, Pile, SetAside, Storm, Survey, Tally }
import ./costs { Lot }
import ./fit { Loader, Rules }
import ./shapes
import ./units { CubicFeet, Density, Tons, Usd }
import ./winters { Winter }

// Has the entries that are dated at or before `through`, and the storms that had ended by then.
pub fn load(edit tx: Tx, office: BudgetOffice, winter: Winter, through: Moment) -> Books {
  Books {
    starts_at: winter.starts_at,
    departments: tx.all<Department>("select * from {access.departments()} order by id"),
    loaders: tx.all<Loader>(
      "select * from {access.loaders()} where winter_id = {winter.id} order by id"
    ),
    piles: load_piles(edit tx, office, winter, through),
    storms: load_storms(edit tx, winter, through),
    planned_tons_per_storm: winter.planned_tons_per_storm,
    fit_rules: load_fit_rules(edit tx, office, winter),
  }
}

// A closed winter keeps the rules of the statement that closed it, which is its last.
fn load_fit_rules(edit tx: Tx, office: BudgetOffice, winter: Winter) -> Rules {
  if not winter.is_closed { return :revised }

  row.required(tx.one<Rules>("""
    select fit_rules from {access.statements_for(office)}
    where winter_id = {winter.id} order by number desc limit 1
    """))
}

data PileRow is Row {
  id: Int,
  name: Text,
  lb_per_cubic_ft: Density,
  opening_tons: Tons,
  opening_cost: Usd,
}

data SurveyRow is Row { id: Int, pile_id: Int, at: Moment, cubic_ft: CubicFeet }

// The survey that ends an entry's stretch. An entry since its pile's last survey has no
// `survey_id`.
data NextSurvey is Row { pile_id: Int, survey_id: Int? }

fn load_piles(edit tx: Tx, office: BudgetOffice, winter: Winter, through: Moment) -> List<Pile> {
  piles =
    tx.all<PileRow>("select * from {access.piles()} where winter_id = {winter.id} order by id")
  pile_ids = piles.map(pile => pile.id)
  surveys = tx.all<SurveyRow>("""
    select id, pile_id, at, cubic_ft from {access.surveys()}
    where pile_id = any({pile_ids}) and at <= {through} and voided_at is null order by at
    """)
    .group_by(survey => survey.pile_id)

  set_asides = load_set_asides(edit tx, office, pile_ids)
  var activities = load_activities(edit tx, pile_ids, through)
  var loaded = List<Pile>()
  for pile in piles {
    var weighed = List<Survey>()
    for survey in surveys.get(pile.id) else [] {
      weighed.push(Survey {
        id: survey.id,
        at: survey.at,
        tons: shapes.weight(survey.cubic_ft, pile.lb_per_cubic_ft),
        before: activities.swap_remove(NextSurvey { pile_id: pile.id, survey_id: survey.id })
          else Activity {},
        set_aside: set_asides.get(survey.id),
      })
    }

    loaded.push(Pile {
      id: pile.id,
      name: pile.name,
      opening: Lot { tons: pile.opening_tons, cost: pile.opening_cost },
      surveys: weighed,
      since_survey: activities.swap_remove(NextSurvey { pile_id: pile.id, survey_id: none })
        else Activity {},
    })
  }

  if not activities.is_empty() {
    panic("each entry belongs to one of these piles and surveys")
  }

  loaded
}

data SetAsideRow is Row { survey_id: Int, set_aside: SetAside }

// Has an entry for the id of each survey whose stretch is set aside.
fn load_set_asides(edit tx: Tx, office: BudgetOffice, pile_ids: [Int]) -> Map<Int, SetAside> {
  rows = tx.all<SetAsideRow>("""
    select survey_id, reason, set_by as by, set_at as at
    from {access.set_asides_for(office)} join {access.surveys()} on survey.id = survey_id
    where survey.pile_id = any({pile_ids})
    """)

  Map.of(rows, row => (row.survey_id, row.set_aside))
}

data Delivered is Row { next_survey: NextSurvey, lot: Lot }
data Scooped is Row { next_survey: NextSurvey, tally: Tally }

// Has nothing for a survey that no delivery or scoops lead up to.
fn load_activities(edit tx: Tx, pile_ids: [Int], through: Moment) -> Map<NextSurvey, Activity> {
  deliveries = tx.all<Delivered>("""
    select entry.pile_id, next.id as survey_id, sum(entry.tons) as tons, sum(entry.cost) as cost
    from {access.deliveries()} entry
    left join lateral (
      select survey.id from {access.surveys()}
      where survey.pile_id = entry.pile_id and survey.at between entry.at and {through}
        and survey.voided_at is null
      order by survey.at limit 1) next on true
    where entry.pile_id = any({pile_ids}) and entry.at <= {through} and entry.voided_at is null
    group by 1, 2
    """)

  scoops = tx.all<Scooped>("""
    select entry.pile_id, next.id as survey_id, entry.loader_id, entry.department_id,
      sum(entry.count) as scoops
    from {access.scoops()} entry
    left join lateral (
      select survey.id from {access.surveys()}
      where survey.pile_id = entry.pile_id and survey.at between entry.at and {through}
        and survey.voided_at is null
      order by survey.at limit 1) next on true
    where entry.pile_id = any({pile_ids}) and entry.at <= {through} and entry.voided_at is null
    group by 1, 2, 3, 4
    """)

  var activities = Map<NextSurvey, Activity>()
  for row in deliveries {
    activities.get_or_insert(row.next_survey, Activity {}).delivered = row.lot
  }

  for row in scoops {
    activities.get_or_insert(row.next_survey, Activity {}).tallies.push(row.tally)
  }

  activities
}

data ScoopedInStorm is Row { storm_id: Int, tally: Tally }

// Leaves out a storm that has no scoops, which would make the supply look longer than it is.
fn load_storms(edit tx: Tx, winter: Winter, through: Moment) -> List<Storm> {
  rows = tx.all<ScoopedInStorm>("""
    select storm.id as storm_id, entry.loader_id, entry.department_id, sum(entry.count) as scoops
    from {access.storms()}
    join {access.scoops()} entry on entry.winter_id = storm.winter_id
      and entry.at >= storm.starts_at and entry.at < storm.ends_at
    where storm.winter_id = {winter.id} and storm.ends_at <= {through}
      and storm.voided_at is null and entry.voided_at is null
    group by 1, 2, 3
    """)

  rows
    .group_by(row => row.storm_id)
    .map((_, group) => Storm { tallies: group.map(row => row.tally) })
}

data ScoopedAtPile is Row { pile_id: Int, tally: Tally }

// With no `billed_through`, they're all new, even those at the very start of the winter.
pub fn load_new_scoops(
  edit tx: Tx,
  winter: Winter,
  billed_through: Moment?,
  through: Moment,
) -> NewScoops {
  rows = tx.all<ScoopedAtPile>("""
    select pile_id, loader_id, department_id, sum(count) as scoops from {access.scoops()}
    where winter_id = {winter.id} and voided_at is null
      and at > coalesce({billed_through}, timestamptz '-infinity') and at <= {through}
    group by 1, 2, 3
    """)

  var scoops: NewScoops = Map()
  for row in rows { scoops.get_or_insert(row.pile_id, []).push(row.tally) }
  scoops
}
