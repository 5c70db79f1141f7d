// A winter's books, which are all that its report is worked out from. stored_books.stet reads them
// from the database.
import sql { Row }
import ./costs { Lot }
import ./fit { Loader, Rules }
import ./units { SomeTons, Tons }

// Each id that they mention is in one of their lists, and no two loaders or departments share one.
pub data Books {
  starts_at: Moment,
  departments: List<Department>,  // Oldest first.
  loaders: List<Loader>,
  piles: List<Pile>,
  storms: List<Storm>,
  planned_tons_per_storm: SomeTons,
  fit_rules: Rules,
}
  where every i in 0..loaders.size {
    every j in 0..i { loaders[i].id != loaders[j].id }
  } and every i in 1..departments.size { departments[i - 1].id < departments[i].id }

pub data Department is Row { id: Int, name: Text }

pub data Pile {
  id: Int,
  name: Text,
  opening: Lot,
  surveys: List<Survey>,   // Oldest first.
  since_survey: Activity,  // After the last survey, or all winter if there's none.
}

// `before` and `set_aside` are of the stretch that the survey ends (see stretches.stet).
pub data Survey { id: Int, at: Moment, tons: Tons, before: Activity, set_aside: SetAside? = none }

// Why the budget office distrusts the stretch before a survey, which account said so, and when.
pub data SetAside is Row { reason: Text, by: Int, at: Moment }

pub data Activity { delivered: Lot = Lot {}, tallies: List<Tally> = [] }
pub data Tally is Row { department_id: Int, loader_id: Int, scoops: Int } where scoops > 0

// What was scooped from all of the piles during one storm.
pub data Storm { tallies: List<Tally> } where not tallies.is_empty()
