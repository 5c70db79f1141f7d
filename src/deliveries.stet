// Salt that was bought by the ton, and tipped onto a pile.
import error
import json { Json }
import sql { Row }
import server/db { Page, Tx }
import server/http { Created }
import server/row
import server/row_ids { Id }
import server/verbs { Verbs }
import ./access { Credential, Deliveries, Employee, Piles, YardStaff }
import ./entries { Trail }
import ./piles
import ./units { Paging, Price, SomeTons, Tons, Usd }
import ./winters { Winter }

pub fn add_routes(edit router: http.Router<Credential>) {
  router.query("GET /piles/:pile_id/deliveries", list_deliveries)
  router.change("POST /piles/:pile_id/deliveries", log_delivery)
  router.change("POST /deliveries/:id/void", void_delivery)
}

data Delivery is Json, Row {
  id: Id<Deliveries>,
  pile_id: Id<Piles>,
  at: Moment,
  tons: Tons,
  cost: Usd,
  trail: Trail,
}

// The cost is for the whole delivery.
data NewDelivery is Json { at: Moment, tons: SomeTons, cost: Price }

fn list_deliveries(_: Employee, edit tx: Tx, pile_id: Id<Piles>, paging: Paging) -> Page<Delivery> {
  pile = piles.find(edit tx, pile_id)
  tx.page<Delivery>(access.deliveries().where("pile_id = {pile.id}"), "at, id", paging.page())
}

fn log_delivery(
  staff: YardStaff,
  edit tx: Tx,
  pile_id: Id<Piles>,
  new: NewDelivery,
) -> Created<Delivery> {
  (pile, winter) = entries.place_for(edit tx, pile_id, new.at)
  winter.check_open()
  Created(row.required(tx.execute_one<Delivery>("""
    insert into {access.deliveries_for(staff)} (pile_id, at, tons, cost, logged_by)
    values ({pile.id}, {new.at}, {new.tons}, {new.cost}, {staff.account_id}) returning *
    """)))
}

fn void_delivery(staff: YardStaff, edit tx: Tx, id: Id<Deliveries>) {
  winter = error.found(tx.one<Winter>("""
    select winter.* from {access.deliveries()}
    join {access.piles()} on pile.id = delivery.pile_id
    join {access.winters()} on winter.id = pile.winter_id
    where delivery.id = {id}
    """))

  entries.void(edit tx, access.deliveries_for(staff), id, winter, staff.account_id)
}
