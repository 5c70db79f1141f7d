// What deliveries, scoops, surveys and storms have in common. Each is an entry in a log. A wrong
// one is voided and logged again, and is never changed or deleted.
import json { Json }
import sql { Row }
import server/db { Tx }
import server/row_ids { Id }
import ./access { Piles }
import ./piles { Pile }
import ./winters { Winter }

// The accounts that logged an entry and voided it, and when they did.
pub data Trail is Json, Row {
  logged_by: Int,
  logged_at: Moment,
  voided_by: Int?,
  voided_at: Moment?,
}

// Finds the pile and the winter for a new entry, and refuses a time that doesn't suit them.
pub fn place_for(edit tx: Tx, pile_id: Id<Piles>, at: Moment) -> (Pile, Winter) {
  pile = piles.find(edit tx, pile_id)
  winter = winters.find(edit tx, pile.winter_id)
  winter.check_time("at", at, Clock.now())
  (pile, winter)
}

// The last step in voiding any kind of entry, once its handler has found its winter and made any
// checks of its own. Voiding it again keeps the first one's name and time.
pub fn void<T: sql.Named + row_ids.Table of sql.Param>(
  edit tx: Tx,
  rows: sql.Writable<T, sql.Everyone>,
  id: Id<T>,
  winter: Winter,
  account_id: Int,
) {
  winter.check_open()
  tx.must_change("""
    update {rows}
    set voided_by = coalesce(voided_by, {account_id}), voided_at = coalesce(voided_at, now())
    where id = {id}
    """)
}
