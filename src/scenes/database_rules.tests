// What the database itself refuses. No route sends these, but one that's added later might.
import sql
import server/db { Db }
import server/scenarios
import server/test_db
import ../plain_log { Kind }
import ./helpers/replies { id_of }
import ./helpers/server { admin, with_server }
import ./helpers/yards {
  add_department, add_loader, add_winter, november_yard, on, open_yard, robbed_yard, set_aside,
}

with scenarios

fn is_refused(statement: sql.Sql) -> Bool {
  with Db = test_db.of_scene() {
    _ = db.execute(db.unchecked(statement)) catch _ { return true }
  }

  false
}

table table_for(kind: Kind) -> Literal {
  :deliveries => "delivery"
  :scoops     => "scoop_entry"
  :surveys    => "survey"
  :storms     => "storm"
}

test "the database keeps a voided entry void" {
  with_server(() => {
    yard = open_yard()
    for kind in Kind.all {
      table = sql.Sql.name(table_for(kind))
      _ = id_of(yard.log_one(kind))
      expect not is_refused("update {table} set voided_at = now(), voided_by = 2")
      expect is_refused("update {table} set voided_at = null, voided_by = null")
      expect is_refused("update {table} set voided_by = 1")
    }
  })
}

test "the database keeps the ends of a stretch that's set aside, and adds no survey between them" {
  with_server(() => {
    _ = robbed_yard()
    expect set_aside(admin(), 3).status() == 204
    for id in 1..=3 {
      expect is_refused("update survey set voided_at = now(), voided_by = 1 where id = {id}")
        == (id > 1)
      expect is_refused("""
        insert into survey (pile_id, at, measured, cubic_ft, logged_by)
        select pile_id, at + interval '1 hour', measured, 0, 1 from survey where id = {id}
        """)
        == (id == 2)
    }
  })
}

test "the database keeps a removed department removed" {
  with_server(() => {
    _ = id_of(add_department("Prks"))
    expect not is_refused("update department set is_removed = true")
    expect is_refused("update department set is_removed = false")
  })
}

test "the database refuses to change or delete a statement" {
  with_server(() => {
    _ = id_of(november_yard().issue(on(11, 30)))
    expect is_refused("update statement set bill = bill - 'lines'")
    expect is_refused("update statement set through = now()")
    expect is_refused("delete from statement")
  })
}

test "the database refuses scoops by another winter's loader" {
  with_server(() => {
    yard = open_yard()
    _ = id_of(yard.log_one(:scoops))
    stranger = id_of(add_loader(id_of(add_winter("Another")), "Cat"))
    expect not is_refused("update scoop_entry set loader_id = {yard.deere}")
    expect is_refused("update scoop_entry set loader_id = {stranger}")
  })
}
