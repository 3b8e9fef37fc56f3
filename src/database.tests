// These write straight to the database, as a route with a bug or another program would.
import sql
import server/scenarios
import server/test_db
import ./scenes { Terms, open_museum, with_server }

with scenarios

fn is_accepted(statement: sql.Statement) -> Bool {
  with db.Pool = db.new_pool(), db.Db = test_db.of_scene() {
    db.transaction(tx => tx.execute(statement)) catch _ { return false }
  }

  true
}

test "the database refuses light over the budget, or on a day that's taken" {
  with_server(() => {
    museum = open_museum()
    (object, exhibition) = (museum.add_object("A", 1000, prior: 100), museum.add_exhibition("Silk"))
    _ = museum.book(object, exhibition, Terms { from: 2, to: 3 })

    expect not is_accepted("insert into period values (1, 1, '2027-03-04', '2027-03-04', 101, 1)")
    expect not is_accepted("insert into period values (1, 1, '2027-03-03', '2027-03-03', 100, 1)")
    expect not is_accepted("update period set lux = 500")
    expect is_accepted("insert into period values (1, 1, '2027-03-04', '2027-03-04', 100, 1)")
  })
}
