// `simulate` only samples the orders of a race that has a database in it. These tests set the time
// of each transaction's write and commit, and try every order. test/races.py races the real routes.
import error
import fake_net
import sim
import sql
import tasks
import server/db { Schema, Tx }
import server/test_db
import ./database

with fake_net.Network = test_db.network(),
  Net = fake_net.FakeNet {},
  test_db.TestDb = test_db.new(database.Migrations.steps)

// Returns every order in which `count` transactions can each take two turns.
fn orders(count: Int) -> List<List<Int>> {
  everyone = List.filled_by(count, who => who)
  var all: List<List<Int>> = [[]]
  for _ in 0..2 * count {
    all = all.flat_map(start => {
      everyone.filter(who => start.count(turn => turn == who) < 2).map(who => start + [who])
    })
  }

  all
}

expect orders(2).size == 6 and orders(3).size == 90

// Writes at this transaction's first turn, and commits at its second.
fn take_turns(order: [Int], who: Int, write: sql.Statement) {
  writes_at = order.find(who) else panic("everyone has two turns")
  commits_at = order.find_last_where(turn => turn == who) else panic("everyone has two turns")
  sim.sleep(100ms * writes_at)
  db.transaction_no_retry(tx => {
    _ = tx.execute_and_count(write)
    sim.sleep(100ms * (commits_at - writes_at))
  }) catch error.Error { status: 503, .. } {
    // It conflicted with another, so it's run again, as a route's would be.
    db.transaction(tx => tx.execute(write))
  }
}

// Returns how many of the writes a rule refused.
fn refusals(order: [Int], writes: [sql.Statement]) -> Int {
  tasks
    .map_index(writes.size, who => {
      take_turns(order, who, writes[who]) catch error.Error { code: "23R01", .. } { return 1 }
      0
    })
    .sum()
}

// Adds people 1 to 3, and poem 1.
fn add_poem() {
  _ = db.execute("""
    insert into person (name, status, entered_by)
    select 'Cali', 'living', 1 from generate_series(1, 3)
    """)
  _ = db.execute("insert into poem (title, entered_by) values ('Roob', 1)")
}

// The server is serializable, but another program that writes to its database may not be.
fn each_level() -> db.Isolation {
  if each(true, false) { db.all_serializable() } else { db.all_read_committed() }
}

fn link(teacher_id: Int, learner_id: Int) -> sql.Statement {
  "insert into teaching values (1, {learner_id}, {teacher_id}, 1)"
}

test "in every order, just one of the links that make a circle is refused" {
  test_db.connect(each_level(), connection => with db.Pool = db.new_pool(), db.Db = connection {
    add_poem()
    for size in 2..=3 {
      for order in orders(size) {
        _ = db.execute("delete from teaching")
        expect refusals(order, List.filled_by(size, at => link(at + 1, (at + 1) % size + 1))) == 1
        expect db.one<Int>("select count(*) from teaching") == size - 1
      }
    }
  })
}

test "in every order, a recording is either withdrawn or given a reading" {
  test_db.connect(each_level(), connection => with db.Pool = db.new_pool(), db.Db = connection {
    add_poem()
    for at, order in orders(2) {
      id = at + 1
      _ = db.execute("""
        insert into recording (id, poem_id, reciter_id, note, line_count, entered_by)
        values ({id}, 1, 1, '', 0, 1)
        """)
      withdraw: sql.Statement = "update recording set is_withdrawn = true where id = {id}"
      line_up: sql.Statement = "insert into reading values (1, {id}, 1, {id}, null)"
      expect refusals(order, [withdraw, line_up]) == 1
    }
  })
}

test "in every order, a person is either made the poet or given a teacher" {
  test_db.connect(each_level(), connection => with db.Pool = db.new_pool(), db.Db = connection {
    add_poem()
    for order in orders(2) {
      _ = db.execute("delete from teaching")
      _ = db.execute("update poem set poet_id = null")
      expect refusals(order, [link(1, 2), "update poem set poet_id = 2"]) == 1
    }
  })
}

test "in every order, a contributor's correction is refused if someone else's work is saved first" {
  set_time_limit(120s)
  test_db.connect(each_level(), connection => with db.Pool = db.new_pool(), db.Db = connection {
    _ = db.execute("insert into account (name, role) values ('ayaan', 'contributor')")
    var id = 0
    for work in 0..4 {
      for correction in 0..4 {
        for order in orders(2) {
          // Ayaan, who is account 2, enters a reciter, a poet, a third person, a poem and a
          // recording.
          id += 3
          _ = db.execute("""
            insert into person select {id} + n, 'Asli', 'living', 2 from generate_series(0, 2) n
            """)
          _ = db.execute("insert into poem values ({id}, 'Roob', {id + 1}, 2)")
          _ = db.execute("insert into recording values ({id}, {id}, {id}, '', 0, 2)")
          works: List<sql.Statement> = [
            "insert into recording values ({id + 1}, {id}, {id}, '', 0, 1)",
            "insert into teaching values ({id}, {id}, {id + 2}, 1)",
            "insert into teaching values ({id}, {id + 2}, {id}, 1)",
            "insert into reading values ({id}, 1, {id}, {id}, null)",
          ]

          corrections: List<sql.Statement> = [
            "update person set name = 'Bile' where id = {id}",
            "update person set name = 'Bile' where id = {id + 1}",
            "update poem set title = 'Geel' where id = {id}",
            "update poem set poet_id = null where id = {id}",
          ]

          expect refusals(order, [works[work], corrections[correction]])
            == if order.last() == 1 { 1 } else { 0 }
        }
      }
    }
  })
}

test "in every order, renaming a teacher is refused if a recording that holds them is saved first" {
  test_db.connect(each_level(), connection => with db.Pool = db.new_pool(), db.Db = connection {
    add_poem()
    _ = db.execute("insert into account (name, role) values ('ayaan', 'contributor')")
    var id = 10
    for work in 0..2 {
      for order in orders(2) {
        // Ayaan, who is account 2, enters a teacher, and a recording that names them.
        id += 2
        _ = db.execute("insert into person values ({id}, 'Warsame', 'living', 2)")
        _ = db.execute(recording_naming(id, id, 2))
        works: List<sql.Statement> = [
          recording_naming(id, id + 1, 1),
          "insert into reading values (1, {id}, 1, {id}, null)",
        ]

        expect refusals(order, [works[work], "update person set name = 'Faarax' where id = {id}"])
          == if order.last() == 1 { 1 } else { 0 }
      }
    }
  })
}

fn recording_naming(teacher_id: Int, id: Int, entered_by: Int) -> sql.Statement {
  """
    insert into recording (id, poem_id, reciter_id, teacher_id, note, line_count, entered_by)
    values ({id}, 1, 1, {teacher_id}, '', 0, {entered_by})
    """
}
