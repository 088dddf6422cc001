// Writes that are made by hand in the database, and rows that older versions saved.
import error
import keys
import sql
import server/db
import server/scenarios
import server/test_db
import ./calls { Plot, march_3, openings, plan, watering, with_server, with_token }
import ./farms { two_plots }

with scenarios
with Keys, keys.KeyChecks = calls.secrets()

// ## Writes by hand

test "the database refuses liters that don't add up" {
  write = each(0..9)
  with_server(() => {
    (ana, bea) = two_plots()
    _ = (ana.ask(600, 6, 7), plan(), bea.ask(600, 6, 7))
    with db.Pool = db.new_pool(), db.Db = test_db.of_scene() {
      expect db.transaction(tx => match write {
        0 => tx.execute("update turn set liters = 599")
        1 => tx.execute("update turn set request_id = 2")
        2 => tx.execute("delete from turn")
        3 => tx.execute("""
          insert into turn select 2, pipe_id, flow_lpm, fills_at, starts_at, ends_at, 600 from turn
          """)
        4 => tx.execute("update outcome set unmet_liters = 1, reason = 'hours'")
        5 => tx.execute("update outcome set request_id = 2")
        6 => tx.execute("delete from outcome")
        7 => tx.execute("insert into outcome values (2, 1, 599, 'hours')")
        else => tx.execute("update request set liters = 601 where id = 1")
      }) fails error.Error { status: 500, code: "P0001", .. }

      expect db.transaction(tx => tx.execute("update turn set liters = 600")) succeeds
    }
  })
}

test "the database refuses a truncate that would leave liters not adding up" {
  statement = each<sql.Statement>("truncate turn", "truncate outcome")
  with_server(() => {
    (asked, _) = (two_plots().0.ask(600, 6, 7), plan())
    with db.Pool = db.new_pool(), db.Db = test_db.of_scene() {
      expect db.transaction(tx => tx.execute(statement)) fails error.Error {
        status: 500,
        code: "P0001",
        ..,
      }
    }

    expect watering(asked) == ["met 600+0 null", "fills 05:45, waters 06:00-06:10"]
  })
}

test "the database allows a truncate if the liters add up by the commit" {
  statements =
    each<List<sql.Statement>>(["truncate turn, outcome"], ["truncate turn", "truncate outcome"])
  with_server(() => {
    (asked, _) = (two_plots().0.ask(600, 6, 7), plan())
    with db.Pool = db.new_pool(), db.Db = test_db.of_scene() {
      db.transaction(tx => for statement in statements { tx.execute(statement) })
    }

    expect watering(asked) == ["pending 0+600 null"]
  })
}

// ## Rows of older versions

test "a token that an older version gave to account 1 opens nothing, and others' still work" {
  inserts: [Sql; 2] = [
    "update account set token_hash = sha256('0123456789abcdef')",
    "insert into account values (2, 'luis', 'technician', sha256('fedcba9876543210'))",
  ]
  with_server(inserts: inserts, () => {
    expect with_token("luis", "fedcba9876543210").get("/pipes").status() == 200
    expect with_token("luis", "0123456789abcdef").get("/pipes").status() == 401
  })
}

test "requests that were saved before there were orders keep their places" {
  inserts: [Sql; 4] = [
    "insert into account values (2, 'ana', 'grower', sha256('0123456789abcdef'))",
    "insert into pipe values (1, 'trunk', null, 1, 100, 10)",
    "insert into plot values (1, 2, 'tunnel', 1, 60)",
    """
      insert into request (grower_id, plot_id, day, from_hour, until_hour, urgency, liters)
      values (2, 1, '2027-03-02', 9, 10, 'normal', 600), (2, 1, '2027-03-02', 8, 9, 'normal', 600)
      """,
  ]
  with_server(migrated_to: 9, inserts: inserts, () => {
    tunnel = Plot { client: with_token("ana", "0123456789abcdef"), id: 1 }
    (_, _, schedule) = (tunnel.order(600, 7, 8), tunnel.ask(600, 6, 7), plan())
    expect List.filled_by(4, at => schedule.int_at("requests.{at}.from_hour")) == [9, 8, 7, 6]
    expect schedule.json_at("requests.0.order_id") == "null"
  })
}

test "a request that was saved before cuts were recorded counts by its liters" {
  inserts: [Sql; 5] = [
    "insert into account values (2, 'ana', 'grower'), (3, 'bea', 'grower')",
    "insert into pipe values (1, 'trunk', null, 1, 100, 10)",
    "insert into plot values (1, 2, 'tunnel', 1, 60), (2, 3, 'field', 1, 60)",
    """
      insert into request values (1, 2, 1, '2027-03-02', 6, 7, 'normal', 600),
        (2, 3, 2, '2027-03-03', 6, 7, 'normal', 3600), (3, 2, 1, '2027-03-03', 6, 7, 'normal', 3600)
      """,
    "insert into outcome values (1, 0, 600, 'hours')",
  ]
  with_server(migrated_to: 13, inserts: inserts, () => {
    expect openings(plan(march_3), "plots") == ["tunnel 06:00-07:00"]
  })
}
