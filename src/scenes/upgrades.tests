// Databases that earlier builds wrote.
import sql
import ../main { with_upgrade_from }
import ./requests { choose, codes, correct, leader, link_all, submit }

with main

test "a database from before the rules on its rows keeps its poem, and goes on with it" {
  rows: List<Sql> = [
    "insert into sequence (title) values ('Autumn')",
    "insert into plan_position select 1, n, 'long', array['autumn'] from generate_series(1, 3) n",
    "insert into spacing values (1, 1, array['rain'], 1)",
    "insert into verse values (default, 1, 1, '秋の雨', 'long', 'autumn', array['rain'])",
    "insert into link values (1, 1, 1)",
  ]

  with_upgrade_from(:before_rules_on_rows, rows, () => {
    _ = link_all(leader(), "/sequences/1", ["long autumn", "long autumn rain"])
    expect leader().get("/sequences/1").text_at("verses.0.text") == "秋の雨"
  })
}

test "a database from before runs keeps its poem, whose plan can then be given them" {
  rows: List<Sql> = [
    """
      with begun as (insert into sequence (title) values ('Autumn')),
        planned as (insert into plan_position select 1, n, 'long', array['autumn'] from generate_series(1, 2) n)
      insert into spacing values (1, 1, array['rain'], 1)
      """,
    "insert into verse values (default, 1, 1, '秋の雨', 'long', 'autumn', array['rain'])",
    "insert into link values (1, 1, 1)",
  ]

  with_upgrade_from(:before_runs, rows, () => {
    plan = leader().get("/sequences/1/plan")
    id = submit(leader(), "/sequences/1", "long autumn rain")
    expect plan.json_at("runs") == "[]"
      and codes(choose(leader(), "/sequences/1", 2, id)) == ["too_soon"]

    revised = plan.body.replace(`"runs":[]`, `"runs":[{"topic":"rain","min":2,"max":2}]`)
    expect leader().put("/sequences/1/plan", revised).status() == 204
    expect choose(leader(), "/sequences/1", 2, id).status() == 201
  })
}

test "verses that were saved before tags could be corrected can be, held or linked" {
  rows: List<Sql> = [
    """
      with begun as (insert into sequence (title) values ('Autumn')),
        planned as (insert into plan_position select 1, n, 'long', array['autumn'] from generate_series(1, 2) n)
      insert into spacing values (1, 1, array['rain'], 1)
      """,
    "insert into verse select n, 1, 1, '秋の雨', 'long', 'autumn', array[]::text[] from generate_series(1, 2) n",
    "insert into link values (1, 1, 1)",
  ]

  with_upgrade_from(:before_corrections, rows, () => {
    for id in [1, 2] {
      expect correct(leader(), id, "long autumn rain").status() == 204
    }

    expect codes(leader().get("/verses/2/fit")) == ["too_soon"]
  })
}
