// Inserts, reads, updates and deletes.
import server/scenarios { run_command }
import ../main { with_table }
import ./helpers { bad_line, expect_answers, printed }

test "rows are inserted, read and deleted" with scenarios {
  with_table(() => {
    expect run_command("insert yard lift stack") == printed(["inserted 0:1", "inserted 0:2"])
    expect run_command("get yard 0:2") == printed(["found 0:2 stack"])
    expect run_command("delete yard 0:2 0:2") == printed(["deleted 0:2", "missing 0:2"], 1)
    expect run_command("get yard 0:1 0:2 9:1")
      == printed(["found 0:1 lift", "missing 0:2", "missing 9:1"], 1)
  })
}

test "a get answers each id in the order given, and goes on past missing ones" with scenarios {
  with_table(() => {
    _ = run_command("insert yard 'lift MSKU1' 'stack TGHU7' 'open CAIU5'")
    expect run_command("delete yard 0:3 0:3") == printed(["deleted 0:3", "missing 0:3"], 1)
    expect run_command("get yard 0:3 0:2 9:1")
      == printed(["missing 0:3", "found 0:2 stack TGHU7", "missing 9:1"], 1)
  })
}

test "a row that's too large is refused, and the others go in" with scenarios {
  with_table(() => {
    expect run_command("insert yard {"x".repeat(8153)} {"x".repeat(8152)}")
      == printed(["refused: a row can't have more than 8152 bytes", "inserted 0:1"], 1)
  })
}

test "a row is updated, and keeps its id" with scenarios {
  with_table(() => {
    too_large = "refused: a row can't have more than 8152 bytes"
    expect_answers(1, [
      ("insert open MSKU1", "inserted 0:1"),
      ("insert open TGHU7", "inserted 0:2"),
      ("update 0:1 lifted MSKU1  by crane 4", "updated 0:1"),
      ("update 0:2 ", "updated 0:2"),
      ("get 0:2", "found 0:2 "),
      ("update 0:3 open CAIU5", "missing 0:3"),
      ("update 0:1", bad_line),
      ("update 0:1 {"x".repeat(8153)}", too_large),
      ("update 7:1 {"x".repeat(8153)}", too_large),
      ("get 0:1", "found 0:1 lifted MSKU1  by crane 4"),
      ("insert open CAIU5", "inserted 0:3"),
    ])

    expect run_command("update yard 0:2 'done TGHU7'") == printed(["updated 0:2"])
    expect run_command("update yard 0:3 ''") == printed(["updated 0:3"])
    expect run_command("update yard 0:4 x") == printed(["missing 0:4"], 1)
    expect run_command("update yard 0:1 {"x".repeat(8153)}") == printed([too_large], 1)
    expect run_command("get yard 0:2 0:3") == printed(["found 0:2 done TGHU7", "found 0:3 "])
  })
}

test "a row moves away, moves on and comes home" with scenarios {
  with_table(() => {
    expect_answers(1, [
      ("insert {"a".repeat(4000)}", "inserted 0:1"),
      ("insert {"b".repeat(4000)}", "inserted 0:2"),
      ("update 0:1 {"c".repeat(4160)}", "updated 0:1"),
      ("update 0:1 {"d".repeat(4161)}", "updated 0:1"),
      ("insert open TGHU7", "inserted 1:2"),
      ("get 1:1", "missing 1:1"),
      ("update 1:1 x", "missing 1:1"),
      ("delete 1:1", "missing 1:1"),
      ("get 0:1", "found 0:1 {"d".repeat(4161)}"),
    ])

    expect run_command("map yard")
      == printed(["page=0 free=4148 shown=4128 right", "page=1 free=3989 shown=3968 right"])
    expect run_command("scan yard")
      == printed(["0:1 {"d".repeat(4161)}", "0:2 {"b".repeat(4000)}", "1:2 open TGHU7"])

    expect_answers(0, [
      ("update 0:1 {"e".repeat(8150)}", "updated 0:1"),
      ("update 0:1 {"f".repeat(8152)}", "updated 0:1"),
      ("get 0:1", "found 0:1 {"f".repeat(8152)}"),
      ("update 0:2 {"g".repeat(8149)}", "updated 0:2"),
      ("update 0:1 done MSKU1", "updated 0:1"),
      ("delete 0:2", "deleted 0:2"),
      ("get 0:1", "found 0:1 done MSKU1"),
      ("insert {"h".repeat(8151)}", "inserted 3:2"),
      ("sweep", "swept pages=4 raised=0 lowered=0 damaged=0"),
    ])

    expect run_command("map yard") == printed([
      "page=0 free=8158 shown=8128 right",
      "page=1 free=8158 shown=8128 right",
      "page=2 free=8176 shown=8160 right",
      "page=3 free=17 shown=0 right",
    ])
  })
}

test "a short row can't leave a full page, until there's room for its forward" with scenarios {
  with_table(() => {
    expect_answers(1, [
      ("insert lift MSKU12", "inserted 0:1"),
      ("insert {"x".repeat(8149)}", "inserted 0:2"),
      ("update 0:1 stack MSKU12", "refused: no room to move 0:1"),
      ("get 0:1", "found 0:1 lift MSKU12"),
      ("update 0:2 {"y".repeat(8148)}", "updated 0:2"),
      ("update 0:1 stacked MSKU12", "updated 0:1"),
      ("get 0:1", "found 0:1 stacked MSKU12"),
      ("insert open TGHU7", "inserted 1:2"),
    ])
  })
}
