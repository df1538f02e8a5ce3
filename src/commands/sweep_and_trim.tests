// Getting room back, in the map and on the disk.
import server/scenarios { run_command, write_file }
import ../main { with_table }
import ./helpers { bad_line, expect_answers, heap_size, printed }

test "a sweep recovers the room that a lost map knew of" with scenarios {
  with_table(() => {
    _ = run_command("insert yard lift")
    write_file("yard/map", "")
    expect run_command("map yard") == printed(["page=0 free=8164 shown=0 low"])
    expect run_command("sweep yard") == printed(["swept pages=1 raised=1 lowered=0 damaged=0"])
    expect run_command("map yard") == printed(["page=0 free=8164 shown=8160 right"])
    expect run_command("insert yard stack") == printed(["inserted 0:2"])
  })
}

test "the map shows an entry that's too low as it is, and a sweep raises it" with scenarios {
  with_table(() => {
    _ = run_command(
      "run yard",
      input: "insert lift MSKU1\r\ninsert stack TGHU7\ninsert open CAIU5\n",
    )
    _ = run_command("delete yard 0:3")
    write_file("yard/map", [3])
    expect run_command("map yard") == printed(["page=0 free=8138 shown=96 low"])
    expect run_command("sweep yard") == printed(["swept pages=1 raised=1 lowered=0 damaged=0"])
  })
}

test "a trim removes the empty end, once its writer has let go of it" with scenarios {
  with_table(() => {
    expect_answers(0, [
      ("trim", "trimmed pages=0 removed=0"),
      ("insert {"a".repeat(8000)}", "inserted 0:1"),
      ("insert {"b".repeat(8000)}", "inserted 1:1"),
      ("insert {"c".repeat(8000)}", "inserted 2:1"),
      ("insert {"d".repeat(8000)}", "inserted 3:1"),
      ("insert {"e".repeat(8000)}", "inserted 4:1"),
      ("delete 1:1", "deleted 1:1"),
      ("delete 3:1", "deleted 3:1"),
      ("delete 4:1", "deleted 4:1"),
      ("trim", "trimmed pages=5 removed=0"),
    ])

    expect heap_size() == 5 * 8192
    expect run_command("trim yard") == printed(["trimmed pages=3 removed=2"])
    expect heap_size() == 3 * 8192
    expect run_command("map yard") == printed([
      "page=0 free=168 shown=160 right",
      "page=1 free=8176 shown=8160 right",
      "page=2 free=168 shown=160 right",
    ])

    expect_answers(1, [
      ("get 4:1", "missing 4:1"),
      ("delete 3:1", "missing 3:1"),
      ("trim", "trimmed pages=3 removed=0"),
      ("trim now", bad_line),
      ("insert {"f".repeat(8000)}", "inserted 1:2"),
      ("sweep", "swept pages=3 raised=0 lowered=0 damaged=0"),
    ])

    // The file grows again, and the old id stays missing.
    expect_answers(1, [
      ("insert {"g".repeat(8000)}", "inserted 3:2"),
      ("get 3:1", "missing 3:1"),
      ("update 3:1 x", "missing 3:1"),
      ("delete 3:1", "missing 3:1"),
    ])
  })
}

test "a trim keeps a page that has a moved row or an empty one, and may leave none" with scenarios {
  with_table(() => {
    expect_answers(0, [
      ("insert open MSKU1", "inserted 0:1"),
      ("insert {"b".repeat(8100)}", "inserted 0:2"),
      ("update 0:1 {"A".repeat(500)}", "updated 0:1"),
      ("insert {"c".repeat(8000)}", "inserted 2:1"),
      ("insert ", "inserted 2:2"),
      ("delete 0:2", "deleted 0:2"),
      ("insert {"d".repeat(8000)}", "inserted 0:3"),
      ("delete 2:1", "deleted 2:1"),
      ("trim", "trimmed pages=3 removed=0"),
      ("delete 2:2", "deleted 2:2"),
      ("trim", "trimmed pages=2 removed=1"),
      ("update 0:1 done MSKU1", "updated 0:1"),
      ("trim", "trimmed pages=1 removed=1"),
      ("get 0:1", "found 0:1 done MSKU1"),
    ])

    expect_answers(0, [
      ("delete 0:1", "deleted 0:1"),
      ("delete 0:3", "deleted 0:3"),
      ("trim", "trimmed pages=0 removed=1"),
      ("sweep", "swept pages=0 raised=0 lowered=0 damaged=0"),
    ])

    expect heap_size() == 0
    expect run_command("insert yard lift") == printed(["inserted 0:4"])
  })
}
