// Commands that meet kills, power cuts and failing calls at every point.
import server/scenarios { power_loss, run_command, write_file }
import ../main { with_table }
import ./helpers { answer_and_kill, heap_size, printed }

test "whatever fails, each answer that was printed stays true" with scenarios {
  with_table(() => {
    rows = [`a`, `b`].map(name => name.repeat(5000))
    _ = run_command("insert yard stays leaves")
    write_file("first", "insert {rows[0]}\ndelete 0:2\n")
    write_file("second", "insert {rows[1]}\n")
    answers =
      simulate(() => run_command("run yard first second")).stdout.lines().map(line => "{line}")

    expect run_command("insert yard later").exit_code == 0
    power_loss()
    scanned = run_command("scan yard")
    expect scanned.exit_code == 0
    listed = scanned.stdout.lines()
    expect listed.has("0:1 stays") and listed.any(line => line.ends_with(" later"))

    for answer in answers {
      if answer.strip_prefix("1 inserted ") is some(id) { expect listed.has("{id} {rows[0]}") }
      if answer.strip_prefix("2 inserted ") is some(id) { expect listed.has("{id} {rows[1]}") }
      if answer == "1 deleted 0:2" { expect not listed.has("0:2 leaves") }
    }

    expect run_command("sweep yard").exit_code == 0
    expect run_command("map yard").stdout.lines().all(line => line.ends_with(" right"))
  })
}

test "whatever fails, a row that two writers move is there once, and whole" with scenarios {
  with_table(() => {
    (first, second) = ("a".repeat(5000), "b".repeat(8152))
    _ = run_command("insert yard lift {"x".repeat(8000)}")
    write_file("first", "update 0:1 {first}\n")
    write_file("second", "update 0:1 {second}\n")
    answers = simulate(() => run_command("run yard first second")).stdout
    power_loss()

    scanned = run_command("scan yard").stdout
    [moved, stays] = scanned.lines() else panic("there should be two rows")
    row = moved.trim_prefix("0:1 ")
    expect stays == "0:2 {"x".repeat(8000)}"
    expect row == first or row == second or (row == "lift" and not answers.contains("updated"))
    if answers == "1 updated 0:1\n2 updated 0:1\n" { expect row == second }
    if answers == "2 updated 0:1\n1 updated 0:1\n" { expect row == first }

    // With both rows gone, nothing takes any room.
    expect run_command("delete yard 0:1 0:2").exit_code == 0
    expect run_command("map yard").stdout.lines().all(line => line.contains(" free=8176 "))
  })
}

test "whatever fails, a trim beside another writer keeps every row and every id" with scenarios {
  with_table(() => {
    large = "x".repeat(8152)
    _ = run_command("insert yard {large} {large} {large}")
    _ = run_command("delete yard 1:1 2:1")
    write_file("first", "trim\n")
    write_file("second", "insert lift\n")
    answers = simulate(() => run_command("run yard first second")).stdout
    power_loss()

    if answers.contains("trimmed") { expect (heap_size() else 0) <= 2 * 8192 }
    scanned = run_command("scan yard")
    expect scanned.exit_code == 0
    expect scanned.stdout == "0:1 {large}\n1:2 lift\n"
      or (scanned.stdout == "0:1 {large}\n" and not answers.contains("inserted"))

    expect run_command("insert yard {large} {large}").exit_code == 0
    expect run_command("get yard 1:1 2:1") == printed(["missing 1:1", "missing 2:1"], 1)
  })
}

test "whatever fails, a scan that exits with 0 has listed every row, in order" with scenarios {
  with_table(() => {
    rows = "abcdefghi".char_list().map(letter => "{letter}".repeat(8000))
    _ = answer_and_kill(rows.map(row => "insert {row}"))
    listed = List.filled_by(rows.size, page => "{page}:1 {rows[page]}\n").join("")

    result = simulate(() => run_command("scan yard"))
    if result.exit_code == 0 { expect result.stdout == listed }
    expect run_command("scan yard").stdout == listed
  })
}
