// Tables that earlier releases wrote.
import server/scenarios { run_command, write_file }
import ../main { with_table }
import ./helpers { from_hex, printed }

// The release before `update` wrote these. It was killed after `insert stack` and `delete 0:2`.
const old_page =
  "8e90bdb61a000000030000000000000004000100000000006c69667406000200000000006c6561766573"

const old_log =
  "726f77726f6f6d3101000000000000003d078d33fdbed4013906caa13f0000000000000010c760ab21bf445d"
    + "c2ab8600582a{old_page}c28b500045737461636bc288230002"

fn write_old_table() {
  var saved_page = from_hex(old_page)
  saved_page.grow_to(8192, 0)
  write_file("yard/heap", saved_page)
  write_file("yard/log", from_hex(old_log))
}

test "a table from before rows could move still opens, and its rows can be updated" with scenarios {
  with_table(() => {
    write_old_table()
    large = "x".repeat(8152)
    expect run_command("update yard 0:1 {large}") == printed(["updated 0:1"])
    expect run_command("scan yard") == printed(["0:1 {large}", "0:3 stack"])
  })
}

test "a killed table from before trim can be trimmed" with scenarios {
  with_table(() => {
    write_old_table()
    expect run_command("trim yard") == printed(["trimmed pages=1 removed=0"])
    expect run_command("delete yard 0:1 0:3") == printed(["deleted 0:1", "deleted 0:3"])
    expect run_command("trim yard") == printed(["trimmed pages=0 removed=1"])
    expect run_command("insert yard lift") == printed(["inserted 0:4"])
  })
}
