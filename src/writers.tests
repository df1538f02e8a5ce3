import io
import system { FakeDisk, FakeStdout }
import ./helpers { open_table }

with Fs, Disk, FileInfo, FileControl = FakeDisk.new(), Stdout = FakeStdout.new()

// Serves three writers, whose input arrives in this order, and returns the answers to inserts.
fn inserted(arrivals: [Arrival]) -> List<Text> {
  table_folder.create("yard")
  var waiting = arrivals.reversed()
  _ = serve("yard", 3, () => :ok([waiting.pop() else return :done]))
  Stdout.out.utf8_lossy().lines().filter(line => line.contains("inserted")).map(line => "{line}")
}

fn insert_by(writer: Size) -> Arrival {
  Arrival { writer, input: :piece(copy "insert lift\n".bytes) }
}

test "a writer keeps its page while it's idle, and gives it up however its input ends" {
  last = Arrival { writer: 1, input: each(Input.ended, Input.broken("the disk failed")) }
  expect inserted([insert_by(0), insert_by(1), last, insert_by(2), insert_by(0)])
    == ["1 inserted 0:1", "2 inserted 1:1", "3 inserted 1:2", "1 inserted 0:2"]
}

// Fails if the table is in use.
fn replace_table() {
  _ = open_table("yard", 0)
  io.rename("yard", "moved")
  table_folder.create("yard")
}

test "an empty input doesn't take the table, and a request goes to the table that was found" {
  table_folder.create("yard")
  var waiting: List<Arrival> = [insert_by(1), Arrival { writer: 0, input: :ended }]
  expect serve("yard", 2, () => {
    if waiting.size == 1 {
      replace_table() catch e { panic("{e}") }
    }

    :ok([waiting.pop() else return :done])
  })

  expect Stdout.out == "2 inserted 0:1\n".bytes
  expect ["moved", "yard"].map(name => open_table("./{name}", 0).heap.page_count()) == [1, 0]
}
