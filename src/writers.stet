// Runs several writers at once. Each has a task that waits for its input, so a quiet writer holds
// up nobody. One more task owns the table, and commits all that has arrived with one sync.
//
// The writers take turns. Each round has at most one piece of each writer's input, since a file
// always has more, and would otherwise take every place in the queue.
import io
import queue { Queue }
import tasks
import ./engine
import ./script { LineCutter }
import ./session { Session }
import ./table_folder

data Arrival { writer: Size, input: Input }
type Input = piece(List<u8>) | ended | broken(reason: Text)

// Serves the writers until all of their inputs have ended. Returns whether every request was
// carried out in full.
pub fn run(folder: Path, take inputs: List<io.Reader>) -> Bool {
  writer_count = inputs.size
  new_round = tasks.Notify.new()
  Queue<Arrival>.new(writer_count).with_handle(arrivals => {
    (_, is_complete) = tasks.all(
      () => {
        tasks.each(edit inputs, (writer, reader) => {
          pass_on_input(edit reader, input => new_round.watch(round => {
            queue.put(arrivals, Arrival { writer, input }) and round.wait() is :woke
          }))
        })

        queue.close(arrivals)
      },
      () => serve(folder, writer_count, () => {
        next = queue.pop_many(arrivals, writer_count)
        new_round.wake_all()
        next
      }),
    )

    is_complete
  })
}

// Passes on one writer's input. `send` returns false once nobody is listening.
fn pass_on_input(edit reader: io.Reader, send: fn(take Input) -> Bool) {
  loop {
    input = next_input(edit reader)
    is_last = input is not :piece(_)
    if not send(input) or is_last { return }
  }
}

fn next_input(edit reader: io.Reader) -> Input {
  piece = reader.next() catch e { return :broken("{e}") }
  :piece(piece else return :ended)
}

fn serve(path: Path, writer_count: Size, wait: fn() -> tasks.Next<List<Arrival>>) -> Bool {
  folder = table_folder.find(path)

  // The requests may come from a scan of this table, so it's left free until there's one. An input
  // that ends before then was empty, and needs nothing done.
  var next = wait()
  while next is :ok(arrivals) and arrivals.all(arrival => arrival.input is :ended) { next = wait() }

  var opened = Session.new(engine.open_to_write(folder.lock_to_write(), writer_count))
  var cutters = List.filled(writer_count, LineCutter.new())
  while next is :ok(arrivals) {
    for arrival in arrivals { receive(edit opened, edit cutters[arrival.writer], arrival) }
    opened.flush()
    next = wait()
  }

  opened.finish()
  not opened.has_setbacks
}

fn receive(edit opened: Session, edit cutter: LineCutter, arrival: Arrival) {
  // However a writer's input ends, its claim ends too, and the other writers keep theirs.
  claim if arrival.input is not :piece(_) {
    opened.engine.claims == (old opened.engine.claims).with_item_at(arrival.writer, none)
  }

  writer = arrival.writer
  match arrival.input {
    :piece(piece) => cutter.feed(piece, line => {
      request = script.parse(line) else return opened.refuse(writer, script.usage)
      opened.handle(writer, request)
    })
    :ended => {
      // If its sender died, "delete 3:1" may be the start of "delete 3:17".
      if cutter.is_mid_line() { opened.refuse(writer, "the last line has no line break") }
      opened.release(writer)
    }
    :broken(reason) => {
      opened.refuse(writer, "the rest of the input can't be read: {reason}")
      opened.release(writer)
    }
  }
}
