// The command line. README.md describes the commands and their exit codes.
import cli
import file_details
import io
import system
import ./engine
import ./heap
import ./listing
import ./log
import ./row_id { RowId }
import ./session { Request, Session }
import ./table_folder
import ./writers

// Answers have one way out, which commits first. A listing has nothing to commit.
claim never uses io.write_stdout except [session.Session.send_answers, listing.print_table]

// A torn end is reported by whichever of these finds it.
claim never uses log.load_unreported except [log.load, table_folder.TableFolder.lock_to_read]

// Rows and pages only come, change and go by the four calls whose claims tie them to the map.
claim never uses heap.HeapFile.insert except [engine.Engine.insert]
claim never uses heap.HeapFile.add_page except [engine.Engine.insert, engine.Engine.update]
claim never uses heap.HeapFile.update except [engine.Engine.update]
claim never uses heap.HeapFile.delete except [engine.Engine.delete]
claim never uses heap.HeapFile.trim except [engine.Engine.trim]

// A path may come to lead to another table. So a table's files are only reached through its open
// folder, which is the one that was locked, and which follows no link.
claim never uses files except [
  open_scripts,
  io.Reader.next,
  io.Folder.open_or_create,
  io.Folder.open_to_edit,
  io.Folder.lock,
  io.Folder.exists,
  io.Folder.stat,
  file_details.metadata_in,
  io.Folder.read,
  io.Folder.save,
  io.Folder.remove,
  io.Folder.sync,
  io.Folder.open,
  io.Folder.open_to_write,
  io.File.size,
  io.File.stat,
  io.File.read_exact,
  io.File.read_with,
  io.File.write_at,
  io.File.resize,
  io.File.sync,
]

claim never uses io.Folder.open_or_create except [table_folder.create]
claim never uses io.Folder.open_to_edit except [table_folder.create, table_folder.find]

// The map is the only file that's ever removed.
claim before io.Folder.remove(_, name, _) { name == "map" }

// Keeps rows in a heap file, with a map of free space that finds room for them.
type Command =
  | create(table: cli.File)  // make an empty table in the folder TABLE
  | insert(table: cli.File, rows: Rows)  // add rows, and print their ids
  | update(table: cli.File, id: RowId, row: Row)  // change a row, and keep its id
  | get(table: cli.File, ids: Ids)  // print the rows that have these ids
  | delete(table: cli.File, ids: Ids)  // remove the rows that have these ids
  | scan(table: cli.File)  // print every row
  | map(table: cli.File)  // print each page's free space, and what the map shows
  | sweep(table: cli.File)  // set every map entry from its page
  | trim(table: cli.File)  // remove the empty pages at the end of the heap file
  // run a writer for each script, or for standard input
  | run(table: cli.File, scripts: List<cli.File>)

Command is cli.Cli

type Row = Text where not it.has('\n'), "a row can't have a line break"
type Rows = List<Row> where it.size > 0
type Ids = List<RowId> where it.size > 0

// Returns the exit code of a command that ran to its end.
fn perform(command: Command) -> u8 {
  match command {
    :create(folder) => {
      table_folder.create(folder.path())
      0
    }
    :insert(folder, rows) => {
      raw_rows = rows.map(row => system.raw_name_bytes(row))
      answer_all(folder.path(), raw_rows.map(row => Request.insert(row)))
    }
    :update(folder, id, row) => answer_all(folder.path(), [:update(id, system.raw_name_bytes(row))])
    :get(folder, ids) => get_all(folder.path(), ids)
    :delete(folder, ids) => answer_all(folder.path(), ids.map(id => Request.delete(id)))
    :scan(folder) => listing_code(listing.print(folder.path(), :rows))
    :map(folder) => listing_code(listing.print(folder.path(), :map))
    :sweep(folder) => answer_all(folder.path(), [:sweep])
    :trim(folder) => answer_all(folder.path(), [:trim])
    :run(folder, scripts) => answers_code(writers.run(folder.path(), open_scripts(scripts)))
  }
}

fn listing_code(gaps: listing.Gaps) -> u8 {
  if gaps.has_failed_read { 3 } else if gaps.is_empty() { 0 } else { 1 }
}

fn answers_code(is_complete: Bool) -> u8 {
  if is_complete { 0 } else { 1 }
}

fn get_all(folder: Path, ids: [RowId]) -> u8 {
  var opened = Session.new(engine.open_to_read(table_folder.find(folder).lock_to_read()))
  opened.get_all(ids)
  answers_code(not opened.has_setbacks)
}

fn answer_all(folder: Path, requests: [Request]) -> u8 {
  var opened = Session.new(engine.open_to_write(table_folder.find(folder).lock_to_write(), 1))
  for request in requests { opened.handle(0, request) }
  opened.finish()
  answers_code(not opened.has_setbacks)
}

data SharedPipe {}

fn open_scripts(scripts: [cli.File]) -> List<io.Reader> {
  if scripts.is_empty() { return [io.stdin()] }

  // Two writers on one pipe would each get pieces of the other's lines.
  var pipes = Set<(Int, Int)>()
  for script in scripts {
    if io.stat(script.path()) is some(found) and found.kind is :pipe | :socket {
      if not pipes.add((found.device, found.inode)) { fail SharedPipe {} }
    }
  }

  scripts.map(script => io.reader(script.path()))
}

fn main() -> u8 {
  command = cli.read<Command>("rowroom") catch e { return cli.report(e) }
  perform(command) catch e {
    match e {
      table_folder.Refusal(refusal) => io.report(2, "rowroom: {refusal.message}")
      SharedPipe(_) => io.report(2, "rowroom: two of the scripts are the same pipe")
      else => io.report(3, "rowroom: {e}")
    }
  }
}
