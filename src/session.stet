// Carries out writers' requests, and answers each with one line. An answer is held back until all
// that it could have seen is committed, so many requests share one sync.
import io
import ./engine { Engine, NoRoomToMove, RowTooLarge }
import ./heap { DamagedPage, HeapFile }
import ./row_id { RowId }

// Answers are sent once this many bytes of them are waiting.
const max_waiting_bytes = 1 << 20

pub type Request =
  | insert(row: [u8])
  | update(id: RowId, row: [u8])
  | get(RowId)
  | delete(RowId)
  | sweep
  | trim

pub type Session {
  pub readonly engine: Engine,
  answers: List<u8> = [],
  pub readonly has_setbacks: Bool = false,  // whether any request wasn't carried out in full
}

pub fn Session.new(take opened: Engine) -> Session { Session { engine: opened } }

pub fn Session.handle(edit self, writer: Size, request: Request) {
  // However long a session lasts, it makes the checkpoints that keep its log and its memory small.
  claim if succeeds { @engine.heap.has_small_backlog() }

  @respond(writer, request)
  if @engine.heap.is_checkpoint_due() { @flush() }
}

// Answers gets, and makes no checkpoint, so it works on a full disk.
pub fn Session.get_all(edit self, ids: [RowId]) {
  for id in ids { @respond(0, :get(id)) }
  @send_answers()
}

// Carries out a request or refuses it, and sends the answers if many are waiting.
fn Session.respond(edit self, writer: Size, request: Request) {
  @carry_out(writer, request) catch e {
    match e {
      RowTooLarge(_) => @refuse(writer, "a row can't have more than {engine.max_row_size} bytes")
      NoRoomToMove(stuck) => @refuse(writer, "no room to move {stuck.id}")
      DamagedPage(damage) => @refuse(writer, "{damage}")
      io.Error(error) => fail error
    }
  }

  if @answers.size >= max_waiting_bytes { @send_answers() }
}

fn Session.carry_out(edit self, writer: Size, request: Request) {
  match request {
    :insert(row) => @answer(writer, "inserted {@engine.insert(writer, row)}")
    :update(id, row) => if @engine.update(writer, id, row) {
      @answer(writer, "updated {id}")
    } else {
      @answer_missing(writer, id)
    }
    :get(id) => @get(writer, id)
    :delete(id) => if @engine.delete(id) {
      @answer(writer, "deleted {id}")
    } else {
      @answer_missing(writer, id)
    }
    :sweep => @sweep(writer)
    :trim => @trim(writer)
  }
}

fn Session.get(edit self, writer: Size, id: RowId) {
  row = @engine.heap.get(id) else return @answer_missing(writer, id)
  @answer(writer, concat(["found {id} ", row]))
}

fn Session.sweep(edit self, writer: Size) {
  report = @engine.sweep()
  for position in report.damaged { @report_damage(DamagedPage { position }) }

  changes = "raised={report.raised} lowered={report.lowered} damaged={report.damaged.size}"
  @answer(writer, "swept pages={@engine.heap.page_count()} {changes}")
}

fn Session.trim(edit self, writer: Size) {
  // If pages went, there's no answer until a checkpoint has taken them off the file.
  claim before Session.answer(session, _, _) {
    session.engine.heap.page_count() == old @engine.heap.page_count()
      or after Engine.trim(_) returned _ { HeapFile.checkpoint returned _ }
  }

  report = @engine.trim()
  if report.damage is some(damage) { @report_damage(damage) }

  if report.removed > 0 {
    // An earlier trim's answer may be waiting, and has to go before a checkpoint can grow the file.
    @send_answers()
    @engine.checkpoint()
  }

  @answer(writer, "trimmed pages={@engine.heap.page_count()} removed={report.removed}")
}

fn Session.report_damage(edit self, damage: DamagedPage) {
  @has_setbacks = true
  Log.line("rowroom: {damage}")
}

fn Session.answer_missing(edit self, writer: Size, id: RowId) {
  @has_setbacks = true
  @answer(writer, "missing {id}")
}

pub fn Session.refuse(edit self, writer: Size, reason: Str) {
  @has_setbacks = true
  @answer(writer, "refused: {reason}")
}

// If there are several writers, an answer begins with its writer's number, counting from 1.
fn Session.answer(edit self, writer: Size, line: [u8]) {
  if @engine.claims.size > 1 { @answers.extend("{writer + 1} ") }
  @answers.extend(line)
  @answers.push('\n')
}

// Ends a writer's claim on its page.
pub fn Session.release(edit self, writer: Size) { @engine.release(writer) }

// Commits, and then sends the answers that were waiting for it.
fn Session.send_answers(edit self) {
  claim before io.write_stdout(_) { HeapFile.commit returned _ }

  @engine.commit()
  io.write_stdout(@answers)
  @answers.clear()
}

pub fn Session.flush(edit self) {
  claim if succeeds { @engine.heap.has_small_backlog() }

  @send_answers()
  @engine.checkpoint_if_due()
}

pub fn Session.finish(edit self) {
  @flush()
  @engine.checkpoint()
}
