// Commits, which save changes to the log, and checkpoints, which move them into the heap file.
part of heap

// Makes every change so far durable. A crash keeps all of a commit or none of it.
pub fn HeapFile.commit(edit self, folder: io.Folder) {
  claim @page_count() == old @page_count()
  claim if succeeds and not (old @uncommitted).is_empty() { WriteAheadLog.append returned _ }

  if @uncommitted.is_empty() { return }
  @log.append(folder, @uncommitted)
  @uncommitted.clear()
}

pub fn HeapFile.is_checkpoint_due(self) -> Bool {
  @log.size + @uncommitted.size >= @backlog or @changed.size >= @backlog / page_size
}

// Commits, cuts any trimmed pages off the file, moves the changed ones into it and empties the log.
pub fn HeapFile.checkpoint(edit self, folder: io.Folder) {
  claim @counts == old @counts
  claim before HeapFile.write_page(_, _) { HeapFile.commit returned _ }
  claim if succeeds {
    @log.is_empty() and @uncommitted.is_empty() and @changed.is_empty()
  }

  // Neither the log nor memory lets go of a page until it has been written and synced.
  claim before WriteAheadLog.reset(_, _, counts) {
    counts == old @counts
      and (every position, _ in old @changed { HeapFile.write_page(_, position) returned _ })
      and after HeapFile.write_page(_, _) returned _ {
        any io.File.sync(synced) returned _ { synced.name == old @name() }
      }
  }

  // The file is only cut once the trim is committed, and just after the last page that's left. The
  // log keeps the trim until that cut has been synced.
  claim before io.File.resize(file, size) {
    HeapFile.commit returned _ and file.name == old @name() and size == old @page_count() * 8192
  }

  claim before WriteAheadLog.reset(_, _, _) {
    (old @page_count() >= old @log.header.counts.page_count or io.File.resize returned _)
      and after io.File.resize(_, _) returned _ {
        any io.File.sync(synced) returned _ { synced.name == old @name() }
      }
  }

  // The log is only emptied if the file that took the pages was still the table's afterwards.
  claim before WriteAheadLog.reset(_, _, _) {
    after HeapFile.write_page(_, _) returned _ {
      any file_names.check_leads_to(_, name, file) returned _ {
        name == "heap" and file.name == old @name()
      }
    }
  }

  claim before HeapFile.write_page(heap, _) { identical(heap.changed, old @changed) }
  claim identical(@changed, old @changed) or WriteAheadLog.reset returned _

  @commit(folder)
  if @changed.is_empty() and @log.is_empty() { return }

  if @page_count() < @log.header.counts.page_count {
    @required_file().resize(@page_count() * page_size)
  }

  positions = @changed.keys().sorted()
  for done, position in positions {
    invariant every earlier in positions[..done] { HeapFile.write_page(_, earlier) returned _ }

    @write_page(position)
  }

  @required_file().sync()
  file_names.check_leads_to(folder, "heap", @required_file())
  @log.reset(folder, @counts)
  @changed.clear()
}

fn HeapFile.write_page(self, position: Size) {
  require @changed.has(position)

  // It writes that page's place in the file and no other, with bytes that read back as the page.
  claim before io.File.write_at(file, at, image) {
    file.name == @name()
      and at == position * 8192
      and image.size == 8192
      and page.stored_in(position, image) == @changed[position].contents()
  }

  claim if succeeds { io.File.write_at returned _ }

  var image = @changed[position].encode(position)
  image.grow_to(page_size, 0)
  @required_file().write_at(position * page_size, image)
}
