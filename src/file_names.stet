// A table's files are written in place, so it matters which names lead to them.
import file_details
import io

// Whether that's a file which is hard-linked, here or anywhere else.
pub fn has_other_names(folder: io.Folder, name: Str) -> Bool {
  file_details.metadata_in(folder, name) is some(found) and found.kind is :file and found.links > 1
}

// Fails unless the name still leads to this open file. If the file is swapped for an exact copy
// after that, the copy has all that had been written.
pub fn check_leads_to(folder: io.Folder, name: Str, file: io.File) {
  found = folder.stat(name) else fail folder.error(name, :missing)
  if not found.is_same_file(file.stat()) { fail folder.error(name, :changed) }
}
