// A table's files are written in place, so it matters which names lead to them.
import file_details
import io

// Whether that's a file which is hard-linked, here or anywhere else.
pub fn has_other_names(folder: io.Folder, name: Str) -> Bool {
  file_details.metadata_in(folder, name) is some(found) and found.kind is :file and found.links > 1
}
