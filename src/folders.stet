// A reader's folder: what the reader is called, and which of its names are responses.

// One reader's marked copies, by file name, and the names of the backups that were skipped.
pub data Folder { reader: Text, files: Map<Text, Text>, backups: List<Text> = [] }

// Readers are named after their folders, or after the whole paths if that wouldn't tell them apart.
pub fn reader_names(first_path: Str, second_path: Str) -> (Str, Str) {
  first = first_path.trim_end_chars("/")
  second = second_path.trim_end_chars("/")
  first_name = first.cut_last('/').1 else first
  second_name = second.cut_last('/').1 else second
  if first_name == second_name { (first, second) } else { (first_name, second_name) }
}

pub spec fn is_backup(name: Str, listing: [Text]) -> Bool {
  any other in listing {
    name.bytes == other.bytes + "~".bytes or name.bytes == other.bytes + ".bak".bytes
  }
}

pub spec fn is_response(name: Text, listing: [Text]) -> Bool {
  listing.has(name) and not name.starts_with(".") and not is_backup(name, listing)
}

fn has_original(name: Str, names: Set<Text>) -> Bool {
  (name.strip_suffix("~") else name.strip_suffix(".bak")) is some(original) and names.has(original)
}

pub type NameKind = hidden | backup | response

// `names` has all that's in the folder, since a backup is one only if its original is there.
pub fn kind_of(name: Str, names: Set<Text>) -> NameKind {
  if name.starts_with(".") { return :hidden }
  if has_original(name, names) { :backup } else { :response }
}
