// Reads what the program has left in its folder.
import io

// What each file holds, by its name.
pub fn folder_contents(path: Path = ".") -> Map<Text, Text> {
  Map.of(io.list_names(path), name => (name, io.read_text("{path}/{name}")))
}

// The same for just the papers, whether they stand or are canceled.
pub fn all_papers(path: Path = ".") -> Map<Text, Text> {
  var found = folder_contents(path)
  found.retain((name, _) => name.ends_with(".txt"))
  found
}

// What a paper says, by its name without the .txt.
pub fn paper(name: Str, path: Path = ".") -> Text {
  paper_if_filed(name, path) else panic("there's no {name}.txt")
}

pub fn paper_if_filed(name: Str, path: Path = ".") -> Text? {
  io.read_text("{path}/{name}.txt") catch io.Error { reason: :missing, .. } { none }
}

// What a paper was last renamed to, in a folder from which none has been taken away.
pub fn last_canceled(names: [Text], file: Str) -> Text {
  count = names.count(name => name.ends_with("-{file}"))
  if count == 1 { "canceled-{file}" } else { "canceled-{count}-{file}" }
}
