// The folders that the command line names, and the paths that the owner took to them.
import ./disk { RealPath, id_of, real_names }
import ./frames { FileId }
import ./scope { Descent }

// A folder's path as it was given, and with every link resolved.
pub data Root { given: Text, real: RealPath, id: FileId }

pub fn Root.of(given: Str) -> Root {
  real = real_names(given)
  stat = disk.stat(given) else fail disk.error(given, :missing)
  if stat.kind is not :folder { fail disk.error(given, :not_folder) }
  Root { given, real, id: id_of(stat) }
}

pub fn Root.is_absolute(self) -> Bool { @given.starts_with("/") }

// The path that the owner took to this folder. The shell keeps its links in `pwd`, but the kernel
// doesn't go back through them for a "..".
pub fn Root.way(self, pwd: Text?) -> Text {
  if @is_absolute() or @given.split('/').has("..") { return @given }
  if pwd is some(path) and leads_here(path) { "{path}/{@given}" } else { @given }
}

// PWD may be left over from another folder, even one that's gone or locked.
fn leads_here(path: Str) -> Bool {
  disk.is_current_folder(path) catch e {
    if e.reason is :missing | :not_folder | :denied | :invalid { false } else { fail e }
  }
}

// A name in a given path, and that path as far as the name.
pub data Written { name: Text, path: Text }

// The names to read are those after any last "..", and of an absolute path, just the last.
pub fn Root.written(self) -> List<Written> {
  parts = @given.split('/').list()
  var written = List<Written>()
  for at, name in parts {
    if name is "" | "." { continue }
    if name == ".." or @is_absolute() { written.clear() }
    if name != ".." { written.push(Written { name, path: parts[..=at].join("/") }) }
  }

  written
}

pub fn Root.descent(self) -> Descent {
  start = if @written().first() is some(first) { real_names(first.path) } else { @real }
  Descent { start, folder: @real }
}
