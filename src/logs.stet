// Finds the equipment logs that bear on a survey, and reads them.
import io
import ./disk { RealPath, id_of, is_symlink, link_target, real_names, spelled }
import ./equipment { Change }
import ./frames { FileId }
import ./listings { Listing }
import ./places { Place }
import ./ways { Ways }

const log_names: List<Text> = ["equipment.log", "equipment.txt"]

pub fn is_log(name: Str) -> Bool { log_names.any(log => log.equals_no_case_ascii(name)) }

// What a method can't read gets a message in its `unreadable`.
pub type Logs {
  pub readonly paths: Map<FileId?, Text> = Map(),  // to each log, or to a broken link to one
  walked: Set<FileId> = Set(),                     // the folders that a walk has listed
  ways: Ways = Ways(),                             // the links in those
  searched: Set<RealPath> = Set(),                 // the folders that were searched from below
  here: RealPath? = none,                          // the current folder, once a path needs it
}

pub fn Logs.new() -> Logs { Logs {} }

// Records a folder that a walk has listed, and the ways that lead on from it.
pub fn Logs.add_listing(edit self, place: Place, listing: Listing) {
  if @walked.add(place.id) { @ways.add(place, listing) }
}

// `stat` is none for a link that can't be followed. That's kept, so that reading it stops the
// survey.
pub fn Logs.add(edit self, path: Str, stat: io.Stat?, edit unreadable: List<Text>) {
  match stat?.kind {
    none | some(:file) => _ = @paths.get_or_insert(stat.map(id_of), path)
    some(:folder) => {}
    // Reading a pipe might never end.
    else => unreadable.push("{path}: not an ordinary file")
  }
}

// Call this once every folder has been listed.
pub fn Logs.search_ways_to_frames(edit self, edit unreadable: List<Text>) {
  for path in @ways.to_frames() { @search_way(path, edit unreadable) }
}

// Looks above where `path` leads, and in and above the folder of each symbolic link on the way.
pub fn Logs.search_way(edit self, path: Str, edit unreadable: List<Text>) {
  {
    if @here is none and not path.starts_with("/") { @here = real_names(".") }
    real = @trace(@here else [], path, disk.max_links_in_a_row, edit unreadable)
    @search_above(real, edit unreadable)
  } catch e {
    unreadable.push(e.unquoted())
  }
}

// Follows `path` from `start` as the kernel does, and looks for logs at each link.
fn Logs.trace(
  edit self,
  start: [Text],
  path: Str,
  links_left: Int,
  edit unreadable: List<Text>,
) -> RealPath {
  var real: RealPath = if path.starts_with("/") { [] } else { start }
  for name in path.split('/') {
    if name == ".." { _ = real.pop() }
    if name is "" | "." | ".." { continue }
    real.push(name)

    // Only real folders are searched, so those needn't be looked up again.
    if @searched.has(real) or not is_symlink(spelled(real)) { continue }
    if links_left == 0 { fail disk.error(spelled(real), :invalid) }
    @search_above(real, edit unreadable)
    real =
      @trace(real[..real.size - 1], link_target(spelled(real)), links_left - 1, edit unreadable)
  }

  real
}

// Looks in each folder that holds `real`, however far up.
fn Logs.search_above(edit self, real: [Text], edit unreadable: List<Text>) {
  for depth in reverse 0..real.size {
    if not @searched.add(real[..depth]) { return }
    logs = @unseen_in(real[..depth]) catch e {
      unreadable.push(e.unquoted())
      continue
    }

    for path in logs {
      @add(path, disk.follow(path, edit unreadable), edit unreadable)
    }
  }
}

fn Logs.unseen_in(self, folder: [Text]) -> List<Text> {
  path = spelled(folder)

  // The owner may be allowed to pass through a folder such as /home, but not to list it.
  entries = disk.list_names(path) catch io.Error { reason: :denied, .. } { log_names }
  logs = entries
    .filter(name => is_log(name))
    .map(name => spelled(folder + [name]))
    .filter(log => disk.exists(log))

  // The walk has already dealt with those in a folder that it visited.
  is_seen = not logs.is_empty() and disk.stat(path) is some(stat) and @walked.has(id_of(stat))
  if is_seen { [] } else { logs }
}

// The changes in all of the logs, earliest first. A change that's in several logs is listed once.
pub fn read(paths: [Text]) -> List<Change> {
  var changes = Set<Change>()
  for path in paths {
    changes.extend(equipment.parse_log(path, disk.read(path).utf8_lossy()))
  }

  changes.keys().sorted_by(change => change.logged.calendar_span().first)
}
