// Reads the disk by paths that are plain text. No other module can turn one into a Path.
import file_details
import io
import system
import ./frames { FileId }

// The owner's links may lead to any disk. Every path comes from the command line, a listing or a
// link.
fn on_disk(path: Str) -> Path { system.any_path(path) }

pub fn error(path: Str, reason: system.FsError) -> io.Error { io.error(on_disk(path), reason) }

pub fn stat(path: Str) -> io.Stat? { io.stat(on_disk(path)) }

pub fn exists(path: Str) -> Bool { io.exists(on_disk(path)) }

pub fn list(folder: Str) -> List<io.Entry> { io.list(on_disk(folder)) }

pub fn list_names(folder: Str) -> List<Text> { io.list_names(on_disk(folder)) }

pub fn read(path: Str) -> List<u8> { io.read(on_disk(path)) }

pub fn is_within(path: Str, folder: Str) -> Bool { io.is_within(on_disk(path), on_disk(folder)) }

pub fn is_current_folder(path: Str) -> Bool { io.is_same_file(on_disk(path), ".") }

// This also covers the ._ files that a Mac leaves beside each frame, and the desktop's trash.
pub fn is_hidden(name: Str) -> Bool { name.starts_with(".") }

pub fn id_of(stat: io.Stat) -> FileId { FileId { device: stat.device, inode: stat.inode } }

// Each disk numbers its own inodes, so an inode alone doesn't identify a file.
pub proof fn ids_tell_files_apart(a: io.Stat, b: io.Stat) {
  claim (id_of(a) == id_of(b)) == (a.device == b.device and a.inode == b.inode)
}

// The names on a path from the top of the file system, with no link among its folders.
pub type RealPath = List<Text>

pub fn real_names(path: Str) -> RealPath {
  var real = RealPath()
  for name in io.real_path(on_disk(path)).split('/') {
    if name != "" { real.push(name) }
  }

  real
}

pub fn spelled(real: [Text]) -> Text { "/" + real.join("/") }

pub fn is_symlink(path: Str) -> Bool {
  file_details.metadata(on_disk(path), follow: false)?.kind is some(:link)
}

pub fn link_target(link: Str) -> Text {
  system.decode_file_name(file_details.link_target(on_disk(link)))
}

// What a symbolic link leads to. If that can't be found, this records why, unless it's just gone
// and isn't needed.
pub fn follow(link: Str, edit unreadable: List<Text>, is_needed: Bool = true) -> io.Stat? {
  target = stat(link) catch e {
    unreadable.push(e.unquoted())
    return none
  }

  if target is none and is_needed { unreadable.push("{link}: the link leads nowhere") }
  target
}

pub const max_links_in_a_row = 40  // This is Linux's limit.

// Where the last in a chain of links to a file is, or none if `start` names the file itself.
pub fn last_link(start: Str) -> RealPath? {
  var path: Text = start, last: RealPath? = none
  for _ in 0..max_links_in_a_row {
    if not is_symlink(path) { break }
    (parent, some(name)) = path.cut_last('/') else panic("it's in a folder")
    folder = real_names("{parent}/")
    last = folder + [name]
    target = link_target(path)
    path = if target.starts_with("/") { target } else { "{spelled(folder)}/{target}" }
  }

  last
}

// Some network disks report no links at all.
pub fn count_hard_links(path: Str) -> Int {
  file =
    file_details.metadata(on_disk(path), follow: true) else fail io.error(on_disk(path), :missing)
  max(file.links, 1)
}
