// Lists a folder's frames and subfolders, following its links, and hands on any log that's there.
import io
import ./disk { id_of, is_hidden }
import ./frames { FileId }
import ./logs { Logs, is_log }
import ./names
import ./places { Place }

// A symbolic link has the id of what it leads to.
pub data Entry { name: Text, id: FileId, is_link: Bool }

pub data Listing {
  frames: List<Entry> = [],
  folders: List<Entry> = [],
  links_up: List<Entry> = [],  // to folders that may hold this one, which no walk goes into
}

// What listing folders has turned up on the side.
pub data Lister { logs: Logs = Logs(), unreadable: List<Text> = [] }

// Returns none if the folder can't be read. Any broken link might have led to a log, but one that
// has a frame's name is only reported if `needs_frames`.
pub fn Lister.list(edit self, place: Place, needs_frames: Bool = true) -> Listing? {
  entries = disk.list(place.path) catch e {
    @unreadable.push(e.unquoted())
    return none
  }

  listing = @sort_out(place, entries, needs_frames)
  @logs.add_listing(place, listing)
  listing
}

fn Lister.sort_out(edit self, place: Place, entries: [io.Entry], needs_frames: Bool) -> Listing {
  // Skipped or not, no ordinary frame, subfolder or log is lost, whatever its name.
  claim every entry in entries { is_hidden(entry.name) or is_kept(entry, result, @logs) }

  // Each folder is listed by its own name, and no file is taken for one.
  claim are_folders_in(result.folders, entries) and are_folders_in(result.links_up, entries)

  var listing = Listing {}
  for entry in entries {
    if is_hidden(entry.name) { continue }
    is_link = entry.stat.kind is :link
    is_frame = names.frame_stem(entry.name) is not none
    reached = if is_link {
      disk.follow(place.path_to(entry.name), edit @unreadable, needs_frames or not is_frame)
    } else {
      entry.stat
    }

    if is_log(entry.name) {
      @logs.add(place.path_to(entry.name), reached, edit @unreadable)
    }

    stat = reached else continue
    found = Entry { name: entry.name, id: id_of(stat), is_link }
    match stat.kind {
      :file if is_frame => listing.frames.push(found)
      :folder if is_link and @may_lead_up(place, entry.name) => listing.links_up.push(found)
      :folder => listing.folders.push(found)
      else => {}
    }
  }

  listing
}

fn Lister.may_lead_up(edit self, place: Place, link: Str) -> Bool {
  disk.is_within(place.path, place.path_to(link)) catch e {
    @unreadable.push(e.unquoted())
    true
  }
}

spec fn is_kept(entry: io.Entry, listing: Listing, logs: Logs) -> Bool {
  listed = Entry { name: entry.name, id: id_of(entry.stat), is_link: false }
  match entry.stat.kind {
    :file => (names.frame_stem(entry.name) is none or listing.frames.has(listed))
      and (not is_log(entry.name) or logs.paths.has(listed.id))
    :folder => listing.folders.has(listed)
    else => true
  }
}

spec fn are_folders_in(folders: [Entry], entries: [io.Entry]) -> Bool {
  every folder in folders {
    any entry in entries {
      entry.name == folder.name
        and if folder.is_link {
          entry.stat.kind is :link
        } else {
          entry.stat.kind is :folder and id_of(entry.stat) == folder.id
        }
    }
  }
}
