// Walks the owner's folders, through symbolic links too, and gathers the paths to each frame.
import io
import ./collection { Sightings }
import ./disk { id_of, is_hidden, is_symlink }
import ./facts { Reading }
import ./frames { FileId }
import ./homes { Homes }
import ./identify { Sighting }
import ./listings { Listing, Subfolder }
import ./logs { Logs, is_log }
import ./names { OwnWords }
import ./places { Labeler, Place }
import ./roots { Root }
import ./skipped_dates
import ./ways { Ways }

pub data Found {
  files: Map<FileId, Sightings> = Map(),
  logs: Map<FileId?, Text> = Map(),  // a path to each equipment log, or to a broken link to one
  unreadable: List<Text> = [],       // a message for each folder or link
  skipped: Set<FileId> = Set(),      // the folders that were passed over for their names
}

type Walker {
  labeler: Labeler,
  names_to_skip: List<Text>,
  given: Set<FileId>,
  found: Found = Found {},
  waiting: Deque<Place> = Deque(),
  waiting_skipped: Deque<Place> = Deque(),
  skipped_paths: Map<FileId, List<Sighting>> = Map(),  // to surveyed frames
  listings: Map<FileId, Listing> = Map(),              // kept only if there are names to skip
  reread_paths: Map<FileId, List<Sighting>> = Map(),   // the skipped paths that come from those
  real_folders: Set<FileId> = Set(),
  listed: Set<FileId> = Set(),  // the folders that have been visited, by any path
  ways: Ways = Ways(),
  logs: Logs = Logs(),

  // Links can give a folder exponentially many paths, but only a few ways to be read.
  linked_folders: Set<(FileId, Reading, Reading)> = Set(),
}

// Fails if one of `folders` isn't a folder. Trouble below them goes in the result. `pwd` is the
// shell's path to the current folder, which only helps to find logs.
pub fn walk(
  folders: [Text],
  own_words: OwnWords,
  names_to_skip: [Text] = [],
  pwd: Text? = none,
) -> Found {
  // Outer folders go first, so that one inside another is read with the names above it.
  roots = folders.map(folder => Root.of(folder)).sorted_by(root => root.real)
  given = Set.of(roots.map(root => root.id))
  var walker = Walker { labeler: Labeler.of(roots, own_words), names_to_skip, given }
  for root in roots {
    // A collection's log also holds for a survey of one part of it.
    walker.logs.search_way(root.way(pwd), edit walker.found.unreadable)
    walker.walk_root(root)
  }

  walker.walk_skipped()
  for path in walker.ways.to_frames() { walker.logs.search_way(path, edit walker.found.unreadable) }
  walker.add_other_paths()
  walker.found.logs = walker.logs.paths
  walker.found
}

fn Walker.walk_root(edit self, root: Root) {
  for place in @labeler.places_of(root) { @waiting.push_back(place) }
  while @waiting.pop_front() is some(place) {
    is_new = if place.is_link {
      @linked_folders.add((place.id, place.reading, place.hints))
    } else {
      @real_folders.add(place.id)
    }

    if is_new { @visit(place) }
  }
}

// Skipped folders may hold logs, and paths that date a frame. They come last, as a path that isn't
// skipped may lead there too.
fn Walker.walk_skipped(edit self) {
  var relinked = Deque<Place>()
  while @waiting_skipped.pop_front() is some(place) {
    if place.is_link and @listed.has(place.id) {
      relinked.push_back(place)
    } else if place.is_link or @real_folders.add(place.id) {
      @visit(place)
    }
  }

  @reread(relinked)
}

// A link to a folder that has been listed leads to no new log or home, but may date a light. Its
// paths are never given to the kernel, since they may have more links than that would follow.
fn Walker.reread(edit self, take waiting: Deque<Place>) {
  var reached = Set<FileId>()
  while waiting.pop_front() is some(place) {
    if not @linked_folders.add((place.id, place.reading, place.hints)) { continue }
    listing = @listings.get(place.id) else continue

    // Every frame gets one such path, since having any decides which of its names comes first.
    is_first = reached.add(place.id)
    for frame in listing.frames {
      if not (is_first or frame.heeds(place.reading)) { continue }
      sighting = @labeler.sighting(place, frame.name, is_link: true)
      @reread_paths.get_or_insert(frame.id, []).push(sighting)
    }

    for folder in listing.folders {
      if not place.ancestors.has(folder.id) {
        waiting.push_back(@labeler.place_below(place, folder))
      }
    }
  }
}

fn Walker.visit(edit self, place: Place) {
  entries = disk.list(place.path) catch e {
    @found.unreadable.push(e.unquoted())
    return
  }

  for entry in entries {
    if is_hidden(entry.name) { continue }
    @visit_entry(place, entry) catch e { @found.unreadable.push(e.unquoted()) }
  }

  _ = @listed.add(place.id)
  @logs.mark_walked(place.id)
}

fn Walker.visit_entry(edit self, place: Place, entry: io.Entry) {
  spec is_named = any name in (old @names_to_skip) { name.equals_no_case_ascii(entry.name) }

  // The survey never goes on through a name to skip, unless that's a folder that was given.
  claim if is_named and not @given.has(id_of(entry.stat)) { identical(@waiting, old @waiting) }

  // What's skipped stays so, and no frame is found there.
  claim if place.is_skipped {
    identical(@waiting, old @waiting) and identical(@found.files, old @found.files)
  }

  claim identical(@waiting_skipped, old @waiting_skipped)
    or (@waiting_skipped.size == old @waiting_skipped.size + 1
      and @waiting_skipped[@waiting_skipped.size - 1].is_skipped)

  // No other name is counted as skipped, and nor is a file, or what's inside a skipped folder.
  claim if not is_named or entry.stat.kind is :file or place.is_skipped {
    identical(@found.skipped, old @found.skipped)
  }

  // Elsewhere no frame is lost, whatever its name, and no subfolder of another name.
  claim if entry.stat.kind is :file
      and names.frame_stem(entry.name) is not none
      and not place.is_skipped {
    @found.files.has(id_of(entry.stat))
  }

  spec is_subfolder = entry.stat.kind is :folder and not place.ancestors.has(id_of(entry.stat))
  claim if is_subfolder and not is_named and not place.is_skipped {
    @waiting.size == old @waiting.size + 1 and @waiting[@waiting.size - 1].id == id_of(entry.stat)
  }

  // Skipped or not, each log is found, and each subfolder is searched for more.
  claim if entry.stat.kind is :file and is_log(entry.name) { @logs.paths.has(id_of(entry.stat)) }
  claim if is_subfolder {
    @waiting.size + @waiting_skipped.size == old @waiting.size + old @waiting_skipped.size + 1
  }

  path = "{place.path.trim_suffix("/")}/{entry.name}"
  is_link = entry.stat.kind is :link
  stem = names.frame_stem(entry.name)

  // A skipped frame isn't missed, but any other broken link might have led to a log.
  is_needed = not place.is_skipped or stem is none
  reached = if is_link { disk.follow(path, edit @found.unreadable, is_needed) } else { entry.stat }
  if is_log(entry.name) { @logs.add(path, reached, edit @found.unreadable) }

  stat = reached else return
  id = id_of(stat)
  is_first_visit = not @listed.has(place.id)
  is_recorded = is_first_visit and not @names_to_skip.is_empty()
  if stat.kind is :file and stem is not none {
    if is_first_visit { @ways.add_frame(place.id, path, is_link, place.is_link) }
    if place.is_skipped and not @found.files.has(id) { return }
    sighting = @labeler.sighting(place, entry.name, is_link)
    if is_recorded {
      frame = listings.Frame.of(entry.name, id, sighting)
      @listings.get_or_insert(place.id, Listing {}).frames.push(frame)
    }

    if not place.is_skipped {
      @add_sighting(id, sighting)
    } else if not skipped_dates.is_repeat(sighting, @found.files[id]) {
      @skipped_paths.get_or_insert(id, []).push(sighting)
    }
  } else if stat.kind is :folder {
    is_skipped = place.is_skipped or @skips(entry)
    if is_skipped and not place.is_skipped and not @given.has(id) { @found.skipped.add(id) }
    if is_link and disk.is_within(place.path, path) { return }
    if is_first_visit {
      @ways.add_folder(place.id, id, if is_link { path } else { none })
    }

    folder = Subfolder { name: entry.name, id, is_link }
    if is_recorded {
      @listings.get_or_insert(place.id, Listing {}).folders.push(folder)
    }

    if place.ancestors.has(id) { return }
    inner = Place { ..@labeler.place_below(place, folder), is_skipped }
    if is_skipped { @waiting_skipped.push_back(inner) } else { @waiting.push_back(inner) }
  }
}

// `entry` is a folder or a link to one. A link has its own id, so it's skipped wherever it leads.
fn Walker.skips(self, entry: io.Entry) -> Bool {
  @names_to_skip.any(name => name.equals_no_case_ascii(entry.name))
    and not @given.has(id_of(entry.stat))
}

fn Walker.add_sighting(edit self, id: FileId, take sighting: Sighting) {
  if edit @found.files.get(id) is some(sightings) {
    sightings.push(sighting)
  } else {
    @found.files[id] = [sighting]
  }
}

fn Walker.add_other_paths(edit self) {
  for id in @found.files.keys() {
    @add_other_paths_to(id) catch e {
      @found.unreadable.push(e.unquoted())
      _ = @found.files.swap_remove(id)
    }
  }
}

// A frame that a link leads to is also read where it really lives, if the survey didn't get there.
// A light or a flat is also dated by its skipped paths.
fn Walker.add_other_paths_to(edit self, id: FileId) {
  homes = Homes.of(@found.files[id], @labeler).read(@found.files[id], @labeler)
  if (@skipped_paths.has(id) or @reread_paths.has(id))
      and identify.kind_of(@found.files[id] + homes) is some(kind)
      and kind is :light | :flat {
    @found.files[id] = @with_skipped_dates(id, kind, homes)
  } else {
    for home in take homes { @add_sighting(id, home) }
  }
}

fn Walker.with_skipped_dates(
  self,
  id: FileId,
  kind: facts.Kind,
  take homes: List<Sighting>,
) -> List<Sighting> {
  walked = @found.files[id] + (@skipped_paths.get(id) else [])
  all_homes = Homes.of(walked, @labeler).read_as(kind, @labeler)

  // A link into a store stops dating a flat that turns out to have a real home.
  for edit home in homes {
    home.is_link = kind is :flat and not all_homes.has(home) and is_symlink(home.path)
  }

  all = walked + (@reread_paths.get(id) else []) + all_homes
  skipped_dates.paths(id, kind, @found.files[id] + homes, all)
}
