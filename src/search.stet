// Finds all that a survey needs on the disk: the paths to each frame, and the equipment logs.
import ./collection { Sightings }
import ./frames { FileId }
import ./homes { Homes }
import ./identify
import ./listings { Lister }
import ./names { CustomWords }
import ./places { Labeler }
import ./roots { Root }
import ./skipped_dates
import ./skipped_paths { SkippedPaths }
import ./walk { Walk }

pub data Found {
  files: Map<FileId, Sightings>,
  logs: Map<FileId?, Text>,  // a path to each equipment log, or to a broken link to one
  unreadable: List<Text>,    // a message for each folder or link
  skipped: Set<FileId>,      // the folders that were passed over for their names
}

// Fails if one of `folders` isn't a folder. Trouble below them goes in the result. `pwd` is the
// shell's path to the current folder, which only helps to find logs.
pub fn find_all(
  folders: [Text],
  names_to_skip: [Text] = [],
  words: CustomWords = CustomWords(),
  pwd: Text? = none,
) -> Found {
  // Outer folders go first, so that one inside another is read with the names above it.
  roots = folders.map(folder => Root.of(folder)).sorted_by(root => root.real)
  labeler = Labeler.of(roots, words)
  var lister = Lister {}
  var walk = Walk { names_to_skip, given: Set.of(roots.map(root => root.id)) }
  for root in roots {
    // A collection's log also holds for a survey of one part of it.
    lister.logs.search_way(root.way(pwd), edit lister.unreadable)
    walk.add_root(root, labeler, edit lister)
  }

  // Skipped folders come last, as a path that isn't skipped may lead there too.
  var files = take walk.files
  skipped =
    skipped_paths.gather(take walk.stopped_at, files, labeler, take walk.visits, edit lister)
  lister.logs.search_ways_to_frames(edit lister.unreadable)
  add_other_paths(edit files, skipped, labeler, edit lister.unreadable)
  Found { files, logs: lister.logs.paths, unreadable: lister.unreadable, skipped: walk.skipped }
}

fn add_other_paths(
  edit files: Map<FileId, Sightings>,
  skipped: Map<FileId, SkippedPaths>,
  labeler: Labeler,
  edit unreadable: List<Text>,
) {
  // No frame is found by its skipped paths alone.
  claim every id: FileId { not files.has(id) or (old files).has(id) }

  for id in files.keys() {
    add_other_paths_to(id, edit files[id], skipped.get(id), labeler) catch e {
      unreadable.push(e.unquoted())
      _ = files.swap_remove(id)
    }
  }
}

// A frame that a link leads to is also read where it really lives, if the walk didn't get there. A
// light or a flat is also dated by its skipped paths.
fn add_other_paths_to(
  id: FileId,
  edit paths: Sightings,
  skipped: read SkippedPaths?,
  labeler: Labeler,
) {
  homes = Homes.of(paths, labeler).read(paths, labeler)
  if skipped is some(others)
      and identify.kind_of(paths + homes) is some(kind)
      and kind is :light | :flat {
    paths = skipped_dates.paths(id, kind, paths, homes, others, labeler)
  } else {
    for home in take homes { paths.push(home) }
  }
}
