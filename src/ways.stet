// Which of the symbolic links that a walk meets are on the way to a frame.
import ./frames { FileId }
import ./listings { Listing }
import ./places { Place }

// A subfolder of `from`, or a link there to a folder.
data WayIn { from: FileId, link: Text? }

pub type Ways {
  into: Map<FileId, List<WayIn>>,
  frame_folders: Set<FileId>,
  frame_links: List<Text>,
}

pub fn Ways.new() -> Ways { Ways { into: Map(), frame_folders: Set(), frame_links: [] } }

pub fn Ways.add(edit self, place: Place, listing: Listing) {
  for folder in listing.folders {
    link: Text? = if folder.is_link { place.path_to(folder.name) } else { none }
    @into.get_or_insert(folder.id, []).push(WayIn { from: place.id, link })
  }

  if not listing.frames.is_empty() { @frame_folders.add(place.id) }

  // The frames of a linked folder all have the same way, so the first stands for the rest.
  for at, frame in listing.frames {
    if frame.is_link or (at == 0 and place.is_link) { @frame_links.push(place.path_to(frame.name)) }
  }
}

// Each linked path to a frame, and each link to a folder from which some frame can be reached.
pub fn Ways.to_frames(self) -> List<Text> {
  var paths = copy @frame_links, reached = copy @frame_folders, waiting = @frame_folders.keys()
  while waiting.pop() is some(folder) {
    ways = @into.get(folder) else continue
    for way in ways {
      if way.link is some(link) { paths.push(link) }
      if reached.add(way.from) { waiting.push(way.from) }
    }
  }

  paths
}
