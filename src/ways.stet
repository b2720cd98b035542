// Which of the symbolic links that a walk meets are on the way to a frame.
import ./frames { FileId }

// A subfolder of `from`, or a link there to a folder.
data WayIn { from: FileId, link: Text? }

pub type Ways {
  into: Map<FileId, List<WayIn>>,
  frame_folders: Set<FileId>,
  frame_links: List<Text>,
}

pub fn Ways.new() -> Ways { Ways { into: Map(), frame_folders: Set(), frame_links: [] } }

pub fn Ways.add_folder(edit self, from: FileId, to: FileId, take link: Text?) {
  @into.get_or_insert(to, []).push(WayIn { from, link })
}

// The frames of a linked folder all have the same way, so the first stands for the rest.
pub fn Ways.add_frame(edit self, folder: FileId, path: Str, is_link: Bool, is_folder_linked: Bool) {
  is_first = @frame_folders.add(folder)
  if is_link or (is_first and is_folder_linked) { @frame_links.push(path) }
}

// Each linked path to a frame, and each link to a folder from which some frame can be reached.
pub fn Ways.to_frames(self) -> List<Text> {
  var paths = copy @frame_links, reached = copy @frame_folders, waiting = @frame_folders.keys()
  while waiting.pop() is some(folder) {
    ways = @into.get(folder) else continue
    for way in ways {
      if way.link is some(link) { paths.push(link) }
      if reached.add(way.from) { waiting.push(way.from) }
    }
  }

  paths
}
