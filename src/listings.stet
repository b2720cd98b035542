// What a walk saw in each folder, so that a skipped link can read it again without the disk.
import ./facts { Fact, mentions }
import ./frames { FileId }
import ./identify { Sighting }

pub data Listing { folders: List<Subfolder> = [], frames: List<Frame> = [] }
pub data Subfolder { name: Text, id: FileId, is_link: Bool }

// The flags tell what the frame's first path in this folder said.
pub type Frame { pub name: Text, pub id: FileId, is_dated: Bool, is_calibration: Bool }

pub fn Frame.of(take name: Text, id: FileId, path: Sighting) -> Frame {
  said = if path.is_processed() { [] } else { path.name + path.folder }
  Frame {
    name,
    id,
    is_dated: mentions(said, :date),
    is_calibration: identify.names_calibration(said),
  }
}

// Whether a linked folder with this reading could still date the frame, or set it aside. This
// spares reading a library's names again for every night that links to it.
pub fn Frame.heeds(self, folder: [Fact]) -> Bool {
  mentions(folder, :impossible)
    or (not @is_calibration and (not @is_dated or mentions(folder, :date)))
}
