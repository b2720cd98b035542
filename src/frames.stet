// The three kinds of frame that a survey pairs. Each has only what its pairing depends on.
import ./capture { Settings }
import ./facts { Exposure, Temperature }
import ./stamps { Night, Stamp }

// What a file is to the kernel, which is the same by every hard or symbolic link to it.
pub data FileId { device: Int, inode: Int }

// A color camera may have no filter.
pub type Filter = Text?

pub data Light {
  id: FileId,
  target: Text,
  filter: Filter,
  exposure: Exposure,
  temperature: Temperature,
  taken: Stamp,
  settings: Settings = Settings {},
}

// Libraries of darks often have no dates.
pub data Dark {
  id: FileId,
  exposure: Exposure,
  temperature: Temperature,
  taken: Stamp?,
  settings: Settings = Settings {},
}

pub fn Dark.night(self) -> Night? {
  claim if @taken is some(stamp) { result == stamp.night() } else { result is none }

  (try @taken).night()
}

pub data Flat { id: FileId, filter: Filter, taken: Stamp, settings: Settings = Settings {} }
