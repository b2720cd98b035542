// Which names on a real path are about the frames. Those above the survey, such as /home/r, aren't.
import ./disk { RealPath }
import ./facts { Reading }
import ./names { CustomWords }

// A surveyed folder, and the one that the survey comes down to it from. That's the first that the
// owner names in a relative path, and otherwise the folder itself.
pub data Descent { start: RealPath, folder: RealPath }

// `tops` are the surveyed folders and `starts` are their starts, other than those inside another.
pub type Scope { descents: List<Descent>, tops: List<RealPath>, starts: List<RealPath> }

pub fn Scope.of(descents: [Descent]) -> Scope {
  Scope {
    descents,
    tops: outermost(descents.map(descent => descent.folder)),
    starts: outermost(descents.map(descent => descent.start)),
  }
}

fn holds(folder: [Text], real: [Text]) -> Bool { real.first_items(folder.size) == folder }

fn outermost(folders: [RealPath]) -> List<RealPath> {
  var tops = List<RealPath>()
  for folder in folders.sorted() {
    if not (tops.last() is some(top) and holds(top, folder)) { tops.push(folder) }
  }

  tops
}

// The end of a path, from where it parts from the surveyed folders.
pub fn Scope.names_past_parting(self, real: [Text]) -> List<Text> {
  real[count_above(@tops, real).any_top..]
}

// What the path to a folder says of the files in it.
pub fn Scope.read_folders(self, real: [Text], custom_words: CustomWords) -> Reading {
  above = count_above(@tops, real)
  first_read = min(above.any_top, @count_above_start(real))
  var reading = Reading()
  for at in min(above.every_top, first_read)..real.size {
    var inner = names.read_folder(real[at], custom_words)

    // A flat in one surveyed folder needs its own date to be lent to a night in another.
    if at < first_read { inner.retain(fact => fact is :date(_) | :impossible(_)) }
    reading = facts.inherit(reading, inner)
  }

  reading
}

// A surveyed folder isn't read from higher up just because the path to another one starts there.
fn Scope.count_above_start(self, real: [Text]) -> Int {
  counts = @descents.filter_map(descent => {
    if holds(descent.folder, real) { count_shared(descent.start, real) } else { none }
  })

  max(count_above(@starts, real).any_top, counts.min() else 0)
}

// How many of a path's first names are above every one of some folders, and how many are above any.
data Above { every_top: Int, any_top: Int }

fn count_above(tops: [RealPath], real: [Text]) -> Above {
  counts = tops.map(top => count_shared(top, real))
  (some(every_top), some(any_top)) = (counts.min(), counts.max()) else panic("there's a folder")
  Above { every_top, any_top }
}

// How many of a path's first names are those of the folders above `top`.
fn count_shared(top: [Text], real: [Text]) -> Int {
  var count = 0
  while count < top.size - 1 and real.get(count) == top[count] { count += 1 }
  count
}
