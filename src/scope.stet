// Which names on a real path are about the frames. Those above the survey, such as /home/r, aren't.
import ./facts { Reading }
import ./names

// The names on a path from the top of the file system, with no link among its folders.
pub type RealPath = List<Text>

// The surveyed folders, other than those inside another.
pub type Scope { tops: List<RealPath> }

pub fn Scope.of(roots: [RealPath]) -> Scope {
  var tops = List<RealPath>()
  for root in roots.sorted() {
    if not (tops.last() is some(top) and root.first_items(top.size) == top) { tops.push(root) }
  }

  Scope { tops }
}

// The end of a path, from where it parts from the surveyed folders.
pub fn Scope.own_names(self, real: [Text]) -> List<Text> { real[@count_above(real).any_top..] }

// What the path to a folder says of the files in it.
pub fn Scope.read_folders(self, real: [Text], own_filters: [Text]) -> Reading {
  above = @count_above(real)
  var reading = Reading()
  for at in above.every_top..real.size {
    var own = names.read_folder(real[at], own_filters)

    // Without its date, a flat in one surveyed folder would take that of a borrower in another.
    if at < above.any_top { own.retain(fact => fact is :date(_) | :impossible(_)) }
    reading = facts.inherit(reading, own)
  }

  reading
}

// How many of a path's first names are above every surveyed folder, and how many are above any.
data Above { every_top: Int, any_top: Int }

fn Scope.count_above(self, real: [Text]) -> Above {
  counts = @tops.map(top => {
    var count = 0
    while count < top.size - 1 and real.get(count) == top[count] { count += 1 }
    count
  })

  (some(every_top), some(any_top)) = (counts.min(), counts.max()) else panic("there's a folder")
  Above { every_top, any_top }
}
