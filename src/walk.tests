import file_details
import io
import system { FakeDisk }
import ./fake_folders { Pick, folder_for, ids_of, on_disk, symlink, touch, walked }
import ./search { find_all }

with Fs, Disk, FileInfo, FileControl = FakeDisk.new()

test "hard and symbolic links lead to one frame" {
  touch("astro/Ha/a.fits")
  touch("astro/Ha/b.fits")
  file_details.make_hard_link("astro/Ha/a.fits", folder_for("astro/M31/hard.fits"))
  symlink("astro/M33/soft.fits", "../Ha/a.fits")
  expect walked(["astro/"]) == [
    "astro/Ha/a.fits (Ha) = astro/M31/hard.fits (M31) = astro/M33/soft.fits (M33)",
    "astro/Ha/b.fits (Ha)",
  ]
}

// Gives every file the same inode, which is right as long as each disk holds just one.
type OneInode {}

OneInode is Fs {
  forward begin, read, write, list, stat_path, prefetch, mkdir, mkdir_above, rename, remove

  fn list_with_stat(self, at: system.At) -> Fs.list_with_stat {
    var answer = Fs.list_with_stat(at)
    if edit answer is :ok(entries) {
      for edit entry in entries {
        if entry.stat.kind is :file { entry.stat.inode = 1_000_000 }
      }
    }

    answer
  }
}

OneInode is FileInfo {
  forward stat_of, id_of, open_parent, read_folder, read_names, read_link_in, disk_space
  forward get_attribute, read_attributes, check_access, has_writer_in, real_path_of, take_cause
  forward forget_causes, are_new_files_private

  fn stat(self, at: system.At, follow: Bool) -> FileInfo.stat {
    var answer = FileInfo.stat(at, follow)
    if edit answer is :ok(file) and file.kind is :file { file.inode = 1_000_000 }
    answer
  }
}

test "frames on two disks are two frames, even with the same inode" {
  touch("astro/a.fits")
  touch("astro/usb/a.fits")
  Fs.mount("astro/usb")
  symlink("astro/b.fits", "usb/a.fits")
  with Fs, FileInfo = OneInode {} {
    expect walked(["astro"]) == ["astro/a.fits ()", "astro/b.fits () = astro/usb/a.fits (Usb)"]
    expect find_all(["astro"]).files.keys().map(id => id.inode) == [1_000_000, 1_000_000]
  }
}

test "a folder is read again by each link that says something new of it" {
  touch("astro/raw/a.fits")
  for at in ["Ha/1", "Ha/2", "Ha/flats", "OIII/1"] { symlink("astro/{at}", "../raw") }
  expect find_all(["astro"]).files.values()[0].map(sighting => sighting.path)
    == ["astro/raw/a.fits", "astro/Ha/1/a.fits", "astro/Ha/flats/a.fits", "astro/OIII/1/a.fits"]
}

test "folders that overlap are read once" {
  touch("M31/Ha/a.fits")
  expect walked(["M31/Ha", "M31", "./M31"]) == ["M31/Ha/a.fits (M31 Ha)"]
}

test "links back up aren't followed" {
  touch("outside.d/b.fits")
  touch("astro/raw/a.fits")
  symlink("astro/raw/loop", each(".", "..", "../..", "/"))
  expect walked(["astro"]) == ["astro/raw/a.fits ()"]
}

test "a link to a folder that's already on its path isn't followed" {
  touch("astro/1/a.fits")
  symlink("astro/1/2", "../2")
  symlink("astro/2/Ha", "../1")
  expect walked(["astro/1"]) == ["astro/1/a.fits ()"]
}

test "a maze of links ends" {
  touch("astro/30/a.fits")
  for level in 0..30 {
    for name in ["1", "2"] { symlink("astro/{level}/{name}", "../{level + 1}") }
  }

  symlink("astro/30/1", "../0")
  found = find_all(["astro"])
  expect found.files.size == 1 and found.unreadable.is_empty()
}

test "hidden files and other kinds of file are passed over" {
  touch(each("astro/._a.fits", "astro/.Trash/a.fits", "astro/a.jpg", "astro/a.fits/notes"))
  expect walked(["astro"]).is_empty()
}

// What follows is about the names to skip.

fn count_skipped(folders: [Text], skip: [Text]) -> Int { find_all(folders, skip).skipped.size }

test "a folder is skipped by its whole name, ignoring only the case of A to Z" {
  touch("astro/raw/Météo 2/a.fits")
  (name, skipped) = each(
    ("Météo 2", 1),
    ("méTéO 2", 1),
    ("MÉTÉO 2", 0),
    ("Météo", 0),
    ("Météo_2", 0),
    ("Météo*", 0),
    ("a.fits", 0),
  )

  found = find_all(["astro"], ["other", name])
  expect found.skipped.size == skipped and found.files.size == 1 - skipped
}

test "a link to a folder is skipped by its own name, and a link to a file never is" {
  touch("astro/Ha/a.fits")
  symlink("astro/OIII", "Ha")
  symlink("astro/b.fits", "Ha/a.fits")
  expect walked(["astro", each("astro", "astro/Ha")], ["OIII", "b.fits"])
    == ["astro/b.fits () = astro/Ha/a.fits (Ha)"]
  expect count_skipped(["astro"], ["OIII", "b.fits"]) == 1
}

test "a skipped folder counts once, and those inside it or hidden don't count" {
  touch("astro/raw/backup/cloudy/a.fits")
  touch("astro/.trash/a.fits")
  symlink("astro/Ha", "raw")
  symlink("astro/cloudy", "raw/backup")
  found = find_all(["astro", "astro/raw"], ["backup", "BACKUP", "cloudy", ".trash"])
  expect found.skipped.size == 1 and found.files.is_empty()
}

test "a given folder isn't skipped, even if it's inside another" {
  touch("astro/old/a.fits")
  folders: List<Text> = [each("astro", "astro/old"), each("astro/old/", "/here/astro/old")]
  expect find_all(folders, ["astro", "old"]) == find_all(folders)
}

test "a folder that's given by a link isn't skipped" {
  touch("raw/a.fits")
  symlink("astro/old", "../raw")
  found = find_all(["astro", "astro/old"], ["old", "raw"])
  expect found.files.size == 1 and found.skipped.is_empty()
}

test "a given folder inside a skipped one brings back only itself" {
  for folder in ["old", "old/Ha", "old/Ha/old"] { touch("astro/{folder}/a.fits") }
  expect walked(["astro", "astro/old/Ha"], ["old"]) == ["astro/old/Ha/a.fits (Ha)"]
  expect count_skipped(["astro", "astro/old/Ha"], ["old"]) == 2
}

// What follows draws a tree of folders and links, and works out what skipping "backup" leaves.

table Naming | text: Str  | is_skipped: Bool {
  plain      | "raw"      | false
  lower      | "backup"   | true
  longer     | "backup 2" | false
  upper      | "BACKUP"   | true
  filter     | "Ha"       | false
}

type Addition = subfolder | folder_link | hard_link | frame_link | argument

// `inside` and `to` each pick one of the folders so far.
data Growth { addition: Addition, naming: Naming, inside: Pick, to: Pick }
type Growths = List<Growth> where it.size <= 16

// A subfolder or a link to a folder.
data Way { inside: Text, to: Text, is_skipped: Bool }

// Each folder is the home of one frame. `loans` has the borrower and the home of each link to one.
data Tree {
  folders: List<Text> = ["/here/astro"],
  given: List<Text> = ["/here/astro"],
  ways: List<Way> = [],
  loans: List<(Text, Text)> = [],
}

fn Tree.grow(edit self, growth: Growth) {
  inside = @folders[growth.inside % @folders.size]
  to = @folders[growth.to % @folders.size]
  path = "{inside}/{growth.naming.text}"
  loan = "{inside}/{@loans.size}.fits"
  is_skipped = growth.naming.is_skipped
  match growth.addition {
    :subfolder | :folder_link if io.exists(on_disk(path)) => {}
    :subfolder => {
      touch("{path}/own.fits")
      @ways.push(Way { inside, to: path, is_skipped })
      @folders.push(path)
    }
    :folder_link => {
      symlink(path, to)
      @ways.push(Way { inside, to, is_skipped })
    }
    :hard_link => file_details.make_hard_link(on_disk("{to}/own.fits"), on_disk(loan))
    :frame_link => symlink(loan, "{to}/own.fits")
    :argument => @given.push(to)
  }

  if growth.addition is :hard_link | :frame_link { @loans.push((inside, to)) }
}

fn Tree.surveyed_folders(self) -> Set<Text> {
  var reached = Set.of(@given)
  for _ in @folders {
    for way in @ways {
      leads_up = "{way.inside}/".starts_with("{way.to}/")
      if reached.has(way.inside) and not way.is_skipped and not leads_up { reached.add(way.to) }
    }
  }

  reached
}

fn Tree.of(growths: [Growth]) -> Tree {
  touch("astro/own.fits")
  var tree = Tree {}

  // A few folders to begin with, so that most links have somewhere to lead.
  for number, naming in Naming.all {
    tree.grow(Growth { addition: :subfolder, naming, inside: number / 2, to: 0 })
  }

  for growth in growths { tree.grow(growth) }
  tree
}

test "a frame is found just if some path to it isn't skipped" (growths: Growths) {
  tree = Tree.of(growths)
  surveyed = tree.surveyed_folders()
  homes = surveyed.keys() + tree.loans.filter(loan => surveyed.has(loan.0)).map(loan => loan.1)
  skipped = tree.ways.filter(way => {
    way.is_skipped and surveyed.has(way.inside) and not tree.given.has(way.to)
  })

  found = find_all(tree.given, ["backup"])
  expect Set.of(found.files.keys()) == ids_of(homes.map(home => "{home}/own.fits"))
  expect found.files.all((_, sightings) => sightings.any(sighting => sighting.is_home))
  expect found.skipped == ids_of(skipped.map(way => way.to))
  expect found.unreadable.is_empty()
  expect find_all(tree.given, ["back", "own.fits", "0.fits"]) == find_all(tree.given)
}

test "skipping changes nothing about which logs are read" (growths: Growths, top: Pick) {
  tree = Tree.of(growths)
  for folder in tree.folders { touch("{folder}/equipment.log") }

  // From a folder further down, links also lead out of the survey.
  given = [tree.folders[top % tree.folders.size]] + tree.given[1..]
  expect Set.of(find_all(given, each(["backup"], ["raw"])).logs.keys())
    == Set.of(find_all(given).logs.keys())
}
