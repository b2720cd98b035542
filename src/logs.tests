import file_details
import system { FakeDisk }
import ./disk
import ./fake_folders { Pick, folder_for, ids_of, on_disk, symlink, touch }
import ./search { find_all }

with Fs, Disk, FileInfo, FileControl = FakeDisk.new()

test "a log is found in every folder that holds a frame or a link to it, however deep" {
  touch("disk/2026/M31/raw/a.fits")
  touch("usb/library/flats/b.fits")
  symlink("home/astro/M31", "/here/disk/2026/M31")
  symlink("disk/2026/M31/raw/b.fits", "/here/usb/library/flats/b.fits")
  holders = each("home/astro", "disk/2026/M31/raw", "usb/library/flats").split('/').list()
  folder = (["/here"] + holders[..each(0..=holders.size)]).join("/")
  io.save(on_disk("{folder}/{each("equipment.log", "Equipment.TXT")}"), "2026-10-12")
  io.save(folder_for("usb/other/equipment.log"), "2026-10-13")

  found = find_all([each("home/astro/M31", "/here/home/astro/M31/raw/")])
  expect found.unreadable.is_empty()
  expect read(found.logs.values()).map(change => "{change.logged}") == ["2026-10-12"]
}

// A link to the first names of the path so far, which gives the frame a new path.
data Hop { names: Pick, is_relative: Bool }
type Hops = List<Hop> where it.size <= 4

test "the logs are just those in and above the frame's folder and each link's on the way" (
  hops: Hops,
) {
  touch("0/in/1.fits")
  var way: List<Text> = ["here", "0", "in", "1.fits"]
  for at, hop in hops {
    cut = 2 + hop.names % (way.size - 1)
    name: Text = if cut == way.size { "1.fits" } else { "link" }
    target = "{if hop.is_relative { "../../.." } else { "" }}/{way[..cut].join("/")}"
    symlink("{at + 1}/in/{name}", target)
    way = ["here", "{at + 1}", "in", name] + way[cut..]
  }

  var expected = List<Text>()
  for at in 0..=hops.size {
    for folder in ["{at}", "{at}/in"] { expected.push("/here/{folder}/equipment.log") }
    touch("{at}/beside/equipment.log")
  }

  for log in expected { touch(log) }

  // The first link to the folder may keep the walk from going down the second.
  folder = disk.spelled(way[..way.size - 1])
  links: List<Text> = each([], [disk.spelled(way)], [folder], ["/here/0/in", folder])
  for number, target in links { symlink("astro/{number}.fits", target) }
  touch("astro/notes")

  found = find_all(if links.is_empty() { [folder] } else { ["astro"] })
  expect found.files.size == 1 and found.unreadable.is_empty()
  expect ids_of(found.logs.values()) == ids_of(expected)
}

test "links that lead to no frame bring in no log" {
  touch("software/equipment.txt")
  touch("software/2/notes")
  symlink("software/current", "2")
  symlink("astro/software", "../software/current")
  expect find_all(["astro"]).logs.is_empty()
}

test "a folder above that can't be listed is no trouble, and its log is still found" {
  touch("home/r/astro/a.fits")
  touch("home/equipment.log")
  file_details.chmod("home", 0o111)
  expect io.list_names("home") fails io.Error { reason: :denied, .. }
  found = find_all(["home/r/astro"])
  expect found.unreadable.is_empty() and found.logs.values() == ["/here/home/equipment.log"]
}

test "whatever may hide a log in a skipped folder is trouble, but a lost frame there isn't" {
  symlink("astro/1/backup/equipment.log", "nowhere")
  symlink("astro/1/backup/lost.fits", "nowhere")
  symlink("astro/1/backup/usb", "/mnt/unplugged")
  touch("astro/2/backup/a.fits")
  file_details.chmod("astro/2/backup", 0)
  symlink("astro/3/backup", "/mnt/unplugged")
  found = find_all(["astro"], ["backup"])
  expect found.logs.values() == ["astro/1/backup/equipment.log"]
  expect found.unreadable == [
    "astro/3/backup: the link leads nowhere",
    "astro/1/backup/equipment.log: the link leads nowhere",
    "astro/1/backup/usb: the link leads nowhere",
    "astro/2/backup: access is denied",
  ]
}

test "a skipped folder's log is read, whatever is brought in from below it" {
  touch("astro/backup/equipment.log")
  touch("astro/backup/flats/a.fits")
  expect find_all(["astro"], ["backup"]).logs.size == 1
  expect find_all(["astro", "astro/backup/flats"], ["backup"]).logs.size == 1

  symlink("astro/a.fits", "backup/flats/a.fits")
  expect find_all(["astro"], ["backup"]).logs.size == 1
}
