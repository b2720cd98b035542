import file_details
import io
import system { FakeDisk }
import ./disk { id_of }
import ./identify { Sighting, brief_verdict }
import ./logs
import ./names { OwnWords }
import ./search { find_all }

with Fs, Disk, FileInfo, FileControl = FakeDisk.new()

fn on_disk(path: Str) -> Path { system.any_path(path) }

fn folder_for(path: Str) -> Path {
  io.make_folders(on_disk(path.cut_last('/').0))
  on_disk(path)
}

fn touch(path: Str) { io.save(folder_for(path), "") }

fn symlink(at: Str, target: Str) { file_details.make_symlink(on_disk(target), folder_for(at)) }

// A line for each file, with each of its paths and what that path's folders say.
fn walked(folders: List<Text>, skip: [Text] = []) -> List<Text> {
  find_all(folders, skip).files
    .values()
    .map(
      sightings => sightings
        .map(sighting => {
          "{sighting.path} ({sighting.folder.map(fact => "{fact}").join(" ")})"
        })
        .join(" = ")
    )
}

test "hard and symbolic links lead to one frame" {
  touch("astro/Ha/a.fits")
  touch("astro/Ha/b.fits")
  file_details.make_hard_link("astro/Ha/a.fits", folder_for("astro/M31/hard.fits"))
  symlink("astro/M33/soft.fits", "../Ha/a.fits")
  expect walked(["astro/"]) == [
    "astro/Ha/a.fits (Ha) = astro/M31/hard.fits (M31) = astro/M33/soft.fits (M33)",
    "astro/Ha/b.fits (Ha)",
  ]
}

// Gives every file the same inode, which is right as long as each disk holds just one.
type OneInode {}

OneInode is Fs {
  forward begin, read, write, list, stat_path, prefetch, mkdir, mkdir_above, rename, remove

  fn list_with_stat(self, at: system.At) -> Fs.list_with_stat {
    var answer = Fs.list_with_stat(at)
    if edit answer is :ok(entries) {
      for edit entry in entries {
        if entry.stat.kind is :file { entry.stat.inode = 1_000_000 }
      }
    }

    answer
  }
}

OneInode is FileInfo {
  forward stat_of, id_of, open_parent, read_folder, read_names, read_link_in, disk_space
  forward get_attribute, read_attributes, check_access, has_writer_in, real_path_of, take_cause
  forward forget_causes, are_new_files_private

  fn stat(self, at: system.At, follow: Bool) -> FileInfo.stat {
    var answer = FileInfo.stat(at, follow)
    if edit answer is :ok(file) and file.kind is :file { file.inode = 1_000_000 }
    answer
  }
}

test "frames on two disks are two frames, even with the same inode" {
  touch("astro/a.fits")
  touch("astro/usb/a.fits")
  Fs.mount("astro/usb")
  symlink("astro/b.fits", "usb/a.fits")
  with Fs, FileInfo = OneInode {} {
    expect walked(["astro"]) == ["astro/a.fits ()", "astro/b.fits () = astro/usb/a.fits (Usb)"]
    expect find_all(["astro"]).files.keys().map(id => id.inode) == [1_000_000, 1_000_000]
  }
}

test "the folders above a linked folder are hints" {
  touch("astro/raw/a.fits")
  symlink("astro/Ha/flats", "../raw")
  expect walked(["astro"]) == ["astro/raw/a.fits () = astro/Ha/flats/a.fits (flat)"]
  expect find_all(["astro"]).files.values()[0][1].hints == [:filter("Ha")]
}

test "a folder is read again by each link that says something new of it" {
  touch("astro/raw/a.fits")
  for at in ["Ha/1", "Ha/2", "Ha/flats", "OIII/1"] { symlink("astro/{at}", "../raw") }
  expect find_all(["astro"]).files.values()[0].map(sighting => sighting.path)
    == ["astro/raw/a.fits", "astro/Ha/1/a.fits", "astro/Ha/flats/a.fits", "astro/OIII/1/a.fits"]
}

test "hints pass through a second link" {
  touch("raw/a.fits")
  symlink("library/flats", "../raw")
  symlink("astro/Ha/1", "../../library")
  expect find_all(["astro"]).files.values()[0][0].hints == [:filter("Ha")]
}

test "a nearer folder replaces a hint, so a library isn't read again for each night" {
  touch("astro/library/2026-09-01/a.fits")
  for night in ["2026-10-03", "2026-10-04"] { symlink("astro/{night}/flats", "../library") }
  expect find_all(["astro"]).files.values()[0].map(sighting => sighting.hints.size) == [0, 0]
}

test "a frame outside the survey is read where it lives, but not above the survey" {
  touch("r/library/darks/300s/a.fits")
  symlink("r/astro/a.fits", "../library/darks/300s/a.fits")
  expect walked(["/here/r/astro"])
    == ["/here/r/astro/a.fits () = /here/r/library/darks/300s/a.fits (dark 300s)"]
}

test "a folder above any of the surveyed ones isn't taken for a filter" {
  touch("r/flats/a.fits")
  touch("other/notes")
  symlink("r/astro/a.fits", "../flats/a.fits")
  expect walked([each("/here/r/astro", "other"), "/here/r/astro"])
    == ["/here/r/astro/a.fits () = /here/r/flats/a.fits (flat)"]
}

test "a frame is read where its link leads, even if it has a hard link in the survey" {
  touch("OIII/a.fits")
  symlink("astro/a.fits", "../OIII/a.fits")
  file_details.make_hard_link("OIII/a.fits", "astro/b.fits")
  symlink("astro/c.fits", "b.fits")
  expect walked(["astro"])
    == ["astro/a.fits () = astro/b.fits () = astro/c.fits () = /here/OIII/a.fits (OIII)"]
}

test "a frame is read once at each real path that a link leads to" {
  touch("Ha/a.fits")
  file_details.make_hard_link("Ha/a.fits", folder_for("OIII/a.fits"))
  for number, home in ["Ha", "Ha", "OIII"] { symlink("astro/{number}.fits", "../{home}/a.fits") }
  expect walked(["astro"])[0]
    .ends_with("astro/2.fits () = /here/Ha/a.fits (Ha) = /here/OIII/a.fits (OIII)")
}

test "a hidden store that links lead into says nothing" {
  touch("astro/.git/annex/B/60s.fits")
  symlink("astro/Ha/a.fits", "../.git/annex/B/60s.fits")
  expect find_all(["astro"]).files.values()[0][1..]
    == [Sighting { path: "/here/astro/Ha/a.fits", name: [], folder: [:filter("Ha")] }]
}

test "folders that overlap are read once" {
  touch("M31/Ha/a.fits")
  expect walked(["M31/Ha", "M31", "./M31"]) == ["M31/Ha/a.fits (M31 Ha)"]
}

test "links back up aren't followed" {
  touch("outside.d/b.fits")
  touch("astro/raw/a.fits")
  symlink("astro/raw/loop", each(".", "..", "../..", "/"))
  expect walked(["astro"]) == ["astro/raw/a.fits ()"]
}

test "a link to a folder that's already on its path isn't followed" {
  touch("astro/1/a.fits")
  symlink("astro/1/2", "../2")
  symlink("astro/2/Ha", "../1")
  expect walked(["astro/1"]) == ["astro/1/a.fits ()"]
}

test "the owner's filters are read in every folder and name" {
  touch("archive/NBZ/NBZ.fits")
  for at in ["astro/NBZ", "old/NBZ"] { symlink("{at}/NBZ.fits", "../../archive/NBZ/NBZ.fits") }
  sightings = find_all(["astro", "old/NBZ"], words: OwnWords(["NBZ"])).files.values()[0]
  expect sightings.count(each => each.name + each.folder == [:filter("NBZ"), :filter("NBZ")]) == 3
}

test "a maze of links ends" {
  touch("astro/30/a.fits")
  for level in 0..30 {
    for name in ["1", "2"] { symlink("astro/{level}/{name}", "../{level + 1}") }
  }

  symlink("astro/30/1", "../0")
  found = find_all(["astro"])
  expect found.files.size == 1 and found.unreadable.is_empty()
}

test "hidden files and other kinds of file are passed over" {
  touch(each("astro/._a.fits", "astro/.Trash/a.fits", "astro/a.jpg", "astro/a.fits/notes"))
  expect walked(["astro"]).is_empty()
}

test "what can't be read is reported, and the rest is walked" {
  touch("astro/locked/a.fits")
  touch("astro/raw/b.fits")
  symlink("astro/gone", "/mnt/unplugged")
  symlink("astro/self", "self")
  file_details.chmod("astro/locked", 0)
  found = find_all(["astro"])
  expect found.files.size == 1
  expect found.unreadable.map(line => "{line.cut(':').0}")
    == ["astro/gone", "astro/self", "astro/locked"]
}

test "whichever call to the disk fails, the walk says so or misses nothing" {
  touch("astro/raw/a.fits")
  touch("library/Ha/b.fits")
  touch("rig/diary")
  symlink("astro/a.fits", "raw/a.fits")
  symlink("astro/flats", "../library")
  symlink("astro/equipment.log", "../rig/diary")

  skip: List<Text> = each([], ["raw", "flats"])

  // The disk counts down to its failure, which tells how many calls a walk makes.
  Fs.failing_calls = [1000]
  whole = find_all(["astro"], skip)
  calls = 1000 - Fs.failing_calls[0]
  expect whole.files.size == (if skip.is_empty() { 2 } else { 1 })
    and whole.logs.size == 1
    and calls > 8

  Fs.failing_calls = [each(0..calls)]
  found = find_all(["astro"], skip) catch e {
    expect e.unquoted().starts_with("astro: ")
    return
  }

  expect found == whole or found.unreadable.size == 1
  expect found.files.all((_, sightings) => sightings.any(sighting => sighting.is_home))
}

test "a survey needs folders" {
  touch("astro/a.fits")
  expect find_all(["nothing"]) fails io.Error { reason: :missing, .. }
  expect find_all(["astro/a.fits"]) fails io.Error { reason: :not_folder, .. }
}

fn verdicts(folders: [Text], skip: [Text] = []) -> List<Text> {
  find_all(folders, skip).files.map((_, paths) => brief_verdict(paths)).sorted()
}

table Named  | folder: Str {
  everything | "r/astro"
  lender     | "r/astro/2026-10-03"
  rig        | "r/astro/2026-10-03/1"
  home       | "r/astro/2026-10-03/1/flats"
  below_home | "r/astro/2026-10-03/1/flats/old"
  beside     | "r/astro/2026-10-03/2"
  far        | "other"
}

test "a borrowed flat keeps its own date, whichever other folders are named" (others: List<Named>) {
  for named in Named.all { touch("{named.folder}/notes") }
  touch("r/astro/2026-10-03/1/flats/Flat_1.fits")
  (link, target) = each(("1.fits", "1/flats/Flat_1.fits"), ("flats", "1/flats"), ("old", ""))
  symlink("r/astro/2026-10-20/{link}", "../2026-10-03/{target}")
  (top, filter) = each(("/here/", "-"), ("", "R"))
  expect verdicts(others.map(named => "{top}{named.folder}") + ["{top}r/astro/2026-10-20"])
    == ["flat {filter} 2026-10-03"]
}

test "names are read after the last .. of a relative path, and only at the end of an absolute one" {
  touch("M31/Ha/0C/a.fits")
  touch("M31/OIII/notes")
  (given, said) = each(
    ("M31/Ha/0C", "M31 Ha 0C"),
    ("M31/OIII/../Ha/0C", "Ha 0C"),
    ("M31/../M31/Ha/0C/../0C", "0C"),
    ("M31/Ha/0C/..", "Ha 0C"),
    ("/here/M31/Ha/0C", "0C"),
  )

  expect walked([given, each(given, "M31/OIII")]) is [line] and line.ends_with("a.fits ({said})")
}

test "a folder's written names are read even if it's inside another that's given" {
  touch("M31/Ha/0C/1s/a.fits")
  expect walked(["/here/M31/Ha/0C", "M31/Ha/0C/1s"]) == ["/here/M31/Ha/0C/1s/a.fits (M31 Ha 0C 1s)"]
  expect walked(["M31/Ha/0C", "/here/M31/Ha/0C/1s"]) == ["M31/Ha/0C/1s/a.fits (M31 Ha 0C 1s)"]
}

test "a date that's written above a link doesn't date a flat" {
  touch("astro/library/flats/1.fits")
  symlink("astro/2026-10-20/old", "../library")
  expect verdicts(["astro/2026-10-20/old{each("", "/flats")}"]) == ["set aside"]
}

test "a written link is read even if it leads into a rejected folder, as a long search once found" {
  touch("library/2026-10-20/1.fits")
  symlink("flats/rejected/1.fits", "/here/library/2026-10-20/1.fits")
  symlink("astro/flats", "../flats/rejected")
  expect verdicts([each("astro", "astro/flats")]) == ["flat - 2026-10-20"]
}

table Label | text: Str {
  plain     | "raw"
  hydrogen  | "Ha"
  oxygen    | "OIII"
  target    | "M31"
  neighbor  | "M33"
  early     | "2026-10-03"
  late      | "2026-10-20"
  flats     | "flats"
  rejected  | "rejected"
}

table Frame | stem: Str {
  light     | "Light_M31_Ha_1s_0C_20261003"
  flat      | "Flat_20261003"
  undated   | "Flat"
  dark      | "Dark_1s_0C"
  bare      | "1s_0C"
}

test "a link is read the same whether it's given or found" (
  link: Label,
  real: Label,
  frame: Frame,
) {
  touch("archive/{real.text}/{frame.stem}.fits")
  symlink("astro/{link.text}", "../archive/{real.text}")
  expect verdicts(["astro/{link.text}{each("", "/", "/.")}"]) == verdicts(["astro"])
}

data Filing { outer: Label, inner: Label }
type Filings = List<Filing> where it.size <= 2

fn Filing.folder(self) -> Text { "{@outer.text}/{@inner.text}" }

data Step { label: Label, link_to: Filing? }
type Steps = List<Step> where 1 <= it.size <= 4

test "a frame is read the same however much of its path is given" (
  steps: Steps,
  frame: Frame,
  home: Filing?,
) {
  var folders: List<Text> = ["astro"]
  for number, step in steps {
    folder = "{folders[number]}/{step.label.text}"
    if step.link_to is some(real) {
      // This sorts after astro, so that a light with two targets goes to the same one each time.
      touch("old{number}/{real.folder()}/notes")
      symlink(folder, "/here/old{number}/{real.folder()}")
    }

    folders.push(folder)
  }

  path = "{folders[steps.size]}/{frame.stem}.fits"
  if home is some(real) {
    touch("library/{real.folder()}/{frame.stem}.fits")
    symlink(path, "/here/library/{real.folder()}/{frame.stem}.fits")
  } else {
    touch(path)
  }

  if home is none {
    expect verdicts([folders[steps.size]]) == verdicts(["astro"])
  }

  for folder in folders {
    // The links in a given folder are also read where that folder really is.
    whole = verdicts(["astro", disk.real_names(folder)[1..].join("/")])
    for given in [folder, "./{folder}//.", "astro/../{folder}"] {
      expect verdicts([given]) == whole
    }
  }
}

type Keeping = plainly | in_store | in_archive | in_hidden_archive

// Keeps one frame in each of `homes`, lends it to each of `borrowers`, and surveys the lot.
fn Keeping.surveyed(self, frame: Frame, homes: [Filing], borrowers: [Filing]) -> List<Text> {
  astro = "/here/{Int(self)}/astro"
  top: Text = match self {
    :plainly | :in_store => astro
    :in_archive => "/here/{Int(self)}/archive"
    :in_hidden_archive => "/here/{Int(self)}/.archive"
  }

  if top != astro { symlink("{astro}/old", top) }
  kept = "{top}/.store/B/60s.fits"
  touch(kept)
  for number, home in homes {
    path = "{top}/{number}/{home.folder()}/{frame.stem}.fits"
    if self is :in_store {
      symlink(path, "../../../.store/B/60s.fits")
    } else {
      file_details.make_hard_link(on_disk(kept), folder_for(path))
    }
  }

  // The first borrower links to the file, and the second to its folder.
  for number, borrower in borrowers {
    rest = if number == 0 { "/{frame.stem}.fits" } else { "" }
    symlink("{astro}/{borrower.folder()}/{number}{rest}", "{top}/0/{homes[0].folder()}{rest}")
  }

  verdicts([astro])
}

test "hiding where a frame is kept doesn't change what it is" (
  frame: Frame,
  home: Filing,
  more_homes: Filings,
  borrowers: Filings,
) {
  (shown, hidden) = each((Keeping.plainly, Keeping.in_store), (:in_archive, :in_hidden_archive))
  homes = [home] + more_homes
  expect hidden.surveyed(frame, homes, borrowers) == shown.surveyed(frame, homes, borrowers)
}

// A ~ is where a dot may hide the flat.
table Archive | path: Str {
  by_name     | "astro/~archive/Flat_2026-10-03.fits"
  by_time     | "astro/~archive/Flat_2026-10-04_02-00.fits"
  by_folder   | "astro/~archive/2026-10-03/flats/Ha.fits"
  dot_folder  | "astro/flats/~2026-10-03/1.fits"
  from_above  | "astro/2026-10-03/~flats/1.fits"
  dot_file    | "astro/~Flat_2026-10-03.fits"
  outside     | "disk/~archive/2026-10-03/Flat.fits"
  mistyped    | "astro/~archive/2026-09-31/Flat.fits"
}

table Alias | stem: Str {
  number    | "2"
  flat      | "Flat_Ha"
  night     | "2026-10-20"
  evening   | "2026-10-03_22-00"
}

data Borrowing { folder: Filing, alias: Alias }
type Borrowings = List<Borrowing> where it.size <= 2

test "a dated flat is the same flat in a dot folder, whatever its links are called" (
  archive: Archive,
  first: Borrowing,
  more: Borrowings,
) {
  for top, dot in ["", "."] {
    home = "/here/{top}/{archive.path.replace("~", dot)}"
    touch(home)
    for number, link in [first] + more {
      symlink("{top}/astro/{link.folder.folder()}/{number}/{link.alias.stem}.fits", home)
    }
  }

  shown = verdicts(["/here/0/astro"])
  expect verdicts(["/here/1/astro"]) == shown
  expect shown[0].contains("2026-10-0") or shown[0] is "set aside" | "left out"
}

test "a store's date says nothing of a light or a dark" {
  touch("astro/.store/2026-10-03/1.fits")
  (stem, expected) =
    each(("M31_1s_0C", "light M31 - 2026-10-20"), ("Dark_1s_0C", "dark 2026-10-20"))
  symlink("astro/2026-10-20/{stem}.fits", "../.store/2026-10-03/1.fits")
  expect verdicts(["astro"]) == [expected]
}

table Object | folder: Str | key: Str {
  plain      | "Xk/9P"     | "SHA256E-s5000--6287aad4.fits"
  processed  | "pP/9P"     | "SHA256E-s5000--6287aad4.fits"
  labeled    | "M3/S2"     | "SHA256E-s5000--6287aad4.fits"
  dated      | "Xk/9P"     | "WORM-s5000--Flat_2026-10-12.fits"
  mistyped   | "Xk/9P"     | "WORM-s5000--2026-09-31.fits"
}

// Where .git really is, from its repository.
table Git   | path: Str {
  in_place  | ".git"
  submodule | "../.git/modules/1"
  elsewhere | "../../../disk/2026-10-12"
}

// A link with no alias has the frame's name.
data FiledLink { folder: Filing, alias: Alias? }
type FiledLinks = List<FiledLink> where it.size <= 2

fn FiledLink.path(self, top: Str, number: Int, name: Str) -> Text {
  own: Text = if @alias is some(alias) { "{alias.stem}.fits" } else { name }
  "{top}/{number}/{@folder.folder()}/{own}"
}

// With no `frame`, the links are named for the key.
data Annexed {
  above: Filing,
  git: Git,
  object: Object,
  frame: Frame?,
  home: FiledLink,
  more_homes: FiledLinks,
  hard_links: FiledLinks,
  borrowers: FiledLinks,
}

fn Annexed.lay_out(self, top: Str, is_annexed: Bool) {
  repository = "{top}/astro/{@above.folder()}"
  object = "annex/objects/{@object.folder}/{@object.key}/{@object.key}"
  touch("{repository}/notes")
  touch("{repository}/{@git.path}/{object}")
  if @git is not :in_place { symlink("{repository}/.git", @git.path) }

  kept = on_disk("{repository}/.git/{object}")
  name: Text = if @frame is some(frame) { "{frame.stem}.fits" } else { @object.key }
  for number, home in [@home] + @more_homes {
    path = home.path(repository, number, name)
    if is_annexed {
      symlink(path, "../../../.git/{object}")
    } else {
      file_details.make_hard_link(kept, folder_for(path))
    }
  }

  // A real path comes before a link, so these are higher up, where the walk meets them first too.
  for number, link in @hard_links {
    file_details.make_hard_link(kept, folder_for(link.path("{top}/astro", number, name)))
  }

  for number, link in @borrowers {
    symlink(link.path("{top}/astro/new", number, name), @home.path(repository, 0, name))
  }
}

test "an annexed frame is what an ordinary file in its links' places would be" (annexed: Annexed) {
  annexed.lay_out("/here/0", is_annexed: false)
  annexed.lay_out("/here/1", is_annexed: true)
  repository = "astro/{annexed.above.folder()}"
  for folder in ["astro", "astro/new", repository, "{repository}/0"] {
    if not io.exists(on_disk("0/{folder}")) { continue }
    for top in ["", "/here/"] {
      expect verdicts(["{top}1/{folder}"]) == verdicts(["{top}0/{folder}"])
      expect not walked(["{top}1/{folder}"])[0].contains("annex")
    }
  }
}

test "an annex gives no date to a flat that no link leads straight to" {
  touch("astro/2026-10-03/.git/annex/2026-10-04/Ha/1.fits")
  symlink("astro/flats", "2026-10-03/.git/annex/2026-10-04/Ha")
  expect verdicts(["astro"]) == ["set aside"]
  symlink("astro/new/2026-10-20/2.fits", "/here/astro/2026-10-03/.git/annex/2026-10-04/Ha/1.fits")
  expect verdicts(["astro"]) == ["flat - 2026-10-20"]
}

test "a store with a name that's only like git-annex's still dates a flat" {
  store = each(".git", ".annex", ".store/annex", ".git/1/annex", "annex/.git", ".git/annex2")
  touch("astro/2026-10-03/{store}/1.fits/1.fits")
  symlink("astro/2026-10-20/Flat.fits", "../2026-10-03/{store}/1.fits/1.fits")
  expect verdicts(["astro"]) == ["flat - 2026-10-03"]
}

test "a log is found in every folder that holds a frame or a link to it, however deep" {
  touch("disk/2026/M31/raw/a.fits")
  touch("usb/library/flats/b.fits")
  symlink("home/astro/M31", "/here/disk/2026/M31")
  symlink("disk/2026/M31/raw/b.fits", "/here/usb/library/flats/b.fits")
  holders = each("home/astro", "disk/2026/M31/raw", "usb/library/flats").split('/').list()
  folder = (["/here"] + holders[..each(0..=holders.size)]).join("/")
  io.save(on_disk("{folder}/{each("equipment.log", "Equipment.TXT")}"), "2026-10-12")
  io.save(folder_for("usb/other/equipment.log"), "2026-10-13")

  found = find_all([each("home/astro/M31", "/here/home/astro/M31/raw/")])
  expect found.unreadable.is_empty()
  expect logs.read(found.logs.values()).map(change => "{change.logged}") == ["2026-10-12"]
}

// A link to the first names of the path so far, which gives the frame a new path.
data Hop { names: Pick, is_relative: Bool }
type Hops = List<Hop> where it.size <= 4

test "the logs are just those in and above the frame's folder and each link's on the way" (
  hops: Hops,
) {
  touch("0/in/1.fits")
  var way: List<Text> = ["here", "0", "in", "1.fits"]
  for at, hop in hops {
    cut = 2 + hop.names % (way.size - 1)
    name: Text = if cut == way.size { "1.fits" } else { "link" }
    target = "{if hop.is_relative { "../../.." } else { "" }}/{way[..cut].join("/")}"
    symlink("{at + 1}/in/{name}", target)
    way = ["here", "{at + 1}", "in", name] + way[cut..]
  }

  var expected = List<Text>()
  for at in 0..=hops.size {
    for folder in ["{at}", "{at}/in"] { expected.push("/here/{folder}/equipment.log") }
    touch("{at}/beside/equipment.log")
  }

  for log in expected { touch(log) }

  // The first link to the folder may keep the walk from going down the second.
  folder = disk.spelled(way[..way.size - 1])
  links: List<Text> = each([], [disk.spelled(way)], [folder], ["/here/0/in", folder])
  for number, target in links { symlink("astro/{number}.fits", target) }
  touch("astro/notes")

  found = find_all(if links.is_empty() { [folder] } else { ["astro"] })
  expect found.files.size == 1 and found.unreadable.is_empty()
  expect ids_of(found.logs.values()) == ids_of(expected)
}

test "links that lead to no frame bring in no log" {
  touch("software/equipment.txt")
  touch("software/2/notes")
  symlink("software/current", "2")
  symlink("astro/software", "../software/current")
  expect find_all(["astro"]).logs.is_empty()
}

test "a folder above that can't be listed is no trouble, and its log is still found" {
  touch("home/r/astro/a.fits")
  touch("home/equipment.log")
  file_details.chmod("home", 0o111)
  expect io.list_names("home") fails io.Error { reason: :denied, .. }
  found = find_all(["home/r/astro"])
  expect found.unreadable.is_empty() and found.logs.values() == ["/here/home/equipment.log"]
}

fn count_skipped(folders: [Text], skip: [Text]) -> Int { find_all(folders, skip).skipped.size }

test "a folder is skipped by its whole name, ignoring only the case of A to Z" {
  touch("astro/raw/Météo 2/a.fits")
  (name, skipped) = each(
    ("Météo 2", 1),
    ("méTéO 2", 1),
    ("MÉTÉO 2", 0),
    ("Météo", 0),
    ("Météo_2", 0),
    ("Météo*", 0),
    ("a.fits", 0),
  )

  found = find_all(["astro"], ["other", name])
  expect found.skipped.size == skipped and found.files.size == 1 - skipped
}

test "a link to a folder is skipped by its own name, and a link to a file never is" {
  touch("astro/Ha/a.fits")
  symlink("astro/OIII", "Ha")
  symlink("astro/b.fits", "Ha/a.fits")
  expect walked(["astro", each("astro", "astro/Ha")], ["OIII", "b.fits"])
    == ["astro/b.fits () = astro/Ha/a.fits (Ha)"]
  expect count_skipped(["astro"], ["OIII", "b.fits"]) == 1
}

test "a skipped folder counts once, and those inside it or hidden don't count" {
  touch("astro/raw/backup/cloudy/a.fits")
  touch("astro/.trash/a.fits")
  symlink("astro/Ha", "raw")
  symlink("astro/cloudy", "raw/backup")
  found = find_all(["astro", "astro/raw"], ["backup", "BACKUP", "cloudy", ".trash"])
  expect found.skipped.size == 1 and found.files.is_empty()
}

test "a given folder isn't skipped, even if it's inside another" {
  touch("astro/old/a.fits")
  folders: List<Text> = [each("astro", "astro/old"), each("astro/old/", "/here/astro/old")]
  expect find_all(folders, ["astro", "old"]) == find_all(folders)
}

test "a folder that's given by a link isn't skipped" {
  touch("raw/a.fits")
  symlink("astro/old", "../raw")
  found = find_all(["astro", "astro/old"], ["old", "raw"])
  expect found.files.size == 1 and found.skipped.is_empty()
}

test "a given folder inside a skipped one brings back only itself" {
  for folder in ["old", "old/Ha", "old/Ha/old"] { touch("astro/{folder}/a.fits") }
  expect walked(["astro", "astro/old/Ha"], ["old"]) == ["astro/old/Ha/a.fits (Ha)"]
  expect count_skipped(["astro", "astro/old/Ha"], ["old"]) == 2
}

test "a frame that a symbolic link brings in from a skipped folder is read as before" (
  frame: Frame,
  home: Filing,
  borrower: Filing,
) {
  folder = "/here/astro/{home.outer.text}/cloudy/{home.inner.text}"
  touch("{folder}/{frame.stem}.fits")
  rest = each("", "/{frame.stem}.fits")
  symlink("astro/{borrower.folder()}/1{rest}", "{folder}{rest}")
  expect verdicts(["astro"], ["cloudy"]) == verdicts(["astro"])
}

test "whatever may hide a log in a skipped folder is trouble, but a lost frame there isn't" {
  symlink("astro/1/backup/equipment.log", "nowhere")
  symlink("astro/1/backup/lost.fits", "nowhere")
  symlink("astro/1/backup/usb", "/mnt/unplugged")
  touch("astro/2/backup/a.fits")
  file_details.chmod("astro/2/backup", 0)
  symlink("astro/3/backup", "/mnt/unplugged")
  found = find_all(["astro"], ["backup"])
  expect found.logs.values() == ["astro/1/backup/equipment.log"]
  expect found.unreadable == [
    "astro/3/backup: the link leads nowhere",
    "astro/1/backup/equipment.log: the link leads nowhere",
    "astro/1/backup/usb: the link leads nowhere",
    "astro/2/backup: access is denied",
  ]
}

test "a skipped folder's log is read, whatever is brought in from below it" {
  touch("astro/backup/equipment.log")
  touch("astro/backup/flats/a.fits")
  expect find_all(["astro"], ["backup"]).logs.size == 1
  expect find_all(["astro", "astro/backup/flats"], ["backup"]).logs.size == 1

  symlink("astro/a.fits", "backup/flats/a.fits")
  expect find_all(["astro"], ["backup"]).logs.size == 1
}

test "skipping a name with no time doesn't give the flat another name's time" {
  touch("astro/old/Flat_2026-10-12.fits")
  timed = "astro/{each("new", "raw")}/Flat_2026-10-12_22-00.fits"
  file_details.make_hard_link("astro/old/Flat_2026-10-12.fits", folder_for(timed))
  expect verdicts(["astro"], ["old"]) == ["flat - 2026-10-12"]
}

test "a skipped hard link gives a light or a flat nothing but a date, and gives a dark nothing" {
  (surveyed, skipped, expected) = each(
    ("Flat", "2026-10-03/OIII/Bin2/1", "flat - 2026-10-03"),
    ("Flat_Ha_20261003", "OIII/darks/1", "flat Ha 2026-10-03"),
    ("2026-10-20/Flat", "rejected/2026-10-03/1", "flat - 2026-10-20"),
    ("2026-10-20/Flat", "2026-09-31/1", "set aside"),
    ("M33/Flat_M31_20261003", "M33/Flat_M31_20261003", "set aside"),
    ("2026-10-20/Flat_20261003", "OIII/Flat_Ha", "set aside"),
    ("process/Flat", "2026-10-03/Flat", "left out"),
    ("2026-10-20/Flat", "90000s/1", "flat - 2026-10-20"),
    ("2026-10-20/M31_1s_0C", "2026-10-03/1", "set aside"),
    ("2026-10-20/M31_1s_0C", "2026-09-31/1", "set aside"),
    ("2026-10-20/M31_1s_0C", "2026-09-31", "set aside"),
    ("2026-10-20/M31_1s_0C", "2026-10-20_22-00", "light M31 - 2026-10-20 22:00"),
    ("2026-10-20/M31_1s_0C", "90000s/1", "light M31 - 2026-10-20"),
    ("2026-10-20/M31_1s_0C", "rejected/2026-10-03/1", "light M31 - 2026-10-20"),
    ("Light_1s_0C", "M33/2026-10-03/OIII/M33_2s_5C", "light (no target) - 2026-10-03"),
    ("M31/1s_0C", "2026-10-03/darks/1", "light M31 - 2026-10-03"),
    ("M31/1s", "2026-10-03/1s_0C", "set aside"),
    ("M33/M31_1s_0C_20261003", "M31/M31_1s_0C_20261003", "set aside"),
    ("process/M31_1s_0C", "2026-10-03/M31_1s_0C", "left out"),
    ("Dark_1s_0C", "2026-10-03/1", "dark undated"),
  )

  touch("astro/{surveyed}.fits")
  file_details.make_hard_link(
    on_disk("astro/{surveyed}.fits"),
    folder_for("astro/old/{skipped}.fits"),
  )
  expect verdicts(["astro"], ["old"]) == [expected]
}

table When | text: Str {
  undated  | "raw"
  early    | "2026-10-03"
  late     | "2026-10-20"
  evening  | "2026-10-03_22-00"
  later    | "2026-10-03_23-00"
  mistyped | "2026-09-31"
  rejected | "rejected"
}

// A `far_link` leads to a new hard link outside the survey, a `folder_link` to the frame's folder,
// and an `upper_link` to the one above that.
type Link = hard_link | symlink | far_link | store_link | folder_link | upper_link

// The folders above and below the name to skip, and the file's name. Most are left without a date,
// so that not every frame is in dispute.
data Dates { above: When??, below: When??, name: When? }

// A skipped path that `has_labels` disagrees with the rest on all but the date.
data DatedPath { link: Link, dates: Dates, is_skipped: Bool, has_labels: Bool }
type DatedPaths = List<DatedPath> where it.size <= 4

fn text_of(when: When??) -> Str {
  if when is some(some(chosen)) { chosen.text } else { "raw" }
}

// Keeps a frame in a store in the folder `top`, and makes each path to it. A symbolic link leads to
// the latest place where it was filed.
fn link_all(top: Str, stem: Str, paths: [DatedPath], store: Str = ".git/annex") {
  kept = "{top}/{store}/1.fits"
  touch(kept)
  var real: Text? = none
  for number, new in paths {
    labels = if new.is_skipped and new.has_labels { "M33_OIII_2s_5C" } else { "raw" }
    above = "{top}/{number}/{text_of(new.dates.above)}"
    turn = "{above}/{if new.is_skipped { "old" } else { "new" }}"
    below = "{labels}/{text_of(new.dates.below)}"
    rest = "{below}/{stem}_{new.dates.name?.text else "raw"}.fits"
    path = "{turn}/{rest}"
    match (new.link, copy real) {
      (:symlink, some(target)) => symlink(path, target)
      (:folder_link, some(target)) => symlink("{turn}/{below}", target.cut_last('/').0)
      (:upper_link, some(target)) => symlink(turn, "{target.cut_last('/').0}/..")
      (:store_link, _) => {
        symlink(path, kept)
        real = path
      }
      (:far_link, _) => {
        far = "{top.cut_last('/').0}/disk/{number}/{rest.cut('/').1 else panic("it has folders")}"
        file_details.make_hard_link(on_disk(kept), folder_for(far))
        symlink(path, far)
        real = far
      }
      else => {
        file_details.make_hard_link(on_disk(kept), folder_for(path))
        real = path
      }
    }
  }
}

table Undated | stem: Str {
  light       | "Light_M31_Ha_1s_0C"
  implied     | "M31_Ha_1s_0C"
  flat        | "Flat_Ha"
}

test "a surveyed light or flat gets just its date from its skipped paths" (
  frame: Undated,
  first: DatedPath,
  others: DatedPaths,
) {
  var paths = [first] + others

  // A frame that a symbolic link brings in from a skipped folder is read there in full.
  is_brought_in = paths.any(new => {
    not new.is_skipped and new.link is :symlink | :folder_link | :upper_link
  })

  for edit new in paths { new.has_labels = new.has_labels and not is_brought_in }
  link_all("/here/0/astro", frame.stem, paths.map(new => DatedPath { ..new, has_labels: false }))
  link_all("/here/1/astro", frame.stem, paths)
  found = verdicts(["/here/1/astro"], ["old"])
  expect found.is_empty() == paths.all(new => new.is_skipped)
  if found.is_empty() { return }

  // A dark gets nothing from its skipped paths, so it shows whether the rest are all rejected.
  link_all("/here/2/astro", "Dark_1s_0C", paths)
  expect (found == ["left out"]) == (verdicts(["/here/2/astro"], ["old"]) == ["left out"])
  if found == ["left out"] { return }

  // A path whose labels contradict each other is no home, skipped or not.
  if not identify.is_rightly_filed(find_all(["/here/1/astro"]).files.values()[0]) {
    expect found == ["set aside"]
    return
  }

  // With nothing skipped, the order of the walk decides among names that differ on the time.
  sightings = find_all(["/here/0/astro"]).files.values()[0]
  expected = brief_verdict(sightings)
  in_other_orders = sightings.map(leader => brief_verdict([leader] + sightings))
  is_more_careful = found[0] == "set aside" or expected.starts_with("{found[0]} ")
  expect found == [expected]
    or (paths.any(new => new.is_skipped) and is_more_careful and in_other_orders.has(found[0]))
}

// Leaves out a second time and a rejected path, with which skipping may cost a frame its use.
fn When.plain(self) -> When {
  match self {
    :later => :evening
    :rejected => :undated
    else => self
  }
}

fn DatedPath.plain(self) -> DatedPath {
  dates = Dates {
    above: @dates.above.map(when => when?.plain()),
    below: @dates.below.map(when => when?.plain()),
    name: @dates.name?.plain(),
  }

  DatedPath { ..self, dates, has_labels: false }
}

test "a flat in a hidden store has the same date, whichever of its other paths are skipped" (
  first: DatedPath,
  others: DatedPaths,
  store: When,
) {
  top = each("astro", ".astro")
  paths = ([DatedPath { ..first, is_skipped: each(false, true) }] + others).map(new => new.plain())
  link_all("/here/{top}", "Flat", paths, store: ".store/{store.plain().text}")

  found = verdicts([top], ["old"])
  var expected = if paths.any(new => not new.is_skipped) { verdicts([top]) } else { [] }

  // With nothing skipped, the order of the walk decides between a bare date and a time.
  has_bare_name = paths.any(new => {
    new.dates.name is some(:early)
      and (new.link is :hard_link | :far_link or store.plain() is :undated)
  })

  if found == ["flat - 2026-10-03"] and has_bare_name {
    expected = expected.map(verdict => "{verdict.trim_suffix(" 22:00")}")
  }

  expect found == expected
}

test "a link into a store doesn't date a flat that has a skipped hard link" {
  touch("astro/.store/1.fits")
  symlink("astro/2026-10-20/Flat.fits", "../.store/1.fits")
  expect verdicts(["astro"]) == ["flat - 2026-10-20"]
  file_details.make_hard_link("astro/.store/1.fits", folder_for("astro/old/Flat.fits"))
  expect verdicts(["astro"], each([], ["old"])) == ["set aside"]
}

test "a name with no time doesn't hide two skipped times that disagree" {
  stem = each("M31_1s_0C", "Flat")
  surveyed = "astro/raw/{stem}_2026-10-12.fits"
  touch(surveyed)
  for time in ["14-00", "22-00"] {
    skipped = "astro/old/{stem}_2026-10-12_{time}.fits"
    file_details.make_hard_link(on_disk(surveyed), folder_for(skipped))
  }

  expect verdicts(["astro"], each([], ["old"])) == ["set aside"]
}

test "a link's name with no time is tried first, even if a stored light's home has a time" {
  touch("astro/.store/1.fits")
  symlink("astro/1/M31_1s_0C_2026-10-12_22-00.fits", "../.store/1.fits")
  symlink("astro/2/2026-10-12.fits", "../1/M31_1s_0C_2026-10-12_22-00.fits")
  expect verdicts(["astro"], ["old"]) == ["light M31 - 2026-10-12 22:00"]
  file_details.make_hard_link("astro/.store/1.fits", folder_for("astro/old/1.fits"))
  expect verdicts(["astro"], ["old"]) == ["light M31 - 2026-10-12"]
}

test "a skipped link disputes a date even if it also has another filter" {
  home = "/here/astro/2026-10-20/{each("M31_Ha_1s_0C", "Flat_Ha")}.fits"
  touch(home)
  symlink("astro/old/OIII/Ha_2026-10-03.fits", home)
  expect verdicts(["astro"], ["old"]) == ["set aside"]
}

test "a skipped link to a light's folder dates the light, or disputes its date" {
  (folder, link, expected) = each(
    ("2026-10-20", "old/2026-10-03", "set aside"),
    ("2026-10-20", "old/2026-09-31", "set aside"),
    ("best", "old/2026-10-03", "light M31 - 2026-10-03"),
    ("best", "old/2026-10-03/raw", "light M31 - 2026-10-03"),
    ("best", "2026-10-03/old", "light M31 - 2026-10-03"),
    ("2026-10-20", "2026-10-03/old", "light M31 - 2026-10-20"),
  )

  touch("astro/M31/{folder}/{each("", "raw/")}1s_0C.fits")
  links: List<Text> = each([link], ["1/old", link])
  for at in links { symlink("astro/{at}", "/here/astro/M31/{folder}") }

  expect verdicts(["astro"], each([], ["old"])) == [expected]
}

test "a long chain of skipped links adds no trouble, and repeats none" {
  for night in 0..45 {
    touch("astro/{night}/M31_1s_0C.fits")
    file_details.make_hard_link("astro/{night}/M31_1s_0C.fits", folder_for("disk/{night}.fits"))
    if night > 0 { symlink("astro/{night}/old", "../{night - 1}") }
  }

  symlink("astro/0/usb", "/mnt/unplugged")
  found = find_all(["astro"], ["old"])
  expect found.files.size == 45 and found.unreadable == ["astro/0/usb: the link leads nowhere"]
}

// What follows draws a tree of folders and links, and works out what skipping "backup" leaves.

table Naming | text: Str  | is_skipped: Bool {
  plain      | "raw"      | false
  lower      | "backup"   | true
  longer     | "backup 2" | false
  upper      | "BACKUP"   | true
  filter     | "Ha"       | false
}

type Addition = subfolder | folder_link | hard_link | frame_link | argument
type Pick = Int where 0 <= it < 60

// `inside` and `to` each pick one of the folders so far.
data Growth { addition: Addition, naming: Naming, inside: Pick, to: Pick }
type Growths = List<Growth> where it.size <= 16

// A subfolder or a link to a folder.
data Way { inside: Text, to: Text, is_skipped: Bool }

// Each folder is the home of one frame. `loans` has the borrower and the home of each link to one.
data Tree {
  folders: List<Text> = ["/here/astro"],
  given: List<Text> = ["/here/astro"],
  ways: List<Way> = [],
  loans: List<(Text, Text)> = [],
}

fn Tree.grow(edit self, growth: Growth) {
  inside = @folders[growth.inside % @folders.size]
  to = @folders[growth.to % @folders.size]
  path = "{inside}/{growth.naming.text}"
  loan = "{inside}/{@loans.size}.fits"
  is_skipped = growth.naming.is_skipped
  match growth.addition {
    :subfolder | :folder_link if io.exists(on_disk(path)) => {}
    :subfolder => {
      touch("{path}/own.fits")
      @ways.push(Way { inside, to: path, is_skipped })
      @folders.push(path)
    }
    :folder_link => {
      symlink(path, to)
      @ways.push(Way { inside, to, is_skipped })
    }
    :hard_link => file_details.make_hard_link(on_disk("{to}/own.fits"), on_disk(loan))
    :frame_link => symlink(loan, "{to}/own.fits")
    :argument => @given.push(to)
  }

  if growth.addition is :hard_link | :frame_link { @loans.push((inside, to)) }
}

fn Tree.surveyed_folders(self) -> Set<Text> {
  var reached = Set.of(@given)
  for _ in @folders {
    for way in @ways {
      leads_up = "{way.inside}/".starts_with("{way.to}/")
      if reached.has(way.inside) and not way.is_skipped and not leads_up { reached.add(way.to) }
    }
  }

  reached
}

fn ids_of(paths: [Text]) -> Set<FileId> {
  Set.of(paths.map(path => id_of(io.stat(on_disk(path)) else panic("it was made"))))
}

fn Tree.of(growths: [Growth]) -> Tree {
  touch("astro/own.fits")
  var tree = Tree {}

  // A few folders to begin with, so that most links have somewhere to lead.
  for number, naming in Naming.all {
    tree.grow(Growth { addition: :subfolder, naming, inside: number / 2, to: 0 })
  }

  for growth in growths { tree.grow(growth) }
  tree
}

test "a frame is found just if some path to it isn't skipped" (growths: Growths) {
  tree = Tree.of(growths)
  surveyed = tree.surveyed_folders()
  homes = surveyed.keys() + tree.loans.filter(loan => surveyed.has(loan.0)).map(loan => loan.1)
  skipped = tree.ways.filter(way => {
    way.is_skipped and surveyed.has(way.inside) and not tree.given.has(way.to)
  })

  found = find_all(tree.given, ["backup"])
  expect Set.of(found.files.keys()) == ids_of(homes.map(home => "{home}/own.fits"))
  expect found.files.all((_, sightings) => sightings.any(sighting => sighting.is_home))
  expect found.skipped == ids_of(skipped.map(way => way.to))
  expect found.unreadable.is_empty()
  expect find_all(tree.given, ["back", "own.fits", "0.fits"]) == find_all(tree.given)
}

test "skipping changes nothing about which logs are read" (growths: Growths, top: Pick) {
  tree = Tree.of(growths)
  for folder in tree.folders { touch("{folder}/equipment.log") }

  // From a folder further down, links also lead out of the survey.
  given = [tree.folders[top % tree.folders.size]] + tree.given[1..]
  expect Set.of(find_all(given, each(["backup"], ["raw"])).logs.keys())
    == Set.of(find_all(given).logs.keys())
}
