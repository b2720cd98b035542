import file_details
import system { FakeDisk }
import ./fake_folders { folder_for, on_disk, symlink, touch, verdicts }
import ./identify { brief_verdict }
import ./search { find_all }

with Fs, Disk, FileInfo, FileControl = FakeDisk.new()

test "a skipped hard link gives a light or a flat nothing but a date, and gives a dark nothing" {
  (surveyed, skipped, expected) = each(
    ("Flat", "2026-10-03/OIII/Bin2/1", "flat - 2026-10-03"),
    ("Flat_Ha_20261003", "OIII/darks/1", "flat Ha 2026-10-03"),
    ("2026-10-20/Flat", "rejected/2026-10-03/1", "flat - 2026-10-20"),
    ("2026-10-20/Flat", "2026-09-31/1", "set aside"),
    ("M33/Flat_M31_20261003", "M33/Flat_M31_20261003", "set aside"),
    ("2026-10-20/Flat_20261003", "OIII/Flat_Ha", "set aside"),
    ("process/Flat", "2026-10-03/Flat", "left out"),
    ("2026-10-20/Flat", "90000s/1", "flat - 2026-10-20"),
    ("2026-10-20/M31_1s_0C", "2026-10-03/1", "set aside"),
    ("2026-10-20/M31_1s_0C", "2026-09-31/1", "set aside"),
    ("2026-10-20/M31_1s_0C", "2026-09-31", "set aside"),
    ("2026-10-20/M31_1s_0C", "2026-10-20_22-00", "light M31 - 2026-10-20 22:00"),
    ("2026-10-20/M31_1s_0C", "90000s/1", "light M31 - 2026-10-20"),
    ("2026-10-20/M31_1s_0C", "rejected/2026-10-03/1", "light M31 - 2026-10-20"),
    ("Light_1s_0C", "M33/2026-10-03/OIII/M33_2s_5C", "light (no target) - 2026-10-03"),
    ("M31/1s_0C", "2026-10-03/darks/1", "light M31 - 2026-10-03"),
    ("M31/1s", "2026-10-03/1s_0C", "set aside"),
    ("M33/M31_1s_0C_20261003", "M31/M31_1s_0C_20261003", "set aside"),
    ("process/M31_1s_0C", "2026-10-03/M31_1s_0C", "left out"),
    ("Dark_1s_0C", "2026-10-03/1", "dark undated"),
  )

  touch("astro/{surveyed}.fits")
  file_details.make_hard_link(
    on_disk("astro/{surveyed}.fits"),
    folder_for("astro/old/{skipped}.fits"),
  )
  expect verdicts(["astro"], ["old"]) == [expected]
}

test "a skipped link disputes a date even if it also has another filter" {
  home = "/here/astro/2026-10-20/{each("M31_Ha_1s_0C", "Flat_Ha")}.fits"
  touch(home)
  symlink("astro/old/OIII/Ha_2026-10-03.fits", home)
  expect verdicts(["astro"], ["old"]) == ["set aside"]
}

test "a skipped link to a light's folder dates the light, or disputes its date" {
  (folder, link, expected) = each(
    ("2026-10-20", "old/2026-10-03", "set aside"),
    ("2026-10-20", "old/2026-09-31", "set aside"),
    ("best", "old/2026-10-03", "light M31 - 2026-10-03"),
    ("best", "old/2026-10-03/raw", "light M31 - 2026-10-03"),
    ("best", "2026-10-03/old", "light M31 - 2026-10-03"),
    ("2026-10-20", "2026-10-03/old", "light M31 - 2026-10-20"),
  )

  touch("astro/M31/{folder}/{each("", "raw/")}1s_0C.fits")
  links: List<Text> = each([link], ["1/old", link])
  for at in links { symlink("astro/{at}", "/here/astro/M31/{folder}") }

  expect verdicts(["astro"], each([], ["old"])) == [expected]
}

test "a link into a store doesn't date a flat that has a skipped hard link" {
  touch("astro/.store/1.fits")
  symlink("astro/2026-10-20/Flat.fits", "../.store/1.fits")
  expect verdicts(["astro"]) == ["flat - 2026-10-20"]
  file_details.make_hard_link("astro/.store/1.fits", folder_for("astro/old/Flat.fits"))
  expect verdicts(["astro"], each([], ["old"])) == ["set aside"]
}

test "skipping a name with no time doesn't give the flat another name's time" {
  touch("astro/old/Flat_2026-10-12.fits")
  timed = "astro/{each("new", "raw")}/Flat_2026-10-12_22-00.fits"
  file_details.make_hard_link("astro/old/Flat_2026-10-12.fits", folder_for(timed))
  expect verdicts(["astro"], ["old"]) == ["flat - 2026-10-12"]
}

test "a name with no time doesn't hide two skipped times that disagree" {
  stem = each("M31_1s_0C", "Flat")
  surveyed = "astro/raw/{stem}_2026-10-12.fits"
  touch(surveyed)
  for time in ["14-00", "22-00"] {
    skipped = "astro/old/{stem}_2026-10-12_{time}.fits"
    file_details.make_hard_link(on_disk(surveyed), folder_for(skipped))
  }

  expect verdicts(["astro"], each([], ["old"])) == ["set aside"]
}

test "a link's name with no time is tried first, even if a stored light's home has a time" {
  touch("astro/.store/1.fits")
  symlink("astro/1/M31_1s_0C_2026-10-12_22-00.fits", "../.store/1.fits")
  symlink("astro/2/2026-10-12.fits", "../1/M31_1s_0C_2026-10-12_22-00.fits")
  expect verdicts(["astro"], ["old"]) == ["light M31 - 2026-10-12 22:00"]
  file_details.make_hard_link("astro/.store/1.fits", folder_for("astro/old/1.fits"))
  expect verdicts(["astro"], ["old"]) == ["light M31 - 2026-10-12"]
}

table When | text: Str {
  undated  | "raw"
  early    | "2026-10-03"
  late     | "2026-10-20"
  evening  | "2026-10-03_22-00"
  later    | "2026-10-03_23-00"
  mistyped | "2026-09-31"
  rejected | "rejected"
}

// A `far_link` leads to a new hard link outside the survey, a `folder_link` to the frame's folder,
// and an `upper_link` to the one above that.
type Link = hard_link | symlink | far_link | store_link | folder_link | upper_link

// The folders above and below the name to skip, and the file's name. Most are left without a date,
// so that not every frame is in dispute.
data Dates { above: When??, below: When??, name: When? }

// A skipped path that `has_labels` disagrees with the rest on all but the date.
data DatedPath { link: Link, dates: Dates, is_skipped: Bool, has_labels: Bool }
type DatedPaths = List<DatedPath> where it.size <= 4

fn text_of(when: When??) -> Str {
  if when is some(some(chosen)) { chosen.text } else { "raw" }
}

// Keeps a frame in a store in the folder `top`, and makes each path to it. A symbolic link leads to
// the latest place where it was filed.
fn link_all(top: Str, stem: Str, paths: [DatedPath], store: Str = ".git/annex") {
  kept = "{top}/{store}/1.fits"
  touch(kept)
  var real: Text? = none
  for number, new in paths {
    labels = if new.is_skipped and new.has_labels { "M33_OIII_2s_5C" } else { "raw" }
    above = "{top}/{number}/{text_of(new.dates.above)}"
    turn = "{above}/{if new.is_skipped { "old" } else { "new" }}"
    below = "{labels}/{text_of(new.dates.below)}"
    rest = "{below}/{stem}_{new.dates.name?.text else "raw"}.fits"
    path = "{turn}/{rest}"
    match (new.link, copy real) {
      (:symlink, some(target)) => symlink(path, target)
      (:folder_link, some(target)) => symlink("{turn}/{below}", target.cut_last('/').0)
      (:upper_link, some(target)) => symlink(turn, "{target.cut_last('/').0}/..")
      (:store_link, _) => {
        symlink(path, kept)
        real = path
      }
      (:far_link, _) => {
        far = "{top.cut_last('/').0}/disk/{number}/{rest.cut('/').1 else panic("it has folders")}"
        file_details.make_hard_link(on_disk(kept), folder_for(far))
        symlink(path, far)
        real = far
      }
      else => {
        file_details.make_hard_link(on_disk(kept), folder_for(path))
        real = path
      }
    }
  }
}

table Undated | stem: Str {
  light       | "Light_M31_Ha_1s_0C"
  implied     | "M31_Ha_1s_0C"
  flat        | "Flat_Ha"
}

test "a surveyed light or flat gets just its date from its skipped paths" (
  frame: Undated,
  first: DatedPath,
  others: DatedPaths,
) {
  var paths = [first] + others

  // A frame that a symbolic link brings in from a skipped folder is read there in full.
  is_brought_in = paths.any(new => {
    not new.is_skipped and new.link is :symlink | :folder_link | :upper_link
  })

  for edit new in paths { new.has_labels = new.has_labels and not is_brought_in }
  link_all("/here/0/astro", frame.stem, paths.map(new => DatedPath { ..new, has_labels: false }))
  link_all("/here/1/astro", frame.stem, paths)
  found = verdicts(["/here/1/astro"], ["old"])
  expect found.is_empty() == paths.all(new => new.is_skipped)
  if found.is_empty() { return }

  // A dark gets nothing from its skipped paths, so it shows whether the rest are all rejected.
  link_all("/here/2/astro", "Dark_1s_0C", paths)
  expect (found == ["left out"]) == (verdicts(["/here/2/astro"], ["old"]) == ["left out"])
  if found == ["left out"] { return }

  // A path whose labels contradict each other is no home, skipped or not.
  if not identify.is_rightly_filed(find_all(["/here/1/astro"]).files.values()[0]) {
    expect found == ["set aside"]
    return
  }

  // With nothing skipped, the order of the walk decides among names that differ on the time.
  sightings = find_all(["/here/0/astro"]).files.values()[0]
  expected = brief_verdict(sightings)
  in_other_orders = sightings.map(leader => brief_verdict([leader] + sightings))
  is_more_careful = found[0] == "set aside" or expected.starts_with("{found[0]} ")
  expect found == [expected]
    or (paths.any(new => new.is_skipped) and is_more_careful and in_other_orders.has(found[0]))
}

// Leaves out a second time and a rejected path, with which skipping may cost a frame its use.
fn When.plain(self) -> When {
  match self {
    :later => :evening
    :rejected => :undated
    else => self
  }
}

fn DatedPath.plain(self) -> DatedPath {
  dates = Dates {
    above: @dates.above.map(when => when?.plain()),
    below: @dates.below.map(when => when?.plain()),
    name: @dates.name?.plain(),
  }

  DatedPath { ..self, dates, has_labels: false }
}

test "a flat in a hidden store has the same date, whichever of its other paths are skipped" (
  first: DatedPath,
  others: DatedPaths,
  store_date: When?,
) {
  top = each("astro", ".astro")

  // A link straight into an undated store is the hardest case, so it comes up more often.
  store = store_date?.plain() else When.undated
  leader = DatedPath { ..first, link: each(first.link, :store_link), is_skipped: each(false, true) }
  paths = ([leader] + others).map(new => new.plain())
  link_all("/here/{top}", "Flat", paths, store: ".store/{store.text}")

  found = verdicts([top], ["old"])
  var expected = if paths.any(new => not new.is_skipped) { verdicts([top]) } else { [] }

  // With nothing skipped, the order of the walk decides between a bare date and a time.
  has_bare_name = paths.any(new => {
    new.dates.name is some(:early) and (new.link is :hard_link | :far_link or store is :undated)
  })

  if found == ["flat - 2026-10-03"] and has_bare_name {
    expected = expected.map(verdict => "{verdict.trim_suffix(" 22:00")}")
  }

  expect found == expected
}
