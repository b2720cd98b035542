import file_details
import io
import system { FakeDisk }
import ./fake_folders {
  Filing, Filings, Frame, folder_for, on_disk, symlink, touch, verdicts, walked,
}
import ./search { find_all }

with Fs, Disk, FileInfo, FileControl = FakeDisk.new()

test "a hidden store that links lead into says nothing" {
  touch("astro/.git/annex/B/60s.fits")
  symlink("astro/Ha/a.fits", "../.git/annex/B/60s.fits")
  expect find_all(["astro"]).files.values()[0][1..]
    == [Sighting { path: "/here/astro/Ha/a.fits", name: [], folder: [:filter("Ha")] }]
}

test "a store's date says nothing of a light or a dark" {
  touch("astro/.store/2026-10-03/1.fits")
  (stem, expected) =
    each(("M31_1s_0C", "light M31 - 2026-10-20"), ("Dark_1s_0C", "dark 2026-10-20"))
  symlink("astro/2026-10-20/{stem}.fits", "../.store/2026-10-03/1.fits")
  expect verdicts(["astro"]) == [expected]
}

type Keeping = plainly | in_store | in_archive | in_hidden_archive

// Keeps one frame in each of `homes`, lends it to each of `borrowers`, and surveys the lot.
fn Keeping.surveyed(self, frame: Frame, homes: [Filing], borrowers: [Filing]) -> List<Text> {
  astro = "/here/{Int(self)}/astro"
  top: Text = match self {
    :plainly | :in_store => astro
    :in_archive => "/here/{Int(self)}/archive"
    :in_hidden_archive => "/here/{Int(self)}/.archive"
  }

  if top != astro { symlink("{astro}/old", top) }
  kept = "{top}/.store/B/60s.fits"
  touch(kept)
  for number, home in homes {
    path = "{top}/{number}/{home.folder()}/{frame.stem}.fits"
    if self is :in_store {
      symlink(path, "../../../.store/B/60s.fits")
    } else {
      file_details.make_hard_link(on_disk(kept), folder_for(path))
    }
  }

  // The first borrower links to the file, and the second to its folder.
  for number, borrower in borrowers {
    rest = if number == 0 { "/{frame.stem}.fits" } else { "" }
    symlink("{astro}/{borrower.folder()}/{number}{rest}", "{top}/0/{homes[0].folder()}{rest}")
  }

  verdicts([astro])
}

test "hiding where a frame is kept doesn't change what it is" (
  frame: Frame,
  home: Filing,
  more_homes: Filings,
  borrowers: Filings,
) {
  (shown, hidden) = each((Keeping.plainly, Keeping.in_store), (:in_archive, :in_hidden_archive))
  homes = [home] + more_homes
  expect hidden.surveyed(frame, homes, borrowers) == shown.surveyed(frame, homes, borrowers)
}

// A ~ is where a dot may hide the flat.
table Archive | path: Str {
  by_name     | "astro/~archive/Flat_2026-10-03.fits"
  by_time     | "astro/~archive/Flat_2026-10-04_02-00.fits"
  by_folder   | "astro/~archive/2026-10-03/flats/Ha.fits"
  dot_folder  | "astro/flats/~2026-10-03/1.fits"
  from_above  | "astro/2026-10-03/~flats/1.fits"
  dot_file    | "astro/~Flat_2026-10-03.fits"
  outside     | "disk/~archive/2026-10-03/Flat.fits"
  mistyped    | "astro/~archive/2026-09-31/Flat.fits"
}

table Alias | stem: Str {
  number    | "2"
  flat      | "Flat_Ha"
  night     | "2026-10-20"
  evening   | "2026-10-03_22-00"
}

data Borrowing { folder: Filing, alias: Alias }
type Borrowings = List<Borrowing> where it.size <= 2

test "a dated flat is the same flat in a dot folder, whatever its links are called" (
  archive: Archive,
  first: Borrowing,
  more: Borrowings,
) {
  for top, dot in ["", "."] {
    home = "/here/{top}/{archive.path.replace("~", dot)}"
    touch(home)
    for number, link in [first] + more {
      symlink("{top}/astro/{link.folder.folder()}/{number}/{link.alias.stem}.fits", home)
    }
  }

  shown = verdicts(["/here/0/astro"])
  expect verdicts(["/here/1/astro"]) == shown
  expect shown[0].contains("2026-10-0") or shown[0] is "set aside" | "left out"
}

table Object | folder: Str | key: Str {
  plain      | "Xk/9P"     | "SHA256E-s5000--6287aad4.fits"
  processed  | "pP/9P"     | "SHA256E-s5000--6287aad4.fits"
  labeled    | "M3/S2"     | "SHA256E-s5000--6287aad4.fits"
  dated      | "Xk/9P"     | "WORM-s5000--Flat_2026-10-12.fits"
  mistyped   | "Xk/9P"     | "WORM-s5000--2026-09-31.fits"
}

// Where .git really is, from its repository.
table Git   | path: Str {
  in_place  | ".git"
  submodule | "../.git/modules/1"
  elsewhere | "../../../disk/2026-10-12"
}

// A link with no alias has the frame's name.
data FiledLink { folder: Filing, alias: Alias? }
type FiledLinks = List<FiledLink> where it.size <= 2

fn FiledLink.path(self, top: Str, number: Int, name: Str) -> Text {
  own: Text = if @alias is some(alias) { "{alias.stem}.fits" } else { name }
  "{top}/{number}/{@folder.folder()}/{own}"
}

// With no `frame`, the links are named for the key.
data Annexed {
  above: Filing,
  git: Git,
  object: Object,
  frame: Frame?,
  home: FiledLink,
  more_homes: FiledLinks,
  hard_links: FiledLinks,
  borrowers: FiledLinks,
}

fn Annexed.lay_out(self, top: Str, is_annexed: Bool) {
  repository = "{top}/astro/{@above.folder()}"
  object = "annex/objects/{@object.folder}/{@object.key}/{@object.key}"
  touch("{repository}/notes")
  touch("{repository}/{@git.path}/{object}")
  if @git is not :in_place { symlink("{repository}/.git", @git.path) }

  kept = on_disk("{repository}/.git/{object}")
  name: Text = if @frame is some(frame) { "{frame.stem}.fits" } else { @object.key }
  for number, home in [@home] + @more_homes {
    path = home.path(repository, number, name)
    if is_annexed {
      symlink(path, "../../../.git/{object}")
    } else {
      file_details.make_hard_link(kept, folder_for(path))
    }
  }

  // A real path comes before a link, so these are higher up, where the walk meets them first too.
  for number, link in @hard_links {
    file_details.make_hard_link(kept, folder_for(link.path("{top}/astro", number, name)))
  }

  for number, link in @borrowers {
    symlink(link.path("{top}/astro/new", number, name), @home.path(repository, 0, name))
  }
}

test "an annexed frame is what an ordinary file in its links' places would be" (annexed: Annexed) {
  annexed.lay_out("/here/0", is_annexed: false)
  annexed.lay_out("/here/1", is_annexed: true)
  repository = "astro/{annexed.above.folder()}"
  for folder in ["astro", "astro/new", repository, "{repository}/0"] {
    if not io.exists(on_disk("0/{folder}")) { continue }
    for top in ["", "/here/"] {
      expect verdicts(["{top}1/{folder}"]) == verdicts(["{top}0/{folder}"])
      expect not walked(["{top}1/{folder}"])[0].contains("annex")
    }
  }
}

test "an annex gives no date to a flat that no link leads straight to" {
  touch("astro/2026-10-03/.git/annex/2026-10-04/Ha/1.fits")
  symlink("astro/flats", "2026-10-03/.git/annex/2026-10-04/Ha")
  expect verdicts(["astro"]) == ["set aside"]
  symlink("astro/new/2026-10-20/2.fits", "/here/astro/2026-10-03/.git/annex/2026-10-04/Ha/1.fits")
  expect verdicts(["astro"]) == ["flat - 2026-10-20"]
}

test "a store with a name that's only like git-annex's still dates a flat" {
  store = each(".git", ".annex", ".store/annex", ".git/1/annex", "annex/.git", ".git/annex2")
  touch("astro/2026-10-03/{store}/1.fits/1.fits")
  symlink("astro/2026-10-20/Flat.fits", "../2026-10-03/{store}/1.fits/1.fits")
  expect verdicts(["astro"]) == ["flat - 2026-10-03"]
}
