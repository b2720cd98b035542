import system { FakeDisk }
import ./disk
import ./fake_folders { Filing, Frame, Label, symlink, touch, verdicts, walked }
import ./search { find_all }

with Fs, Disk, FileInfo, FileControl = FakeDisk.new()

test "the folders above a linked folder are hints" {
  touch("astro/raw/a.fits")
  symlink("astro/Ha/flats", "../raw")
  expect walked(["astro"]) == ["astro/raw/a.fits () = astro/Ha/flats/a.fits (flat)"]
  expect find_all(["astro"]).files.values()[0][1].hints == [:filter("Ha")]
}

test "hints pass through a second link" {
  touch("raw/a.fits")
  symlink("library/flats", "../raw")
  symlink("astro/Ha/1", "../../library")
  expect find_all(["astro"]).files.values()[0][0].hints == [:filter("Ha")]
}

test "a nearer folder replaces a hint, so a library isn't read again for each night" {
  touch("astro/library/2026-09-01/a.fits")
  for night in ["2026-10-03", "2026-10-04"] { symlink("astro/{night}/flats", "../library") }
  expect find_all(["astro"]).files.values()[0].map(sighting => sighting.hints.size) == [0, 0]
}

test "the owner's filters are read in every folder and name" {
  touch("archive/NBZ/NBZ.fits")
  for at in ["astro/NBZ", "old/NBZ"] { symlink("{at}/NBZ.fits", "../../archive/NBZ/NBZ.fits") }
  sightings = find_all(["astro", "old/NBZ"], words: CustomWords(["NBZ"])).files.values()[0]
  expect sightings.count(each => each.name + each.folder == [:filter("NBZ"), :filter("NBZ")]) == 3
}

test "names are read after the last .. of a relative path, and only at the end of an absolute one" {
  touch("M31/Ha/0C/a.fits")
  touch("M31/OIII/notes")
  (given, said) = each(
    ("M31/Ha/0C", "M31 Ha 0C"),
    ("M31/OIII/../Ha/0C", "Ha 0C"),
    ("M31/../M31/Ha/0C/../0C", "0C"),
    ("M31/Ha/0C/..", "Ha 0C"),
    ("/here/M31/Ha/0C", "0C"),
  )

  expect walked([given, each(given, "M31/OIII")]) is [line] and line.ends_with("a.fits ({said})")
}

test "a folder's written names are read even if it's inside another that's given" {
  touch("M31/Ha/0C/1s/a.fits")
  expect walked(["/here/M31/Ha/0C", "M31/Ha/0C/1s"]) == ["/here/M31/Ha/0C/1s/a.fits (M31 Ha 0C 1s)"]
  expect walked(["M31/Ha/0C", "/here/M31/Ha/0C/1s"]) == ["M31/Ha/0C/1s/a.fits (M31 Ha 0C 1s)"]
}

test "a date that's written above a link doesn't date a flat" {
  touch("astro/library/flats/1.fits")
  symlink("astro/2026-10-20/old", "../library")
  expect verdicts(["astro/2026-10-20/old{each("", "/flats")}"]) == ["set aside"]
}

test "a written link is read even if it leads into a rejected folder, as a long search once found" {
  touch("library/2026-10-20/1.fits")
  symlink("flats/rejected/1.fits", "/here/library/2026-10-20/1.fits")
  symlink("astro/flats", "../flats/rejected")
  expect verdicts([each("astro", "astro/flats")]) == ["flat - 2026-10-20"]
}

test "a link is read the same whether it's given or found" (
  link: Label,
  real: Label,
  frame: Frame,
) {
  touch("archive/{real.text}/{frame.stem}.fits")
  symlink("astro/{link.text}", "../archive/{real.text}")
  expect verdicts(["astro/{link.text}{each("", "/", "/.")}"]) == verdicts(["astro"])
}

data Step { label: Label, link_to: Filing? }
type Steps = List<Step> where 1 <= it.size <= 4

test "a frame is read the same however much of its path is given" (
  steps: Steps,
  frame: Frame,
  home: Filing?,
) {
  var folders: List<Text> = ["astro"]
  for number, step in steps {
    folder = "{folders[number]}/{step.label.text}"
    if step.link_to is some(real) {
      // This sorts after astro, so that a light with two targets goes to the same one each time.
      touch("old{number}/{real.folder()}/notes")
      symlink(folder, "/here/old{number}/{real.folder()}")
    }

    folders.push(folder)
  }

  path = "{folders[steps.size]}/{frame.stem}.fits"
  if home is some(real) {
    touch("library/{real.folder()}/{frame.stem}.fits")
    symlink(path, "/here/library/{real.folder()}/{frame.stem}.fits")
  } else {
    touch(path)
  }

  if home is none {
    expect verdicts([folders[steps.size]]) == verdicts(["astro"])
  }

  for folder in folders {
    // The links in a given folder are also read where that folder really is.
    whole = verdicts(["astro", disk.real_names(folder)[1..].join("/")])
    for given in [folder, "./{folder}//.", "astro/../{folder}"] {
      expect verdicts([given]) == whole
    }
  }
}
