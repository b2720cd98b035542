import file_details
import io
import system { FakeDisk }
import ./fake_folders { folder_for, symlink, touch }
import ./search { find_all }

with Fs, Disk, FileInfo, FileControl = FakeDisk.new()

test "a survey needs folders" {
  touch("astro/a.fits")
  expect find_all(["nothing"]) fails io.Error { reason: :missing, .. }
  expect find_all(["astro/a.fits"]) fails io.Error { reason: :not_folder, .. }
}

test "what can't be read is reported, and the rest is walked" {
  touch("astro/locked/a.fits")
  touch("astro/raw/b.fits")
  symlink("astro/gone", "/mnt/unplugged")
  symlink("astro/self", "self")
  file_details.chmod("astro/locked", 0)
  found = find_all(["astro"])
  expect found.files.size == 1
  expect found.unreadable.map(line => "{line.cut(':').0}")
    == ["astro/gone", "astro/self", "astro/locked"]
}

test "whichever call to the disk fails, the walk says so or misses nothing" {
  touch("astro/raw/a.fits")
  touch("library/Ha/b.fits")
  touch("rig/diary")
  symlink("astro/a.fits", "raw/a.fits")
  symlink("astro/flats", "../library")
  symlink("astro/equipment.log", "../rig/diary")

  skip: List<Text> = each([], ["raw", "flats"])

  // The disk counts down to its failure, which tells how many calls a walk makes.
  Fs.failing_calls = [1000]
  whole = find_all(["astro"], skip)
  calls = 1000 - Fs.failing_calls[0]
  expect whole.files.size == (if skip.is_empty() { 2 } else { 1 })
    and whole.logs.size == 1
    and calls > 8

  Fs.failing_calls = [each(0..calls)]
  found = find_all(["astro"], skip) catch e {
    expect e.unquoted().starts_with("astro: ")
    return
  }

  expect found == whole or found.unreadable.size == 1
  expect found.files.all((_, sightings) => sightings.any(sighting => sighting.is_home))
}

test "a long chain of skipped links adds no trouble, and repeats none" {
  for night in 0..45 {
    touch("astro/{night}/M31_1s_0C.fits")
    file_details.make_hard_link("astro/{night}/M31_1s_0C.fits", folder_for("disk/{night}.fits"))
    if night > 0 { symlink("astro/{night}/old", "../{night - 1}") }
  }

  symlink("astro/0/usb", "/mnt/unplugged")
  found = find_all(["astro"], ["old"])
  expect found.files.size == 45 and found.unreadable == ["astro/0/usb: the link leads nowhere"]
}
