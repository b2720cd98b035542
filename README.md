# Darks for Every Night

`darks` surveys an astrophotographer's folders on Linux. It pairs each night's pictures (lights)
with dark and flat frames, totals the usable hours for each target, and ranks the sets that still
need shooting. It reads only names, folders and your equipment log, and changes nothing.

Build it with `stet release -o out/darks`. To try it on a small collection of empty files:

```sh
mkdir -p astro/M31/2026-10-{03/flats,20/OIII} astro/M33/2026-10-21 astro/library/darks/300s_-10C
touch astro/M31/2026-10-03/Light_Ha_300s_-10C_{01..24}.fits astro/M31/2026-10-03/flats/Ha_{01..20}.fits
touch astro/M31/2026-10-20/OIII/Light_300s_-9.8C_{01..36}.fits astro/M31/2026-10-20/OIII/Light_Ha_1.fits
touch astro/M33/2026-10-21/Light_L_120s_-10C_{01..30}.fits astro/library/darks/300s_-10C/{01..20}.fits
ln -s M31 astro/favorite
echo '2026-10-12 15:00 cleaned the sensor' > astro/equipment.log
out/darks astro
```

```text
Found 90 lights, 20 darks and 20 flats. Set aside 1 file.
The equipment has 1 change logged, most recently on 2026-10-12 15:00 (cleaned the sensor).
A set of darks is 10 or more, of the same exposure, within 2C, of any date.
A set of flats is 10 or more, of the same filter and equipment, of any date.

TARGETS
target  usable    shot  usable by filter
M31     2.00 h  5.00 h  Ha 2.00 h, OIII 0.00 h
M33     0.00 h  1.00 h  L 0.00 h

TO SHOOT
    set                  rescues  and with another set
1.  flats, OIII           3.00 h
2.  darks, 120s at -10C   0.00 h  1.00 h more
3.  flats, L              0.00 h  1.00 h more

NIGHTS
2026-10-03 M31, Ha, 24 x 300s at -10C: 2.00 h, usable
  darks: 20 x 300s at -10C with no date, in astro/library/darks/300s_-10C
  flats: 20 from 2026-10-03, in astro/M31/2026-10-03/flats
2026-10-20 M31, OIII, 36 x 300s at -9.8C: 3.00 h, not usable
  darks: 20 x 300s at -10C with no date, in astro/library/darks/300s_-10C
  flats: missing
2026-10-21 M33, L, 30 x 120s at -10C: 1.00 h, not usable
  darks: missing
  flats: missing

SET ASIDE
astro/M31/2026-10-20/OIII/Light_Ha_1.fits: two readings of the filter
  its name says    light, Ha
  its folder says  M31, 2026-10-20, OIII
```

"Rescues" is what you gain by shooting that set. Lights that lack both kinds are counted under "with
another set". Both columns leave out the lights that a set of the same kind above it serves, so
shoot from the top. Hours that no new set can save, as when the equipment has changed since, are
listed under BEYOND RESCUE.

The exit code is 0 for a whole survey, 1 if a folder or a link couldn't be read, and 2 if there's no
survey, as when a log has a bad line.

## Tolerances

| Option | What it sets | Default |
|-|-|-|
| `--degrees N` | how far a dark's temperature may be from a light's | 2 |
| `--exposure-percent N` | how far a dark's exposure may be from a light's | 0 |
| `--dark-days N`, `--flat-days N` | how many nights a set may be from the lights | any |
| `--min-darks N`, `--min-flats N` | the fewest frames of one night that make a set | 10 |

A night runs from noon to noon. If no night has enough darks, those whose names give times on one
calendar day may make a set.

## Skipping folders

`darks astro --skip backup --skip cloudy` passes over the frames in each folder with one of those
names, at any depth. They aren't found, paired, set aside or counted as left out.
- `--skip NAME` matches a whole name, ignoring the case of A to Z, with no wildcards. It matches a
  folder or a symbolic link to one, but never a file. A NAME that's empty or has a slash gives no
  survey.
- A frame that's also linked into a folder that isn't skipped is still surveyed, even by a link of
  another name to the skipped folder itself. With only a hard link, it loses what the skipped
  folders say of it, except that a light or a flat is dated by all its paths, skipped or not. If
  they disagree on its date, it's set aside with both readings. A copy is another frame.
- A FOLDER that you give is surveyed even if NAME is in its path. Folders below it can still be
  skipped.
- If any were skipped, the report's first line ends as in `Skipped 2 folders.` A folder counts once,
  however many paths lead to it, and those inside a skipped folder aren't counted.

Skipped folders are still searched for equipment logs, which count as they do without `--skip`. So a
folder there that can't be read makes the survey incomplete.

## The equipment log

Every `equipment.log` or `equipment.txt` is read that's in the folders, in a folder above them, or
in or above the folder of a frame that's linked in. So is each in or above the folder of a symbolic
link on the way to a FOLDER or a frame. For a relative FOLDER with no `..`, the way begins with the
path in `PWD`, if that leads to the current folder. That finds only logs, and labels no frame.

`--log FILE` adds another. **A log above a link that you don't go through needs `--log`.** If
`astro/M31` links to `/disk/M31`, then `cd astro/M31; darks .` reads the log in `astro`, but
`darks /disk/M31` can't know of it.

Each line has a date, an optional 24-hour time and a note, or begins with `#`. Use the same clock as
your files' names. Give a time if you can, since a change with none puts its whole day in doubt.

## Names

Frames are FITS, XISF or camera raw files. Case and order don't matter in a name, and the folders
supply what it leaves out.

| To say | Write, for example |
|-|-|
| the kind | `Light`, `darks`, `Flat` |
| the target | `M31`, `NGC 7331`, `Sh2-155`, `Andromeda` |
| the exposure | `300s`, `2.5min`, `850ms`, `120_secs` |
| the temperature | `-10C`, `-9.8°C`, or N.I.N.A.'s `_-10.00_300.00s` |
| the filter | `L`, `Red`, `Ha`, `H-alpha`, `OIII`, `S2`, `L-eXtreme` |
| the date | `2026-10-03`, `20261003-221530`, `2026-10-03T22-15-30`, `2026-10-03_10-15_PM` |
| the camera | a name that you give to `--camera` |
| the gain | `gain100`, `Gain_0100`, `ISO 800` |
| the offset | `offset50` |
| the binning | `Bin2`, `Bin2x2`, or in a file's name, `2x2` |

AM and PM count after any spaces or punctuation, and after a fraction of a second, as in
`09-30 (PM)` or `09-30-15.123_PM`.

A filter that isn't in [src/vocabulary.stet](src/vocabulary.stet) reads as "no filter", so name it
with `--filter NAME`. Bias frames, flat darks, and whatever is marked `master`, `process`,
`calibrated`, `rejected` or the like are left out. [NOTES.md](NOTES.md) has the finer rules.

You need `--target NAME` for a target outside the vocabulary's catalogs whose name has a number, a
lone letter or a word that means something else. Without it, Maffei 1 and Maffei 2 are totaled
together, and Sextans B has the filter B. Repeat the option for each, as in `--target 'Maffei 1'
--target 'Sextans B'`. NAME is matched as whole words, in any case, the longest first, and a space,
hyphen, underscore or dot in it matches any one of those. It then counts as a catalog number, and is
shown as you first wrote it. One that's empty or already means something, such as Ha or M31, changes
nothing.

"Dark" followed by "sky", "skies", "site" or "sites" states no kind, and is read as a common name,
as Dark Shark is. **Other place names, such as Dark Hollow, still state a kind** unless you give
them to `--target`.

Every name that you write in a relative path is read, after any last `..`, so
`darks astro/M31/Ha/2026-10-20` knows the target and the filter. In an absolute path only the last
name is read, so that `/home/r` isn't a filter. `darks /data/M31/Ha/2026-10-20` therefore misses the
Ha, and may pair those lights with the wrong flats. Give a relative path, or a folder higher up.

A flat needs a date where it really lives. A symbolic link from a night's folder doesn't give it
one, so an undated flat is set aside. A hard link still dates a flat, since it can't be told from
the original, so don't hard link undated flats into a later night.

If a flat's real name or folders give a date, even in a dot folder, no symbolic link changes it or
adds a time. **A hidden store that gives no date is the limit.** A file that's kept there under
another name is dated by the links that lead straight to it, so don't link one from there into a
later night. **A store in `.git/annex` gives no date, whatever the folders above it are called,**
and its own folders label nothing. Its lights, darks and flats are read as ordinary files would be
in the places of those links.

Links have two more limits:
- **A symbolic link may date a light or give it a time,** so a wrongly named link to a light can
  give it the wrong flats.
- With nothing skipped, if one hard link's name has a time and another's only the date, **the first
  that the survey comes to decides** whether the frame has that time.

## Camera, gain, offset and binning

`gain`, `ISO`, `offset` and `Bin` take a number of up to six digits, which may follow one space,
hyphen, underscore or dot. A number that begins a date, an exposure or a temperature stays that. An
ISO is a gain, but ISO 100 isn't gain 100. A bare `1x1` to `4x4` may describe a mosaic, so it's a
binning only in a file's name that gives no other. Name each camera, as in `--camera 2600MM --camera
'Canon 6D'`. It's matched and shown as a `--target` is, so 2600MM doesn't match `ASI2600MM`. A name
that's given to both options is a target. **Nothing else, such as `G100`, states a setting.**

Names, folders and links supply and contradict these settings as they do an exposure, but no frame
needs one. All four matter for darks, and only the camera and the binning for flats. Of those:
- A frame doesn't suit a light if both state a setting and they differ. If just one states it, the
  hours are usable, and the set's line ends as in `; unchecked: gain, offset`.
- A set's frames all state the same value, or none states one. The set that states the most of the
  light's settings is preferred, though a night's darks come before a day's.
- A set to shoot has some light's own settings, and is promised only to lights whose every setting
  it states too. So darks at gain 100 also serve lights of no stated gain, but darks of no stated
  gain aren't promised to lights at gain 100.

Every logged change applies to every camera.

## What's proved, and what's tested

**Reading names and logs, finding a frame's paths, and telling where it really lives are only
tested.** The proofs take those as given, so a misread date or a missed log can still put flats
across a change. [REVIEWS.md](REVIEWS.md) has such cases. Each later step is proved by itself, and
that the command passes one's answer to the next, and prints it, is only tested.

These are proved. A "frame" here is one that isn't marked as processed or rejected.
- **Skipping.** No frame is found through a name to skip, unless it's a FOLDER that you gave. No
  frame is skipped for its own name, and no subfolder of another name is. A log that's an ordinary
  file is found in a skipped folder as in any other. This is proved for one entry of a folder at a
  time. Only tested: that skipped frames add no hours, that other links are still followed, that
  skipped paths date a light or a flat, and the count of skipped folders.
- **Counting once.** Two paths are one file just when they have the same disk and inode. A file
  becomes at most one frame, and pairing neither loses nor adds exposure.
- **Contradictions.** A frame whose name contradicts its folder is set aside with both readings, and
  isn't used. The exception is a frame that also lives in a folder that doesn't contradict it.
  Another target may borrow that frame, and so may another night if it's no light.
- **Folders.** A folder inherits all that its frames are paired by from those above it, except where
  its own name gives a value. What it doesn't inherit is only tested.
- **A frame's values.** A frame is paired by the kind, exposure, temperature, filter, date and
  settings that its name or a link's name gives, or else its folders. A flat's date is the
  exception, as below. None of its names says otherwise, nor any folder but a borrower's or one
  above a link. That a dark takes its folder's date, rather than none, is only tested.
- **Borrowed dates.** A flat is used only on a date that its name or its folders give where it
  really lives, and has a time only if it's given that time there. That a symbolic link can't pick
  one of several such dates is only tested. A dark is never dated just by a folder that borrows it
  by a symbolic link.
- **Targets.** A light counts for a catalog number from its name, or else its folders. Only tested:
  common names, and which of several targets gets a shared light.
- **Keeping good frames.** A light, dark or flat is kept if its names and its own folders state all
  that it needs, agree, and say nothing impossible. Only tested: that it's kept when a folder offers
  several values, or when a borrower's folder or one above a link fills a gap.
- **Flats.** Flats have their lights' filter, and no logged change lies between any flat and any
  light that it's paired with. For a date with no time, that holds at every time it could mean.
- **Settings.** No light is paired with a frame that states a different value of a setting that
  matters, and each set's frames are alike in all of those.
- **Chosen sets.** Every chosen set is made of your own frames, has enough of them, and is within
  your tolerances. Time is usable only with both darks and flats.
- **Missing sets.** A set is missing only if no one night has enough frames that suit and are alike
  in their settings, and for darks, in exposure. Darks aren't missing if one calendar day has enough
  either, but a day's set is only taken if no night's suits.
- **Promised hours.** A set to shoot promises just the hours of the lights that lack it, that it
  would suit and whose settings it states, less those promised by a set of its kind above it.
  Together, the sets of one kind promise each hour that lacks that kind and can be rescued, exactly
  once.
- **The list's order.** At each place on the list, no set made to one of your lights' own values
  would do better. Better means more hours rescued, then more "with another set", and then more shot
  at just those values. The temperature is rounded to a whole degree if the tolerance allows, and
  that rounding is only tested.

Tested against slow models:
- The whole tool runs on drawn trees of folders, hard links and symbolic links. Its counts and hours
  have to match what was shot, and one more path to a fully labeled frame never adds to the hours.
- On drawn trees with `--skip`, a frame is found just if some path to it isn't skipped, each skipped
  folder counts once, and names that match no folder change nothing that's found. The same logs are
  read as without `--skip`. A surveyed light or flat has the same date, though if its names differ
  on the time, it may lose that or be set aside.
- On drawn git-annex repositories, a frame is read as ordinary files in its links' places would be.
- On drawn chains of links, the logs that are read are just those in and above the frame's folder
  and each link's. A dated flat is read the same in a dot folder, whatever its links are called.
- With drawn times and punctuation, AM and PM count in a name, and a PM is refused in a log. A dark
  sky or site is read as any other place is.
- On drawn layouts, a borrowed flat keeps its date whichever other folders are named, and a frame is
  read the same in an undated store, by a link on the command line, or however much of its relative
  path is given. A `--target` is read as a catalog number would be, and a light's line about darks
  is the one that it would get by itself.
- On drawn collections, shooting the list from the top gains what each set promised, and what's left
  after the whole list is what's called beyond rescue. With drawn settings it gains at least that,
  each set to shoot is some light's own, and where one frame makes a set, no set that suits states
  more of a light's settings than the chosen one.

Only tested, mostly by examples: reading options, names and logs, finding the logs, reporting what
couldn't be read (with each call to the disk failing in turn), which of several suitable sets is
preferred, grouping by target, and the report's text. The program's limits let it write no file, and
arithmetic is checked as it runs. A survey of 600,000 frames took about 11 seconds and 1.8 GB.
