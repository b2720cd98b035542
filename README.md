# Darks for Every Night

`darks` tells an astrophotographer which calibration frames still need shooting. Pictures of the
sky, called lights, are only usable with matching darks, which are taken with the lens covered, and
flats, which are taken of an even light. Flats stop matching once the equipment changes, as when the
sensor is cleaned.

The program surveys your folders on Linux, and pairs each night's lights with a set of darks and a
set of flats. It totals the usable hours for each target, and ranks the missing sets by the hours
that they'd rescue. It reads only names, folders and your log of changes to the equipment, and it
changes nothing.

## Running a survey

Give `darks` one or more folders, as in `darks astro`. To try it, paste this into bash at the top of
this project. It builds the program, makes a small collection of empty files in a temporary folder,
and surveys that.

```bash
stet release -o out/darks
PATH="$PWD/out:$PATH"
cd "$(mktemp -d)"
mkdir -p astro/M31/2026-10-{03/flats,20/OIII} astro/M33/2026-10-21 astro/library/darks/300s_-10C
touch astro/M31/2026-10-03/Light_Ha_300s_-10C_{01..24}.fits astro/M31/2026-10-03/flats/Ha_{01..20}.fits
touch astro/M31/2026-10-20/OIII/Light_300s_-9.8C_{01..36}.fits astro/M31/2026-10-20/OIII/Light_Ha_1.fits
touch astro/M33/2026-10-21/Light_L_120s_-10C_{01..30}.fits astro/library/darks/300s_-10C/{01..20}.fits
ln -s M31 astro/favorite
echo '2026-10-12 15:00 cleaned the sensor' > astro/equipment.log
darks astro
```

The last command prints this report.

```text
Found 90 lights, 20 darks and 20 flats. Set aside 1 file.
The equipment has 1 change logged, most recently on 2026-10-12 15:00 (cleaned the sensor).
A set of darks is 10 or more, of the same exposure, within 2C, of any date.
A set of flats is 10 or more, of the same filter and equipment, of any date.

TARGETS
target  usable    shot  usable by filter
M31     2.00 h  5.00 h  Ha 2.00 h, OIII 0.00 h
M33     0.00 h  1.00 h  L 0.00 h

TO SHOOT
    set                  rescues  and with another set
1.  flats, OIII           3.00 h
2.  darks, 120s at -10C   0.00 h  1.00 h more
3.  flats, L              0.00 h  1.00 h more

NIGHTS
2026-10-03 M31, Ha, 24 x 300s at -10C: 2.00 h, usable
  darks: 20 x 300s at -10C with no date, in astro/library/darks/300s_-10C
  flats: 20 from 2026-10-03, in astro/M31/2026-10-03/flats
2026-10-20 M31, OIII, 36 x 300s at -9.8C: 3.00 h, not usable
  darks: 20 x 300s at -10C with no date, in astro/library/darks/300s_-10C
  flats: missing
2026-10-21 M33, L, 30 x 120s at -10C: 1.00 h, not usable
  darks: missing
  flats: missing

SET ASIDE
astro/M31/2026-10-20/OIII/Light_Ha_1.fits: two readings of the filter
  its name says    light, Ha
  its folder says  M31, 2026-10-20, OIII
```

Under TO SHOOT, "rescues" is what you gain by shooting that set. Lights that lack both kinds are
counted under "with another set". Both columns leave out the lights that a set of the same kind
above it serves, so shoot from the top. Hours that no new set can save, as when the equipment has
changed since, are listed under BEYOND RESCUE. A file is set aside, and not used, if its name
contradicts its folder or something that it needs isn't stated.

The exit code is 0 for a whole survey, 1 if a folder or a link couldn't be read, and 2 if there's no
survey, as when a log has a bad line.

These options set your tolerances, and `darks --help` lists the rest.

| Option | What it sets | Default |
|-|-|-|
| `--degrees N` | how far a dark's temperature may be from a light's | 2 |
| `--exposure-percent N` | how far a dark's exposure may be from a light's | 0 |
| `--dark-days N`, `--flat-days N` | how many nights a set may be from the lights | any |
| `--min-darks N`, `--min-flats N` | the fewest frames of one night that make a set | 10 |

A night runs from noon to noon. If no night has enough darks, those whose names give times on one
calendar day may make a set.

## What's proved, and what's tested

**Reading names and logs, finding a frame's paths, and telling where it really lives are only
tested.** The proofs take those as given, so a misread date or a missed log can still put flats
across a change. The [limits](#limits) include such cases. Each later step is proved by itself, and
that the command passes one's answer to the next, and prints it, is only tested.

These are proved. A "frame" here is one that isn't marked as processed or rejected.
- **Skipping.** No frame is found through a name to skip, unless it's a FOLDER that you gave. No
  frame is skipped for its own name, and no subfolder of another name is. A log that's an ordinary
  file is found in a skipped folder as in any other. This is proved for each step in reading one
  folder. It's only tested that skipped frames add no hours, that other links are still followed,
  that skipped paths date a light or a flat, and that the count of skipped folders is right.
- **Counting once.** Two paths are one file just when they have the same disk and inode. A file
  becomes at most one frame, and pairing neither loses nor adds exposure.
- **Contradictions.** A frame whose name contradicts its folder is set aside with both readings, and
  isn't used. The exception is a frame that also lives in a folder that doesn't contradict it.
  Another target may borrow that frame, and so may another night if it's no light.
- **Folders.** A folder inherits all that its frames are paired by from those above it, except where
  its own name gives a value. What it doesn't inherit is only tested.
- **A frame's values.** A frame is paired by the kind, exposure, temperature, filter, date and
  settings that its name or a link's name gives, or else its folders. A flat's date is the
  exception, as below. None of its names says otherwise, nor any folder but a borrower's or one
  above a link. That a dark takes its folder's date, rather than none, is only tested.
- **Borrowed dates.** A flat is used only on a date that its name or its folders give where it
  really lives, and has a time only if it's given that time there. That a symbolic link can't pick
  one of several such dates is only tested. A dark is never dated just by a folder that borrows it
  by a symbolic link.
- **Targets.** A light counts for a catalog number from its name, or else its folders. Common names
  are only tested, and so is which of several targets gets a shared light.
- **Keeping good frames.** A light, dark or flat is kept if its names and its own folders state all
  that it needs, agree, and say nothing impossible. It's only tested that it's kept when a folder
  offers several values, or when a borrower's folder or one above a link fills a gap.
- **Flats.** Flats have their lights' filter, and no logged change lies between any flat and any
  light that it's paired with. For a date with no time, that holds at every time it could mean.
- **Settings.** No light is paired with a frame that states a different value of a setting that
  matters, and each set's frames are alike in all of those.
- **Chosen sets.** Every chosen set is made of your own frames, has enough of them, and is within
  your tolerances. Time is usable only with both darks and flats.
- **Missing sets.** A set is missing only if no one night has enough frames that suit and are alike
  in their settings, and for darks, in exposure. Darks aren't missing if one calendar day has enough
  either, but a day's set is only taken if no night's suits.
- **Promised hours.** A set to shoot promises just the hours of the lights that lack it, that it
  would suit and whose settings it states, less those promised by a set of its kind above it.
  Together, the sets of one kind promise each hour that lacks that kind and can be rescued, exactly
  once.
- **The list's order.** At each place on the list, no set made to one of your lights' own values
  would do better. Better means more hours rescued, then more "with another set", and then more shot
  at just those values. The temperature is rounded to a whole degree if the tolerance allows, and
  that rounding is only tested.

These are tested on cases that are drawn at random, against slow models of the rules.
- The whole tool runs on drawn trees of folders, hard links and symbolic links. Its counts and hours
  have to match what was shot, and one more path to a fully labeled frame never adds to the hours.
- On drawn trees with `--skip`, a frame is found just if some path to it isn't skipped, each skipped
  folder counts once, and names that match no folder change nothing that's found. The same logs are
  read as without `--skip`. A surveyed light or flat has the same date, though if its names differ
  on the time, it may lose that or be set aside.
- On drawn git-annex repositories, a frame is read as ordinary files in its links' places would be.
- On drawn chains of links, the logs that are read are just those in and above the frame's folder
  and each link's. A dated flat is read the same in a dot folder, whatever its links are called.
- With drawn times and punctuation, AM and PM count in a name, and a PM is refused in a log. A dark
  sky or site is read as any other place is.
- On drawn layouts, a borrowed flat keeps its date whichever other folders are named, and a frame is
  read the same in an undated store, by a link on the command line, or however much of its relative
  path is given. A `--target` is read as a catalog number would be, and a light's line about darks
  is the one that it would get by itself.
- On drawn collections, shooting the list from the top gains what each set promised, and what's left
  after the whole list is what's called beyond rescue. With drawn settings it gains at least that,
  each set to shoot is some light's own, and where one frame makes a set, no set that suits states
  more of a light's settings than the chosen one.

The rest is only tested, mostly by examples. That covers reading options, names and logs, finding
the logs, reporting what couldn't be read (with each call to the disk failing in turn), which of
several suitable sets is preferred, grouping by target, and the report's text. The program's limits
let it write no file, and arithmetic is checked as it runs.

## Names

Frames are FITS, XISF or camera raw files. Case and order don't matter in a name, and the folders
supply what it leaves out.

| To say | Write, for example |
|-|-|
| the kind | `Light`, `darks`, `Flat` |
| the target | `M31`, `NGC 7331`, `Sh2-155`, `Andromeda` |
| the exposure | `300s`, `2.5min`, `850ms`, `120_secs` |
| the temperature | `-10C`, `-9.8°C`, or N.I.N.A.'s `_-10.00_300.00s` |
| the filter | `L`, `Red`, `Ha`, `H-alpha`, `OIII`, `S2`, `L-eXtreme` |
| the date | `2026-10-03`, `20261003-221530`, `2026-10-03T22-15-30`, `2026-10-03_10-15_PM` |
| the camera | a name that you give to `--camera` |
| the gain | `gain100`, `Gain_0100`, `ISO 800` |
| the offset | `offset50` |
| the binning | `Bin2`, `Bin2x2`, or in a file's name, `2x2` |

AM and PM count after any spaces or punctuation, and after a fraction of a second, as in
`09-30 (PM)` or `09-30-15.123_PM`.

A filter that isn't in [src/vocabulary.stet](src/vocabulary.stet) needs naming with `--filter NAME`.
Bias frames, flat darks, and whatever is marked `master`, `process`, `calibrated`, `rejected` or the
like are left out. [NOTES.md](NOTES.md) has the finer rules.

`--target NAME` names a target, and you can repeat it, as in
`--target 'Maffei 1' --target 'Sextans B'`. NAME is matched as whole words, in any case, the longest
first, and a space, hyphen, underscore or dot in it matches any one of those. It then counts as a
catalog number, and is shown as you first wrote it. One that's empty or already means something,
such as Ha or M31, changes nothing.

"Dark" followed by "sky", "skies", "site" or "sites" states no kind, and is read as a common name,
as Dark Shark is.

Every name that you write in a relative path is read, after any last `..`, so
`darks astro/M31/Ha/2026-10-20` knows the target and the filter. In an absolute path only the last
name is read, so that `/home/r` isn't a filter.

## Camera, gain, offset and binning

`gain`, `ISO`, `offset` and `Bin` take a number of up to six digits, which may follow one space,
hyphen, underscore or dot. A number that begins a date, an exposure or a temperature stays that. An
ISO is a gain, but ISO 100 isn't gain 100. A bare `1x1` to `4x4` may describe a mosaic, so it's a
binning only in a file's name that gives no other. Name each camera, as in
`--camera 2600MM --camera 'Canon 6D'`. It's matched and shown as a `--target` is, so 2600MM doesn't
match `ASI2600MM`. A name that's given to both options is a target. Nothing else states a setting.

Names, folders and links supply and contradict these settings as they do an exposure, but no frame
needs one. All four matter for darks, and only the camera and the binning for flats. Of those:
- A frame doesn't suit a light if both state a setting and they differ. If just one states it, the
  hours are usable, and the set's line ends as in `; unchecked: gain, offset`.
- A set's frames all state the same value, or none states one. The set that states the most of the
  light's settings is preferred, though a night's darks come before a day's.
- A set to shoot has some light's own settings, and is promised only to lights whose every setting
  it states too. So darks at gain 100 also serve lights of no stated gain, but darks of no stated
  gain aren't promised to lights at gain 100.

## The equipment log

Keep your changes in a file named `equipment.log` or `equipment.txt`. Each line has a date, an
optional 24-hour time and a note, or begins with `#`. Use the same clock as your files' names. Give
a time if you can, since a change with none puts its whole day in doubt. Every change applies to
every camera's flats, and to no darks.

Every such log is read that's in the folders, in a folder above them, or in or above the folder of a
frame that's linked in. So is each in or above the folder of a symbolic link on the way to a FOLDER
or a frame. For a relative FOLDER with no `..`, the way begins with the path in `PWD`, if that leads
to the current folder. That finds only logs, and labels no frame. `--log FILE` adds another log.

## Skipping folders

`darks astro --skip backup --skip cloudy` passes over the frames in each folder with one of those
names, at any depth. They aren't found, paired, set aside or counted as left out.
- `--skip NAME` matches a whole name, ignoring the case of A to Z, with no wildcards. It matches a
  folder or a symbolic link to one, but never a file. A NAME that's empty or has a slash gives no
  survey.
- A frame that's also linked into a folder that isn't skipped is still surveyed, even by a link of
  another name to the skipped folder itself. With only a hard link, it loses what the skipped
  folders say of it, except that a light or a flat is dated by all its paths, skipped or not. If
  they disagree on its date, it's set aside with both readings.
- A FOLDER that you give is surveyed even if NAME is in its path. Folders below it can still be
  skipped.
- If any were skipped, the report's first line ends as in `Skipped 2 folders.` A folder counts once,
  however many paths lead to it, and those inside a skipped folder aren't counted.

Skipped folders are still searched for equipment logs, which count as they do without `--skip`. So a
folder there that can't be read makes the survey incomplete.

## Links and stores

A frame counts once, however many hard or symbolic links lead to it. A copy is another frame.

A flat needs a date where it really lives. A symbolic link from a night's folder doesn't give it
one, so an undated flat is set aside. If a flat's real name or folders give a date, even in a dot
folder, no symbolic link changes it or adds a time.

A store is a hidden folder that keeps a file under another name, and leaves a symbolic link where
you filed it. If it gives no date, the file is dated by the links that lead straight to it. A store
in `.git/annex` gives no date, whatever the folders above it are called, and its own folders label
nothing. Its lights, darks and flats are read as ordinary files would be in the places of those
links.

## Limits

Most of these give no warning, so look over the report's targets, filters and dates.

### Targets
- `Messier 31` and `Messier 33`, or `IC 1396A` and `IC 1318B`, are totaled as one. Give each to
  `--target`.
- A target outside the known catalogs is misread if its name has a number, a lone letter or a word
  that means something else. Maffei 1 and Maffei 2 are totaled together, and Sextans B has the
  filter B. Give each to `--target`.
- Characters outside ASCII can split or merge targets. `Éléphant` and `éléphant` are two, and a long
  dash between spaces is taken for a name. Give each target to `--target`.
- A place such as Dark Hollow says that its frames are darks. Give it to `--target`, or rename it.

### Filters, settings and dates
- Two unknown filters are paired as "no filter", and one that begins as a known one does, such as
  L-Quad, is read as that. Give each to `--filter`.
- `L-eXtreme01` is read as L. Put an underscore before the number.
- `--filter UV` renames UV-IR. Give `--filter UV-IR` too.
- `ISO800.300s` is read as 800.3s. Write `ISO800_300s`.
- A setting in an unknown style, such as `G100`, isn't read. Write `gain100`.
- Some forms of time after midnight, such as `1-15-30_AM` or `011530123`, set a light aside from its
  night's folder. Write `01-15-30`.
- A date or a minus sign in an unknown style, such as `10-20-2026` or the Unicode minus in `−20C`,
  silently gives way to the folder's value. Write `2026-10-20` and `-20C`.
- `darks /data/M31/Ha/2026-10-20` misses the Ha, since the path is absolute, and may pair those
  lights with the wrong flats. Give a relative path, or a folder higher up.
- Before noon, `--flat-days 0` can call lights with today's date and no time beyond rescue. Survey
  again after noon.

### Links
- A log above a link that you don't go through is missed. If `astro/M31` links to `/disk/M31`, then
  `cd astro/M31; darks .` reads the log in `astro`, but `darks /disk/M31` can't know of it. Give it
  to `--log`.
- The path to a linked disk can name a target or a filter, as the `g` in `/mnt/g/astro` does. Give
  that folder to the survey too, by its absolute path.
- A hard link dates a flat, since it can't be told from the original. Don't hard link undated flats
  into a later night.
- A link straight into an undated store dates a flat too. To lend that flat to a later night, link
  to the link where you filed it.
- A symbolic link may date a light or give it a time, so a wrongly named one can give it the wrong
  flats. Give a link its light's name.
- With nothing skipped, if one hard link's name has a time and another's only the date, the first
  that the survey comes to decides whether the frame has that time. Give both the same name.
- Hard linking part of a set of darks into another night can leave too few. Use symbolic links, or
  put the date in the darks' names.
- A chain of over 40 links, as when each night links to the one before, makes a survey incomplete.
  Give the links' name to `--skip`.
- Links can inflate the count of skipped folders, if they have a name to skip and lead inside a
  skipped folder. The hours are still right.

### Time and memory
- One folder of flats that's linked into hundreds of nights takes much time and memory. With 45,000
  flats and 600 nights, it took 72 seconds and 8 GB, where an ordinary survey of 600,000 frames took
  about 11 seconds and 1.8 GB. Flats are paired without such links, so remove them, or link only
  each night's own flats.
