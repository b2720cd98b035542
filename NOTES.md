# Notes

## Rules that must always hold
1. A frame adds its exposure only once, however many paths lead to it. One that's reached only
   through skipped folders adds no hours and joins no set.
2. My flats are never matched across a logged change to the equipment, within the limits that
   README.md gives. In particular:
   - No flat is used on a date or at a time that only a borrower gave it, whatever I name a symbolic
     link.
   - Skipping a folder never puts a surveyed light or flat on the other side of a change, and never
     brings into use one whose paths disagree on its date.
   - A date in the name of a folder above .git/annex counts just as it would if the frames were
     ordinary files in their links' places.
   - A time followed by PM, with only spaces or punctuation between, is never read as the morning.
3. A file whose name contradicts its folder is never used, and I'm shown both readings. The only
   exception is a loan, which README.md describes under "Contradictions".
4. Every set that's chosen is within my tolerances, and I'm never told that one is missing when I
   have one that suits. Darks are never missing when one night or one day has enough that suit and
   are alike in exposure and settings.
5. An hour is called usable only if it has both darks and flats.
6. No hour is promised by two sets of one kind, and shooting the list from the top gains at least
   what it promised. Each set is the best one for the hours that those above it leave.
7. The survey changes nothing in my folders, and tells me what it couldn't read.
8. No light is paired with a frame that states a different value of a setting that matters, and no
   set mixes values. Camera, gain, offset and binning matter for darks, and camera and binning for
   flats.

## Other rules
Reading
- A night is named for its evening. A name's time after midnight agrees with a folder of that night
  or of that calendar day.
- A frame with a date and no time may be from that day's midnight until the next day's noon. If a
  change falls in there, it's in doubt, and isn't paired as a flat or with one.
- Only a log line's first date and time count, so a change that took days needs a line for each end.
- A log's time that's followed by AM or PM makes a bad line.
- On each topic the nearest folder wins. A folder of darks doesn't inherit a filter or a target, and
  one of flats doesn't inherit an exposure, a temperature, a gain, an offset or a target. One of
  several kinds, such as lights+darks, inherits whatever any of them would.
- The names in a given path are read as if the survey had come down through them, links included. A
  folder that's given by a link is read by its real name too. If several folders are given, dates
  are also read from where their paths part.
- A name's temperature may be up to 1C from its folder's. A hyphen just before one is a minus sign.
- A number with a unit is never part of a time, so 22-15-30.5s is 30.5s at 22:15. One with no unit
  just after a date is, so 2026-10-03_10.00 is ten o'clock and not 10C.
- A frame's number may run into a PM, as in 09-30_PM01, but not into an AM, since AM5 is a mount.
- A folder may offer several values, as Ha+OIII does, and the name picks one. A frame that's left
  with several, or with an impossible date or an exposure over 24 hours, is set aside.
- A light needs an exposure, a temperature and a date, a dark the first two, and a flat a date.
  Without them it's set aside. A frame of no stated kind is a light if it has a target.
- A catalog number beats a common name as the target. Common names contradict nothing, and Andromeda
  is totaled apart from M31.
- Any spaces or punctuation may come between "dark" and "sky" or "site", and a number may follow, as
  in Dark - Site2. Flat_Dark_Site is a flat.
- A `--target` or a `--camera` is matched before its words are read as anything else. Of two that
  overlap in a name, the longer wins, and then the earlier. A word that says nothing, such as "raw",
  may be either, and so may a bare 2x2.
- A setting's number ends its word, so gain100offset50 states nothing. Its six digits include any
  leading zeros. Bin1x2 states nothing. A bare 2x2 may follow a known word, as in Red2x2. Two
  different bare binnings in a name, as in M31_3x3_1x1, give none, though a folder may give one.
- A flat is set aside if its name's gain contradicts its folder's, but not for being left with
  several gains.
- Names that begin with a dot, and files that aren't frames, are passed over in silence.
- A folder that can't be read only makes the survey incomplete, though it may hold a log. A bad log
  stops the survey, even if it's above the folders.

Links
- Links are followed to any disk, except to a folder that holds the link or is already on its path.
- A frame is also read at each real path outside the survey that a link leads to, from where that
  parts from the survey's, or from the first name in a relative path. One that's only kept in a
  hidden store under another name lives at each link that leads straight to it. But outside
  .git/annex, a flat whose real name or folders give a date, even an impossible one, is read at that
  real path like any other, also when the date is in a folder above the store.
- A frame in .git/annex lives at each link that leads straight to it, even one that's named for its
  key, and even if .git is itself a link. It also lives at any hard link outside the store, which
  comes first. If I survey or link to one of the store's own folders, the names below that are read
  like any others.
- The folders above a linked folder only fill gaps, and contradict nothing. So does the target of a
  folder that borrows a frame by a symbolic link.
- A project's settings fill the gaps in frames that it borrows. So darks of no stated gain that are
  linked in as gain100/darks count as gain 100, and are set aside if they're also linked in as
  gain0/darks.
- An impossible date or exposure above a linked folder sets aside only a frame that needs its date
  or its exposure from there.
- A dark or a flat never takes its date from a borrower, or from above a linked folder. The dark is
  left undated, and the flat is set aside. A light may take its date from either.
- A date or a time in a symbolic link's own name does date a dark, and sets aside a flat whose own
  it contradicts.
- A frame can be lent to another night only if a name or a folder on one of its paths rules out a
  light, which lights+darks doesn't. A bias frame or a flat dark that's lent is just left out.
- If two paths to a frame disagree, it's set aside with both readings. But a light that's shared by
  targets counts for the first, real paths before links, and a dark in several nights' folders with
  no date in its name counts as undated.
- A log is read through links too, and there's no survey if such a link can't be followed. A log
  that's a pipe or a device only makes the survey incomplete.
- A frame is left out if all its real paths are marked as processed or rejected. A link from inside
  such a folder says nothing of the frames that it leads to.
- One more path can bring a frame into use, by stating what it lacked or by giving it a home.

Skipping
- A FOLDER that I give is never counted as skipped, even if it's inside another that I give. A
  folder between the two may be skipped and counted.
- Skipping a symbolic link closes only that path, and counts the folder that it leads to. A link
  that can't be followed is still reported, whatever its name. So is one inside a skipped folder,
  since it might have led to a log, unless it has a frame's name and leads nowhere.
- A folder is still counted as skipped if a link of another name brings back its frames.
- A frame that a symbolic link brings in from a skipped folder is also read where it really lives,
  as one outside the survey is. For a hard linked one, the paths that aren't skipped say whether
  it's a light or a flat. The skipped ones may then give it even an impossible date, but they don't
  excuse a light that's misfiled by its target. One that's marked as processed or rejected gives no
  date, skipped or not.
- A light or a flat with a skipped path has no time if one of its real names gives a date with none,
  and is set aside if another name contradicts a real name's time. For a light whose real names give
  no date, its symbolic links' names count as real here.
- A folder whose name begins with a dot is never counted as skipped.

Pairing
- A set of darks has one exposure and one night, and holds that night's darks that are near enough
  to the light's temperature. Undated darks count as one night, and fail any `--dark-days`.
- Each dark in a calendar day's set has to pass `--dark-days` by its own night. The set is shown as
  from that day, and is compared with other days' as if that were its night. "Too few" shows one
  night's darks.
- The frames shown as "too few" are chosen as a set is. Of sets that state as many of a light's
  settings, darks go by the nearest exposure, temperature in whole degrees and night, and flats by
  the nearest night. The earlier night wins a tie, and then the settings' text, by its bytes with
  the brackets, none first.
- Frames with no filter are paired only with each other.
- "The best" in rule 6 is the best of the lights' own sets, each of which has all of one light's
  values. No other set is suggested. In breaking a tie, darks at gain 100 aren't the own set of
  lights of no stated gain.
- A set is asked for only if shooting it now, by the local clock, would be within the tolerances. It
  isn't listed if sets above it are promised to all its lights.
- Lights that differ only in temperature share an entry under NIGHTS, unless their sets or their
  lines about darks would differ. Entries go by night, target, filter, exposure and then the
  settings' text.
