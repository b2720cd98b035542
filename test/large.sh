#!/bin/sh
# Surveys years of an observatory's work: 60,000 lights over 600 nights, each hard linked into a
# second project, with a link from every night to the whole library of darks. NIGHTS scales it.
set -e

python3 - "${NIGHTS:-600}" > expected <<'PYTHON'
import datetime, os, sys

def shoot(folder, names):
    os.makedirs(folder, exist_ok=True)
    for name in names:
        open(f"{folder}/{name}.fits", "w").close()

nights = int(sys.argv[1])
usable = 0
os.makedirs("astro/mosaics")
for night in range(nights):
    date = datetime.date(2015, 1, 1) + datetime.timedelta(night)
    folder = f"astro/M{night % 20 + 1}/{date}"
    exposure = 600 if night % 3 == 0 else 360  # There are no darks of 600s.
    lights = [f"Light_Ha_{exposure}s_-{9.6 + n % 9 / 10:.1f}C_{date}_{n:04}" for n in range(100)]
    shoot(folder, lights)
    shoot(f"{folder}/flats", [f"Ha_{n:04}" for n in range(20)])
    for name in lights:
        os.link(f"{folder}/{name}.fits", f"astro/mosaics/{name}.fits")
    os.symlink("../../library", f"{folder}/darks")
    if night % 30 == 0:
        shoot(f"astro/library/{date}", [f"Dark_360s_-10C_{n:04}" for n in range(30)])
    if exposure == 360 and night % 20 == 0:
        usable += 10

print(f"Found {nights * 100:,} lights")
print(f"^M1 *{usable}.00 h *{len(range(0, nights, 20)) * 10 + len(range(0, nights, 60)) * 20 / 3:.2f} h")
print(f"darks, 600s at -10C *{len(range(0, nights, 3)) * 50 / 3:.2f} h")
PYTHON

"$PROGRAM" astro > out
while read -r line; do
  grep -q -- "$line" out || { echo "expected '$line' in: $(head -40 out)"; exit 1; }
done < expected

# Every night's link to the library counts as the same folder.
"$PROGRAM" astro --skip darks --skip library --skip mosaics > out
line="$(head -1 expected), 0 darks and .* flats. Skipped 2 folders.$"
grep -q -- "$line" out || { echo "expected '$line' in: $(head -1 out)"; exit 1; }
