#!/bin/sh
# Runs the built program, $PROGRAM, on real links and odd files. It starts in an empty folder.
set -e
set -u

# Runs a command, saves what it prints in the files out and err, and checks its exit code.
expect_exit() {
  expected_code=$1
  shift
  code=0
  "$@" > out 2> err || code=$?
  if [ "$code" != "$expected_code" ]; then
    echo "$*: expected exit code $expected_code, but got $code: $(cat err)"
    exit 1
  fi
}

expect_text() {
  grep -qF -- "$2" "$1" || { echo "expected '$2' in $1, but got: $(cat "$1")"; exit 1; }
}

night=astro/M31/2026-10-03
mkdir -p $night astro/mosaic disk/darks/300s_-10C
touch $night/Light_Ha_300s_-10C_1.fits "$night/$(printf 'Light_Ha_300s_-10C_\377.fits')"
touch disk/darks/300s_-10C/1.fits
ln $night/Light_Ha_300s_-10C_1.fits astro/mosaic/
ln -s ../M31 astro/mosaic/more
ln -s "$PWD/disk/darks" $night/darks
ln -s / astro/everything
mkfifo $night/Light_Ha_300s_-10C_3.fits

ls -lRAi --full-time astro disk > before
expect_exit 0 "$PROGRAM" astro astro/mosaic
ls -lRAi --full-time astro disk | diff before -
expect_text out 'Found 2 lights, 1 dark and 0 flats.'

# Both names lead to one folder. A hard link brings a light in from it with its date, but only a
# symbolic link brings its target too.
expect_exit 0 "$PROGRAM" astro --skip m31 --skip more
expect_text out 'Found 1 light, 0 darks and 0 flats. Skipped 1 folder.'
expect_text out '2026-10-03 Mosaic, Ha, 1 x 300s'
ln -s "$PWD/$night/Light_Ha_300s_-10C_1.fits" astro/1.fits
expect_exit 0 "$PROGRAM" astro --skip m31 --skip more
expect_text out 'Found 1 light, 0 darks and 0 flats. Skipped 1 folder.'
expect_text out '2026-10-03 M31, Ha, 1 x 300s'
rm astro/1.fits

rm -r disk
expect_exit 1 "$PROGRAM" astro
expect_text out 'This survey is incomplete'
expect_text out "$night/darks: the link leads nowhere"

mkfifo astro/equipment.txt
expect_exit 1 "$PROGRAM" astro
expect_text out 'astro/equipment.txt: not an ordinary file'

ln -s nowhere astro/equipment.log
expect_exit 2 "$PROGRAM" astro
expect_text err 'equipment.log: no such file or folder'

expect_exit 2 "$PROGRAM" missing
expect_text err 'no such file or folder'

# The shell knows which link led to the current folder, and so which log is above it.
mkdir -p rig usb/M31
echo '2026-10-12 15:00 cleaned' > rig/equipment.log
ln -s ../usb/M31 rig/M31
expect_exit 0 sh -c 'cd rig/M31 && "$PROGRAM" .'
expect_text out '1 change logged'
expect_exit 0 sh -c 'cd usb/M31 && "$PROGRAM" .'
expect_text out 'No change'

# This minute in Greenwich has passed on a clock to the east, and is still to come in the west.
mkdir clock
touch clock/Light_300s_-10C_2020-01-01.fits
date -u '+%Y-%m-%d %H:%M' > clock/equipment.log
expect_exit 0 env TZ=EAST-9 "$PROGRAM" clock
expect_text out 'the equipment changed on'
expect_exit 0 env TZ=WEST+9 "$PROGRAM" clock
expect_text out '2.  flats, no filter'
