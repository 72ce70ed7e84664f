#!/bin/sh
# Tries the built program, $PROGRAM, on a real disk. It runs in an empty folder.
set -eu
export TZ=UTC

# Runs a command, saves what it prints in the files out and err, and checks its exit code.
expect_exit() {
  expected_code=$1
  shift
  code=0
  "$@" > out 2> err || code=$?
  if [ "$code" != "$expected_code" ]; then
    echo "$*: expected exit code $expected_code, but got $code: $(cat out err)"
    exit 1
  fi
}

expect_text() {
  grep -qF -- "$2" "$1" || { echo "expected '$2' in $1, but got: $(cat "$1")"; exit 1; }
}

# Makes a file that has no Exif data, so its file time is its camera's time.
shoot() {
  mkdir -p "$(dirname "$1")"
  echo "$1" > "$1"
  touch -d "2026-10-04 $2" "$1"
}

shoot ana/1.jpg 09:01:30
shoot ana/2.jpg 09:21:30
shoot ben/a.jpg 08:10:00
shoot ben/b.jpg 08:20:00
printf '%s\n' 'ana/1.jpg = 2026-10-04 09:00:00' 'ben/b.jpg = ana/2.jpg' > marks

expect_exit 0 "$PROGRAM" -m marks ana ben
expect_text out '1m 30.0s fast'
expect_text out '1h 0m 0.0s slow'

expect_file_times() {
  (cd "$1" && stat -c '%n %y' 0* | cut -d' ' -f1,3) > times
  diff - times
}

chmod 600 ben/a.jpg
(umask 022; expect_exit 0 "$PROGRAM" -m marks -o day ana ben)
expect_file_times day <<END
0001_2026-10-04_09-00-00_ana_1.jpg 09:00:00.000000000
0002_2026-10-04_09-10-00_ben_a.jpg 09:10:00.000000000
0003_2026-10-04_09-20-00_ana_2.jpg 09:20:00.000000000
0004_2026-10-04_09-20-00_ben_b.jpg 09:20:00.000000000
END
cmp ben/a.jpg day/0002_*
cmp out day/report.txt
[ "$(stat -c %a day/0002_*)" = 600 ]

# A link that someone put in the timeline isn't a copy of anything, so the folder stays.
ln -s 0001_2026-10-04_09-00-00_ana_1.jpg day/best.jpg
expect_exit 2 "$PROGRAM" -m marks -o day ana ben
expect_text err 'would lose best.jpg'
rm day/best.jpg

# A private timeline stays private, wherever it is and however it's spelled.
mkdir -p -m 700 elsewhere/day
for _ in first second; do
  expect_exit 0 "$PROGRAM" -m marks -o "$PWD/elsewhere/day/" ana ben
  [ "$(stat -c %a elsewhere/day)" = 700 ]
  [ "$(ls -A elsewhere)" = day ]
done

# A program that has a file open can still write to it after the swap.
exec 3>> elsewhere/day/report.txt
expect_exit 1 "$PROGRAM" -m marks -o elsewhere/day ana ben 3>&-
echo 'Ben won' >&3
exec 3>&-
expect_text err 'are in elsewhere/day-kept'
[ "$(ls -A elsewhere/day-kept)" = report.txt ]
expect_text elsewhere/day-kept/report.txt 'Ben won'
cmp out elsewhere/day/report.txt

# The runtime's limits let a run follow the links that it's given, before and after --out exists.
mkdir links
ln -s ../ana ../ben ../marks ../elsewhere links
for _ in first second; do
  for place in links/day links/elsewhere/linked; do
    expect_exit 0 "$PROGRAM" -m links/marks -o "$place" links/ana links/ben
    [ ! -s err ]
  done
done

# This is what a kill leaves on exFAT, where --out is missing for a moment. The old one is put back.
mkdir links/.partial-timeline-of-day
cp -R links/day links/.partial-timeline-of-day/new
echo 'Ben won' > links/day/notes
mv links/day links/.partial-timeline-of-day/old
expect_exit 2 "$PROGRAM" -m marks -o links/day ana ben
expect_text err 'would lose notes'
expect_text links/day/notes 'Ben won'

# What a killed run had swapped out is kept, even if --out has been removed since.
mkdir links/.partial-timeline-of-day
mv links/day links/.partial-timeline-of-day/new
expect_exit 1 "$PROGRAM" -m marks -o links/day ana ben
expect_text err 'are in links/day-kept'
[ "$(ls -A links/day-kept)" = notes ]

# Names from an old card may not be UTF-8.
odd=$(printf 'caf\351.jpg')
shoot "dee/$odd" 12:00:00
echo "dee/$odd = 2026-10-04 09:30:00" > odd_marks
expect_exit 0 "$PROGRAM" -m odd_marks -o odd_day dee
cmp "dee/$odd" "odd_day/0001_2026-10-04_09-30-00_dee_$odd"
echo "$(ls -d ./odd_day/0001_*) = 2026-10-04 09:35:00" > odd_marks
expect_exit 0 "$PROGRAM" -m odd_marks -o odd_day dee
cmp "dee/$odd" "odd_day/0001_2026-10-04_09-35-00_dee_$odd"

# A link isn't followed, and a pipe isn't waited on.
ln -s ../marks ana/link.jpg
mkfifo ana/pipe.jpg
expect_exit 1 "$PROGRAM" -m marks ana ben
expect_text err 'left out ana/link.jpg'
expect_text err 'left out ana/pipe.jpg'
rm ana/link.jpg ana/pipe.jpg

# A run that's stopped keeps the earlier timeline, and removes what it had copied. The sparse file
# keeps it busy without filling the disk.
mkdir cy
truncate -s 200G cy/long.mov
ls -AlR --full-time day > before
"$PROGRAM" -m marks -o day ana ben cy > out 2> err &
running=$!
for _ in $(seq 300); do
  if [ -n "$(find .partial-* -name long.mov 2> /dev/null)" ]; then break; fi
  sleep 0.1
done
second=0
"$PROGRAM" -m marks -o day ana ben 2> second_err || second=$?
kill -TERM "$running"
code=0
wait "$running" || code=$?
[ "$code" = 143 ]
[ "$second" = 3 ]
expect_text second_err 'day is busy'
ls -AlR --full-time day | diff before -
[ -z "$(find . -name '.partial-*')" ]
rm -r cy

expect_exit 0 "$PROGRAM" --help
expect_text out usage
expect_text out 'race/set-apart/cy/P1000.JPG = race/0002_'
