# Reviews

## 2027-01-07, of commit 1c5af3a
Two bugs. All of this was seen on the built program. The examples use `TZ=UTC`, and empty files with
these file times on 2026-10-04, as `touch -d` makes them.

### Bug 1: a copy that's named in a remark replaces the mark, without a word
Take ana/1 at 09:00:00, ana/2 at 09:20:00 and cy/1 at 12:00:00. Run `-m marks -o race ana cy` with
the mark `ana/1 = 2026-10-04 09:00:00`, and any one of these:

    cy/1 = ana/1; not race/0002_2026-10-04_09-20-00_ana_2
    cy/1 = 2026-10-04 09:05 # not race/0002_2026-10-04_09-20-00_ana_2
    cy/1 = ana/11 # not race/0002_2026-10-04_09-20-00_ana_2
    // race/0002_2026-10-04_09-20-00_ana_2 = cy/1

- **Right:** the marks are refused, with the line and the exit code 2. NOTES.md says that only whole
  lines are comments, and that a remark or an unknown picture is refused. The ticket says that a
  mark which names a copy counts just as one that names its original, and `cy/1 = ana/1; not ana/2`
  and `// ana/2 = cy/1` are refused. So are `cy/1 = 2026-10-04 09:05` and `cy/1 = ana/11` alone.
- **Seen:** each is read as `cy/1 = ana/2`. The copy is `0003_2026-10-04_09-20-00_cy_1`, nothing is
  flagged, and the exit code is 0. The first line's camera is 20 minutes from where its mark puts
  it.

### Bug 2: right marks are all flagged, when the clocks drift near the limit
Both clocks are right at 09:00:00. Ana's gains 4.5 seconds an hour and Ben's loses 4.5, which is 90%
of the default limit. They show whole seconds, as most cameras do. Take ana/1, 2 and 3 at 09:06:40,
09:47:56 and 11:12:33, and ben/1, 2 and 3 at 09:06:39, 09:47:49 and 09:57:11. Run `-m marks ana
ben`:

    ana/1 = ben/1
    ana/2 = ben/2
    ben/3 = 2026-10-04 09:57:16
    ana/3 = 2026-10-04 11:12:23

- **Right:** no flags, and 6 pictures in the timeline. SPEC.md flags marks that contradict the
  others, and by the real clocks each of these holds within 0.8 s, of the 2 s allowed. README.md
  said that exactly right marks pass up to 95% of the limit, and only warned of marks that are off
  by nearly the tolerance. NOTES.md does allow for a flag within the tolerance, in general words.
- **Seen:** "These marks can't all be right" for all four, "0 pictures in the timeline, 6 set
  apart", and the exit code 1. With `--max-drift 6` it passes.
- Right marks were flagged in 1,065 of about 58,000 made-up races with whole seconds and drifts that
  were mostly 4 to 4.5 s/h. With stamps to the millisecond, they never were.

### For the owner to decide
These look deliberate, or README.md or NOTES.md names them, but each could hurt. Only the last two
give a warning.
- **A rerun drops work on the copies that isn't in their bytes.** A copy that I'd moved to
  `race/best/Winner.JPG` lost that name and folder. A comment in an extended attribute, where file
  managers keep tags and ratings, was gone too. Rule 1 speaks of "my edits".
- **Within one second, a camera's order goes by the whole path,** where NOTES.md says file names.
  ana/best/IMG_0002.JPG came before ana/rest/IMG_0001.JPG. It does suit 100/9999 and 101/0001.
- **Some copies among the originals are corrected twice.** A video's copy, put in its photographer's
  folder by `cp -p` under its timeline name, came in again an hour off. So did a renamed
  `--fix-exif` copy, by its camera's offset.
- **A copy from another race passes for this one's.** `2025/0777_2025-10-05_10-00-00_ana_2` is taken
  for today's ana/2.
- **A pasted mark is skipped if the timeline's folder begins with `#`,** as in `#12/0002_… = cy/1`.
- **A clock that resets midway turns its camera around.** The pictures after a reset to the year
  2000 came first.
- **Old pictures on a card get the race's drift.** One second's error between marks half an hour
  apart moved last year's picture by nearly 5 hours.
- **`--fix-exif` leaves an offset of `Z` beside a local time.** In Berlin, 09:00:00 Z became
  11:00:00 Z, so an app that reads the offset is two hours off on a picture that was right.
- **A folder's privacy isn't passed on.** With ana/ at mode 700 and her files at 644, anyone could
  read the copies.
- **A rerun from inside the timeline fails,** though that's where one looks for marks. Even with
  absolute paths, it says "Limits: denied a write" and "access is denied", and exits with 3. Nothing
  is lost.
- **A copy's name is refused if its photographer has that file name twice,** as in 100/ and 101/.
  That's the open question in NOTES.md.

### Tried, with nothing found
- Marks by copies' names against marks by originals', for 240 pairs of odd folder and file names:
  spaces, `=`, `#`, 255 bytes, not UTF-8, and named like a copy. Only a name that ends in a space
  can't be marked, either way. Also CR LF, a byte-order mark, and marks from a pipe.
- The years 0, 1969 and 9999, several zones, and a race across the end of summer time.
- About 85,000 damaged or cut-short JPEG, HEIC and TIFF files, with and without `--fix-exif`.
- 150 reruns, each with a kill, a SIGTERM, a second run or a file saved in the timeline meanwhile.
  The timeline was always whole, and the file was always kept.
- Links as folders and as `--out`, a timeline as its own input, and the same picture twice.
- 29,000 random races with up to two wrong marks: no panic. A 4.4 GB picture, 30,000 pictures with
  1,800 marks, 40 cameras, and 300 marks that are all wrong: each took under 8 seconds.

Not tried: real cameras' files, FAT or network disks, and running as anyone but root.
