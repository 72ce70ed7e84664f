# Reviews
Bugs 1 and 3 to 6 have since been fixed. The owner has decided that the other findings stay.

## 2027-01-07, of commit 1c5af3a
Two bugs. All of this was seen on the built program. The examples use `TZ=UTC`, and empty files with
these file times on 2026-10-04, as `touch -d` makes them.

### Bug 1: a copy that's named in a remark replaces the mark, without a word
Take ana/1 at 09:00:00, ana/2 at 09:20:00 and cy/1 at 12:00:00. Run `-m marks -o race ana cy` with
the mark `ana/1 = 2026-10-04 09:00:00`, and any one of these:

    cy/1 = ana/1; not race/0002_2026-10-04_09-20-00_ana_2
    cy/1 = 2026-10-04 09:05 # not race/0002_2026-10-04_09-20-00_ana_2
    cy/1 = ana/11 # not race/0002_2026-10-04_09-20-00_ana_2
    // race/0002_2026-10-04_09-20-00_ana_2 = cy/1

- **Right:** the marks are refused, with the line and the exit code 2. NOTES.md says that only whole
  lines are comments, and that a remark or an unknown picture is refused. The ticket says that a
  mark which names a copy counts just as one that names its original, and `cy/1 = ana/1; not ana/2`
  and `// ana/2 = cy/1` are refused. So are `cy/1 = 2026-10-04 09:05` and `cy/1 = ana/11` alone.
- **Seen:** each is read as `cy/1 = ana/2`. The copy is `0003_2026-10-04_09-20-00_cy_1`, nothing is
  flagged, and the exit code is 0. The first line's camera is 20 minutes from where its mark puts
  it.

### Bug 2: right marks are all flagged, when the clocks drift near the limit
Both clocks are right at 09:00:00. Ana's gains 4.5 seconds an hour and Ben's loses 4.5, which is 90%
of the default limit. They show whole seconds, as most cameras do. Take ana/1, 2 and 3 at 09:06:40,
09:47:56 and 11:12:33, and ben/1, 2 and 3 at 09:06:39, 09:47:49 and 09:57:11. Run `-m marks ana
ben`:

    ana/1 = ben/1
    ana/2 = ben/2
    ben/3 = 2026-10-04 09:57:16
    ana/3 = 2026-10-04 11:12:23

- **Right:** no flags, and 6 pictures in the timeline. SPEC.md flags marks that contradict the
  others, and by the real clocks each of these holds within 0.8 s, of the 2 s allowed. README.md
  said that exactly right marks pass up to 95% of the limit, and only warned of marks that are off
  by nearly the tolerance. NOTES.md does allow for a flag within the tolerance, in general words.
- **Seen:** "These marks can't all be right" for all four, "0 pictures in the timeline, 6 set
  apart", and the exit code 1. With `--max-drift 6` it passes.
- Right marks were flagged in 1,065 of about 58,000 made-up races with whole seconds and drifts that
  were mostly 4 to 4.5 s/h. With stamps to the millisecond, they never were.

### For the owner to decide
These look deliberate, or README.md or NOTES.md names them, but each could hurt. Only the last two
give a warning.
- **A rerun drops work on the copies that isn't in their bytes.** A copy that I'd moved to
  `race/best/Winner.JPG` lost that name and folder. A comment in an extended attribute, where file
  managers keep tags and ratings, was gone too. Rule 1 speaks of "my edits".
- **Within one second, a camera's order goes by the whole path,** where NOTES.md says file names.
  ana/best/IMG_0002.JPG came before ana/rest/IMG_0001.JPG. It does suit 100/9999 and 101/0001.
- **Some copies among the originals are corrected twice.** A video's copy, put in its photographer's
  folder by `cp -p` under its timeline name, came in again an hour off. So did a renamed
  `--fix-exif` copy, by its camera's offset.
- **A copy from another race passes for this one's.** `2025/0777_2025-10-05_10-00-00_ana_2` is taken
  for today's ana/2.
- **A pasted mark is skipped if the timeline's folder begins with `#`,** as in `#12/0002_… = cy/1`.
- **A clock that resets midway turns its camera around.** The pictures after a reset to the year
  2000 came first.
- **Old pictures on a card get the race's drift.** One second's error between marks half an hour
  apart moved last year's picture by nearly 5 hours.
- **`--fix-exif` leaves an offset of `Z` beside a local time.** In Berlin, 09:00:00 Z became
  11:00:00 Z, so an app that reads the offset is two hours off on a picture that was right.
- **A folder's privacy isn't passed on.** With ana/ at mode 700 and her files at 644, anyone could
  read the copies.
- **A rerun from inside the timeline fails,** though that's where one looks for marks. Even with
  absolute paths, it says "Limits: denied a write" and "access is denied", and exits with 3. Nothing
  is lost.
- **A copy's name is refused if its photographer has that file name twice,** as in 100/ and 101/.
  That's the open question in NOTES.md.

### Tried, with nothing found
- Marks by copies' names against marks by originals', for 240 pairs of odd folder and file names:
  spaces, `=`, `#`, 255 bytes, not UTF-8, and named like a copy. Only a name that ends in a space
  can't be marked, either way. Also CR LF, a byte-order mark, and marks from a pipe.
- The years 0, 1969 and 9999, several zones, and a race across the end of summer time.
- About 85,000 damaged or cut-short JPEG, HEIC and TIFF files, with and without `--fix-exif`.
- 150 reruns, each with a kill, a SIGTERM, a second run or a file saved in the timeline meanwhile.
  The timeline was always whole, and the file was always kept.
- Links as folders and as `--out`, a timeline as its own input, and the same picture twice.
- 29,000 random races with up to two wrong marks: no panic. A 4.4 GB picture, 30,000 pictures with
  1,800 marks, 40 cameras, and 300 marks that are all wrong: each took under 8 seconds.

Not tried: real cameras' files, FAT or network disks, and running as anyone but root.

## 2027-01-07, a second review, of commit f6677e8
Four more bugs, all seen on the built program. The examples are set up as in the first review.

### Bug 3: a folder's name decides which mark is believed, and what time a picture gets
Take ana/1, 2 and 3 at 09:03:00, 10:13:01 and 11:08:01, ben/1 and 2 at 09:03:00 and 09:08:00, and
cy/1, 2 and 3 at 09:12:05, 10:12:00 and 11:12:00. Run `-m marks -o race ana ben cy`:

    ana/1 = ben/1
    ben/2 = cy/1
    ana/3 = cy/3
    ana/2 = 2026-10-04 10:15:00
    cy/2 = 2026-10-04 10:10:20

- **Right:** both true times are flagged, and all 8 pictures are set apart, by rule 8. The two are
  23 s apart, and the pairs fit either one just as well, so nothing says which is wrong.
- **Seen:** line 5 alone is said to "contradict the others", and line 4 places all 8 pictures.
  Rename ana, ben and cy to z, y and x, and line 4 alone is blamed, and the copies are 20 s or more
  later. Rename just ana to zoe, and the answer is right. No report says that the mistakes were too
  many.
- Renaming changed the flags in 44 of 1,348 made-up races with six cameras and some wrong marks,
  counting only those where every set was tried.

Names move times when all the marks are right too, and then the exit code is 0. Take ana/1, 2 and 3
at 08:59:18, 09:12:22 and 11:26:52, and ben/1 and 2 at 09:11:51 and 11:23:58:

    ana/2 = ben/1
    ana/3 = 2026-10-04 11:27:34
    ben/2 = 2026-10-04 11:25:03

The copy of ana/1 is at 09:00:00, and ben "gains 3.6s/h, roughly". With ana renamed to zoe, it's at
08:59:51, and zoe "loses 3.6s/h, roughly". The marks allow either, so the owner may accept this
part. Renaming moved some copy in 21% of 3,000 races whose drifts were under 0.5 s/h, by up to 7 s.

### Bug 4: private pictures and timelines are opened to a group that was shut out
Run `-m marks -o race ana` after each of these. The runner's own group isn't 1234.

| Before the run | Seen afterward |
|-|-|
| ana/1 has the mode 640 and the group 1234 | its copy has 640 and the runner's group |
| ana/1 has 600, and an ACL that lets one user read it | its copy has 640 and no ACL |
| race/ has 700, and an ACL that lets one user in | the new race/ has 750 and no ACL |

- **Right:** nobody gains access, or the run refuses. NOTES.md says that a private original's copy
  is private, and so is a private timeline's replacement.
- **Seen:** the runner's whole group gains access, and those who were let in lose it. There's no
  warning. It matters where accounts share a group, such as `users`. I saw this in the modes, groups
  and ACLs, and didn't read the files as another user.

### Bug 5: one camera's marks spoil the report's line for an unrelated camera
Take ana/1 and 2 at 09:00:00 and 10:00:04, and ben/1 and 2 at 09:00:00 and 09:20:02. Run `-m marks
ana ben`:

    ana/1 = 2026-10-04 09:00:00
    ana/2 = 2026-10-04 10:00:00
    ben/1 = 2026-10-04 09:00:00
    ben/2 = 2026-10-04 09:20:00

- **Right:** ana is "on time" and "gains 4.0s/h", as the report says without the last line. Her two
  marks settle that exactly, it's within the limit, and no mark ties her to ben. NOTES.md says that
  the report always shows the best fit.
- **Seen:** "0.5s fast" and "gains 3.0s/h", with no "roughly", no flag and the exit code 0. With
  `--tolerance 5s` it's "1.3s fast" and "gains 1.3s/h", and with `60s` her drift is "none".
- Her copies are right here. But adding an unrelated camera moved other cameras' copies in 2 of
  3,000 races with marks up to 0.8 s off. With `--tolerance 5s` and marks up to 3 s off, it did in
  50 of 3,000, by up to 7 s.

### Bug 6: a mistyped mark is skipped without a word, if its photographer's folder begins with `#`
Take #1/1 at 09:00:00 and #1/2 at 11:00:08. Run `-m marks -o race '#1'`:

    #1/1 = 2026-10-04 09:00:00
    #1/22 = 2026-10-04 11:00:00

- **Right:** line 2 is refused, with the exit code 2. README.md says that such a line is a comment
  "unless that's a photographer's folder", and NOTES.md that an unknown picture is refused.
- **Seen:** it's taken for a comment. The second copy stays at 11:00:08, and the exit code is 0.

### For the owner to decide
These look deliberate, or README.md or NOTES.md names them, but each could hurt.
- **Two cameras of one model in a folder share a clock,** even with different serial numbers and
  subfolders. So do all of a folder's videos. The unmarked one is placed, and not set apart.
- **A raw file and its JPEG give one mistake two votes.** With the same wrong time on ben/2.JPG and
  ben/2.NEF, two right marks were flagged, and ben was placed 30 minutes off.
- **One picture with no UTC offset can reverse a phone's order.** When summer time ended, 02:10
  +01:00 then came before 02:50 +02:00, with the exit code 0.
- **`--fix-exif` in that hour gives Exif times that run backward,** if there's no offset field.
- **A rerun undoes taking a picture down.** A deleted copy came back, a copy at the mode 600 went
  back to 644, and set-apart/ at 700 went back to 755, all without a word.
- **A folder that's shared with a group doesn't stay so.** A race/ at the mode 2775 became 755. One
  at 775 in another group is refused, with only "access is denied".
- **A file manager's .DS_Store in the timeline stops a rerun,** until it's removed.
- **Very many slightly wrong marks take minutes.** With six cameras and 1,500 finishers' times as
  marks, each up to 3 s off, it took 236 s. 800 took 33 s, and 400 took 5 s. With `--tolerance 5s`
  the 1,500 took 0.03 s. I don't count it as a bug, since SPEC.md speaks of "a few true times".

### Tried, with nothing found
- 9,000 races with right marks, whole seconds and drifts up to 3 s/h: no flags. Shuffling the lines
  and swapping their sides changed no time. In 2,000 with wrong marks, shuffling changed the flags
  just once, and that report said that the mistakes were too many.
- 19 ways to write or mistype a time, 20 to spell `--out`, and 9 values of TZ.
- Escape codes in an Exif model. Names with a backslash or a newline, and names that differ only in
  case or Unicode form. Marks files that are empty or in UTF-16.
- A hangup under `nohup`, a write that fails midway, a copy that's a hard link to its original, and
  a marks file, another timeline or the redirected report inside the timeline.

Still not tried: real cameras' files, FAT or network disks, and running as anyone but root.
