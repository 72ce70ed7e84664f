# straighten

After a race, you have folders of pictures from several cameras, and no two of their clocks agree.
straighten merges them into one timeline. You mark a few pictures that show the same moment, and
give the true time of at least one. From those marks it works out how far off each clock is, and how
it drifts. Then it copies every picture into one folder, under its corrected name and file time.

It flags marks that contradict the others, and it sets apart any camera that no chain of marks ties
to a true time. It only reads the originals, so you can improve the marks and run it again. It runs
on Linux.

## Try it

Build the program, and go to a new folder:

    stet build
    mkdir tmp/demo && cp tmp/main tmp/demo/straighten && cd tmp/demo

Make a folder for each photographer. Empty files will do for pictures, since a file that has no Exif
time goes by its file time. The first line is only there so that your report has the same zone.

```sh
export TZ=UTC
mkdir ana ben cy
touch -d '2026-10-04 09:01:30' ana/gun.jpg
touch -d '2026-10-04 09:21:30' ana/bridge.jpg
touch -d '2026-10-04 08:20:00' ben/bridge.jpg
touch -d '2026-10-04 12:00:00' cy/finish.jpg
```

You know that the gun went off at nine, and that Ana and Ben both caught the leader on the bridge.
Write that in a marks file, and run the program:

```sh
cat > marks.txt <<END
# The starting gun
ana/gun.jpg = 2026-10-04 09:00:00
ana/bridge.jpg = ben/bridge.jpg
END
./straighten --marks marks.txt --out race ana ben cy
```

It prints this report. Without `--out`, that's all it does.

```text
Camera            Pictures  Marks  Offset           Drift         Tied to
ana (file times)         2      2  1m 30.0s fast    not measured  true time
ben (file times)         1      1  1h 0m 0.0s slow  not measured  ana (file times)
cy (file times)          1      0  unknown
Offsets are as of 2026-10-04 09:00:00 UTC, the earliest true time.

These cameras are set apart, since no chain of marks ties them to a true time:
  cy (file times)

3 pictures in the timeline, 1 set apart.
```

The timeline is in race/, with the report. No mark names Cy's picture, so it's set apart, and the
exit code was 1.

```sh
ls -d race/*.* race/set-apart/*/*
```

```text
race/0001_2026-10-04_09-00-00_ana_gun.jpg
race/0002_2026-10-04_09-20-00_ana_bridge.jpg
race/0003_2026-10-04_09-20-00_ben_bridge.jpg
race/report.txt
race/set-apart/cy/finish.jpg
```

To bring Cy in, add the line `cy/finish.jpg = 2026-10-04 09:45:00` to marks.txt, and run it again.

## Using it

### Writing marks

Each line of the marks file says that two pictures show the same moment, or gives one picture's true
time. A picture is named by its photographer's folder and its path there, or just its file name if
that's unique. A time is local, unless it ends in an offset such as `+02:00` or `Z`.

- One mark gives a camera's offset. For its drift, mark one picture early and one late.
- Marks can only be checked against each other. It takes two to notice a mistake and three to tell
  which it is, and a wrong mark that nothing contradicts is believed. If the mistakes are too many
  to try every explanation, the report says so. Mend the flagged marks then, and run it again.
- A mark may be off by 2 seconds, and a clock may drift by 5 seconds an hour. You can change those,
  as in `--tolerance 5s` and `--max-drift 30`. Right marks can be flagged when clocks drift near
  that limit, and a higher `--max-drift` helps then.
- A picture's time comes from its Exif data, in a JPEG, a HEIC or a TIFF-based raw file. Any other
  file, such as a video, goes by its file time, so copy those off the card with `cp -p`.
- A camera is one model in one folder. The files there that have no Exif time count as one more
  camera, which is shown as "(file times)" and needs its own marks.

### The times that the copies get

- A picture that unflagged marks put at just one typed time, directly or through a chain of pairs,
  gets exactly that time. Other pictures go by their clocks, and move only as far as their camera's
  order needs. A time between two seconds gets the earlier. The report still shows the best fit.
- Typed times have a limit. Where they would reverse a camera's order, or put an unflagged mark past
  the tolerance, the pictures concerned keep their clocks' times. So do the pictures of a moment
  that has two different typed times.
- Cameras that unflagged pairs join form a group, and each group is solved alone. All offsets are
  still shown as of the earliest true time of any group.
- The folders' names don't decide which marks are flagged. But where the unflagged marks can't say
  which of two clocks drifts, the times may still depend on the names. So renaming a folder can move
  the copies by seconds, until more true times settle it.

### Running it again

Each run starts from the originals, and swaps the new folder for the old in one step. It refuses if
that would lose a file, such as a copy that you've retouched, or a report that you've added notes
to. It can't tell that of a report from an earlier version, which kept no hash of it, so that one is
replaced.

Keep a timeline's copies out of the photographers' folders, or they'd be corrected twice. Every run
refuses a picture that's named as a copy is, and whose Exif time is the time in that name. One
that's been renamed isn't noticed.

### Naming a picture by its copy

When you find a better mark in the timeline, paste the copies' names as they are:

    0003_2026-10-04_09-20-00_ben_bridge.jpg = 2026-10-04 09:20:01
    race/set-apart/cy/finish.jpg = race/0002_2026-10-04_09-20-00_ana_bridge.jpg

Either side may be the name of a copy in the timeline, or a set-apart copy's whole path from
`set-apart/` on, with or without the folders that lead to it. It means the original that the copy
was made from, and you can mix both kinds of name. The report quotes a flagged mark as you wrote it.

- The number and the time in a copy's name don't count, and the timeline isn't looked at. So the
  mark still works once a rerun has renamed the copy, and without `--out`.
- If the rest of the name fits two pictures, as `ana_1.JPG` fits ana/100/1.JPG and ana/101/1.JPG,
  the marks are refused, since the number and the time don't tell them apart. The message lists
  both, so that you can name the original instead.
- The folders in front may hold only letters and digits of any alphabet, `.`, `_`, `-`, `~` and
  single slashes. Anything else could be a remark, so the marks are refused. That goes for a real
  folder such as `Fun Run/` too, so leave it out. Originals' names and copies' own may hold
  anything.
- A name that's an original's always means that original.
- A line that begins with `#` is a comment, unless it begins with a photographer's folder and a
  slash, as `#1/2.JPG` may. So if the timeline's folder begins with `#`, leave it out.

### Correcting the Exif times

Photo apps sort by the Exif time, so add `--fix-exif` before you upload the timeline. In each copy
whose time was read from Exif data:

- The time taken becomes the local time in the copy's name. So do the digitized and modified times,
  if the original had them equal to its time taken.
- Each time that's set gets the local zone's offset and the corrected fraction of a second, if it
  has fields for those. A blank or damaged one stays.
- No field is added, and every other byte is the same. So GPS times, maker notes and XMP stay as
  they were. So do a thumbnail's DateTime, and the second DateTimeOriginal that some raw files have
  outside the Exif directory. An app that goes by any of those still shows the old time.

Set-apart copies and files with no Exif time are copied byte for byte. So is a picture whose time
taken has no room for its new value, but standard error names it, and the exit code is 1. The
report's last line counts the copies that differ from their originals, even without `--out`:

    Exif times corrected: 3.

A rerun replaces a corrected copy like any other, whatever the marks, the zone and the option are by
then, since the timeline's hidden marker file lists it. It stops if you've edited that copy, even
just its Exif time, or if its original is gone or has changed.

### Private pictures

A picture that everyone may read gets a copy with the permissions of any new file. Any other's copy
belongs to you, and keeps its original's ACL and, where that matters, its group. It gives nobody
else more than the original or your umask does. A new timeline takes after the old one in the same
way. If you aren't in that group, or the disk has no ACLs, others get less access instead.

- Only an original's own permissions count, and not its folder's. A picture with the mode 644 in a
  private folder gets a copy that everyone may read.
- The ACLs are those of `setfacl`. An NFSv4 or Windows share's own aren't looked at.
- If the disk ignores permissions, as exFAT does, and would show a private picture to others, the
  run stops with the exit code 3.

### Files that are saved during a run

The old folder is checked again after the swap. If you saved a file in it at the last moment, the
new timeline stays, and that file goes to race-kept/ beside it, or to race-kept-2/ and so on.
Standard error names the folder, the exit code is 1, and no run touches it again. A file that a
program has open for writing goes there too. If a run is killed, the hidden folder
.partial-timeline-of-race stays until the next one, which checks it in the same way.

One limit remains. A program that's already inside the old folder, such as a shell, can overwrite a
copy or the report in the instant between its last check and its removal. And on a network disk, or
for another user's file, Linux can't tell that it's open, so what's written after that is lost.

### Exit codes

The exit code is 0 if all is well, 1 if it finished but something needs a look, 2 if it refused its
input and changed nothing, and 3 if it couldn't write the folder or print the report. What a killed
run left may have been cleared away even so.

## Other limits

These concern the cameras and the marks:
- Two cameras of one model in a folder share a clock, and so do all of its videos. The unmarked one
  is then placed by the other's clock, so give each a folder of its own.
- If you mark both a raw file and its JPEG, one mistake gets two votes, and can outvote right marks.
- A copy's name from another race is taken for this one's, if its photographer and file name fit.
- A file whose name ends in a space can't be marked.
- Hundreds of slightly wrong marks are slow to judge, and 1,500 took four minutes. A higher
  `--tolerance` helps.
- In the hour when summer time ends, one picture with no offset from UTC can reverse its camera's
  order. And `--fix-exif` gives Exif times that run backward then, if they have no offset field.
- `--fix-exif` leaves an offset of `Z` beside the local time, which misleads an app that reads it.

These concern running it again:
- A rerun brings back a copy that you deleted, and resets permissions that you tightened inside the
  timeline. To take a picture down for good, move its original away too.
- A timeline that you opened to a group, as with the mode 2775, goes back to a new folder's mode.
- A file manager's .DS_Store in the timeline stops a rerun until you remove it.
- A rerun from inside the timeline's folder fails, though nothing is lost.
- A copy with no Exif time, such as a video's, isn't noticed among the originals, even under its
  timeline name. So it's corrected twice.

## What is proved, and what is only tested

### The main promises

- **Every picture is copied once.** It's proved that exactly one copy is planned of each picture
  that was found. Finding, reading and writing the files are only tested.
- **Each camera keeps its order.** It's proved that the planned copies in the timeline, sorted by
  name, have each camera's pictures in the order of their times. Reading those is only tested.
- **No camera is placed by a guess.** It's proved that a camera is corrected if, and only if, a
  chain of unflagged marks ties it to a true time.
- **Contradicting marks are flagged.** Every run checks that the unflagged marks hold within the
  tolerance, and it's proved that a flagged mark moves no clock. The best fit to the marks is only
  tested, so the choice of which to flag is only as good as that fit.
- **Corrections never pile up.** That a rerun gives what a first run would is only tested.
- **Your files are safe.** It's proved that nothing is written without `--out`, and that an old
  timeline isn't replaced until each file that's found in it has been checked to be spare. That a
  kill or a power cut leaves the old timeline or the new one is only tested.

The rest of this page gives the details. The proofs are about runs that don't panic. Each camera has
two corrected clocks: the best fit to the marks, which the report shows, and an exact one, which the
copies go by.

### Proved, and where each proof stops

#### The pictures
- Each regular file that's found in a folder, unless it's hidden, counts as a picture just once, on
  the camera of its folder and model. Finding the files is only tested.
- A picture starts from its own time. That keeps its fraction of a second, unless another of its
  camera's pictures in that second has none. Reading the times, and deciding whether a camera goes
  by its offsets from UTC, are only tested.
- Each camera's pictures are in the order of their times. Ties go by the whole path, so a subfolder
  counts before the file name. How paths are compared, with 9 before 10, is only tested.
- Exactly one copy of each picture is planned. If its camera can't be corrected, it's set apart
  under its own path and file time. Otherwise its file time is its corrected time.
- Sorted by name, the timeline's copies are in the order of those times, and each camera's are in
  its own order. No two copies have one name, unless two originals had one path. How the time is
  spelled in a name is only tested.
- The new folder isn't finished until each original has been read to its end, and sent to be written
  under its planned name and second. The reading and writing themselves are only tested.

#### The marks
- Every line gives a mark or is refused, unless it's blank or begins with `#`. One that begins with
  a photographer's folder and a slash is never skipped.
- A name that's an original's is never taken for a copy's. Any other name is only accepted if it
  is a copy's name that fits just one original, whatever its number and time, with nothing in front
  but folders that pass a check. Which folders pass, and splitting the line, are only tested.
- If the best fit keeps every mark within the tolerance and every drift within the limit, no mark is
  flagged. But the fit can miss clocks that would do so, and then right marks are flagged.
- A flagged mark moves no clock: without the flagged marks, both kinds of clock come out the same.
- When marks disagree, it finds the fewest that could be the mistakes, and of those, the sets that
  leave about the best fit. Every mark in such a set is flagged. No other is, unless the rest would
  still disagree. This doesn't hold if the mistakes are too many to try every set.
- A camera is corrected if, and only if, a chain of unflagged marks ties it to a true time.

#### The typed times
- A picture's corrected time is its typed time, if unflagged marks put it at just one and that isn't
  given up. Any other's is its clock's time, or the typed time that its camera's order needs.
- A typed time is only given up if it's out of order with another of its camera, or if it moves one
  side of a mark that would then be past the tolerance. That it's kept when it brings the two sides
  closer is only tested.
- Typed times never reverse a camera's order, or push an unflagged mark past the tolerance.

#### The report's clocks and the copies'
- At a picture that has an unflagged true time, the two are at most twice the tolerance apart. Each
  further mark in a chain can add as much again. Between two of a camera's pictures, they're no
  further apart than at those, but for a millisecond. Before its first mark and after its last, only
  the drift limit keeps them together.
- The exact clocks are solved from equations, and the solution meets each one that doesn't
  contradict earlier ones. That these are the right equations is only tested.
- Solving them takes a limited number of rounds, since the best fit is always left to fall back on.

#### The Exif times
- Without `--fix-exif` no byte of a copy is changed. With it, only the timeline's copies that have
  an Exif time are, by changes that were worked out for their own corrected times.
- Those changes lie within the fields of the time taken, and of the digitized and modified times if
  they equal it. Every other byte is the original's, and the size is the same. Finding the fields,
  comparing the times, what's written in them, and keeping count of the place in a long file are
  only tested.

#### Your files
- Nothing is written without `--out`, or before that folder has been checked to be apart from the
  originals. That check itself is only tested.
- The old timeline isn't replaced until each file that's found in it has been checked. A file passes
  if it has the bytes of an original that was just copied, or of a corrected copy of one that the
  timeline's marker file lists. So does an unedited marker or report, and any report whose marker is
  from an earlier version.
- That check goes by size and a 64-bit hash, which guards against accidents and not forgery. It
  protects only a file's bytes, so a rerun drops a name, a subfolder or a file manager's tags that
  you gave a copy.
- The marker lists a corrected copy only with the hashes of what was written and what was read. A
  listed copy passes under any name, so long as each original that gave its bytes is there. That
  every corrected copy gets listed is only tested.
- The disk is asked to flush the new copies before that check.
- After the swap, a file of the old timeline is only removed just after it has passed the check
  again, and a folder only if it's empty. That this second check uses the right originals, even
  after a kill, is only tested.
- The mode that's worked out for a private copy or a new timeline lets nobody but you do more than
  with the original or the old timeline, whatever group and ACL it has by then. Reading and setting
  permissions, and that this is done for each of them, are only tested.
- Only four modules in src/ can change files: publish, sharing, spares and staging.

### Checked on every run
- The unflagged marks agree. Between corrected cameras each holds within the tolerance, as does each
  true time, and no clock drifts past the limit. That goes for the report's clocks, and for the
  copies' times before they're cut.
- Each division in the exact solver comes out even, and its equations settle every unknown. It would
  panic otherwise, before anything is written.
- With its changes made, a picture's Exif data is read again, and has to give the corrected local
  time as its time taken. Otherwise it's treated as having no room.
- A mode that's set on a private copy or a new timeline is read back, and mustn't allow more.
- The runtime lets the program read only what it's given and the time zone, and change only `--out`
  and the hidden folder beside it. Once files have to be kept, it allows the folder that holds both.

### Only tested
Tests check each of these, and no proof does. The counts are from made-up races with
`--max-drift 30`.

#### The marks and the flags
- A copy's name is accepted if it fits just its original, and the mark then gives the same report
  and timeline as one that names the original.
- A mark that names no copy is read as "Writing marks" says, and comments are skipped.
- Right marks aren't flagged, with drifts of up to 95% of the limit, if the cameras' times are exact
  to the millisecond. With whole seconds and drifts near the limit, they can be. So can marks that
  are each off by nearly the tolerance.
- Renaming the folders changes no flag, and of just two true times that contradict each other,
  neither is believed. If a pair misses by exactly the tolerance, rounding can pick one.
- The report says when the mistakes were too many to try every set. With six cameras, every set is
  tried for any number of mistakes among 14 marks, 4 among 20, 3 among 30, or 2 among 75.
- Past that, a search decides which marks get the blame, and it can overlook an explanation. By
  itself, it falls short in about 2% of races with up to three mistakes.

#### The clocks
- Each group gets the very clocks that it would get alone, for the report and for the copies.
- With right marks that show every drift, the times are within 2 ms of the real ones. A drift that
  doesn't show is taken for none, which can pull the measured drifts of the cameras that it's tied
  to.
- The two kinds of clock stay close over a whole race. In 1,000 races of two hours, with few marks
  that are up to a second off, they're over 0.1 s apart in 16, over 1 s in 5, and never 5 s.
- A clock that the marks settle exactly gives each picture its exact second, and other clocks keep
  their best fit. That includes cards that have pictures from other days.

#### The files
- The copies on the disk have the right bytes and times, a corrected one's Exif time is the one in
  its name, and a second run gives what a first would have.
- A kill, a power cut, a failing disk or a second run leaves the old folder or the new one.
- A file that's saved in the timeline at any step of a rerun is kept, and you're told where. That
  includes a kill, a power cut or a failing disk around the swap. Disks that can't swap, such as
  exFAT, are only simulated.
- A run that keeps files writes nothing else beside `--out`.
- Groups and ACLs are kept. The tests work out who has access, and don't act as another user. The
  one on a real disk needs root, and failing to keep a group or an ACL is only simulated.
- A corrected copy among the originals is refused.
- Exif data is read and corrected in files that the tests build. Neither has been tried on real
  cameras' files, or with a photo app.

The program hasn't been tried on a real FAT or network disk, or by any user but root.
