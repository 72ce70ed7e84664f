# Notes

## Open questions about the spec
There are none.

## Rules that must always hold
1. My originals are never changed, and a run never destroys the only copy of a picture, of my edits
   or of any other file that I saved in the timeline.
2. Every picture is copied exactly once, byte for byte unless `--fix-exif` corrects it. A corrected
   copy's Exif time is the time in its name, and it differs from its original in time fields alone.
3. Each camera's pictures keep their original order, which is that of their times and then of their
   whole paths.
4. A camera is in the timeline if, and only if, a chain of trusted marks ties it to a true time.
5. A mark that the corrected times contradict is flagged, and a flagged mark moves no clock. When
   nothing says which of several contradicting marks is wrong, all are flagged, even if that sets a
   camera apart, unless the report says that there were too many mistakes to try every explanation.
6. Corrections never pile up: a rerun gives the very bytes that a first run would.
7. I get the whole new timeline or keep the whole old one, whatever stops the run.
8. When my marks put a picture exactly on a second, its copy's name and file time show that second.
   So it shows the time that I typed for it, within the limits that README.md gives.
9. The program is held to reading what it's given, and to changing things only within the folder
   that holds `--out`.
10. A mark that names a copy counts just as one that names its original.
11. A line that begins with a photographer's folder and a slash is never a comment.
12. One group's unflagged marks never move another group's clocks. A group is the cameras that
    unflagged pairs join, and it gets the clocks and the copies' times that it would get alone.
13. Renaming the folders never changes which marks are flagged, unless the report says that there
    were too many mistakes.
14. Nobody but me gains access that an original's or the old timeline's own permissions denied, so a
    private picture stops the run on a disk that would show it to others. The one exception is that
    a picture which everyone may read gets the permissions of any new file.

## Other rules

### Folders and cameras
- Exif's offsets from UTC are used only if all of a camera's pictures have one.
- A clock is taken to run steadily. If it was reset midway, put its two halves in two folders.
- Every regular file in or below a folder is copied, whatever its type, but hidden folders are
  passed over. Links and special files are left out with a warning, and the exit code is 1.
- A marks file that's in a photographer's folder is copied like a picture, so once it's been edited,
  a rerun refuses to lose its old copy.
- It refuses a folder that has no files, holds an earlier timeline, is inside another of the
  folders, or has the same name as one.
- An original that changes during a run stops it, with the exit code 3.

### The marks file
- It refuses the marks if a line names an unknown picture, pairs a camera with itself, repeats a
  mark, or gives a local time that the zone skips or shows twice. Only whole lines are comments.
- A copy's name is one that begins with four digits or more, a date and a time, as in
  `0001_2026-10-04_09-00-00_`.
- The folders in front of a copy's name needn't exist. Accents and vowel signs count as letters.
- If a path could be a copy's from several places on, the longest counts. So a set-apart copy means
  its own original, even if that's named like a copy in the timeline.

### Flags
- Among explanations with equally few marks, the blame goes to those that leave clearly the best fit
  and the fewest unusual drifts. Where the marks can't say which clock drifts, an explanation is
  judged with each in turn taken as steady, and its best fit counts.
- Every set of marks is tried, up to a fixed amount of work that's about a fifth of a second. Past
  that, a search decides, and the report says so after the line that gives the tolerance.
- If the other marks disagree once the flagged ones are left out, they're judged again alone.

### Clocks and times
- A drift is used if the marks cover about a quarter of the camera's pictures' time, and at least a
  quarter of an hour, or if they can't agree without it. Otherwise it's "not measured", and is zero.
- That time leaves out pictures that a pause of over 8 hours cuts off from the marked ones, such as
  last week's. They get the same drift, so a second's error in a mark can move them by minutes, and
  last year's by hours.
- With just one true time, drifts are compared with the camera that has it, and shown as "roughly".
- If `--max-drift` allows a drift over 5 seconds an hour, it's pointed out, but doesn't change the
  exit code.
- A mark that no other disputes holds exactly by the copies' clocks. A camera that reaches true time
  only through another doesn't dispute that one's marks, unless it's needed to show its drift.
- A clock keeps its best fit if making its marks hold exactly would take more than the drift limit,
  or would put another mark past the tolerance, which rule 5 forbids.
- Typed times are put on top of those clocks, so they change no flag and nothing in the report.
  They're given up picture by picture. If two would reverse a camera, both go, but pictures that are
  paired with them keep theirs. If a mark would be past the tolerance, each typed time that moves
  its sides apart goes. A picture that loses its typed time is then like any other.

### The copies
- The copies' numbers give their order within a second.
- A name that would be over 255 bytes loses its middle.
- A file time is set to the second, even for a copy that's set apart. If the disk can't store it,
  there's a warning, and the exit code is 1. FAT's times are two seconds apart, and that gets none.

### Exif times
- A digitized or modified time equals the time taken if it shows the same second, whatever its
  fraction and offset. If it has no room for the new time, it stays, and so do they.
- A time has room if its field has 19 bytes. An offset that's written like +0200 keeps that form,
  and one that has no room, such as Z, stays. A fraction is damaged unless it's all digits.
- Where Exif fields share bytes, the time taken comes first. If setting them would leave it
  unreadable, the picture is treated as having no room.
- With `--fix-exif`, marks that put a picture off the calendar are refused even without `--out`.

### Replacing a timeline
- The output's parent has to exist and be readable. The output has to be missing, empty or an
  earlier timeline, and not a link. A second run at once is turned away.
- A timeline is refused, with the exit code 3, if it's someone else's, is shared with another group
  by its mode alone, or has a read-only folder or a mount in it.
- An edited marker file stops a rerun. A missing report or an empty folder doesn't.
- An old timeline's default ACL, for files that are saved there later, isn't passed on.
- A rerun needs room for both timelines, and reads the old one both before and after the swap. Where
  the disk can't swap, as on exFAT, the folder is missing for a moment. After a kill just then, the
  next run puts the old one back. If something has taken its place, it's kept whole beside that.
- A signal that comes after the swap waits for the old timeline to be checked, for up to 30 seconds.
- A folder of kept files has just the files that would have been lost, under their old paths. It's
  no more open than the timeline beside it.
- A run that finds a killed one's timeline first reads all the originals, to see what it can spare.
  A hidden .partial-tree-of-… folder that an earlier version left is left alone.
- Once a run has kept files, it can't follow a link out of the folder that holds `--out`. So if a
  photographer's folder is such a link, a run that keeps a killed one's files stops with the exit
  code 3, and the next one works.
