# straighten

Merges several photographers' folders into one timeline. It works out each camera's offset and drift
from pictures of shared moments, and copies everything into one folder under corrected names and
file times. The originals are only read. It runs on Linux.

    stet build && cp tmp/main straighten

## Using it

Write a marks file. Each line says that two pictures show the same moment, or gives a true time:

    # The starting gun
    ana/IMG_0001.JPG = 2026-10-04 09:00:00
    ana/IMG_0002.JPG = ben/DSC_0440.JPG

A picture is named by its photographer's folder and its path there, or just its file name if that's
unique. A time is local, unless it ends in an offset such as `+02:00` or `Z`. Then:

    ./straighten --marks marks.txt ana ben cy              # only prints the report
    ./straighten --marks marks.txt --out race ana ben cy   # writes race/ too

    Camera  Pictures  Marks  Offset           Drift         Tied to
    ana            2      2  1m 30.0s fast    not measured  true time
    ben            1      1  1h 0m 0.0s slow  not measured  ana
    cy             1      0  unknown
    Offsets are as of 2026-10-04 09:00:00 CEST, the earliest true time.

    These cameras are set apart, since no chain of marks ties them to a true time:
      cy

    3 pictures in the timeline, 1 set apart.

race/ then has the report, and:

    0001_2026-10-04_09-00-00_ana_IMG_0001.JPG
    0002_2026-10-04_09-20-00_ana_IMG_0002.JPG
    0003_2026-10-04_09-20-00_ben_DSC_0440.JPG
    set-apart/cy/P1000.JPG

Improve the marks and run it again. It starts from the originals, and swaps the new folder for the
old in one step. It refuses if that would lose a file, such as a copy that you've retouched.

- One mark gives a camera's offset. For its drift, mark one picture early and one late.
- Where the marks settle a clock exactly, as those two do, a copy gets the very second that you
  typed. Marks that disagree a little give a best fit. A time between two seconds gets the earlier.
- Marks can only be checked against each other. It takes two to notice a mistake and three to tell
  which it is, and a wrong mark that nothing contradicts is believed.
- A mark may be off by 2 seconds (`--tolerance 5s`), and a clock may drift by 30 seconds an hour
  (`--max-drift 60`).
- A picture's time comes from its Exif data, in a JPEG, a HEIC or a TIFF-based raw file. Any other
  file, such as a video, goes by its file time, so copy those off the card with `cp -p`.

The exit code is 0 if all is well, 1 if it finished but something needs a look, 2 if it refused its
input and changed nothing, and 3 if it couldn't write the folder or print the report.

## How sure it is

Proved:
- The timeline is sorted by corrected time, and no picture in it overtakes one that its camera
  stamped earlier. Reading the stamps, and naming the copies in that order, are only tested.
- The plan has exactly one copy of each picture that was found.
- A camera is corrected if, and only if, a chain of unflagged marks ties it to a true time.
- Nothing is written without `--out`.
- The new folder isn't handed over to replace the old one until the check for lost files has passed.
  That check itself is only tested.

Checked on every run:
- Every unflagged mark between corrected cameras holds within the tolerance, as does every unflagged
  true time. That goes for the report's clocks, and for the copies' times before they're cut.
- Nothing is written but the output folder and a hidden one beside it, which are apart from the
  originals.

Only tested:
- How close the solved clocks are to the real ones, on made-up races.
- That a clock which the marks settle exactly gives each picture its exact second, and that other
  clocks keep their best fit.
- Which marks get the blame. With several mistakes among few marks, the search can overlook another
  explanation that's as good.
- That copies have their originals' bytes and the right times, and that a second run gives what a
  first would have.
- That a kill, a power cut, a failing disk or a second run leaves the old folder or the new one.
- The Exif reader, on files that the tests build. It hasn't been tried on real cameras' files.
