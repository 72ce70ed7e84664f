# Notes

## Open questions about the spec
- **Should the time inside a copy be corrected too?** The spec speaks of names and file times, so a
  copy has its original's bytes, Exif included. An album app that sorts by Exif shows the old times.
- **What if marks contradict each other, and nothing says which is wrong?** All of them are flagged
  and none is used, even if that sets a camera apart. Picking one would be a guess.
- **How far off may a mark be?** The spec doesn't say. It's 2 seconds, and a clock may drift by 30
  seconds an hour. Both are options.

## Rules that must always hold
1. My originals are never changed, and a run never destroys the only copy of a file.
2. Every picture is copied exactly once, byte for byte.
3. Each camera's pictures keep their original order.
4. A camera is in the timeline if, and only if, a chain of trusted marks ties it to a true time.
5. A mark that the corrected times contradict is flagged, and a flagged mark moves no clock.
6. Corrections never pile up: the result depends on the originals and today's marks alone.
7. I get the whole new timeline or keep the whole old one, whatever stops the run.
