# Notes

## Open questions
1. A calibration path that's itself a link from inside `--out` to a file outside it can't be read, so
   it's refused with 1, even if it has a result's name. Should that be 2?
2. "No field at all" is taken to include the very edge of a lobe, such as `cos:1` steered 90° off,
   and a null between two lobes. Those say "no beam", though a lobe is right beside them. Is that as
   meant?

## Rules that must always hold
1. An element that faces further from the beam than the horizon cutoff gets attenuator code zero,
   and is counted as inactive. Neither a calibration nor `--attenuator-min` switches it on.
2. No attenuator code is below zero or above the hardware's maximum.
3. Quantizing never gives a weaker drive a higher attenuator code than a stronger one. Without a
   calibration, an element's drive is its amplitude.
4. Every phase code is at least zero and less than the code count. It's wrapped with integers only,
   and wrapping only ever takes off whole turns.
5. The reported number of active elements is the number of nonzero attenuator codes in the table.
6. The beam points where I steered it: in that direction, every active element's signal arrives in
   step through its measured channel, to within half a phase code.
7. A dead channel is never on, even with `--attenuator-min`.
8. A file of perfect channels gives the same table as no file.
9. With `--attenuator-min N`, no active element has an attenuator code below N.
10. `--attenuator-min` never lowers an attenuator code, and never changes a phase code.
11. A run never changes the calibration file that it reads.
12. A cut's beamwidth and peak offset are measured from the top of the lobe that holds the steering
    direction.
13. A drive that's halfway between two attenuator codes gets the higher one.

## Other rules
- An element that's exactly at the cutoff stays on. Its angle and the cutoff are first rounded to
  1e-9 degrees, so that mirrored elements are treated alike.
- An element within the horizon whose amplitude rounds to code 0 is inactive too, as "too weak". With
  `--attenuator-step`, that's one that's more than half a step below code 1. With
  `--attenuator-min`, it's raised instead.
- Amplitudes are rounded to 1e-12 of the strongest, so an element that's more than 246 dB down is too
  weak on any attenuator. So is one whose gain toward the beam is too small for a float, unless the
  weighting is `taper-only`.
- The strongest drive gets the maximum code. If the codes are so close that a drive ties with
  several, it gets the highest.
- Phases are relative to the point on the axis at row 0. An inactive element still has its phase code.
- The taper spans the elements that the cutoff and the weighting leave on, and half a spacing beyond
  them. Its height is that of their outline as the beam sees it, straight above and below each
  element. If every element is edge-on to the beam, it's the height of the element's own column.
- `equalize` boosts an element by at most 20 dB, and switches off one that's 90 degrees or more from
  the beam, whatever the cutoff, unless `--attenuator-min` raises it.
- A `cos` pattern is silent at exactly 90 degrees from its boresight, even `cos:0`.
- If no element is active, the table of zeros is still saved, the cuts say "no beam" and the exit
  code is 0. They also say that of a pattern that never falls to half power, and of one with no
  field in the steering direction: at a null, at the very edge of a lobe, or where the field is too
  small for a float.
- The main lobe is the one that holds the steering direction, however far down its flank that is. So
  a higher grating lobe is reported as a sidelobe above 0 dB. Beamwidths are between the half-power
  points. A second peak between those is a sidelobe only if it's more than 0.05 dB higher than the
  beam's. No figure is ever infinite.
- A stretch of a cut that's level to 1e-9 for 0.1° counts as a lobe's top.
- A lobe that's 180 dB or more below the cut's highest point is taken for rounding error.
- A cone whose top row is at or past its tip is refused. Elements that overlap aren't.
- So that the arithmetic holds, lengths are from 1e-9 to 1e9 m, codes fit in 32 bits, and the surface
  is at most 100,000 wavelengths across. The number of elements is limited only by memory.
- Each file is replaced whole, and weights.csv last. A run that fails can leave new pictures beside
  the old table, and the table doesn't say which design it's for.
- The phases don't correct for the element pattern, which pulls the peak toward where the elements
  face. With `cos:4`, a 13° beam that's steered 60° up peaks 9° low.
- An element's pattern is one of the formulas. A measured one can't be loaded.

With `--calibration`:
- A channel that isn't listed has 0 dB, so it's limited if the median is more than
  `--max-correction` above that.
- A channel's distance below the median and `--max-correction` are rounded to 1e-9 dB before they're
  compared, so that -7.1 is exactly 6 below -1.1.
- Drives come from the unrounded amplitudes, and are then rounded to 1e-12 of the strongest. No
  calibration switches on an element whose amplitude rounds to 0, but it can lift one that was too
  weak for code 1.
- A channel that's far above the median can be left "too weak" for code 1. It still counts toward
  `beam`, which is measured before quantizing.
- A channel that's beyond the horizon still counts toward the median, and has its phase corrected.
- The header and `dead` are in lower case. A field may be in double quotes, but can't hold a comma.
  Rows and columns are whole numbers, counted from 0 as in weights.csv.
- Blank lines may come before the header. A file with nothing else is refused at line 1.
- The options are checked before the file is read.
- The file is read before it's compared with the results, so one that's bad or can't be read is
  refused for that. If a result can't be looked at, as when it's a link to some other file outside
  the folder, the exit code is 1 and nothing is saved.

With `--attenuator-min`:
- Every working element within the horizon is active, even if its drive is 0, so none is "too weak".
  With a cutoff of 90 or more, that includes those that `equalize` or `matched` had left off for
  facing away from the beam. The taper doesn't move to take them in.
- The map's bar of attenuator colors starts at N. Each code keeps its color.
- Both curves of a cut are drawn against the higher of their peaks. So where raising strengthens the
  beam, the curve before quantizing keeps its values but sits lower in the picture.
