# Notes

## Rules that must always hold
1. An element that faces further from the beam than the horizon cutoff, or whose channel is dead,
   gets attenuator code zero and is counted as inactive. Neither a calibration nor
   `--attenuator-min` switches it on.
2. Every attenuator code is from zero to the hardware's maximum.
3. Quantizing never gives a weaker drive a higher attenuator code than a stronger one, and a drive
   that's halfway between two codes gets the higher one.
4. With `--attenuator-min N`, no active element has an attenuator code below N. It never lowers an
   attenuator code, and never changes a phase code.
5. Every phase code is at least zero and less than the code count. It's wrapped with integers only,
   and wrapping only ever takes off whole turns.
6. The beam points where I steered it: in that direction, every active element's signal arrives in
   step through its measured channel, to within half a phase code.
7. The reported number of active elements is the number of nonzero attenuator codes in the table.
8. A file of perfect channels gives the same table as no file.
9. A run never changes the calibration file that it reads.
10. A cut's beamwidth and peak offset are measured from the top of the lobe that holds the steering
    direction.

## Other rules

### The design
- A cone whose top row is at or past its tip is refused. Elements that overlap aren't.
- So that the arithmetic holds, lengths are from 1e-9 to 1e9 m, codes fit in 32 bits, and the surface
  is at most 100,000 wavelengths across. The number of elements is limited only by memory.
- A `cos` pattern is silent at exactly 90 degrees from its boresight, even `cos:0`.

### Amplitudes, drives and codes
- An element that's exactly at the cutoff stays on. Its angle and the cutoff are first rounded to
  1e-9 degrees, so that mirrored elements are treated alike.
- The taper spans the elements that the cutoff and the weighting leave on, and half a spacing beyond
  them. Its height is that of their outline as the beam sees it, straight above and below each
  element. If every element is edge-on to the beam, it's the height of the element's own column.
- `equalize` boosts an element by at most 20 dB, and gives a drive of 0 to one that's 90 degrees or
  more from the beam, whatever the cutoff.
- Drives come from the unrounded amplitudes, and are then rounded to 1e-12 of the strongest. An
  element whose amplitude is more than 246 dB down gets a drive of 0, whatever the calibration. So
  does one whose gain toward the beam is too small for a float, unless the weighting is `taper-only`.
- With `--attenuator-step`, a drive rounds to code 0 if it's more than half a step below code 1.
- If the codes are so close that a drive ties with several, it gets the highest.
- Phases are relative to the point on the axis at row 0. An inactive element still has its phase code.
- The phases don't correct for the element pattern, which pulls the peak toward where the elements
  face. With `cos:4`, a 13° beam that's steered 60° up peaks 9° low.

### The cuts
- "No field" in the steering direction includes a null, the very edge of a lobe, such as `cos:1`
  steered 90° off, and a field that's too small for a float. A pattern that never falls to half power
  says `no beam` too.
- A grating lobe that's higher than the main lobe is reported as a sidelobe above 0 dB. No figure is
  ever infinite.
- Beamwidths are between the half-power points. A second peak between those is a sidelobe only if
  it's more than 0.05 dB higher than the beam's.
- A stretch of a cut that's level to 1e-9 for 0.1° counts as a lobe's top.
- A lobe that's 180 dB or more below the cut's highest point is taken for rounding error.

### The results
- If no element is active, the table of zeros is still saved, the cuts say `no beam` and the exit
  code is 0.
- Each file is replaced whole, and weights.csv last. A run that fails can leave new pictures beside
  the old table, and the table doesn't say which design it's for.
- With `--attenuator-min N`, the map's bar of attenuator colors starts at N.
- Both curves of a cut are drawn against the higher of their peaks. So where `--attenuator-min`
  strengthens the beam, the curve before quantizing sits lower in the picture.

### Calibration
- A channel that isn't listed can be limited too, if the median is far enough above 0 dB.
- A channel's distance below the median and `--max-correction` are rounded to 1e-9 dB before they're
  compared, so that -7.1 is exactly 6 below -1.1.
- A calibration can lift an element that was too weak for code 1, and can leave a channel that's far
  above the median too weak. That channel still counts toward `beam`.
- A channel that's beyond the horizon has its phase corrected too.
- The header and `dead` are in lower case. A field may be in double quotes, but can't hold a comma.
  Rows and columns are whole numbers, counted from 0 as in weights.csv.
- Blank lines may come before the header. A file with nothing else is refused at line 1.
- The options are checked before the file is read.
- A link from inside `--out` to a file outside it can't be read as the calibration file, so it's
  refused with 1, even if it has a result's name. If a result is a link to some other file outside
  the folder, the exit code is also 1, and nothing is saved.
