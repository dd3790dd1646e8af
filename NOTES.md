# Notes

## Open questions
- **Which way do attenuator codes run?** The spec gives code zero to an element that's off, so a
  larger code is taken to mean a stronger signal, and the maximum is full power. A part that counts
  attenuation upward needs its codes mapped.
- **Which way do phase codes run?** A larger code is taken to advance the phase. A shifter that
  counts delay needs `(count - code) mod count`.
- **Are formulas enough for the element pattern?** The spec doesn't say what form it takes. A
  measured pattern can't be loaded from a file.
- **Should a cone have a round taper?** The taper runs across and up, so a curved or hollow aperture
  misses a Taylor taper's sidelobes. With `taylor:30`, a 20° cone gets about -24 dB from the side
  and -17 dB along its axis, where a ring's elements also get unequal codes.
- **Should elements that face away count in the taper?** They do if they're on, which takes a cutoff
  over 90 and either `taper-only`, or `matched` with a pattern that radiates backward. On a mast
  that's steered 30° up, `taylor:30` then gets as little as -12 dB.
- **Should the phases correct for the element pattern's pull?** They line the signals up in the
  steering direction, but the peak leans toward where the elements face. With `cos:4`, a 13° beam
  that's steered 60° up peaks 9° low. The summary gives this as the peak offset.
- **Should a design with no active element be an error?** It saves a table of zeros over the last
  one, and exits with 0. A 10° nose cone that's steered along its axis does so at the default cutoff.
- **Should elements that can't fit be refused?** No element size is given, so 48 columns on a ring of
  2 mm radius are accepted.
- **Do the three files have to change together?** A run that fails or is killed can leave new pictures
  beside the old table, and the table doesn't say which design it's for.

## Rules that must always hold
1. An element that faces further from the beam than the horizon cutoff gets attenuator code zero,
   and is counted as inactive.
2. No attenuator code is below zero or above the hardware's maximum.
3. Quantizing never gives a weaker element a higher attenuator code than a stronger one.
4. Every phase code is at least zero and less than the code count. It's wrapped with integers only,
   and wrapping only ever takes off whole turns.
5. The reported number of active elements is the number of nonzero attenuator codes in the table.
6. The beam points where I steered it: in that direction, every active element's signal arrives in
   step, to within half a phase code.

## Other rules
- An element that's exactly at the cutoff stays on. Its angle and the cutoff are first rounded to
  1e-9 degrees, so that mirrored elements are treated alike.
- An element within the horizon whose amplitude rounds to code 0 is inactive too, as "too weak". With
  `--attenuator-step`, that's one that's more than half a step below code 1.
- Amplitudes are rounded to 1e-12 of the strongest, so an element that's more than 246 dB down is too
  weak on any attenuator. So is one whose gain toward the beam is too small for a float, unless the
  weighting is `taper-only`.
- The strongest element gets the maximum code. A tie between two codes goes to the higher one.
- Phases are relative to the point on the axis at row 0. An inactive element still has its phase code.
- The taper spans the elements that the cutoff and the weighting leave on, and half a spacing beyond
  them. Its height is that of their outline as the beam sees it, straight above and below each
  element. If every element is edge-on to the beam, it's the height of the element's own column.
- `equalize` boosts an element by at most 20 dB, and switches off one that's 90 degrees or more from
  the beam, whatever the cutoff.
- A `cos` pattern is silent at exactly 90 degrees from its boresight, even `cos:0`.
- If no element is active, the table of zeros is still saved, the cuts say "no beam" and the exit
  code is 0. They also say that of a pattern that never falls to half power.
- The main lobe is the one that holds the steering direction, so a higher grating lobe is reported
  as a sidelobe above 0 dB. Beamwidths are between the half-power points. A second peak between
  those is a sidelobe only if it's more than 0.05 dB higher than the beam's.
- A cone whose top row is at or past its tip is refused. Elements that overlap aren't.
- So that the arithmetic holds, lengths are from 1e-9 to 1e9 m, codes fit in 32 bits, and the surface
  is at most 100,000 wavelengths across. The number of elements is limited only by memory.
- Each file is replaced whole, and weights.csv last. A run that fails can leave new pictures beside
  the old table.
