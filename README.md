# conformal

Computes steering weights for an antenna array on a cylinder or a cone. Each element faces along
the surface's normal, and is switched off if that's further from the beam than the horizon cutoff.

    stet release -o out/conformal    # builds it

    out/conformal cylinder --radius 0.15 --rows 12 --columns 64 --row-spacing 0.015 \
      --frequency 10 --taper taylor:30 --azimuth 40 --elevation 15 --out tmp/mast

    out/conformal cone --radius 0.12 --half-angle 20 --rows 14 --columns 48 --row-spacing 0.015 \
      --stagger --frequency 10 --element cos:1.5,1 --taper hann --azimuth -30 --elevation 45 \
      --attenuator-step 0.5 --phase-codes 16 --out tmp/nose

The first of those prints:

    elements: 768
    active: 312
    inactive: 456 (456 beyond the horizon, 0 too weak)
    azimuth cut: beamwidth 6.72°, peak offset 0.00°, highest sidelobe -28.3 dB
    elevation cut: beamwidth 10.96°, peak offset -0.21°, highest sidelobe -29.0 dB

It saves three files in the `--out` folder:

- **weights.csv** has each element's attenuator code and phase code, and then its status, its exact
  amplitude and phase, its angle from the beam and its position.
- **map.svg** shows both codes on the surface, in three dimensions and unrolled.
- **cuts.svg** shows the pattern along two great circles through the beam, before and after
  quantizing. The model has no polarization, mutual coupling or diffraction around the body.

It exits with 2 for a mistake in the options or the calibration file, and with 1 if it can't read
that file, or can't save or print the results.

## Options
`--help` lists them all, with their defaults. Lengths are in meters, angles in degrees and the
frequency in GHz. The surface's axis is z, and a cone's tip points up it. Row 0 is at z = 0, and the
columns are centered on +x. Azimuth runs from +x toward +y, and elevation toward +z.

| Option | Meaning |
|-|-|
| `--element` | The element's field pattern: `isotropic`, `cardioid`, `cos:Q` for cos^Q, or `cos:ACROSS,ALONG` for a Q in each plane |
| `--taper` | `uniform`, `cosine`, `hann`, `hamming`, or `taylor:DB` for sidelobes DB down. It's laid across and up the array as the beam sees it |
| `--weighting` | `equalize` corrects for each element's gain and crowding, so that the aperture follows the taper. `matched` multiplies the taper by the gain, for the strongest beam. `taper-only` ignores the gain |
| `--cutoff` | The furthest that an element's boresight may be from the beam |
| `--attenuator-max` | The code for full amplitude. Code 0 is off, and a higher code is stronger. Codes are linear in amplitude, or `--attenuator-step` dB apart |
| `--attenuator-min` | The lowest code for an active element, from 1 to the maximum. Lower codes are raised to it, which can raise the sidelobes |
| `--phase-codes` | How many codes make a turn. Code k advances the phase by k/count of a turn |
| `--calibration` | A file of measured and dead channels to correct the codes for |
| `--max-correction` | The most that a weak channel is boosted by, from 0 to 100 dB, and 6 by default. It needs `--calibration` |

**A taper's sidelobes aren't guaranteed,** so check the summary. These kinds of design can miss them,
and **the list isn't complete:**

- **Cones.** The taper runs across and up, and a cone's aperture is curved or hollow. With
  `taylor:30`, a 20° cone gets about -24 dB from the side and -17 dB along its axis.
- **Elements that are on but face away** from the beam, since they still count in the taper. That
  takes a cutoff over 90 and either `taper-only`, or `matched` with a pattern that radiates
  backward. On a mast that's steered 30° up, `taylor:30` then gets as little as -12 dB.
- **Narrow elements.** The mast above gets -20.2 dB from `taylor:30` with `--element cos:3`.
- **Elements that radiate backward,** even if they all face the beam. With `--element isotropic
  --arc 120 --columns 24`, and steered straight ahead, the mast gets -10.7 dB.

## Beamwidths and sidelobes
A cut's main lobe is the one that holds the steering direction, however far down its flank that is.
The beamwidth, the peak offset and the sidelobe are measured from its top. With no field in that
direction, the cut says `no beam`.

A peak outside the main lobe's half-power points is a sidelobe only if the pattern dips more than
0.1 dB below it on each way round to the main lobe. So **a shoulder on the main lobe isn't counted,**
however high it is. Look for one in cuts.svg.

A cut is sampled at least every 0.1°, so **a dip very near 0.1 dB may go either way.** So may a notch
that's narrower than the samples. `cos:0.25` elements can make one that's 0.2 dB deep.

## A lowest attenuator code
With `--attenuator-min N`, an element whose drive rounds to a code below N gets N instead, even if
it rounds to 0. That's after any calibration, and nothing is rescaled. Elements beyond the horizon
and dead channels stay off.

    out/conformal cylinder --radius 0.15 --rows 12 --columns 20 --arc 112 --row-spacing 0.015 \
      --frequency 10 --taper hamming --attenuator-max 31 --attenuator-step 0.5 \
      --attenuator-min 1 --out tmp/panel

prints:

    elements: 240
    active: 240
    inactive: 0 (0 beyond the horizon, 0 too weak)
    raised: 128 to code 1
    azimuth cut: beamwidth 7.70°, peak offset 0.00°, highest sidelobe -25.6 dB
    elevation cut: beamwidth 10.64°, peak offset 0.00°, highest sidelobe -25.9 dB

**It can raise the sidelobes,** since it flattens the taper's edges. Without it, this panel's beam is
10.53° by 13.95°, with sidelobes of -26.6 and -29.6 dB.

The table's codes and statuses, the counts, the map, and the cuts from the codes follow the raised
codes. The table's `amplitude`, the curves before quantizing and the `calibration` line don't.

## Calibration
`--calibration FILE` reads a CSV with one channel on each line, in any order:

    row,column,gain_db,phase_deg
    1,13,dead,
    2,1,dead,
    0,14,40,-20
    1,2,-20,0

Gain is from -100 to 100 dB, or `dead`. Phase, from -36000 to 36000 degrees, is how far the channel
advances the signal, and is ignored for a dead one. A channel that isn't listed has 0 dB and 0°.
CRLF, a byte-order mark, blank lines and spaces around fields are accepted. If a line is bad, or
lists a channel again or one that's outside the grid, the first such line is named and nothing is
saved.

The file may be in the `--out` folder. But if it's one of the three results, however the paths are
spelled or linked, the run exits with 2 and saves nothing. A file that's bad or can't be read is
refused for that first.

- Gains are relative to the median, in dB, of all the grid's working channels.
- An element's *drive* is its usual amplitude divided by its channel's gain, and the strongest drive
  gets the maximum code. The channel's phase is subtracted from the element's.
- A channel that's more than `--max-correction` below the median is *limited*. It's driven as if it
  were just that far below, so that it doesn't drag the whole array down.
- A dead channel gets attenuator code 0 and keeps its usual phase code. The taper doesn't move.
  Within the horizon, its status is `dead` and it's black on the map.

The table's `amplitude` and `phase_deg` are then the drive and the corrected phase, and the cuts show
what radiates through the measured channels. With the file above in cal.csv,

    out/conformal cylinder --radius 0.06 --rows 4 --columns 24 --row-spacing 0.015 \
      --frequency 10 --taper taylor:25 --azimuth 20 --calibration cal.csv --out tmp/measured

prints:

    elements: 96
    active: 38
    inactive: 58 (56 beyond the horizon, 1 too weak, 1 dead)
    azimuth cut: beamwidth 14.93°, peak offset -0.13°, highest sidelobe -16.4 dB
    elevation cut: beamwidth 29.54°, peak offset -0.01°, highest sidelobe -25.1 dB
    calibration: 4 listed, 2 dead, 1 limited, beam -0.6 dB

The last line counts over the whole grid, beyond the horizon too. `beam` compares the field in the
steering direction, before quantizing, with the uncalibrated design's on channels that all have the
median gain and no phase error. If there's no field there, the line ends with `no beam`.

## What's proved, and what's tested
These are proved for every table that the program computes. With a calibration, "amplitude" means
the drive.

- The table lists each row and column of the grid once, row by row.
- An element that faces further from the beam than the cutoff gets attenuator code 0, and is counted
  as beyond the horizon. No other element is counted that way.
- A dead channel gets attenuator code 0. Within the horizon it's counted as dead, and no other
  element is.
- Every amplitude is from 0 to 1, and every attenuator code from 0 to the maximum. The strongest
  element gets the maximum, unless every amplitude is 0.
- A weaker element never gets a higher attenuator code than a stronger one.
- Each attenuator code is the nearest one to its amplitude, unless it was raised. A tie goes to
  the higher code, and an amplitude of 0 rounds to code 0.
- With `--attenuator-min N`, every working element within the horizon is active, with a code of at
  least N. A code that would round to less becomes N, and the others stay as they round.
- `--attenuator-min` never changes a phase code.
- Every phase code is at least 0 and less than the code count, and wrapping only takes off whole
  turns.
- Toward the beam, every working element's signal arrives in step through its channel, to within
  half a phase code. The pattern's peak can still be off that direction, and the summary says by how
  much.
- The summary's counts of elements are the table's. `active` counts the nonzero attenuator codes,
  `inactive` the rest, and `raised` the codes that were raised.

"Nearest" allows for the program's rounding. On both kinds of attenuator, an amplitude is a tie if
it's short of halfway by at most 5e-13 of full amplitude plus 1e-11 of the halfway level. That's
under a millionth of a dB down to -100 dB, and 0.04 dB at -200 dB. "Half a phase code" allows for a
millionth of a code, plus 1e-15 of the phase before it's wrapped.

**The proofs cover the step from computed angles and amplitudes to codes.** What comes before and
after that is only tested:

- Reading the options and the calibration file.
- Working out the positions, the angles from the beam, the wavelength, and the level of each code
  with `--attenuator-step`.
- Working out the amplitudes within the horizon. So it isn't proved that the right elements there
  are on, that `--attenuator-min` leaves their amplitudes alone, or that one that should be
  halfway between two codes comes out near enough to be a tie.
- Printing the summary, and saving the table as CSV.

It's also proved that nothing is saved until the calibration file has been checked against the
results. That the check knows them under any path is only tested.

Checked on every run: no amplitude is negative, infinite or NaN, and no phase is over a million
turns. If one were, the program would stop before it saved anything. That no accepted design stops
it, in this way or another, is only tested.

The tests check these, which aren't proved:

- The positions, orientations, element patterns, weightings and cuts, by hand and against a plain
  model in textbook trigonometry.
- The tapers, against their published sidelobes, and how they're laid over the aperture, against its
  true outline.
- The median, the limit, the drives, the cuts through measured channels and the summary's
  `calibration` line, by hand and mostly against the same model.
- That perfect channels give the same table as no file, on generated designs.
- The calibration file, by reading back generated ones, and with each kind of mistake.
- The beamwidths and sidelobes, on patterns whose answers are known. On generated ones, the 0.1 dB
  rule, that a faint or far-off lobe is measured from its top, and that no figure is infinite.
- The CSV and the pictures, by reading them back.
- The command line and the saving of files, with a failing disk and with two runs at once.
