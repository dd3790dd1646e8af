# conformal

`conformal` is for antenna engineers who put an array on a cylinder or a cone, where every element
faces a different way. You give it the surface, the grid of elements and the direction of the beam.
It works out the attenuator code and the phase code that each element needs, and draws the pattern
that those codes give. Each element faces along the surface's normal. One that faces further from
the beam than the cutoff angle is *beyond the horizon*, and is switched off.

## Running it
These commands build the program, and steer a mast of 12 by 64 elements to 40° of azimuth and 15° of
elevation:

    stet release -o out/conformal

    out/conformal cylinder --radius 0.15 --rows 12 --columns 64 --row-spacing 0.015 \
      --frequency 10 --taper taylor:30 --azimuth 40 --elevation 15 --out tmp/mast

It prints this summary:

    elements: 768
    active: 312
    inactive: 456 (456 beyond the horizon, 0 too weak)
    azimuth cut: beamwidth 6.72°, peak offset 0.00°, highest sidelobe -28.3 dB
    elevation cut: beamwidth 10.96°, peak offset -0.21°, highest sidelobe -29.0 dB

It saves three files in the `--out` folder:

- **weights.csv** has each element's attenuator code and phase code, and then its status, its exact
  amplitude and phase, its angle from the beam and its position.
- **map.svg** shows both codes on the surface, in three dimensions and unrolled.
- **cuts.svg** shows the pattern along two great circles through the beam, before and after
  quantizing. The model has no polarization, mutual coupling or diffraction around the body.

It exits with 2 for a mistake in the options or the calibration file, and with 1 if it can't read
that file, or can't save or print the results.

A cone also needs its half angle:

    out/conformal cone --radius 0.12 --half-angle 20 --rows 14 --columns 48 --row-spacing 0.015 \
      --stagger --frequency 10 --element cos:1.5,1 --taper hann --azimuth -30 --elevation 45 \
      --attenuator-step 0.5 --phase-codes 16 --out tmp/nose

## From amplitudes to codes
- An element's *amplitude* is what the taper and the weighting ask it to put out, as a share of the
  strongest element's.
- Its *channel* is the hardware that feeds it. A calibration file can give each channel's measured
  gain and phase, or say that it's *dead*.
- Its *drive* is what its channel has to be given. That's the amplitude divided by the channel's
  gain, and scaled so that the strongest drive is 1. With no calibration, the drive is the amplitude.
  The table's `amplitude` column holds the drive.
- Its attenuator code is the nearest one to its drive, so the strongest drive gets the maximum code.
  An element is *active* unless that code is 0. A working element within the horizon that gets code
  0 is counted as *too weak*.

## Options
`--help` lists them all, with their defaults. Lengths are in meters, angles in degrees and the
frequency in GHz. The surface's axis is z, and a cone's tip points up it. Row 0 is at z = 0, and the
columns are centered on +x. Azimuth runs from +x toward +y, and elevation toward +z.

| Option | Meaning |
|-|-|
| `--element` | The element's field pattern: `isotropic`, `cardioid`, `cos:Q` for cos^Q, or `cos:ACROSS,ALONG` for a Q in each plane |
| `--taper` | `uniform`, `cosine`, `hann`, `hamming`, or `taylor:DB` for sidelobes DB down. It's laid across and up the array as the beam sees it |
| `--weighting` | `equalize` corrects for each element's gain and crowding, so that the aperture follows the taper. `matched` multiplies the taper by the gain, for the strongest beam. `taper-only` ignores the gain |
| `--cutoff` | The furthest that an element's boresight may be from the beam |
| `--attenuator-max` | The code for the strongest drive. Code 0 is off, and a higher code is stronger. Codes are in proportion to the drive, or `--attenuator-step` dB apart |
| `--attenuator-min` | The lowest code for an active element, from 1 to the maximum. Lower codes are raised to it, which can raise the sidelobes |
| `--phase-codes` | How many codes make a turn. Code k advances the phase by k/count of a turn |
| `--calibration` | A file of measured and dead channels to correct the codes for |
| `--max-correction` | The most that a weak channel is boosted by, from 0 to 100 dB, and 6 by default. It needs `--calibration` |

**A taper's sidelobes aren't guaranteed,** so check the summary. These kinds of design can miss them,
and **the list isn't complete:**

- **Cones.** The taper runs across and up, and a cone's aperture is curved or hollow. With
  `taylor:30`, a 20° cone gets about -24 dB from the side and -17 dB along its axis.
- **Elements that are on but face away** from the beam, since they still count in the taper. That
  takes a cutoff over 90 and either `taper-only`, or `matched` with a pattern that radiates
  backward. On a mast that's steered 30° up, `taylor:30` then gets as little as -12 dB.
- **Narrow elements.** The mast above gets -20.2 dB from `taylor:30` with `--element cos:3`.
- **Elements that radiate backward,** even if they all face the beam. With `--element isotropic
  --arc 120 --columns 24`, and steered straight ahead, the mast gets -10.7 dB.

## Beamwidths and sidelobes
A cut's main lobe is the one that holds the steering direction, however far down its flank that is.
The beamwidth, the peak offset and the sidelobe are measured from its top. With no field in that
direction, the cut says `no beam`.

A peak outside the main lobe's half-power points is a sidelobe only if the pattern dips more than
0.1 dB below it on each way round to the main lobe. So **a shoulder on the main lobe isn't counted,**
however high it is. Look for one in cuts.svg.

A cut is sampled at least every 0.1°, so **a dip very near 0.1 dB may go either way.** So may a notch
that's narrower than the samples. `cos:0.25` elements can make one that's 0.2 dB deep.

## A lowest attenuator code
With `--attenuator-min N`, an element whose drive rounds to a code below N gets N instead, even if
it rounds to 0. That's after any calibration, and nothing is rescaled. Elements beyond the horizon
and dead channels stay off. This panel keeps its taper's edges on a 5-bit attenuator's scale:

    out/conformal cylinder --radius 0.15 --rows 12 --columns 20 --arc 112 --row-spacing 0.015 \
      --frequency 10 --taper hamming --attenuator-max 31 --attenuator-step 0.5 \
      --attenuator-min 1 --out tmp/panel

It prints:

    elements: 240
    active: 240
    inactive: 0 (0 beyond the horizon, 0 too weak)
    raised: 128 to code 1
    azimuth cut: beamwidth 7.70°, peak offset 0.00°, highest sidelobe -25.6 dB
    elevation cut: beamwidth 10.64°, peak offset 0.00°, highest sidelobe -25.9 dB

**It can raise the sidelobes,** since it flattens the taper's edges. Without it, this panel's beam is
10.53° by 13.95°, with sidelobes of -26.6 and -29.6 dB.

**It raises an element whose drive is 0.** With a cutoff of 90 or more, that switches on elements
that don't face the beam.

**It also raises a channel that's far too strong,** so list that one as dead. The calibration example
below has a channel at +40 dB. With `--attenuator-max 31 --attenuator-step 0.5`, adding
`--attenuator-min 1` takes its azimuth sidelobe from -16.6 to -5.2 dB.

The table's codes and statuses, the counts, the map, and the cuts from the codes follow the raised
codes. The table's `amplitude`, the curves before quantizing and the `calibration` line don't.

## Calibration
`--calibration FILE` reads a CSV with one channel on each line, in any order:

    row,column,gain_db,phase_deg
    1,13,dead,
    2,1,dead,
    0,14,40,-20
    1,2,-20,0

Gain is from -100 to 100 dB, or `dead`. Phase, from -36000 to 36000 degrees, is how far the channel
advances the signal, and is ignored for a dead one. A channel that isn't listed has 0 dB and 0°.
CRLF, a byte-order mark, blank lines and spaces around fields are accepted. If a line is bad, or
lists a channel again or one that's outside the grid, the first such line is named and nothing is
saved.

The file may be in the `--out` folder. But if it's one of the three results, however the paths are
spelled or linked, the run exits with 2 and saves nothing. A file that's bad or can't be read is
refused for that first.

- Gains are relative to the median, in dB, of all the grid's working channels.
- The drive makes up for the channel's gain, and the channel's phase is subtracted from the
  element's.
- A channel that's more than `--max-correction` below the median is *limited*. It's driven as if it
  were just that far below, so that it doesn't drag the whole array down.
- A dead channel gets attenuator code 0 and keeps its usual phase code. The taper doesn't move.
  Within the horizon, its status is `dead` and it's black on the map.

**Channels that aren't listed count toward the median at 0 dB,** so center a file for one sector on
0 dB. Otherwise every channel in it can be limited. If 20 of 48 channels are listed at -10 to -12 dB,
the median is still 0 dB, so all 20 are limited and their differences in gain aren't corrected.

The table's `phase_deg` is the corrected phase, and the cuts show what radiates through the measured
channels. To try it, save the file above as cal.csv, and run:

    out/conformal cylinder --radius 0.06 --rows 4 --columns 24 --row-spacing 0.015 \
      --frequency 10 --taper taylor:25 --azimuth 20 --calibration cal.csv --out tmp/measured

It prints:

    elements: 96
    active: 38
    inactive: 58 (56 beyond the horizon, 1 too weak, 1 dead)
    azimuth cut: beamwidth 14.93°, peak offset -0.13°, highest sidelobe -16.4 dB
    elevation cut: beamwidth 29.54°, peak offset -0.01°, highest sidelobe -25.1 dB
    calibration: 4 listed, 2 dead, 1 limited, beam -0.6 dB

The last line counts over the whole grid, beyond the horizon too. `beam` compares the field in the
steering direction, before quantizing, with the uncalibrated design's on channels that all have the
median gain and no phase error. If there's no field there, the line ends with `no beam`.

## What's proved
The proofs cover the step from computed angles and drives to codes. These hold for every table that
the program computes:

- The table lists each row and column of the grid once, row by row.
- An element that faces further from the beam than the cutoff gets attenuator code 0, and is counted
  as beyond the horizon. No other element is counted that way.
- A dead channel gets attenuator code 0. Within the horizon it's counted as dead, and no other
  element is.
- Every drive is from 0 to 1, and every attenuator code from 0 to the maximum. The strongest drive
  gets the maximum, unless every drive is 0.
- A weaker drive never gets a higher attenuator code than a stronger one.
- Each attenuator code is the nearest one to its drive, unless it was raised. A tie goes to the
  higher code, and a drive of 0 rounds to code 0.
- With `--attenuator-min N`, every working element within the horizon is active, with a code of at
  least N. A code that would round to less becomes N, and the others stay as they round.
- `--attenuator-min` never changes a phase code.
- Every phase code is at least 0 and less than the code count, and wrapping only takes off whole
  turns.
- Toward the beam, every working element's signal arrives in step through its channel, to within
  half a phase code. The pattern's peak can still be off that direction, and the summary says by how
  much.
- The summary's counts of elements are the table's. `active` counts the nonzero attenuator codes,
  `inactive` the rest, and `raised` the codes that were raised.

It's also proved that nothing is saved until the calibration file has been checked against the
results.

"Nearest" allows for the program's rounding. On both kinds of attenuator, a drive is a tie if it's
short of halfway by at most 5e-13 of the strongest drive plus 1e-11 of the halfway level. That's
under a millionth of a dB down to -100 dB, and 0.04 dB at -200 dB. "Half a phase code" allows for a
millionth of a code, plus 1e-15 of the phase before it's wrapped.

Every run checks that no amplitude or drive is negative, infinite or NaN, and that no phase is over
a million turns. If one were, the program would stop before it saved anything.

## What's only tested
None of this is proved:

- **Reading the options and the calibration file.** The tests try each kind of mistake, and read
  back generated files.
- **The geometry.** The positions, the orientations, the angles from the beam, the wavelength and the
  element patterns are checked by hand and against a plain model in textbook trigonometry.
- **The amplitudes and drives within the horizon.** The weightings, the median, the limit and the
  drives are checked by hand and mostly against that model. The tapers are checked against their
  published sidelobes, and the way they're laid over the aperture against its true outline. So it's
  only tested that the right elements there are on, that `--attenuator-min` leaves their drives
  alone, that a drive that should be halfway between two codes comes out near enough to be a tie, and
  that perfect channels give the same table as no file.
- **The level of each code** with `--attenuator-step`, which is checked against a logarithm.
- **The cuts and the summary's `calibration` line,** which are checked by hand and mostly against the
  model, through measured channels too.
- **The beamwidths and sidelobes.** They're checked on patterns whose answers are known. Generated
  patterns check the 0.1 dB rule, that a faint or far-off lobe is measured from its top, and that no
  figure is infinite.
- **Printing and saving.** The tests read back the summary, the CSV and the pictures. They also try a
  failing disk, and two runs at once.
- **Recognizing the calibration file among the results,** however its path is spelled or linked.
- **Finishing.** Generated designs at the options' limits check that no accepted design stops the
  program, by failing the checks above or in any other way.
