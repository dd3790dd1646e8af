# Reviews

## 2027-01-07, at 6014418
One small bug was found. No rule that must always hold was seen to break.

### Bug: a tie between two attenuator codes often goes to the lower one
With this in tie.csv:

    row,column,gain_db,phase_deg
    0,1,1.5,0

run:

    conformal cylinder --radius 0.15 --rows 1 --columns 3 --arc 18 --row-spacing 0.015 \
      --frequency 10 --attenuator-max 31 --attenuator-step 1 --calibration tie.csv --out o

- **Right answer:** column 1 gets code 30. Its drive is exactly 1.5 dB down, halfway between codes 29
  and 30, and NOTES.md says "A tie between two codes goes to the higher one."
- **What it did:** code 29. A gain of 0.5 or 3.5 goes up, as it should. Of the 31 gains from 0.5 to
  30.5, 13 go down. At 30.5 the element is switched off, though NOTES.md keeps that for one that's
  *more* than half a step below code 1.

It also happens on a linear attenuator with no calibration:

    conformal cone --half-angle 30 --radius 0.06 --rows 6 --columns 1 --arc 18 \
      --row-spacing 0.02 --frequency 10 --elevation 30 --out o

Rows 1, 3 and 5 have 5/6, 3/6 and 1/6 of full amplitude, which is 52.5, 31.5 and 10.5 codes. They
should get 53, 32 and 11, and they got 52, 32 and 11.

The harm is small, since either code is half a step off. But gains that are measured to 0.1 dB often
tie on a 1 dB attenuator, and then the table differs from one that's worked out by the stated rule.

### For the owner to decide
1. **Should `--attenuator-min` raise a channel that's far too strong?** The ticket says so, but one
   such channel can spoil the beam. Take README.md's calibration example, which has a channel at
   +40 dB, and add `--attenuator-max 31 --attenuator-step 0.5`. Its sidelobes are -16.6 and -25.2 dB.
   With `--attenuator-min 1`, that channel radiates 25 dB above full amplitude, and they're -5.2 and
   -7.6 dB. The summary shows those, but gives the reason only as `raised: 1 to code 1`.
2. **Should it raise an element whose drive is 0?** This is question 2 in NOTES.md. Take README.md's
   mast with that attenuator, `--attenuator-min 1` and `--cutoff 120`. It switches on 132 elements
   that face away and add nothing to the beam. And a 10° cone with `--elevation -85 --cutoff 120`
   goes from no active elements to all of them, though none radiates toward the beam.
3. **Should the curve before quantizing stay put in cuts.svg?** The ticket says that it stays as it
   is, and NOTES.md that it sits lower. On README.md's panel it drops by 1.3 dB with
   `--attenuator-min 1`, 4.4 dB with 16 and 10.5 dB with 31. So its sidelobes read that much better
   off the axis than they are. Neither picture says that codes were raised.
4. **Should README.md warn of more designs that miss a taper's sidelobes?** It names two kinds, and
   these cylinders are neither. The summary is right about both.
   - A narrow element: the mast with `--element cos:3` gets -20.2 dB from `taylor:30`.
   - An element that radiates backward: the mast with `--element isotropic --arc 120 --columns 24`,
     steered straight ahead, gets -10.7 dB.
5. **Should a calibration file be protected from the results?** `--calibration o/weights.csv --out o`
   replaces the measurements with the table, and exits with 0. NOTES.md says so.

### What was tried
- About 5,000 random cylinders and cones, with and without a calibration and a lowest code, against
  a separate model of the horizon, the untapered drives, the codes, the phases and the cuts. The
  tables all agreed, apart from ties, which that check allowed either way. The cuts' measurements
  differed 22 times, apparently at kinks, flat tops and beams with almost no field. The model samples
  more finely, and none was taken for a bug.
- About 2,600 tapered designs, each against itself mirrored, flipped, scaled, turned by 360°, nudged
  and raised. On a few staggered cones, a nudge of 0.0001° moves an amplitude by up to 0.3. That
  seems to be an element in line with a step in the outline, which NOTES.md's rule allows.
- Bad and odd option values. Calibration files with odd numbers, quotes, repeats and two headers,
  and read through a link, a pipe and standard input. The table fed back as a calibration.
- An `--out` that's a file, a link or holds links, and eight runs at once into one folder.
- 100,000 elements (13 s), a ring of 4,096 columns (5 s), and the widest surface allowed (7 s).
- Both pictures of a calibrated and raised cone, in a browser.

## 2027-01-07, a second look, at 4d79e0b
Two small bugs were found, both in the cuts' printed measurements. Neither touches weights.csv, and
no rule that must always hold was seen to break. The tie bug and the five questions above are still
open.

### Bug 1: the same pattern gets a highest sidelobe of -27.5 dB or -21.4 dB
Run this with `--azimuth 28`, and then with `--azimuth 28.02`:

    conformal cylinder --radius 0.08 --rows 1 --columns 32 --row-spacing 0.015 --frequency 10 \
      --element cos:0.75 --taper hamming --phase-codes 16 --azimuth 28 --out o

- **Right answer:** the same sidelobe both times. The two tables have the same codes, and at
  elevation 0 both azimuth cuts go around the same circle, so it's one pattern. Its main lobe has a
  ripple on its flank, at -21.4 dB and 0.001 dB deep. Either that's a sidelobe or it isn't.
- **What it did:** `highest sidelobe -27.5 dB` at 28, and `highest sidelobe -21.4 dB` at 28.02.

README.md tells the engineer to check this figure, and a design can pass or fail a -25 dB limit by
luck. Of 4,000 small rings that were nudged like this, 44 moved by over 2 dB with no change of code.
All had an exponent below 1, and most `cos:0.5`. None of the 815 with the default `cos:1` did.

### Bug 2: far down a narrow element's pattern, the main lobe is reported as its own sidelobe

    conformal cylinder --radius 0.15 --rows 12 --columns 1 --row-spacing 0.015 --frequency 10 \
      --element cos:20 --azimuth 70 --out o

- **Right answer:** `azimuth cut: beamwidth 21.27°, peak offset -70.00°, no sidelobes`. One column's
  azimuth cut is just cos^20, which has one lobe. NOTES.md says that the main lobe is the one that
  holds the steering direction, and that beamwidths are between the half-power points. With
  `--azimuth 60`, it does print 21.27°, -60.00° and no sidelobes.
- **What it did:** `azimuth cut: beamwidth 140.72°, peak offset 0.00°, highest sidelobe 186.4 dB`.

`cos:15` at azimuth 74 does the same, and a cone with `cos:700` printed `highest sidelobe Infinity
dB`. The harm is small, since such a design is useless and the sidelobe is plainly absurd. But the
peak offset says that the beam is on target when it's 70° off.

### For the owner to decide
1. **Should unlisted channels count toward the median?** NOTES.md says that they have 0 dB. So
   measuring only the sector in use, in absolute gains, can correct no gain at all. Take README.md's
   mast steered straight ahead, and list its 312 channels in columns 19 to 44 at -12 dB, with 2 dB
   of scatter. All are limited, and the codes are the same as with no file. The elevation sidelobe
   is -26.7 dB, where the same file centered on 0 dB gets -30.2. The summary does say `312 limited`.
2. **Should lengths in millimeters be caught sooner?** The limit of 100,000 wavelengths lets them
   through. A cylinder of 100 by 256 elements at 10 GHz takes 2 s with `--radius 0.6 --row-spacing
   0.015`. With `--radius 600 --row-spacing 15` it kept four cores busy and had printed nothing when
   it was stopped, after 200 s.

### What was tried
- The cuts' measurements, where the first review left 22 differences untraced. About 2,800 ordinary
  designs were compared with a model that's sampled every 0.01°. Of 121 cuts that differed, 116 had
  an exponent below 1, which led to bug 1. The other five differed in sidelobes below -47 dB.
- 8,000 designs at the limits of the options, such as rows next to the tip, angles a hair from 0 and
  90, the smallest floats and 32-bit codes. None panicked, each count of active elements matched its
  table, and every picture was well-formed XML with no NaN.
- 2,500 tapered designs, turned by whole columns, with unused columns cut away, and as 0° cones. The
  amplitudes agreed, and so did the map's tooltips with the table. Seven summaries differed. The six
  that were read are symmetric beams along the axis with two equal peaks, where either can be named.
- The release that README.md says to build, with each spelling of `--out` and odd folder names. A
  folder or a pipe in place of a result, a limit on file size and a closed output all exit with 1.
- Calibration files that are cut short, in UTF-16, or have semicolons, bare CRs or a spreadsheet's
  empty rows. Each is refused at the right line, unless the cut leaves a valid file.
- Both pictures of a disc, a single ring, a panel that's steered down and a cone along its axis.
