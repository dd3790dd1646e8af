#!/bin/sh
# Runs the built program, $PROGRAM, on arrays of a real size, and checks the saved table against
# the rules with nothing but awk. It runs in an empty folder.
set -eu

# Takes the beam's azimuth and elevation, the half angle, and then the rest of the command line.
check() {
  azimuth=$1 elevation=$2 lean=$3
  shift 3
  "$PROGRAM" "$@" --azimuth "$azimuth" --elevation "$elevation" --frequency 10 --cutoff 70 \
    --attenuator-max 31 --phase-codes 48 --out out > summary

  # In order of amplitude, so that a swap shows as a code that goes down.
  tail -n +2 out/weights.csv | LC_ALL=C sort -t, -k6,6n -k3,3n |
    LC_ALL=C awk -F, -v az="$azimuth" -v el="$elevation" -v lean="$lean" '
      function refuse(why) { print why ": " $0 > "/dev/stderr"; exit 1 }
      BEGIN { degree = atan2(0, -1) / 180; az *= degree; el *= degree; lean *= degree }
      {
        facing = cos(lean) * cos(el) * cos(atan2($10, $9) - az) + sin(lean) * sin(el)
        if (facing < cos(70.01 * degree) && $3 != 0) refuse("on beyond the horizon")
        if ($3 < 0 || $3 > 31 || $4 < 0 || $4 >= 48) refuse("a code is out of range")
        if ($3 < previous) refuse("two amplitudes were swapped")
        previous = $3
        if ($6 < 0 || $6 > 1) refuse("an amplitude is out of range")

        turns = (($9 * cos(az) + $10 * sin(az)) * cos(el) + $11 * sin(el)) / 0.0299792458 + $4 / 48
        if (cos(turns * 360 * degree) < cos(3.77 * degree)) refuse("out of step")
        if ($3 != 0) active++; else if ($8 > 70) beyond++; else weak++
      }
      END {
        if (previous != 31) refuse("the strongest element is not at full power")
        print "elements: " NR
        print "active: " active
        printf "inactive: %d (%d beyond the horizon, %d too weak)\n", beyond + weak, beyond, weak
      }
    ' > counted
  head -n 3 summary | diff counted -
  grep -q '>Element map<' out/map.svg
  grep -q '>Pattern cuts<' out/cuts.svg
}

check 37 -12 0 cylinder --radius 0.6 --rows 100 --columns 256 --row-spacing 0.015 --taper taylor:30
check -150 40 15 cone --radius 0.3 --half-angle 15 --rows 40 --columns 96 --row-spacing 0.015 \
  --stagger --element cos:1.5,1 --taper hamming --attenuator-step 0.5

# The first example in README.md.
"$PROGRAM" cylinder --radius 0.15 --rows 12 --columns 64 --row-spacing 0.015 --frequency 10 \
  --taper taylor:30 --azimuth 40 --elevation 15 --out mast > summary
diff - summary <<END
elements: 768
active: 312
inactive: 456 (456 beyond the horizon, 0 too weak)
azimuth cut: beamwidth 6.72°, peak offset 0.00°, highest sidelobe -28.3 dB
elevation cut: beamwidth 10.96°, peak offset -0.21°, highest sidelobe -29.0 dB
END

# README.md warns that these two miss their taper's sidelobes.
mast="cylinder --radius 0.15 --rows 12 --row-spacing 0.015 --frequency 10 --taper taylor:30"
"$PROGRAM" $mast --columns 64 --azimuth 40 --elevation 15 --element cos:3 --out mast > summary
grep -q '^azimuth cut: .* sidelobe -20\.2 dB$' summary
"$PROGRAM" $mast --columns 24 --arc 120 --element isotropic --out mast > summary
grep -q '^azimuth cut: .* sidelobe -10\.7 dB$' summary

# A large array with every channel listed, last first. The gains are from -3 to 3 dB, so none is
# limited, and each element should put out just what it would with no calibration.
awk 'BEGIN {
  print "row,column,gain_db,phase_deg"
  for (i = 25599; i >= 0; i--) {
    gain = i % 97 == 0 ? "dead" : (i * 37 % 61 - 30) / 10
    print int(i / 256) "," i % 256 "," gain "," i * 7919 % 72001 - 36000
  }
}' > measured.csv
large="cylinder --radius 0.6 --rows 100 --columns 256 --row-spacing 0.015 --frequency 10"
"$PROGRAM" $large --taper taylor:30 --azimuth 37 --out plain > /dev/null
"$PROGRAM" $large --taper taylor:30 --azimuth 37 --calibration measured.csv --out corrected > summary
LC_ALL=C awk -F, '
  function refuse(why) { print why ": " $0 > "/dev/stderr"; failed = 1; exit 1 }
  BEGIN { degree = atan2(0, -1) / 180 }
  FNR == 1 { file++; next }
  { at = $1 "," $2 }
  file == 1 { gain[at] = $3; phase[at] = $4; next }
  file == 2 { code[at] = $4; status[at] = $5; amplitude[at] = $6; degrees[at] = $7; next }
  gain[at] == "dead" && ($3 != 0 || $4 != code[at]) { refuse("a dead channel has the wrong codes") }
  status[at] == "beyond_horizon" {
    if ($3 != 0 || $5 != "beyond_horizon") refuse("on beyond the horizon")
    next
  }
  gain[at] == "dead" { if ($5 != "dead") refuse("not marked as dead"); next }
  {
    error = $4 * 360 / 64 + phase[at] - degrees[at]
    if (cos(error * degree) < cos(2.814 * degree)) refuse("out of step")

    ratio = $6 * 10 ^ (gain[at] / 20) / amplitude[at]
    if (!checked++) first = ratio
    if (ratio < 0.999 * first || ratio > 1.001 * first) refuse("the gain is not corrected")
  }
  END { if (!failed && checked < 10000) refuse("too few elements were checked") }
' measured.csv plain/weights.csv corrected/weights.csv
grep -q '^calibration: 25600 listed, 264 dead, 0 limited, beam -3\.0 dB$' summary

# With a lowest code, that table should differ only in the low codes of working elements in view.
"$PROGRAM" $large --taper taylor:30 --azimuth 37 --calibration measured.csv --attenuator-min 9 \
  --out raised > raised_summary
awk -F, -v OFS=, '
  ($5 == "active" || $5 == "too_weak") && $3 < 9 { $3 = 9; $5 = "active"; raised++ }
  { print }
  END { print "raised: " raised " to code 9" > "counted"; exit raised < 1000 }
' corrected/weights.csv > expected.csv
cmp expected.csv raised/weights.csv
sed -n 4p raised_summary | diff counted -
[ "$(tail -n 1 raised_summary)" = "$(tail -n 1 summary)" ]

# On a real disk, and under the limits in package.stet, a result may be a link to the calibration
# file. That's a mistake in the options, and a link to any other file still can't be saved.
check_link() {
  file=$1 target=$2 expected=$3 message=$4 status=0
  rm -rf linked
  mkdir linked
  cp measured.csv linked/measured.csv
  ln -s "$target" linked/weights.csv
  "$PROGRAM" $large --cutoff 1 --calibration "$file" --out linked 2> errors || status=$?
  [ "$status" = "$expected" ]
  grep -q "^conformal: .*$message" errors
  [ "$(echo linked/*)" = "linked/measured.csv linked/weights.csv" ]
  cmp measured.csv linked/measured.csv
}

check_link measured.csv ../measured.csv 2 --calibration
check_link measured.csv "$PWD/measured.csv" 2 --calibration
check_link linked/measured.csv measured.csv 2 --calibration
check_link linked/measured.csv ../linked/measured.csv 2 --calibration
check_link measured.csv ../summary 1 weights.csv

# A link that leads out of the folder can't be read as the calibration file either.
check_link linked/weights.csv ../measured.csv 1 weights.csv

# A summary that can't be printed is a failure.
if [ -c /dev/full ]; then
  status=0
  "$PROGRAM" cylinder --radius 1 --rows 1 --columns 3 --row-spacing 1 --frequency 1 --out lost \
    > /dev/full 2> errors || status=$?
  [ "$status" = 1 ]
  grep -q "the summary was lost" errors
fi

"$PROGRAM" --help | grep -q usage
