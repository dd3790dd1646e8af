// The results as text: the weight table as CSV, and a summary for a person.
import ./calibration { Calibration }
import ./design { Design }
import ./far_field { Cut }
import ./lobes
import ./weights { Weight, WeightTable }

// Like `to_fixed`, but a tiny negative number prints as 0.00 and not as -0.00.
pub fn fixed(number: F64, places: Int) -> Text { (number.round_to(places) + 0.0).to_fixed(places) }

// Returns the exact phase in degrees, from 0 up to 360.
fn phase_degrees(weight: Weight) -> F64 {
  (weight.exact.turns * 360.0).round_to(3).floor_mod(360.0)
}

// The column that's headed `amplitude` holds the drive.
pub fn table_csv(table: WeightTable) -> Text {
  var csv =
    "row,column,attenuator_code,phase_code,status,amplitude,phase_deg,off_axis_deg,x_m,y_m,z_m\n"
  for weight in table.weights {
    exact = weight.exact
    element = exact.element
    cells: List<Text> = [
      "{element.row}",
      "{element.column}",
      "{weight.attenuator_code}",
      "{weight.phase_code}",
      weight.status().name,
      fixed(exact.drive, 6),
      fixed(phase_degrees(weight), 3),
      fixed(exact.off_axis, 3),
      fixed(element.position.x, 6),
      fixed(element.position.y, 6),
      fixed(element.position.z, 6),
    ]
    csv.add("{cells.join(",")}\n")
  }

  csv
}

// The counts that a reader of the table would get.
spec fn count_lines(table: WeightTable) -> [u8] {
  on = table.weights.count(weight => weight.attenuator_code != 0)
  off = table.weights.size - on
  beyond = table.weights.count(weight => weight.status() == :beyond_horizon)
  dead = table.weights.count(weight => weight.status() == :dead)
  "elements: {table.weights.size}\nactive: {on}\n".bytes
    + "inactive: {off} ({beyond} beyond the horizon, {off - beyond - dead} too weak".bytes
    + if table.design.calibration is none { ")\n".bytes } else { ", {dead} dead)\n".bytes }
}

// Counts the codes that aren't the ones that their drives round to.
spec fn raised_line(table: WeightTable) -> [u8] {
  attenuator = table.design.attenuator
  changed =
    table.weights.count(weight => weight.attenuator_code != attenuator.code(weight.exact.drive))
  if attenuator.min_code is some(min_code) {
    "raised: {changed} to code {min_code}\n".bytes
  } else {
    "".bytes
  }
}

pub fn summary(table: WeightTable, cuts: [Cut]) -> Text {
  claim result.starts_with(count_lines(table) + raised_line(table))

  counts = table.counts()
  inactive = counts.beyond_horizon + counts.too_weak + counts.dead
  dead = if table.design.calibration is none { "" } else { ", {counts.dead} dead" }
  var text = """
    elements: {table.weights.size}
    active: {counts.active}
    inactive: {inactive} ({counts.beyond_horizon} beyond the horizon, {counts.too_weak} too weak{dead})

    """
  if table.design.attenuator.min_code is some(min_code) {
    raised = table.weights.count(weight => weight.is_raised(table.design))
    text.add("raised: {raised} to code {min_code}\n")
  }

  prove text.bytes == count_lines(table) + raised_line(table)
  for cut in cuts { text.add("{cut.plane.name} cut: {describe_lobes(cut)}\n") }
  if table.design.calibration is some(measured) {
    text.add("calibration: {describe_channels(table, measured)}, {describe_beam(table)}\n")
  }

  text
}

// These counts take in the elements beyond the horizon.
fn describe_channels(table: WeightTable, measured: Calibration) -> Text {
  channels = table.weights.map(weight => table.design.channel(weight.exact.element))
  dead = channels.count(channel => channel.is_dead)
  limited = channels.count(channel => channel.is_limited)
  "{measured.listed.size} listed, {dead} dead, {limited} limited"
}

fn describe_beam(table: WeightTable) -> Text {
  // A field can be near the smallest float, so either can underflow alone, and so can their ratio.
  (calibrated, ideal) = far_field.beam_fields(table)
  if calibrated == 0.0 or ideal == 0.0 { return "no beam" }
  "beam {fixed(lobes.decibels(calibrated) - lobes.decibels(ideal), 1)} dB"
}

// Describes the pattern that the codes give.
pub fn describe_lobes(cut: Cut) -> Text {
  measured = lobes.measure(cut.coded) else return "no beam"
  sidelobes = if measured.sidelobe_db is some(level) {
    "highest sidelobe {fixed(level, 1)} dB"
  } else {
    "no sidelobes"
  }

  "beamwidth {fixed(measured.width, 2)}°, peak offset {fixed(measured.peak_offset, 2)}°, {sidelobes}"
}

// Returns a line about the array, and a line about how it's steered.
pub fn describe_design(design: Design) -> (Text, Text) {
  (surface, grid, beam) = (design.surface, design.grid, design.beam)
  shape = if surface.half_angle == 0.0 { "Cylinder" } else { "{surface.half_angle}° cone" }
  scale = if design.attenuator.step_db is some(step) { "{step} dB apart" } else { "linear" }
  array: List<Text> = [
    "{shape} of radius {surface.radius} m",
    "{grid.rows} × {grid.columns} elements over {grid.arc}°",
    "row spacing {grid.row_spacing} m",
    "{design.frequency} GHz",
    "element {design.pattern}",
  ]
  steering: List<Text> = [
    "Beam at azimuth {beam.azimuth}°, elevation {beam.elevation}°",
    "cutoff {design.cutoff}°",
    "taper {design.taper}",
    "weighting {design.weighting.name.replace("_", "-")}",
    "attenuator codes 0 to {design.attenuator.max_code}, {scale}",
    "{design.shifter.code_count} phase codes",
  ]
  (array.join(" · "), steering.join(" · "))
}
