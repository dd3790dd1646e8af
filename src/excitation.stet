// Works out each element's exact drive and phase, before they're quantized.
//
// A drive takes three steps:
// 1. An element's *strength* is what the weighting and the taper ask of it, on no particular scale.
// 2. Its *amplitude* is its strength as a share of the largest. No calibration changes that.
// 3. Its *drive* is what its channel has to be given to put that out, as a share of the largest
//    drive. With no calibration, it's the same as the amplitude.
import vectors { vec3 }
import extra/space
import ./aperture { Aperture }
import ./calibration { Channel }
import ./design { Design }
import ./hardware { drive_parts }
import ./surface { Direction, Element, Vector }

// Equalizing boosts an element by at most 20 dB, so that one that's nearly blind toward the beam
// doesn't push all the others to the bottom of the attenuator's range.
const max_boost = 10.0

// A strength, or a drive before it's scaled. These come from cosines and powers, which the prover
// can't follow, so each one is checked as it's made. A NaN would otherwise silence the whole array.
type Magnitude = F64 where it >= 0.0 and it.is_finite()

pub data Excitation {
  element: Element,
  held_off: HeldOff?,
  off_axis: F64,   // the angle from its boresight to the beam, in degrees
  amplitude: F64,  // from 0 to 1
  drive: F64,      // from 0 to 1, for the attenuator to round to a code
  turns: F64,      // the phase advance to give its channel, which isn't wrapped
}

// Regular grids are full of ties, such as two mirrored elements that are exactly at the cutoff. The
// rounding in this module takes off the noise that would settle them differently.
pub fn local_beam(element: Element, beam: Direction) -> Vector {
  element.to_local(beam.frame().z).map(part => part.round_to(13))
}

// Returns the angle from the element's boresight to the beam, in degrees.
pub fn off_axis(element: Element, beam: Direction) -> F64 {
  radians = space.angle_between(local_beam(element, beam), vec3(0.0, 0.0, 1.0))
  surface.round_angle(radians.to_degrees())
}

// Why an element has to get attenuator code 0, whatever the options are.
//
// Its drive is 0 too, but that isn't enough to keep it off. `--attenuator-min` raises any other
// element whose drive is 0, such as one that's edge-on to the beam. So the reason is kept in the
// Excitation, where the element's code and its status both go by it.
pub type HeldOff = beyond_horizon | dead

fn held_off(design: Design, element: Element) -> HeldOff? {
  if off_axis(element, design.beam) > design.cutoff { return :beyond_horizon }
  if design.channel(element).is_dead { return :dead }
  none
}

// How many wavelengths nearer an element is than the origin to a distant point along the beam. Its
// signal gets there that many turns early.
pub spec fn head_start(design: Design, element: Element) -> F64 {
  element.position.dot(design.beam.frame().z) / design.wavelength()
}

// How many turns early an element's signal gets there through its channel, with no phase shift.
pub spec fn lead(design: Design, element: Element) -> F64 {
  head_start(design, element) + design.channel(element).turns
}

// Returns an excitation for each element, row by row.
pub fn excite(design: Design) -> List<Excitation> {
  claim result.size == design.grid.rows * design.grid.columns
  claim every index, excited in result {
    surface.is_listed_at(design.surface, design.grid, index, excited.element)
  }

  claim every excited in result {
    identical(excited.off_axis, off_axis(excited.element, design.beam))
      and if excited.off_axis > design.cutoff { excited.drive == 0.0 }
  }

  claim every excited in result {
    if design.channel(excited.element).is_dead { excited.drive == 0.0 }
  }

  // An element is held off just if it's beyond the horizon or dead, and the horizon comes first.
  claim every excited in result {
    (excited.held_off == :beyond_horizon) == (excited.off_axis > design.cutoff)
      and (excited.held_off is none)
        == not (excited.off_axis > design.cutoff or design.channel(excited.element).is_dead)
  }

  claim every excited in result { identical(excited.turns, -lead(design, excited.element)) }

  // Unless every element is silent, the drives are scaled so that the strongest is 1.
  claim every excited in result { 0.0 <= excited.drive <= 1.0 }
  claim (any excited in result { excited.drive == 1.0 })
    or every excited in result { excited.drive == 0.0 }

  elements = surface.place(design.surface, design.grid)
  holds = elements.map(element => held_off(design, element))
  var in_use = List<Element>()
  for index, element in elements {
    if untapered(design, element, holds[index]) > 0.0 { in_use.push(element) }
  }

  aperture = Aperture.of(design, in_use)
  strengths = List.filled_by(elements.size, index => {
    strength(design, aperture, elements[index], holds[index])
  })

  amplitudes = normalize(strengths)
  drives = normalize(List.filled_by(elements.size, index => {
    if holds[index] is not none { return 0.0 }
    unscaled_drive(amplitudes[index], design.channel(elements[index]))
  }))

  // Rounding comes last. A calibration would magnify an amplitude's rounding, by enough to take its
  // drive off a tie between two codes.
  List.filled_by(elements.size, index => {
    element = elements[index]
    nearer = element.position.dot(design.beam.frame().z) / design.wavelength()
    Excitation {
      element,
      held_off: holds[index],
      off_axis: off_axis(element, design.beam),
      amplitude: round_share(amplitudes[index]),
      drive: round_share(drives[index]),
      turns: -(nearer + design.channel(element).turns),
    }
  })
}

fn strength(design: Design, aperture: Aperture, element: Element, hold: HeldOff?) -> Magnitude {
  claim if hold == :beyond_horizon { result == 0.0 }

  full = untapered(design, element, hold)
  if full == 0.0 { return 0.0 }  // It's no part of the aperture.
  (across, up) = aperture.locate(element)
  design.taper.at(across) * design.taper.at(up) * full
}

// Returns 0 for an element that the cutoff or the weighting switches off. A dead channel keeps its
// strength, so that the taper doesn't move.
fn untapered(design: Design, element: Element, hold: HeldOff?) -> Magnitude {
  claim if hold == :beyond_horizon { result == 0.0 }

  if hold == :beyond_horizon { return 0.0 }
  local = local_beam(element, design.beam)
  gain = design.pattern.gain(local)
  match design.weighting {
    :taper_only => 1.0
    :matched => gain
    :equalize if local.z <= 0.0 or gain <= 0.0 => 0.0

    // An element's share of the surface is in proportion to the radius of its row.
    :equalize => design.surface.radius_at(element.slant) * min(local.z / gain, max_boost)
  }
}

// Returns what a working channel has to be given, for it to put out an amplitude. One that rounds
// to 0 is only noise, which no calibration may boost.
fn unscaled_drive(amplitude: F64, channel: Channel) -> Magnitude {
  require 0.0 <= amplitude <= 1.0
  claim if amplitude == 0.0 { result == 0.0 }

  if round_share(amplitude) == 0.0 { 0.0 } else { amplitude / channel.assumed_gain }
}

// Scales the magnitudes so that the largest is 1, unless they're all 0.
fn normalize(magnitudes: [Magnitude]) -> List<F64> {
  claim result.size == magnitudes.size
  claim every index, share in result {
    0.0 <= share <= 1.0 and if magnitudes[index] == 0.0 { share == 0.0 }
  }

  claim if magnitudes.any(magnitude => magnitude > 0.0) {
    any share in result { share == 1.0 }
  }

  largest = magnitudes.max() else 0.0
  magnitudes.map(magnitude => relative(magnitude, largest))
}

fn relative(magnitude: Magnitude, largest: Magnitude) -> F64 {
  require magnitude <= largest
  claim 0.0 <= result <= 1.0
  claim if magnitude == 0.0 { result == 0.0 }
  claim if 0.0 < magnitude and magnitude == largest { result == 1.0 }

  if magnitude == 0.0 { 0.0 } else { magnitude / largest }
}

// Rounds an amplitude or a drive to 12 places. The attenuator's allowance for ties is made to cover
// this rounding, so a change here needs one in `Attenuator.threshold` and its claims.
fn round_share(share: F64) -> F64 {
  require 0.0 <= share <= 1.0
  claim 0.0 <= result <= 1.0
  claim if share == 0.0 or share == 1.0 { result == share }

  // The prover can't follow `round_to`.
  (share * drive_parts).round() / drive_parts
}
