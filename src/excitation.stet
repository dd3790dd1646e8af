// Works out each element's exact amplitude and phase, before they're quantized.
import vectors { vec3 }
import extra/space
import ./aperture { Aperture }
import ./design { Design }
import ./surface { Direction, Element, Vector }

// Equalizing boosts an element by at most 20 dB, so that one that's nearly blind toward the beam
// doesn't push all the others to the bottom of the attenuator's range.
const max_boost = 10.0

pub data Excitation {
  element: Element,
  off_axis: F64,   // the angle from its boresight to the beam, in degrees
  amplitude: F64,  // from 0 to 1, relative to the strongest element
  turns: F64,      // its phase advance relative to the origin, which isn't wrapped
}

// Regular grids are full of ties, such as two mirrored elements that are exactly at the cutoff. The
// calls of `round_to` in this module take off the noise that would settle them differently.
fn local_beam(element: Element, beam: Direction) -> Vector {
  element.to_local(beam.frame().z).map(part => part.round_to(13))
}

// Returns the angle from the element's boresight to the beam, in degrees.
pub fn off_axis(element: Element, beam: Direction) -> F64 {
  space.angle_between(local_beam(element, beam), vec3(0.0, 0.0, 1.0)).to_degrees().round_to(9)
}

fn is_beyond_horizon(design: Design, element: Element) -> Bool {
  off_axis(element, design.beam) > design.cutoff
}

// How many wavelengths nearer an element is than the origin to a distant point along the beam. Its
// signal gets there that many turns early.
pub spec fn head_start(design: Design, element: Element) -> F64 {
  element.position.dot(design.beam.frame().z) / design.wavelength()
}

// Returns an excitation for each element, row by row.
pub fn excite(design: Design) -> List<Excitation> {
  claim result.size == design.grid.rows * design.grid.columns
  claim every index, excited in result {
    surface.is_listed_at(design.surface, design.grid, index, excited.element)
  }

  claim every excited in result {
    if off_axis(excited.element, design.beam) > design.cutoff {
      excited.amplitude == 0.0 and excited.off_axis > design.cutoff
    }
  }

  claim every excited in result {
    identical(excited.turns, -head_start(design, excited.element))
  }

  elements = surface.place(design.surface, design.grid)
  in_view = elements.filter(element => not is_beyond_horizon(design, element))
  aperture = Aperture.of(in_view, design.beam)
  strongest = in_view.map(element => strength(design, aperture, element)).max() else 0.0

  elements.map(element => {
    is_off = is_beyond_horizon(design, element) or strongest <= 0.0
    Excitation {
      element,
      off_axis: off_axis(element, design.beam),
      amplitude: if is_off {
        0.0
      } else {
        (strength(design, aperture, element) / strongest).round_to(12)
      },
      turns: -(element.position.dot(design.beam.frame().z) / design.wavelength()),
    }
  })
}

// Returns an element's amplitude, on no particular scale.
fn strength(design: Design, aperture: Aperture, element: Element) -> F64 {
  (across, up) = aperture.locate(element)
  tapered = design.taper.at(across) * design.taper.at(up)
  local = local_beam(element, design.beam)
  gain = design.pattern.gain(local)
  match design.weighting {
    :taper_only => tapered
    :matched => tapered * gain
    :equalize if local.z <= 0.0 or gain <= 0.0 => 0.0
    :equalize => {
      // An element's share of the surface is in proportion to the radius of its row.
      tapered * design.surface.radius_at(element.slant) * min(local.z / gain, max_boost)
    }
  }
}
