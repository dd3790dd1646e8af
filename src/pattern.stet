// The field that one element radiates, in its own frame.
import ./surface { Vector }

// A smaller cosine than this is rounding error. A low exponent would make a strong field of it, and
// an element that's edge-on to a whole cut would flicker from one sample to the next.
const edge_on_cosine = 5e-14

pub type Exponent = F64 where it >= 0.0 and it.is_finite()

// `cosine` is cos^q of the angle from boresight, and is silent behind the element. It has one q for
// the plane across the surface, and one for the plane along it.
pub type ElementPattern = isotropic | cardioid | cosine(across: Exponent, along: Exponent)

// Returns the field toward a unit vector in the element's frame, which is 1 at boresight.
pub fn ElementPattern.gain(self, local: Vector) -> F64 {
  match self {
    :isotropic => 1.0
    :cardioid => (1.0 + local.z) / 2.0
    :cosine(across, along) => cosine_gain(across, along, local)
  }
}

// Between the two planes, their patterns are blended by the angle around the boresight.
fn cosine_gain(across: F64, along: F64, local: Vector) -> F64 {
  if local.z < edge_on_cosine { return 0.0 }
  sideways = local.xy().length_squared()
  if sideways == 0.0 { return 1.0 }

  cosine = min(local.z, 1.0)  // Rounding can leave a unit vector slightly long.
  if across == along { return cosine.pow(across) }
  share = local.x * local.x / sideways
  share * cosine.pow(across) + (1.0 - share) * cosine.pow(along)
}

pub ElementPattern is Shown {
  fn text(self) -> Text {
    match self {
      :isotropic => "isotropic"
      :cardioid => "cardioid"
      :cosine(across, along) if across == along => "cos:{across}"
      :cosine(across, along) => "cos:{across},{along}"
    }
  }
}

pub ElementPattern is FromText {
  misfit = "has to be isotropic, cardioid, cos:Q or cos:Q,Q, where Q is at least 0"

  fn read(text: Str) -> ElementPattern? {
    if text == "isotropic" { return :isotropic }
    if text == "cardioid" { return :cardioid }
    (across, along) = (try text.strip_prefix("cos:")).cut(',')
    :cosine(try read_exponent(across), try read_exponent(along else across))
  }
}

fn read_exponent(text: Str) -> Exponent? { Exponent.of(try text.to_float()) }
