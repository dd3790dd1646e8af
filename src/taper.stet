// How the amplitude falls from the middle of an aperture to its edges.
import math { pi }

// With no taper, the sidelobes are already 13.3 dB down.
pub type SidelobeDb = F64 where 14.0 <= it <= 100.0

pub type Taper = uniform | cosine | hann | hamming | taylor(SidelobeDb)

// Returns the relative amplitude at a position that runs from -1 at one edge to 1 at the other.
pub fn Taper.at(self, position: F64) -> F64 {
  angle = pi * position
  match self {
    :uniform => 1.0
    :cosine => (angle / 2.0).cos()
    :hann => 0.5 + 0.5 * angle.cos()
    :hamming => 0.54 + 0.46 * angle.cos()
    :taylor(sidelobe_db) => taylor(sidelobe_db, angle)
  }
}

// Taylor's line source (1955), in his notation. N-bar follows the usual rule of 2A² + 1/2, which
// keeps the amplitude from peaking at the edges.
fn taylor(sidelobe_db: SidelobeDb, angle: F64) -> F64 {
  a_squared = (F64(10.0).pow(sidelobe_db / 20.0).acosh() / pi).powi(2)
  n_bar = (2.0 * a_squared + 0.5).round().to_int() else panic("100 dB needs an n-bar of 31")
  sigma_squared = F64(n_bar).powi(2) / (a_squared + (F64(n_bar) - 0.5).powi(2))

  var total = 1.0
  for m in 1..n_bar {
    m_squared = F64(m).powi(2)
    var coefficient = if m % 2 == 1 { 1.0 } else { -1.0 }
    for n in 1..n_bar {
      coefficient *= 1.0 - m_squared / (sigma_squared * (a_squared + (F64(n) - 0.5).powi(2)))
      if n != m { coefficient /= 1.0 - m_squared / F64(n).powi(2) }
    }

    total += coefficient * (F64(m) * angle).cos()
  }

  total
}

pub Taper is Shown {
  fn text(self) -> Text {
    match self {
      :uniform => "uniform"
      :cosine => "cosine"
      :hann => "hann"
      :hamming => "hamming"
      :taylor(sidelobe_db) => "taylor:{sidelobe_db}"
    }
  }
}

pub Taper is FromText {
  misfit = "has to be uniform, cosine, hann, hamming or taylor:DB, where DB is from 14 to 100"

  fn read(text: Str) -> Taper? {
    if text.strip_prefix("taylor:") is some(level) {
      return :taylor(try SidelobeDb.of(try level.to_float()))
    }

    match text {
      "uniform" => :uniform
      "cosine" => :cosine
      "hann" => :hann
      "hamming" => :hamming
      else => none
    }
  }
}
