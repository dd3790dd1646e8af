// The weight table: one attenuator code and one phase code for each element.
import ./design { Design }
import ./excitation { Excitation }
import ./hardware { Attenuator }
import ./surface

pub data Weight { exact: Excitation, attenuator_code: Int, phase_code: Int }

// `too_weak` and `dead` are for elements within the horizon. One that's too weak has a working
// channel, but its drive rounds to code 0, and there's no lowest code to raise it to.
pub type Status = active | beyond_horizon | too_weak | dead

pub fn Weight.status(self) -> Status {
  claim (result == :active) == (@attenuator_code != 0)

  if @attenuator_code != 0 { return :active }
  match @exact.held_off {
    some(:beyond_horizon) => :beyond_horizon
    some(:dead) => :dead
    none => :too_weak
  }
}

// Whether `a`'s code has to be at most `b`'s. Equal drives get equal codes, with one exception.
// A lowest code raises a drive of 0, unless that element is beyond the horizon or dead, and so is
// held off (`excitation.HeldOff`). So if `b` is held off, a tie with it doesn't count.
spec fn is_no_stronger(design: Design, a: Weight, b: Weight) -> Bool {
  if design.attenuator.min_code is not none and b.status() is :beyond_horizon | :dead {
    a.exact.drive < b.exact.drive
  } else {
    a.exact.drive <= b.exact.drive
  }
}

// Only `compute` makes one, so these claims hold for every table that's printed or drawn.
pub type WeightTable { pub readonly design: Design, pub readonly weights: List<Weight> }
  // Each element of the grid is listed once, row by row.
  claim @weights.size == @design.grid.rows * @design.grid.columns
  claim every index, weight in @weights {
    surface.is_listed_at(@design.surface, @design.grid, index, weight.exact.element)
  }

  // An element beyond the horizon is off, and is counted as such.
  claim every weight in @weights {
    if excitation.off_axis(weight.exact.element, @design.beam) > @design.cutoff {
      weight.attenuator_code == 0 and weight.status() == :beyond_horizon
    }
  }

  // No other element is counted as beyond it.
  claim every weight in @weights {
    if weight.status() == :beyond_horizon {
      excitation.off_axis(weight.exact.element, @design.beam) > @design.cutoff
    }
  }

  // A dead channel is never on.
  claim every weight in @weights {
    if @design.channel(weight.exact.element).is_dead { weight.attenuator_code == 0 }
  }

  // Those within the horizon are counted as dead, and no other element is.
  claim every weight in @weights {
    (weight.status() == :dead)
      == (@design.channel(weight.exact.element).is_dead
        and not excitation.off_axis(weight.exact.element, @design.beam) > @design.cutoff)
  }

  // The hardware is never given a code that it doesn't have.
  claim every weight in @weights { 0 <= weight.attenuator_code <= @design.attenuator.max_code }
  claim every weight in @weights { 0 <= weight.phase_code < @design.shifter.code_count }

  // No active element is below the lowest code, and with one, none is left too weak.
  claim if @design.attenuator.min_code is some(min_code) {
    every weight in @weights {
      (weight.attenuator_code == 0 or weight.attenuator_code >= min_code)
        and weight.status() != :too_weak
    }
  }

  // A code is never below the one that its drive rounds to. It's above that only to be the lowest.
  claim every weight in @weights {
    rounded = @design.attenuator.code(weight.exact.drive)
    weight.attenuator_code == rounded
      or (weight.attenuator_code > rounded
        and @design.attenuator.min_code == weight.attenuator_code)
  }

  // The strongest element is at full power, unless every element is silent.
  claim (any weight in @weights { weight.attenuator_code == @design.attenuator.max_code })
    or every weight in @weights { weight.exact.drive == 0.0 }

  // Any two drives can be compared, since none is NaN, and quantizing never swaps them.
  claim every weight in @weights { 0.0 <= weight.exact.drive <= 1.0 }
  claim every a in @weights {
    every b in @weights {
      if is_no_stronger(@design, a, b) { a.attenuator_code <= b.attenuator_code }
    }
  }

  // Toward the beam, every signal arrives in step: its phase code takes off its head start, and
  // its channel's phase.
  claim every weight in @weights {
    @design.shifter.gives(weight.phase_code, -excitation.lead(@design, weight.exact.element))
  }

pub fn compute(design: Design) -> WeightTable {
  require design.problem() is none
  claim identical(result.design, design)

  // An element's phase code is its own, and wrapping only takes whole turns off its phase.
  claim every weight in result.weights {
    weight.phase_code == design.shifter.code(weight.exact.turns)
      and identical(weight.exact.turns, -excitation.lead(design, weight.exact.element))
      and weight.exact.turns.abs() <= 1e6
      and (design.shifter.steps(weight.exact.turns) - weight.phase_code) % design.shifter.code_count
        == 0
  }

  weights = excitation.excite(design).map(exact => Weight {
    exact,
    attenuator_code: attenuator_code(design, exact),
    phase_code: design.shifter.code(exact.turns),
  })

  prove every a in weights {
    every b in weights {
      if is_no_stronger(design, a, b) { a.attenuator_code <= b.attenuator_code }
    }
  } by {
    hardware.quantizing_keeps_order(design.attenuator, a.exact.drive, b.exact.drive)
  }

  WeightTable { design, weights }
}

pub proof fn raising_keeps_phase_codes(design: Design, index: Int) {
  require design.problem() is none
  require 0 <= index < design.grid.rows * design.grid.columns

  spec plain = Design { ..design, attenuator: Attenuator { ..design.attenuator, min_code: none } }
  claim if compute(design) returns raised and compute(plain) returns unraised {
    raised.weights[index].phase_code == unraised.weights[index].phase_code
  }

  // Both tables have the same element here, and its phase doesn't depend on the attenuator.
  if compute(design) returns raised and compute(plain) returns unraised {
    a = raised.weights[index].exact
    b = unraised.weights[index].exact
    prove surface.is_listed_at(design.surface, design.grid, index, a.element)
    prove surface.is_listed_at(design.surface, design.grid, index, b.element)
  }
}

fn attenuator_code(design: Design, exact: Excitation) -> Int {
  if exact.held_off is not none { return 0 }  // The lowest code would switch it on.
  design.attenuator.raise(design.attenuator.code(exact.drive))
}

// Whether the attenuator's lowest code took the place of the one that the drive rounds to.
pub fn Weight.is_raised(self, design: Design) -> Bool {
  @attenuator_code != design.attenuator.code(@exact.drive)
}

pub data Counts { active: Int, beyond_horizon: Int, too_weak: Int, dead: Int }

pub fn WeightTable.counts(self) -> Counts {
  claim result.active == @weights.count(weight => weight.attenuator_code != 0)
  claim result.beyond_horizon == @weights.count(weight => weight.status() == :beyond_horizon)
  claim result.dead == @weights.count(weight => weight.status() == :dead)
  claim result.active + result.beyond_horizon + result.too_weak + result.dead == @weights.size

  var counts = Counts { active: 0, beyond_horizon: 0, too_weak: 0, dead: 0 }
  for weight in @weights {
    match weight.status() {
      :active => counts.active += 1
      :beyond_horizon => counts.beyond_horizon += 1
      :too_weak => counts.too_weak += 1
      :dead => counts.dead += 1
    }
  }

  counts
}
