// Reduces three reactions and the fluids to the empty weight and the arm of its centre of gravity.
import json { Json }
import sql
import ./readings { Readings, is_half_even }
import ./units { Arm, Height, Inches, Pitch, PoundInches, Pounds, Weight }

// What was measured at one wheel. `cg_height_in` is how far the centre of gravity is above the
// point where the wheel meets its scale.
pub data Reaction { arm_in: Arm, cg_height_in: Height, readings: Readings }
pub Reaction is Json { is_saved = true }

// Where a fluid was during the weighing.
pub type FluidState = drained | aboard
pub FluidState is Json
pub FluidState is sql.Row

pub data Fluid is Json, sql.Row {
  state: FluidState,
  counts_in_empty_weight: Bool,
  weight_lb: Weight,
  arm_in: Arm,
}

// A reaction's average net weight, at its corrected arm.
pub data Load is Json { weight_lb: Pounds, arm_in: Inches, moment_lb_in: PoundInches }

// A weighing's figures.
pub data Figures {
  nose: Load,
  left_main: Load,
  right_main: Load,
  fluids_weight_lb: Pounds,  // What was added back, less what was taken out.
  fluids_moment_lb_in: PoundInches,
  empty_weight_lb: Pounds,
  moment_lb_in: PoundInches,
  arm_in: Inches,
}

pub Figures is Json { is_saved = true }

// What either kind of report comes to. An amendment has no other figures.
pub data Totals { empty_weight_lb: Pounds, moment_lb_in: PoundInches, arm_in: Inches }
pub Totals is Json { is_saved = true }

pub fn Figures.totals(self) -> Totals {
  claim result.empty_weight_lb == @empty_weight_lb
    and result.moment_lb_in == @moment_lb_in
    and result.arm_in == @arm_in

  Totals { empty_weight_lb: @empty_weight_lb, moment_lb_in: @moment_lb_in, arm_in: @arm_in }
}

pub type ReductionProblem = no_weight | arm_outside_reactions

// A scale bears what's plumb above it. With the nose up, the plumb line from a wheel's contact
// point reaches the height of the centre of gravity forward of the wheel's own arm.
pub fn corrected_arm(reaction: Reaction, pitch: Pitch) -> Inches {
  shift = F64(reaction.cg_height_in) * F64(pitch).to_radians().tan()
  reaction.arm_in
    - (Inches.from_float(shift, :half_even) else panic("a shift is at most the height"))
}

pub fn moment(weight: Pounds, arm: Inches) -> PoundInches {
  PoundInches.units(weight.units * arm.units)
}

// What this fluid adds to the weight on the scales, which is negative if it's taken out.
pub fn Fluid.adjustment(self) -> Pounds {
  match (@state, @counts_in_empty_weight) {
    (:drained, true) => @weight_lb
    (:aboard, false) => -Pounds(@weight_lb)
    (:drained, false) | (:aboard, true) => 0
  }
}

fn load_of(reaction: Reaction, pitch: Pitch) -> Load {
  claim result.is_of(reaction, pitch)
  claim if every reading in reaction.readings { reading.gross_lb >= reading.tare_lb } {
    result.is_sound()
  }

  (weight_lb, arm_in) = (readings.average_net(reaction.readings), corrected_arm(reaction, pitch))
  Load { weight_lb, arm_in, moment_lb_in: moment(weight_lb, arm_in) }
}

// The weight in tenths of a pound that a fluid has in the empty aircraft, less what it had on the
// scales. This says what `adjustment` does in another way, so keep them apart.
pub spec fn missing_from_scales(fluid: Fluid) -> Int {
  (if fluid.counts_in_empty_weight { fluid.weight_lb.units } else { 0 })
    - (if fluid.state == :aboard { fluid.weight_lb.units } else { 0 })
}

pub spec fn Figures.balances_between_reactions(self) -> Bool {
  (@nose.arm_in <= @arm_in or @left_main.arm_in <= @arm_in or @right_main.arm_in <= @arm_in)
    and (@nose.arm_in >= @arm_in or @left_main.arm_in >= @arm_in or @right_main.arm_in >= @arm_in)
}

spec fn Load.is_sound(self) -> Bool {
  @weight_lb >= 0 and @moment_lb_in.units == @weight_lb.units * @arm_in.units
}

// Whether this is that reaction's average net weight, at its corrected arm.
pub spec fn Load.is_of(self, reaction: Reaction, pitch: Pitch) -> Bool {
  total_net = reaction.readings.sum(r => r.gross_lb.units - r.tare_lb.units)
  is_half_even(@weight_lb.units, total_net, reaction.readings.size)
    and @arm_in == corrected_arm(reaction, pitch)
    and @moment_lb_in.units == @weight_lb.units * @arm_in.units
}

// Whether every total is what the three loads and these fluids come to.
pub spec fn Figures.add_up(self, fluids: [Fluid]) -> Bool {
  on_scales = @nose.weight_lb.units + @left_main.weight_lb.units + @right_main.weight_lb.units
  scale_moment =
    @nose.moment_lb_in.units + @left_main.moment_lb_in.units + @right_main.moment_lb_in.units
  @fluids_weight_lb.units == fluids.sum(fluid => missing_from_scales(fluid))
    and @fluids_moment_lb_in.units
      == fluids.sum(fluid => missing_from_scales(fluid) * fluid.arm_in.units)
    and @empty_weight_lb.units == on_scales + @fluids_weight_lb.units
    and @moment_lb_in.units == scale_moment + @fluids_moment_lb_in.units
    and is_half_even(@arm_in.units, @moment_lb_in.units, @empty_weight_lb.units)
}

// Whether the scales bore more than the fluids that are to be taken out.
spec fn bear_an_aircraft(a: Load, b: Load, c: Load, fluids: [Fluid]) -> Bool {
  a.weight_lb.units + b.weight_lb.units + c.weight_lb.units
    > fluids.sum(fluid => if fluid.state == :aboard and not fluid.counts_in_empty_weight {
      fluid.weight_lb.units
    } else {
      0
    })
}

// Whether the empty aircraft's balance point rounds to an arm that's between those of the loads.
spec fn balance_between(a: Load, b: Load, c: Load, fluids: [Fluid]) -> Bool {
  weight = a.weight_lb.units
    + b.weight_lb.units
    + c.weight_lb.units
    + fluids.sum(fluid => missing_from_scales(fluid))
  total_moment = a.moment_lb_in.units
    + b.moment_lb_in.units
    + c.moment_lb_in.units
    + fluids.sum(fluid => missing_from_scales(fluid) * fluid.arm_in.units)
  low = min(a.arm_in.units, min(b.arm_in.units, c.arm_in.units))
  high = max(a.arm_in.units, max(b.arm_in.units, c.arm_in.units))
  any arm in low..=high { is_half_even(arm, total_moment, weight) }
}

// Why these measurements have no figures, or none if they have. The loads are pinned down by
// `load_of`'s own claim.
pub spec fn problem_in(
  pitch: Pitch,
  nose: Reaction,
  left_main: Reaction,
  right_main: Reaction,
  fluids: [Fluid],
) -> ReductionProblem? {
  (a, b, c) = (load_of(nose, pitch), load_of(left_main, pitch), load_of(right_main, pitch))
  if not bear_an_aircraft(a, b, c, fluids) { return :no_weight }
  if not balance_between(a, b, c, fluids) { return :arm_outside_reactions }
  none
}

pub proof fn only_one_rounding(rounded: Int, total: Int, count: Int) {
  require count > 0, is_half_even(rounded, total, count)
  claim every other: Int {
    if is_half_even(other, total, count) { other == rounded }
  }
}

proof fn mean_is_between(a: Load, b: Load, c: Load, low: Int, high: Int) {
  require a.is_sound(), b.is_sound(), c.is_sound()
  require low <= a.arm_in.units <= high,
    low <= b.arm_in.units <= high,
    low <= c.arm_in.units <= high

  spec weight = a.weight_lb.units + b.weight_lb.units + c.weight_lb.units
  claim low * weight
    <= a.moment_lb_in.units + b.moment_lb_in.units + c.moment_lb_in.units
    <= high * weight
}

proof fn rounding_stays_between(rounded: Int, total: Int, count: Int, low: Int, high: Int) {
  require count > 0, low * count <= total <= high * count, is_half_even(rounded, total, count)
  claim low <= rounded <= high
}

fn balance(nose: Load, left_main: Load, right_main: Load, fluids: [Fluid]) -> Figures {
  spec on_scales = nose.weight_lb.units + left_main.weight_lb.units + right_main.weight_lb.units
  spec total_moment = nose.moment_lb_in.units
    + left_main.moment_lb_in.units
    + right_main.moment_lb_in.units
    + fluids.sum(fluid => missing_from_scales(fluid) * fluid.arm_in.units)

  claim if succeeds {
    result.nose == nose and result.left_main == left_main and result.right_main == right_main
  }

  claim if succeeds { result.add_up(fluids) and result.empty_weight_lb > 0 }
  claim if succeeds { result.balances_between_reactions() }

  claim if not bear_an_aircraft(nose, left_main, right_main, fluids) {
    fails :no_weight
  } else if not balance_between(nose, left_main, right_main, fluids) {
    fails :arm_outside_reactions
  } else {
    succeeds
  }

  // Without fluids, scales that bear some weight always give an answer.
  claim if fluids.is_empty()
      and on_scales > 0
      and nose.is_sound()
      and left_main.is_sound()
      and right_main.is_sound() {
    succeeds
  }

  scale_weight = nose.weight_lb + left_main.weight_lb + right_main.weight_lb
  scale_moment = nose.moment_lb_in + left_main.moment_lb_in + right_main.moment_lb_in

  // Fluids that are added back mustn't hide that the scales bore no aircraft.
  taken_out = fluids.sum(fluid => max(-fluid.adjustment(), 0))
  if scale_weight <= taken_out { fail ReductionProblem.no_weight }

  fluids_weight_lb = fluids.sum(fluid => fluid.adjustment())
  fluids_moment_lb_in = fluids.sum(fluid => moment(fluid.adjustment(), fluid.arm_in))
  empty_weight_lb = scale_weight + fluids_weight_lb
  moment_lb_in = scale_moment + fluids_moment_lb_in
  arm_in = Inches.units(moment_lb_in.div(empty_weight_lb.units, :half_even).units)

  // Only a fluid can move it outside.
  foremost = min(nose.arm_in, min(left_main.arm_in, right_main.arm_in))
  aftmost = max(nose.arm_in, max(left_main.arm_in, right_main.arm_in))
  prove if fluids.is_empty()
      and nose.is_sound()
      and left_main.is_sound()
      and right_main.is_sound() {
    foremost <= arm_in <= aftmost
  } by {
    mean_is_between(nose, left_main, right_main, foremost.units, aftmost.units)
    rounding_stays_between(arm_in.units, total_moment, on_scales, foremost.units, aftmost.units)
  }

  proof only_one_rounding(arm_in.units, moment_lb_in.units, empty_weight_lb.units)
  if arm_in < foremost or arm_in > aftmost { fail ReductionProblem.arm_outside_reactions }

  Figures {
    nose,
    left_main,
    right_main,
    fluids_weight_lb,
    fluids_moment_lb_in,
    empty_weight_lb,
    moment_lb_in,
    arm_in,
  }
}

pub fn reduce(
  pitch: Pitch,
  nose: Reaction,
  left_main: Reaction,
  right_main: Reaction,
  fluids: [Fluid],
) -> Figures {
  claim if succeeds {
    result.empty_weight_lb > 0 and result.balances_between_reactions()
  }

  claim if succeeds {
    result.nose.is_of(nose, pitch)
      and result.left_main.is_of(left_main, pitch)
      and result.right_main.is_of(right_main, pitch)
      and result.add_up(fluids)
  }

  // A weighing is refused only for a reason that's true of it.
  claim if problem_in(pitch, nose, left_main, right_main, fluids) is some(problem) {
    fails problem
  } else {
    succeeds
  }

  // Without fluids, accepted readings that come to any weight always give an answer.
  claim if fluids.is_empty()
      and (every r in nose.readings + left_main.readings + right_main.readings {
        r.gross_lb >= r.tare_lb
      })
      and (readings.average_net(nose.readings) > 0
        or readings.average_net(left_main.readings) > 0
        or readings.average_net(right_main.readings) > 0) {
    succeeds
  }

  balance(load_of(nose, pitch), load_of(left_main, pitch), load_of(right_main, pitch), fluids)
}
