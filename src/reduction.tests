import ./readings { Reading }

fn reaction(weight: Weight, arm_in: Arm, cg_height_in: Height = 40) -> Reaction {
  Reaction { arm_in, cg_height_in, readings: [Reading { gross_lb: weight, tare_lb: 0 }] }
}

fn fluid(state: FluidState, counts_in_empty_weight: Bool, weight_lb: Weight, arm_in: Arm) -> Fluid {
  Fluid { state, counts_in_empty_weight, weight_lb, arm_in }
}

// 1,500 lb with a moment of 63,000 lb·in, when it's level.
fn trainer(pitch: Pitch = 0, fluids: [Fluid] = []) -> Figures {
  reduce(pitch, reaction(300, -10), reaction(590, 55), reaction(610, 55), fluids)
}

test "a level aircraft balances at its total moment over its total weight" {
  figures = trainer()
  expect figures.empty_weight_lb == 1500 and figures.moment_lb_in == 63_000 and figures.arm_in == 42
}

test "a level aircraft's arms aren't corrected" (arm: Arm, height: Height) {
  expect corrected_arm(reaction(1, arm, height), 0) == arm
}

test "nose up moves the arms forward, and nose down moves them aft" {
  // 40 × tan 2° is 1.397.
  expect trainer(pitch: 2).nose.arm_in == -11.40 and trainer(pitch: 2).arm_in == 40.60
  expect trainer(pitch: -2).nose.arm_in == -8.60 and trainer(pitch: -2).arm_in == 43.40
  expect corrected_arm(reaction(1, -10_000, 1_000), 45) == -11_000
}

// This tilts a rigid body whose centre of gravity is known, and works out from the lever rule what
// the scales would read. The nose wheel is lower than the mains, so the arms move unequally.
test "the same aircraft has the same balance point at any attitude" {
  pitch: Pitch = each(-12, -3.25, 0, 0.5, 7, 15)
  angle = F64(pitch).to_radians()

  // How far aft of the centre of gravity, at arm 42, each wheel is along the floor.
  nose_aft = (-10.0 - 42.0) * angle.cos() - 44.0 * angle.sin()
  mains_aft = (55.0 - 42.0) * angle.cos() - 40.0 * angle.sin()
  on_nose = Pounds.from_float(150_000.0 * mains_aft / (mains_aft - nose_aft), :half_even)
    else panic("it's small")

  mains = 150_000 - on_nose
  figures =
    reduce(pitch, reaction(on_nose, -10, 44), reaction(mains - 100, 55), reaction(100, 55), [])
  expect figures.empty_weight_lb == 150_000 and figures.arm_in == 42
}

test "a drained fluid that counts is added back, and one aboard that doesn't is taken out" {
  with_oil = trainer(fluids: [fluid(:drained, true, 15, -14)])
  expect with_oil.empty_weight_lb == 1515 and with_oil.moment_lb_in == 62_790
  expect with_oil.arm_in == 41.45

  less_fuel = trainer(fluids: [fluid(:aboard, false, 240, 48)])
  expect less_fuel.empty_weight_lb == 1260 and less_fuel.moment_lb_in == 51_480
  expect less_fuel.arm_in == 40.86
}

test "a fluid that was already as it should be changes nothing" {
  expect trainer(fluids: [fluid(:aboard, true, 15, -14), fluid(:drained, false, 240, 48)])
    == trainer()
}

test "an arm that's half way is rounded to even, on either side of the datum" {
  expect reduce(0, reaction(2, 0), reaction(1, 0.01), reaction(1, 0.01), []).arm_in == 0
  expect reduce(0, reaction(2, 0), reaction(1, 0.03), reaction(1, 0.03), []).arm_in == 0.02
  expect reduce(0, reaction(2, 0), reaction(1, -0.03), reaction(1, -0.03), []).arm_in == -0.02
}

test "an aircraft has to weigh something" {
  expect reduce(0, reaction(0, 0), reaction(0, 50), reaction(0, 50), []) fails :no_weight
  expect trainer(fluids: [fluid(:aboard, false, 1500, 42)]) fails :no_weight
  expect trainer(fluids: [
    fluid(:aboard, false, 1600, 42),
    fluid(:drained, true, 900, 42),
  ]) fails :no_weight
}

test "fluids may move the balance point up to a wheel, and not past it" {
  expect trainer(fluids: [fluid(:drained, true, 500, 94)]).arm_in == 55
  expect trainer(fluids: [fluid(:drained, true, 500, 94.04)]) fails :arm_outside_reactions
  expect trainer(fluids: [fluid(:drained, true, 500, -166)]).arm_in == -10
  expect trainer(fluids: [fluid(:drained, true, 500, -166.04)]) fails :arm_outside_reactions
}
