fn item(weight_lb: Weight, arm_in: Arm) -> Item { Item { weight_lb, arm_in } }

fn base_of(totals: Totals) -> Base {
  Base { id: 1, signed_at: Moment.epoch(), totals, foremost_in: -10, aftmost_in: 55 }
}

const trainer = Totals { empty_weight_lb: 1500, moment_lb_in: 63_000, arm_in: 42 }

fn amended(installed: [Item] = [], removed: [Item] = []) -> Totals {
  compute(base_of(trainer), installed, removed)
}

test "what's installed is added, and what's removed is taken away" {
  expect amended(installed: [item(23, -5), item(6.5, 14.25)], removed: [item(27, -5)])
    == Totals { empty_weight_lb: 1502.5, moment_lb_in: 63_112.625, arm_in: 42.01 }
}

test "the moment comes from the base's exact one, and not from its rounded arm" {
  base = base_of(Totals { empty_weight_lb: 1502.5, moment_lb_in: 63_112.625, arm_in: 42.01 })
  expect compute(base, [item(3, 130)], [])
    == Totals { empty_weight_lb: 1505.5, moment_lb_in: 63_502.625, arm_in: 42.18 }
}

test "an arm that's half way is rounded to even, on either side of the datum" {
  expect amended([item(100, 42.08)]).arm_in == 42 and amended([item(100, 42.24)]).arm_in == 42.02
  expect amended([item(1500, -42.01)]).arm_in == 0
  expect amended([item(1500, -42.03)]).arm_in == -0.02
}

test "equipment may move the balance point up to a wheel, and not past it" {
  expect amended([item(500, 94)]).arm_in == 55 and amended([item(500, 94.02)]).arm_in == 55
  expect amended([item(500, 94.04)]) fails :arm_outside_reactions
  expect amended([item(500, -166)]).arm_in == -10
  expect amended([item(500, -166.04)]) fails :arm_outside_reactions
}

test "an amendment needs an item, even if that weighs nothing" {
  expect amended() fails :needs_items
  expect amended([item(0, 9)]) == trainer and amended(removed: [item(0, 9)]) == trainer
}

test "something of the aircraft has to be left, whatever is installed" {
  expect amended(removed: [item(1499.9, 42)]).empty_weight_lb == 0.1
  expect amended(installed: [item(100, 42)], removed: [item(1500, 42)]) fails :no_weight
  expect amended(removed: [item(800, 42), item(800, 42)]) fails :no_weight
}

test "the empty weight may be 1,000,000 lb, and no more" {
  expect amended([item(998_500, 42)]).empty_weight_lb == 1_000_000
  expect amended([item(998_500.1, 42)]) fails :too_heavy
}

test "of several obstacles, the first applies" {
  heavy = [item(1_000_000, 900), item(1_000_000, 900)]
  expect amended(heavy, removed: [item(1500, 42)]) fails :no_weight
  expect amended(heavy) fails :too_heavy
  expect compute(
    base_of(Totals { ..trainer, empty_weight_lb: 2_000_000 }),
    [],
    [],
  ) fails :needs_items
}

test "removing what was installed gives the earlier figures back" (drawn: List<(u8, i8)>) {
  items =
    drawn.first_items(20).map(((weight, arm)) => item(Pounds.units(weight), Inches.units(arm)))
  if items.is_empty() { return }
  expect compute(base_of(amended(items)), [], items) == trainer
}
