// What a report's entries come to, or else what's in the way.
part of report

// ## Obstacles

// Why a draft doesn't come to an empty weight and an arm yet.
pub type Obstacle =
  | needs_pitch
  | needs_readings
  | needs_items
  | no_weight
  | too_heavy
  | arm_outside_reactions

pub Obstacle is Json

table explanation(obstacle: Obstacle, kind: Kind) -> Literal {
  :needs_pitch           | _          => "the pitch hasn't been entered"
  :needs_readings        | _          => "each of the three scales needs readings"
  :needs_items           | _          => "nothing has been installed or removed"
  :no_weight             | :weighing  => "nothing is left of the weight on the scales once fluids are taken out"
  :no_weight             | :amendment => "nothing is left of the base's empty weight once items are removed"
  :too_heavy             | _          => "the empty weight is over 1,000,000 lb"
  :arm_outside_reactions | :weighing  => "the fluids put the balance point outside the three reactions"
  :arm_outside_reactions | :amendment => "the items put the balance point outside the three reactions"
}

table obstacle_of(problem: amendment.AmendmentProblem) -> Obstacle {
  :needs_items           => :needs_items
  :no_weight             => :no_weight
  :too_heavy             => :too_heavy
  :arm_outside_reactions => :arm_outside_reactions
}

// The code and its claims share that table, so this pins it down.
claim every problem: amendment.AmendmentProblem { obstacle_of(problem).name == problem.name }

// What's in the way of its figures, or none if nothing is.
pub spec fn Report.obstacle(self) -> Obstacle? {
  sheet = @sheet else return :needs_pitch
  if sheet.base is some(base) {
    return obstacle_of(
      try amendment.problem_in(base.value, @items(:installed).values(), @items(:removed).values())
    )
  }

  pitch = sheet.pitch_deg else return :needs_pitch
  nose = @reaction(:nose) else return :needs_readings
  left_main = @reaction(:left_main) else return :needs_readings
  right_main = @reaction(:right_main) else return :needs_readings
  problem =
    reduction.problem_in(pitch, nose, left_main, right_main, @fluids.values()) else return none
  if problem == :no_weight { :no_weight } else { :arm_outside_reactions }
}

// ## A weighing's figures

// Whether these are the figures of its pitch, its readings and its fluids.
pub spec fn Report.comes_to(self, figures: Figures) -> Bool {
  @sheet is some(sheet)
    and sheet.pitch_deg is some(pitch)
    and (@reaction(:nose) is some(nose) and figures.nose.is_of(nose, pitch))
    and (@reaction(:left_main) is some(left) and figures.left_main.is_of(left, pitch))
    and (@reaction(:right_main) is some(right) and figures.right_main.is_of(right, pitch))
    and figures.add_up(@fluids.values())
}

fn Report.reduce(self) -> Figures {
  require @sheet?.base is none
  claim if succeeds { @comes_to(result) }
  claim if succeeds {
    result.empty_weight_lb > 0 and result.balances_between_reactions()
  }

  claim if @obstacle() is some(obstacle) { fails obstacle } else { succeeds }

  pitch = @sheet?.pitch_deg else fail Obstacle.needs_pitch
  nose = @reaction(:nose) else fail Obstacle.needs_readings
  left_main = @reaction(:left_main) else fail Obstacle.needs_readings
  right_main = @reaction(:right_main) else fail Obstacle.needs_readings
  reduction.reduce(pitch, nose, left_main, right_main, @fluids.values()) catch problem {
    fail match problem {
      :no_weight => Obstacle.no_weight
      :arm_outside_reactions => Obstacle.arm_outside_reactions
    }
  }
}

// ## An amendment's figures

// Whether these are the figures of its base and its items.
pub spec fn Report.adds_up_to(self, totals: Totals) -> Bool {
  @sheet?.base is some(base)
    and base.value.leads_to(totals, @items(:installed).values(), @items(:removed).values())
}

fn compute(base: Base, equipment: Equipment) -> Totals {
  amendment.compute(base, equipment.installed.values(), equipment.removed.values()) catch problem {
    fail obstacle_of(problem)
  }
}

// ## Either kind's

pub spec fn Report.has_outcome(self, outcome: Outcome) -> Bool {
  match outcome {
    :weighed(figures) => @sheet?.base is none and @comes_to(figures)
    :computed(totals) => @adds_up_to(totals)
  }
}

pub fn Report.work_out(self) -> Outcome {
  claim if succeeds { @has_outcome(result) }
  claim if succeeds {
    match result {
      :weighed(figures) => figures.empty_weight_lb > 0 and figures.balances_between_reactions()
      :computed(totals) => @sheet?.base is some(base) and base.value.balances(totals)
    }
  }

  claim if @obstacle() is some(obstacle) { fails obstacle } else { succeeds }

  if @sheet is some(sheet) and sheet.base is some(base) {
    return :computed(compute(base.value, sheet.equipment.value))
  }

  :weighed(@reduce())
}

// Whether it has saved figures just when it's past being a draft, and they're those of its entries.
pub spec fn Report.figures_match_entries(self) -> Bool {
  sheet = @sheet else return true
  saved = sheet.outcome() else return sheet.status == :draft
  sheet.status != :draft and @has_outcome(saved)
}

// Whether any figures that it has saved are of an aircraft that weighs something, and that balances
// between its wheels.
pub spec fn Report.is_balanced(self) -> Bool {
  sheet = @sheet else return true
  saved = sheet.outcome() else return true
  match saved {
    :weighed(figures) => figures.empty_weight_lb > 0 and figures.balances_between_reactions()
    :computed(totals) => sheet.base is some(base) and base.value.balances(totals)
  }
}
