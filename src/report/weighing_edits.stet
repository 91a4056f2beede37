// Opening a weighing, and entering its details, its scales and its fluids.
part of report

// ## Details

pub fn Report.open(edit self, details: Details, mechanic: Str, now: Moment) {
  claim succeeds == ((old @sheet) is none and names.prints_as_written(details.aircraft))
  spec opened = Sheet {
    aircraft: details.aircraft,
    mechanic,
    opened_at: now,
    tolerance_lb: details.tolerance_lb,
    pitch_deg: details.pitch_deg,
  }

  claim if succeeds { @sheet == some(opened) }

  if @sheet is not none { fail error.conflict("that weighing is already open") }
  check_name(details.aircraft, of: "aircraft")
  Details { aircraft, tolerance_lb, pitch_deg } = details
  @sheet = Sheet { aircraft, mechanic, opened_at: now, tolerance_lb, pitch_deg }
}

// What a PATCH is applied to. An amendment is refused as it would be for any other edit.
pub fn Report.details_to_patch(self) -> Details {
  sheet = @sheet else fail error.not_found()
  if sheet.details() is some(details) { return details }
  check_status(sheet.status, needed: :draft)
  fail wrong_kind(needed: :weighing)
}

pub fn Report.set_details(edit self, details: Details) {
  claim succeeds
    == ((old self).is_draft_of(:weighing)
      and names.prints_as_written(details.aircraft)
      and every _, row in old @reactions {
        readings.are_acceptable(row.measured.value.readings, details.tolerance_lb)
      })

  claim if succeeds { @sheet?.details() == some(details) and @has_status(:draft) }
  claim @reactions == old @reactions and @fluids == old @fluids

  @begin_edit_of(:weighing)
  edit sheet = @sheet else fail error.not_found()
  check_name(details.aircraft, of: "aircraft")
  for _, row in @reactions { check_readings(row.measured.value, details.tolerance_lb) }
  sheet.aircraft = details.aircraft
  sheet.tolerance_lb = details.tolerance_lb
  sheet.pitch_deg = details.pitch_deg
}

// ## Scales

fn check_readings(reaction: Reaction, tolerance: Weight) {
  problem = readings.problem_with(reaction.readings, tolerance) else return
  fail match problem {
    :negative_net => error.new(422, "a reading's tare is more than its gross", code: "negative_net")
    :disagree(spread) => error.new(
      422,
      "a scale's readings differ by {spread} lb, and the tolerance is {tolerance} lb",
      code: "readings_disagree",
    )
  }
}

// Replaces whatever that scale had.
pub fn Report.set_reaction(edit self, scale: Scale, reaction: Reaction) {
  claim if (old @sheet) is some(before) and before.status == :draft {
    succeeds
      == (before.tolerance_lb is some(allowed)
        and readings.are_acceptable(reaction.readings, allowed))
  }

  claim if succeeds {
    @reaction(scale) == some(reaction) and @is_next_revision_of(old self)
  }

  claim every other: Scale {
    other == scale or @reaction(other) == (old self).reaction(other)
  }

  claim @fluids == old @fluids

  @begin_edit_of(:weighing)
  check_readings(reaction, @sheet?.tolerance_lb else panic("a weighing has a tolerance"))
  @reactions[scale.name] = ReactionRow { measured: json.AsText(reaction) }
}

pub fn Report.clear_reaction(edit self, scale: Scale) {
  claim succeeds == ((old self).is_draft_of(:weighing) and (old self).reaction(scale) is not none)
  claim if succeeds { @reaction(scale) is none and @is_next_revision_of(old self) }
  claim every other: Scale {
    other == scale or @reaction(other) == (old self).reaction(other)
  }

  claim @fluids == old @fluids

  @begin_edit_of(:weighing)
  _ = error.found(@reactions.swap_remove(scale.name))
}

// ## Fluids

// Replaces any fluid of exactly that name.
pub fn Report.set_fluid(edit self, name: Name, fluid: Fluid) {
  claim succeeds
    == ((old self).is_draft_of(:weighing)
      and names.prints_as_written(name)
      and ((old @fluids).has(name)
        or ((old @fluids).size < 100
          and every saved, _ in old @fluids { not names.are_alike(saved, name) })))
  claim if succeeds {
    @fluids.get(name) == some(fluid) and @is_next_revision_of(old self)
  }

  claim every other: Text {
    other == name or @fluids.get(other) == (old @fluids).get(other)
  }

  claim @reactions == old @reactions

  @begin_edit_of(:weighing)
  check_entry_name(@fluids, name, :fluid)
  @fluids[name] = fluid
}

pub fn Report.remove_fluid(edit self, name: Str) {
  claim succeeds == ((old self).is_draft_of(:weighing) and (old @fluids).has(name))
  claim if succeeds { not @fluids.has(name) and @is_next_revision_of(old self) }
  claim every other: Text {
    other == name or @fluids.get(other) == (old @fluids).get(other)
  }

  claim @reactions == old @reactions

  @begin_edit_of(:weighing)
  _ = error.found(@fluids.swap_remove(name))
}
