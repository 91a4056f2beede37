// Opening an amendment, entering its items, and moving it onto another base.
part of report

// ## Opening

// Whether those have this report's own aircraft, date and saved figures, and its chain's outermost
// arms.
pub spec fn Report.is_copied_in(self, base: Base, aircraft: Text) -> Bool {
  sheet = @sheet else return false
  if sheet.aircraft != aircraft { return false }
  if sheet.signature?.value.signed_at != some(base.signed_at) { return false }
  saved = sheet.outcome() else return false
  match saved {
    :weighed(figures) => {
      arms = [figures.nose.arm_in, figures.left_main.arm_in, figures.right_main.arm_in]
      base.totals.empty_weight_lb == figures.empty_weight_lb
        and base.totals.moment_lb_in == figures.moment_lb_in
        and base.totals.arm_in == figures.arm_in
        and arms.has(base.foremost_in)
        and arms.has(base.aftmost_in)
        and every arm in arms { base.foremost_in <= arm <= base.aftmost_in }
    }
    :computed(totals) => base.totals == totals
      and sheet.base is some(earlier)
      and base.foremost_in == earlier.value.foremost_in
      and base.aftmost_in == earlier.value.aftmost_in
  }
}

// Returns the base and the aircraft that an amendment takes from this report, as it's opened or
// moved. `id` is this one's number.
pub fn Report.as_base(self, id: Int) -> (Base, Name) {
  claim succeeds == (@sheet?.signature is not none)
  claim if succeeds { result.0.id == id and @is_copied_in(result.0, result.1) }

  sheet = @sheet else fail error.not_found()
  signature = sheet.signature?.value
    else fail error.conflict("only a signed report can be amended", code: "not_signed")
  signed_at = signature.signed_at
  base = match sheet.outcome() else panic("a signed report has figures") {
    :weighed(figures) => {
      Figures { nose, left_main, right_main, .. } = figures
      Base {
        id,
        signed_at,
        totals: figures.totals(),
        foremost_in: min(nose.arm_in, min(left_main.arm_in, right_main.arm_in)),
        aftmost_in: max(nose.arm_in, max(left_main.arm_in, right_main.arm_in)),
      }
    }
    :computed(totals) => {
      earlier = sheet.base?.value else panic("an amendment has a base")
      Base { ..earlier, id, signed_at, totals }
    }
  }

  (base, sheet.aircraft)
}

// `aircraft` is the base's. It isn't checked, since a signed report can be amended whatever it's
// named.
pub fn Report.open_amendment(edit self, base: Base, aircraft: Name, mechanic: Str, now: Moment) {
  claim succeeds == ((old @sheet) is none)
  claim if succeeds {
    @sheet == some(Sheet { aircraft, mechanic, opened_at: now, base: json.AsText(base) })
  }

  if @sheet is not none { fail error.conflict("that amendment is already open") }
  @sheet = Sheet { aircraft, mechanic, opened_at: now, base: json.AsText(base) }
}

// ## Items

// Replaces any item of exactly that name in that list, whatever the other list has.
pub fn Report.set_item(edit self, list: ItemList, name: Name, item: Item) {
  spec before = (old self).items(list)
  claim succeeds
    == ((old self).is_draft_of(:amendment)
      and names.prints_as_written(name)
      and (before.has(name)
        or (before.size < 100 and every saved, _ in before { not names.are_alike(saved, name) })))
  claim if succeeds { @items(list).get(name) == some(item) and @has_status(:draft) }

  claim every any_list: ItemList, other: Text {
    (any_list == list and other == name)
      or @items(any_list).get(other) == (old self).items(any_list).get(other)
  }

  @begin_edit_of(:amendment)
  edit sheet = @sheet else fail error.not_found()
  edit items = sheet.equipment.value.items(list)
  check_entry_name(items, name, :item)
  items[name] = item
}

pub fn Report.clear_item(edit self, list: ItemList, name: Str) {
  claim succeeds == ((old self).is_draft_of(:amendment) and (old self).items(list).has(name))
  claim if succeeds { not @items(list).has(name) and @has_status(:draft) }

  claim every any_list: ItemList, other: Text {
    (any_list == list and other == name)
      or @items(any_list).get(other) == (old self).items(any_list).get(other)
  }

  @begin_edit_of(:amendment)
  edit sheet = @sheet else fail error.not_found()
  _ = error.found(sheet.equipment.value.items(list).swap_remove(name))
}

// ## Moving

// Fails unless it's an amendment that can still be moved.
pub fn Sheet.base_to_leave(self) -> Base {
  if @status == :signed { fail wrong_status(:signed) }
  @base?.value else fail error.conflict("only an amendment can be moved", code: "wrong_kind")
}

// Whether its items would come to any figures on that base.
spec fn Report.has_figures_on(self, base: Base) -> Bool {
  amendment.problem_in(base, @items(:installed).values(), @items(:removed).values()) is none
}

// A finished amendment stays finished, so it can't move to a base that would leave it no figures.
fn totals_after_move(base: Base, equipment: Equipment) -> Totals {
  compute(base, equipment) catch obstacle {
    fail error.new(
      422,
      "on the current report {explanation(obstacle, :amendment)}, so reopen it first",
      code: "{obstacle}",
    )
  }
}

// Moves an amendment onto its aircraft's current report, which `base` and `aircraft` are from.
pub fn Report.rebase(edit self, base: Base, aircraft: Name) {
  claim succeeds
    == ((old @sheet) is some(before)
      and before.status != :signed
      and (before.base is some(earlier) and earlier.value.id != base.id)
      and (before.status == :draft or (old self).has_figures_on(base)))

  claim if succeeds {
    (old @sheet) is some(before)
      and @sheet is some(after)
      and after.base?.value == some(base)
      and after.aircraft == aircraft
      and after.revision == before.revision + 1
      and after.status == before.status
      and after.signature == before.signature
  }

  claim if fails { identical(self, old self) }

  edit sheet = @sheet else fail error.not_found()
  if sheet.base_to_leave().id == base.id {
    fail error.conflict("its base is still the current report", code: "not_superseded")
  }

  sheet.totals = if sheet.status == :finished {
    json.AsText(totals_after_move(base, sheet.equipment.value))
  } else {
    none
  }

  sheet.base = json.AsText(base)
  sheet.aircraft = aircraft
  sheet.revision += 1  // So an inspector who read it on its old base has to read it again.
}
