// One report as a plain value, and each way that it can change. A report is either a weighing or an
// amendment, and both kinds are numbered, finished and signed alike.
import error
import json { Json }
import sql { Row }
import ./amendment { Base, Equipment, Item, ItemList }
import ./names
import ./readings
import ./reduction { Figures, Fluid, Reaction, Totals }
import ./units { Pitch, Weight }

pub type Name = Text
  where 1 <= it.char_count() <= 100 and not it.is_blank(), "must have 1 to 100 characters"

// The part of a weighing that a mechanic edits directly.
pub data Details is Json { aircraft: Name, tolerance_lb: Weight, pitch_deg: Pitch? = none }

pub type Status = draft | finished | signed
pub Status is Json
pub Status is Row

pub data Signature { inspector_id: Text, inspector: Text, signed_at: Moment }
pub Signature is Json { is_saved = true }

pub data Sheet is Row {
  aircraft: Name,
  mechanic: Text,
  opened_at: Moment,
  revision: Int = 1,  // This goes up with each edit.
  status: Status = :draft,

  // Only a weighing has the first two, and only an amendment has a base.
  tolerance_lb: Weight? = none,
  pitch_deg: Pitch? = none,
  base: json.AsText<Base>? = none,

  // An amendment's items. Tables of their own would slow each edit of a weighing too.
  equipment: json.AsText<Equipment> = json.AsText(Equipment {}),

  // A weighing's figures or an amendment's totals are saved as it's finished, so no later change to
  // the arithmetic can alter a report.
  figures: json.AsText<Figures>? = none,
  totals: json.AsText<Totals>? = none,

  signature: json.AsText<Signature>? = none,
} where (tolerance_lb is none) == (base is not none)

pub type Kind = weighing | amendment

pub fn Sheet.kind(self) -> Kind {
  if @base is none { :weighing } else { :amendment }
}

pub fn Sheet.details(self) -> Details? {
  claim (result is none) == (@kind() == :amendment)
  claim if result is some(details) {
    details.aircraft == @aircraft
      and some(details.tolerance_lb) == @tolerance_lb
      and details.pitch_deg == @pitch_deg
  }

  Details { aircraft: @aircraft, tolerance_lb: try @tolerance_lb, pitch_deg: @pitch_deg }
}

pub type Scale = nose | left_main | right_main
pub Scale is Json

// A scale's readings are accepted or rejected together, so they're stored together.
pub data ReactionRow is Row { measured: json.AsText<Reaction> }

const max_fluids = 100
const max_items = max_fluids  // In each list.

pub data Report {
  sheet: Sheet? = none,                       // A report that doesn't exist has none.
  reactions: Map<Text, ReactionRow> = Map(),  // By the name of their Scale.
  fluids: Map<Text, Fluid> = Map(),           // By name.
}

pub spec fn Report.has_status(self, status: Status) -> Bool {
  @sheet is some(sheet) and sheet.status == status
}

pub spec fn Report.is_draft_of(self, kind: Kind) -> Bool {
  @sheet is some(sheet) and sheet.status == :draft and sheet.kind() == kind
}

pub fn Report.reaction(self, scale: Scale) -> Reaction? {
  claim result == @reactions.get(scale.name)?.measured.value

  (try @reactions.get(scale.name)).measured.value
}

pub fn Report.fluids_by_name(self) -> List<(Text, Fluid)> {
  claim is_permutation(result.map(named => named.1), @fluids.values())

  @fluids.map((name, fluid) => (copy name, fluid)).sorted_by(named => named.0[..])
}

pub spec fn Report.items(self, list: ItemList) -> Map<Text, Item> {
  sheet = @sheet else return Map()
  sheet.equipment.value.items(list)
}

pub fn Report.readings_agree(self) -> Bool {
  claim result == every _, row in @reactions {
    @sheet?.tolerance_lb is some(allowed)
      and readings.are_acceptable(row.measured.value.readings, allowed)
  }

  tolerance = @sheet?.tolerance_lb else return @reactions.is_empty()
  @reactions.all((_, row) => readings.problem_with(row.measured.value.readings, tolerance) is none)
}

// Whether any figures that it has saved are of an aircraft that weighs something, and that balances
// between its wheels.
pub spec fn Report.is_balanced(self) -> Bool {
  sheet = @sheet else return true
  saved = sheet.outcome() else return true
  match saved {
    :weighed(figures) => figures.empty_weight_lb > 0 and figures.balances_between_reactions()
    :computed(totals) => sheet.base is some(base) and base.value.balances(totals)
  }
}

pub spec fn Report.signature_matches_status(self) -> Bool {
  sheet = @sheet else return true
  (sheet.signature is not none) == (sheet.status == :signed)
}

// Why a draft doesn't come to an empty weight and an arm yet.
pub type Obstacle =
  | needs_pitch
  | needs_readings
  | needs_items
  | no_weight
  | too_heavy
  | arm_outside_reactions

pub Obstacle is Json

table explanation(obstacle: Obstacle, kind: Kind) -> Literal {
  :needs_pitch           | _          => "the pitch hasn't been entered"
  :needs_readings        | _          => "each of the three scales needs readings"
  :needs_items           | _          => "nothing has been installed or removed"
  :no_weight             | :weighing  => "nothing is left of the weight on the scales once fluids are taken out"
  :no_weight             | :amendment => "nothing is left of the base's empty weight once items are removed"
  :too_heavy             | _          => "the empty weight is over 1,000,000 lb"
  :arm_outside_reactions | :weighing  => "the fluids put the balance point outside the three reactions"
  :arm_outside_reactions | :amendment => "the items put the balance point outside the three reactions"
}

table obstacle_of(problem: amendment.AmendmentProblem) -> Obstacle {
  :needs_items           => :needs_items
  :no_weight             => :no_weight
  :too_heavy             => :too_heavy
  :arm_outside_reactions => :arm_outside_reactions
}

// The code and its claims share that table, so this pins it down.
claim every problem: amendment.AmendmentProblem { obstacle_of(problem).name == problem.name }

// Whether these are the figures of its pitch, its readings and its fluids.
pub spec fn Report.comes_to(self, figures: Figures) -> Bool {
  @sheet is some(sheet)
    and sheet.pitch_deg is some(pitch)
    and (@reaction(:nose) is some(nose) and figures.nose.is_of(nose, pitch))
    and (@reaction(:left_main) is some(left) and figures.left_main.is_of(left, pitch))
    and (@reaction(:right_main) is some(right) and figures.right_main.is_of(right, pitch))
    and figures.add_up(@fluids.values())
}

// What's in the way of its figures, or none if nothing is.
pub spec fn Report.obstacle(self) -> Obstacle? {
  sheet = @sheet else return :needs_pitch
  if sheet.base is some(base) {
    return obstacle_of(
      try amendment.problem_in(base.value, @items(:installed).values(), @items(:removed).values())
    )
  }

  pitch = sheet.pitch_deg else return :needs_pitch
  nose = @reaction(:nose) else return :needs_readings
  left_main = @reaction(:left_main) else return :needs_readings
  right_main = @reaction(:right_main) else return :needs_readings
  problem =
    reduction.problem_in(pitch, nose, left_main, right_main, @fluids.values()) else return none
  if problem == :no_weight { :no_weight } else { :arm_outside_reactions }
}

// Whether it has saved figures just when it's past being a draft, and they're those of its entries.
pub spec fn Report.figures_match_entries(self) -> Bool {
  sheet = @sheet else return true
  saved = sheet.outcome() else return sheet.status == :draft
  sheet.status != :draft and @has_outcome(saved)
}

fn Report.reduce(self) -> Figures {
  require @sheet?.base is none
  claim if succeeds { @comes_to(result) }
  claim if succeeds {
    result.empty_weight_lb > 0 and result.balances_between_reactions()
  }

  claim if @obstacle() is some(obstacle) { fails obstacle } else { succeeds }

  pitch = @sheet?.pitch_deg else fail Obstacle.needs_pitch
  nose = @reaction(:nose) else fail Obstacle.needs_readings
  left_main = @reaction(:left_main) else fail Obstacle.needs_readings
  right_main = @reaction(:right_main) else fail Obstacle.needs_readings
  reduction.reduce(pitch, nose, left_main, right_main, @fluids.values()) catch problem {
    fail match problem {
      :no_weight => Obstacle.no_weight
      :arm_outside_reactions => Obstacle.arm_outside_reactions
    }
  }
}

// Whether these are the figures of its base and its items.
pub spec fn Report.adds_up_to(self, totals: Totals) -> Bool {
  @sheet?.base is some(base)
    and base.value.leads_to(totals, @items(:installed).values(), @items(:removed).values())
}

fn compute(base: Base, equipment: Equipment) -> Totals {
  amendment.compute(base, equipment.installed.values(), equipment.removed.values()) catch problem {
    fail obstacle_of(problem)
  }
}

// The figures of either kind of report.
pub type Outcome = weighed(Figures) | computed(Totals)

// Its JSON is just that of the figures, with nothing to say which kind they are.
pub Outcome is StandIn {
  fn stand_in(self) -> json.RawJson {
    match self {
      :weighed(figures) => json.encode_raw(figures)
      :computed(totals) => json.encode_raw(totals)
    }
  }

  fn from_stand_in(take raw: json.RawJson) -> Outcome? {
    if json.try_decode<Figures>(raw.text()) is some(figures) { return :weighed(figures) }
    :computed(try json.try_decode<Totals>(raw.text()))
  }
}

// The figures that were saved as it was finished.
pub fn Sheet.outcome(self) -> Outcome? {
  claim (result is none) == (@figures is none and @totals is none)
  claim if result is some(:weighed(figures)) { @figures?.value == some(figures) }
  claim if result is some(:computed(totals)) { @totals?.value == some(totals) and @figures is none }

  if @figures is some(saved) { :weighed(saved.value) } else { :computed((try @totals).value) }
}

pub spec fn Report.has_outcome(self, outcome: Outcome) -> Bool {
  match outcome {
    :weighed(figures) => @sheet?.base is none and @comes_to(figures)
    :computed(totals) => @adds_up_to(totals)
  }
}

pub fn Report.work_out(self) -> Outcome {
  claim if succeeds { @has_outcome(result) }
  claim if succeeds {
    match result {
      :weighed(figures) => figures.empty_weight_lb > 0 and figures.balances_between_reactions()
      :computed(totals) => @sheet?.base is some(base) and base.value.balances(totals)
    }
  }

  claim if @obstacle() is some(obstacle) { fails obstacle } else { succeeds }

  if @sheet is some(sheet) and sheet.base is some(base) {
    return :computed(compute(base.value, sheet.equipment.value))
  }

  :weighed(@reduce())
}

fn check_readings(reaction: Reaction, tolerance: Weight) {
  problem = readings.problem_with(reaction.readings, tolerance) else return
  fail match problem {
    :negative_net => error.new(422, "a reading's tare is more than its gross", code: "negative_net")
    :disagree(spread) => error.new(
      422,
      "a scale's readings differ by {spread} lb, and the tolerance is {tolerance} lb",
      code: "readings_disagree",
    )
  }
}

// This isn't part of `Name`, which saved rows have to fit too. A signed report has to go on
// loading, whatever names it has.
fn check_name(name: Str, of: Literal) {
  if names.prints_as_written(name) { return }
  fail error.new(
    422,
    "the {of}'s name has to be visible, with no control characters or direction marks",
    code: "unprintable_name",
  )
}

// Whether the sheet is as it was in `before`, but for being its next revision.
spec fn Report.is_next_revision_of(self, before: Report) -> Bool {
  before.sheet is some(earlier)
    and @sheet is some(sheet)
    and sheet.revision == earlier.revision + 1
    and earlier == Sheet { ..sheet, revision: earlier.revision }
}

pub fn Report.open(edit self, details: Details, mechanic: Str, now: Moment) {
  claim succeeds == ((old @sheet) is none and names.prints_as_written(details.aircraft))
  spec opened = Sheet {
    aircraft: details.aircraft,
    mechanic,
    opened_at: now,
    tolerance_lb: details.tolerance_lb,
    pitch_deg: details.pitch_deg,
  }

  claim if succeeds { @sheet == some(opened) }

  if @sheet is not none { fail error.conflict("that weighing is already open") }
  check_name(details.aircraft, of: "aircraft")
  Details { aircraft, tolerance_lb, pitch_deg } = details
  @sheet = Sheet { aircraft, mechanic, opened_at: now, tolerance_lb, pitch_deg }
}

// Whether `base` has this report's own date and saved figures, and its chain's outermost arms.
pub spec fn Report.is_copied_in(self, base: Base) -> Bool {
  sheet = @sheet else return false
  if sheet.signature?.value.signed_at != some(base.signed_at) { return false }
  saved = sheet.outcome() else return false
  match saved {
    :weighed(figures) => {
      arms = [figures.nose.arm_in, figures.left_main.arm_in, figures.right_main.arm_in]
      base.totals.empty_weight_lb == figures.empty_weight_lb
        and base.totals.moment_lb_in == figures.moment_lb_in
        and base.totals.arm_in == figures.arm_in
        and arms.has(base.foremost_in)
        and arms.has(base.aftmost_in)
        and every arm in arms { base.foremost_in <= arm <= base.aftmost_in }
    }
    :computed(totals) => base.totals == totals
      and sheet.base is some(earlier)
      and base.foremost_in == earlier.value.foremost_in
      and base.aftmost_in == earlier.value.aftmost_in
  }
}

// What an amendment of this report starts from. `id` is this one's number.
pub fn Report.as_base(self, id: Int) -> Base {
  claim succeeds == (@sheet?.signature is not none)
  claim if succeeds { result.id == id and @is_copied_in(result) }

  sheet = @sheet else fail error.not_found()
  signature = sheet.signature?.value
    else fail error.conflict("only a signed report can be amended", code: "not_signed")
  signed_at = signature.signed_at
  match sheet.outcome() else panic("a signed report has figures") {
    :weighed(figures) => {
      Figures { nose, left_main, right_main, .. } = figures
      Base {
        id,
        signed_at,
        totals: figures.totals(),
        foremost_in: min(nose.arm_in, min(left_main.arm_in, right_main.arm_in)),
        aftmost_in: max(nose.arm_in, max(left_main.arm_in, right_main.arm_in)),
      }
    }
    :computed(totals) => {
      earlier = sheet.base?.value else panic("an amendment has a base")
      Base { ..earlier, id, signed_at, totals }
    }
  }
}

// `aircraft` is the base's. It isn't checked, since a signed report can be amended whatever it's
// named.
pub fn Report.open_amendment(edit self, base: Base, aircraft: Name, mechanic: Str, now: Moment) {
  claim succeeds == ((old @sheet) is none)
  claim if succeeds {
    @sheet == some(Sheet { aircraft, mechanic, opened_at: now, base: json.AsText(base) })
  }

  if @sheet is not none { fail error.conflict("that amendment is already open") }
  @sheet = Sheet { aircraft, mechanic, opened_at: now, base: json.AsText(base) }
}

fn wrong_status(status: Status) -> error.Error {
  match status {
    :draft => error.conflict("it's a draft", code: "not_finished")
    :finished => error.conflict("it's finished, so reopen it first", code: "finished")
    :signed => error.conflict("it's signed, and can never change", code: "signed")
  }
}

fn check_status(status: Status, needed: Status) {
  if status != needed { fail wrong_status(status) }
}

// Every edit of a draft starts with this.
fn Report.begin_edit(edit self) {
  edit sheet = @sheet else fail error.not_found()
  check_status(sheet.status, needed: :draft)
  sheet.revision += 1
}

fn wrong_kind(needed: Kind) -> error.Error {
  message: error.Sentence = match needed {
    :weighing => "it's an amendment, which has only installed and removed items"
    :amendment => "it's a weighing, and only an amendment has items"
  }

  error.conflict(message, code: "wrong_kind")
}

// For an edit that only one kind of draft can have.
fn Report.begin_edit_of(edit self, needed: Kind) {
  @begin_edit()
  if @sheet?.kind() != some(needed) { fail wrong_kind(needed) }
}

// What a PATCH is applied to. An amendment is refused as it would be for any other edit.
pub fn Report.details_to_patch(self) -> Details {
  sheet = @sheet else fail error.not_found()
  if sheet.details() is some(details) { return details }
  check_status(sheet.status, needed: :draft)
  fail wrong_kind(needed: :weighing)
}

pub fn Report.set_details(edit self, details: Details) {
  claim succeeds
    == ((old self).is_draft_of(:weighing)
      and names.prints_as_written(details.aircraft)
      and every _, row in old @reactions {
        readings.are_acceptable(row.measured.value.readings, details.tolerance_lb)
      })

  claim if succeeds { @sheet?.details() == some(details) and @has_status(:draft) }
  claim @reactions == old @reactions and @fluids == old @fluids

  @begin_edit_of(:weighing)
  edit sheet = @sheet else fail error.not_found()
  check_name(details.aircraft, of: "aircraft")
  for _, row in @reactions { check_readings(row.measured.value, details.tolerance_lb) }
  sheet.aircraft = details.aircraft
  sheet.tolerance_lb = details.tolerance_lb
  sheet.pitch_deg = details.pitch_deg
}

// Replaces whatever that scale had.
pub fn Report.set_reaction(edit self, scale: Scale, reaction: Reaction) {
  claim if (old @sheet) is some(before) and before.status == :draft {
    succeeds
      == (before.tolerance_lb is some(allowed)
        and readings.are_acceptable(reaction.readings, allowed))
  }

  claim if succeeds {
    @reaction(scale) == some(reaction) and @is_next_revision_of(old self)
  }

  claim every other: Scale {
    other == scale or @reaction(other) == (old self).reaction(other)
  }

  claim @fluids == old @fluids

  @begin_edit_of(:weighing)
  check_readings(reaction, @sheet?.tolerance_lb else panic("a weighing has a tolerance"))
  @reactions[scale.name] = ReactionRow { measured: json.AsText(reaction) }
}

pub fn Report.clear_reaction(edit self, scale: Scale) {
  claim succeeds == ((old self).is_draft_of(:weighing) and (old self).reaction(scale) is not none)
  claim if succeeds { @reaction(scale) is none and @is_next_revision_of(old self) }
  claim every other: Scale {
    other == scale or @reaction(other) == (old self).reaction(other)
  }

  claim @fluids == old @fluids

  @begin_edit_of(:weighing)
  _ = error.found(@reactions.swap_remove(scale.name))
}

// An older weighing may have several alike fluids, and then the error names the first that's shown.
fn first_alike(saved_names: [Text], name: Str) -> Text? {
  saved_names.filter(saved => names.are_alike(saved, name)).min()
}

fn Report.check_new_fluid(self, name: Str) {
  if @fluids.size >= max_fluids {
    fail error.new(422, "a weighing can have {max_fluids} fluids", code: "too_many_fluids")
  }

  alike = first_alike(@fluids.keys(), name) else return
  fail error.with_sentence(
    error.new(422, code: "similar_fluid"),
    `the draft already has a fluid named "{name}", so set or remove it by that name`,
    [("name", alike)],
  )
}

// Replaces any fluid of exactly that name, and refuses a new one whose name is alike to a saved
// one's, so that entering one twice doesn't count it twice.
pub fn Report.set_fluid(edit self, name: Name, fluid: Fluid) {
  claim succeeds
    == ((old self).is_draft_of(:weighing)
      and names.prints_as_written(name)
      and ((old @fluids).has(name)
        or ((old @fluids).size < 100
          and every saved, _ in old @fluids { not names.are_alike(saved, name) })))
  claim if succeeds {
    @fluids.get(name) == some(fluid) and @is_next_revision_of(old self)
  }

  claim every other: Text {
    other == name or @fluids.get(other) == (old @fluids).get(other)
  }

  claim @reactions == old @reactions

  @begin_edit_of(:weighing)
  check_name(name, of: "fluid")
  if not @fluids.has(name) { @check_new_fluid(name) }
  @fluids[name] = fluid
}

pub fn Report.remove_fluid(edit self, name: Str) {
  claim succeeds == ((old self).is_draft_of(:weighing) and (old @fluids).has(name))
  claim if succeeds { not @fluids.has(name) and @is_next_revision_of(old self) }
  claim every other: Text {
    other == name or @fluids.get(other) == (old @fluids).get(other)
  }

  claim @reactions == old @reactions

  @begin_edit_of(:weighing)
  _ = error.found(@fluids.swap_remove(name))
}

fn check_new_item(items: Map<Text, Item>, name: Str) {
  if items.size >= max_items {
    fail error.new(422, "a list can have {max_items} items", code: "too_many_items")
  }

  alike = first_alike(items.keys(), name) else return
  fail error.with_sentence(
    error.new(422, code: "similar_item"),
    `that list already has an item named "{name}", so set or clear it by that name`,
    [("name", alike)],
  )
}

// Each list follows the rules of `set_fluid`, whatever the other one has.
pub fn Report.set_item(edit self, list: ItemList, name: Name, item: Item) {
  spec before = (old self).items(list)
  claim succeeds
    == ((old self).is_draft_of(:amendment)
      and names.prints_as_written(name)
      and (before.has(name)
        or (before.size < 100 and every saved, _ in before { not names.are_alike(saved, name) })))
  claim if succeeds { @items(list).get(name) == some(item) and @has_status(:draft) }

  claim every any_list: ItemList, other: Text {
    (any_list == list and other == name)
      or @items(any_list).get(other) == (old self).items(any_list).get(other)
  }

  @begin_edit_of(:amendment)
  check_name(name, of: "item")
  edit sheet = @sheet else fail error.not_found()
  edit items = sheet.equipment.value.items(list)
  if not items.has(name) { check_new_item(items, name) }
  items[name] = item
}

pub fn Report.clear_item(edit self, list: ItemList, name: Str) {
  claim succeeds == ((old self).is_draft_of(:amendment) and (old self).items(list).has(name))
  claim if succeeds { not @items(list).has(name) and @has_status(:draft) }

  claim every any_list: ItemList, other: Text {
    (any_list == list and other == name)
      or @items(any_list).get(other) == (old self).items(any_list).get(other)
  }

  @begin_edit_of(:amendment)
  edit sheet = @sheet else fail error.not_found()
  _ = error.found(sheet.equipment.value.items(list).swap_remove(name))
}

pub fn Report.discard(edit self) {
  claim succeeds == (old self).has_status(:draft)
  claim if succeeds { self == Report {} }

  @begin_edit()
  self = Report {}
}

// Fails unless it's an amendment that can still be moved.
pub fn Sheet.base_to_leave(self) -> Base {
  if @status == :signed { fail wrong_status(:signed) }
  @base?.value else fail error.conflict("only an amendment can be moved", code: "wrong_kind")
}

// Whether its items would come to any figures on that base.
spec fn Report.has_figures_on(self, base: Base) -> Bool {
  amendment.problem_in(base, @items(:installed).values(), @items(:removed).values()) is none
}

// A finished amendment stays finished, so it can't move to a base that would leave it no figures.
fn totals_after_move(base: Base, equipment: Equipment) -> Totals {
  compute(base, equipment) catch obstacle {
    fail error.new(
      422,
      "on the current report {explanation(obstacle, :amendment)}, so reopen it first",
      code: "{obstacle}",
    )
  }
}

// Moves an amendment onto its aircraft's current report, which `base` and `aircraft` are from.
pub fn Report.rebase(edit self, base: Base, aircraft: Name) {
  claim succeeds
    == ((old @sheet) is some(before)
      and before.status != :signed
      and (before.base is some(earlier) and earlier.value.id != base.id)
      and (before.status == :draft or (old self).has_figures_on(base)))

  claim if succeeds {
    (old @sheet) is some(before)
      and @sheet is some(after)
      and after.base?.value == some(base)
      and after.aircraft == aircraft
      and after.revision == before.revision + 1
      and after.status == before.status
      and after.signature == before.signature
  }

  claim if fails { identical(self, old self) }

  edit sheet = @sheet else fail error.not_found()
  if sheet.base_to_leave().id == base.id {
    fail error.conflict("its base is still the current report", code: "not_superseded")
  }

  sheet.totals = if sheet.status == :finished {
    json.AsText(totals_after_move(base, sheet.equipment.value))
  } else {
    none
  }

  sheet.base = json.AsText(base)
  sheet.aircraft = aircraft
  sheet.revision += 1  // So an inspector who read it on its old base has to read it again.
}

// The mechanic's word that everything has been entered.
pub fn Report.finish(edit self) {
  claim if succeeds {
    @sheet is some(after) and after.outcome() == some((old self).work_out())
  }

  claim succeeds == ((old self).has_status(:draft) and (old self).obstacle() is none)
  claim if succeeds { @has_status(:finished) and @figures_match_entries() }
  claim @sheet?.details() == (old @sheet)?.details()
    and @sheet?.equipment == (old @sheet)?.equipment
    and @reactions == old @reactions
    and @fluids == old @fluids

  @begin_edit()
  kind = @sheet?.kind() else fail error.not_found()
  outcome = @work_out() catch obstacle {
    fail error.new(422, "{explanation(obstacle, kind)}", code: "{obstacle}")
  }

  edit sheet = @sheet else fail error.not_found()
  sheet.status = :finished
  sheet.figures = if outcome is :weighed(figures) { json.AsText(figures) } else { none }
  sheet.totals = if outcome is :computed(totals) { json.AsText(totals) } else { none }
}

pub fn Report.reopen(edit self) {
  claim succeeds == (old self).has_status(:finished)
  claim if succeeds { @has_status(:draft) }

  // It alters no entry, and only drops the saved figures.
  claim if succeeds and (old @sheet) is some(before) {
    @sheet == some(Sheet { ..before, status: :draft, figures: none, totals: none })
  }

  claim @reactions == old @reactions and @fluids == old @fluids
  claim if fails { identical(self, old self) }

  edit sheet = @sheet else fail error.not_found()
  check_status(sheet.status, needed: :finished)
  sheet.status = :draft
  sheet.figures = none
  sheet.totals = none
}

// `revision` is the one that the inspector looked at.
pub fn Report.sign(edit self, revision: Int, signature: Signature) {
  claim succeeds
    == ((old @sheet) is some(before) and before.status == :finished and before.revision == revision)
  claim if succeeds {
    @has_status(:signed) and @sheet?.signature?.value == some(signature)
  }

  edit sheet = @sheet else fail error.not_found()
  check_status(sheet.status, needed: :finished)
  if sheet.revision != revision {
    fail error.conflict(
      "that isn't the report's current revision, so look at it again",
      code: "stale_revision",
    )
  }

  sheet.status = :signed
  sheet.signature = json.AsText(signature)
}
