// A report's own row in the database, which has everything but a weighing's scales and fluids.
part of report

pub type Name = Text
  where 1 <= it.char_count() <= 100 and not it.is_blank(), "must have 1 to 100 characters"

// The part of a weighing that a mechanic edits directly.
pub data Details is Json { aircraft: Name, tolerance_lb: Weight, pitch_deg: Pitch? = none }

pub type Status = draft | finished | signed
pub Status is Json
pub Status is Row

pub data Signature { inspector_id: Text, inspector: Text, signed_at: Moment }
pub Signature is Json { is_saved = true }

pub data Sheet is Row {
  aircraft: Name,
  mechanic: Text,
  opened_at: Moment,
  revision: Int = 1,  // This goes up with each edit.
  status: Status = :draft,

  // Only a weighing has the first two, and only an amendment has a base.
  tolerance_lb: Weight? = none,
  pitch_deg: Pitch? = none,
  base: json.AsText<Base>? = none,

  // An amendment's items. Tables of their own would slow each edit of a weighing too.
  equipment: json.AsText<Equipment> = json.AsText(Equipment {}),

  // A weighing's figures or an amendment's totals are saved as it's finished, so no later change to
  // the arithmetic can alter a report.
  figures: json.AsText<Figures>? = none,
  totals: json.AsText<Totals>? = none,

  signature: json.AsText<Signature>? = none,
} where (tolerance_lb is none) == (base is not none)

pub type Kind = weighing | amendment

pub fn Sheet.kind(self) -> Kind {
  if @base is none { :weighing } else { :amendment }
}

pub fn Sheet.details(self) -> Details? {
  claim (result is none) == (@kind() == :amendment)
  claim if result is some(details) {
    details.aircraft == @aircraft
      and some(details.tolerance_lb) == @tolerance_lb
      and details.pitch_deg == @pitch_deg
  }

  Details { aircraft: @aircraft, tolerance_lb: try @tolerance_lb, pitch_deg: @pitch_deg }
}

// The figures of either kind of report.
pub type Outcome = weighed(Figures) | computed(Totals)

// Its JSON is just that of the figures, with nothing to say which kind they are.
pub Outcome is StandIn {
  fn stand_in(self) -> json.RawJson {
    match self {
      :weighed(figures) => json.encode_raw(figures)
      :computed(totals) => json.encode_raw(totals)
    }
  }

  fn from_stand_in(take raw: json.RawJson) -> Outcome? {
    if json.try_decode<Figures>(raw.text()) is some(figures) { return :weighed(figures) }
    :computed(try json.try_decode<Totals>(raw.text()))
  }
}

// The figures that were saved as it was finished.
pub fn Sheet.outcome(self) -> Outcome? {
  claim (result is none) == (@figures is none and @totals is none)
  claim if result is some(:weighed(figures)) { @figures?.value == some(figures) }
  claim if result is some(:computed(totals)) { @totals?.value == some(totals) and @figures is none }

  if @figures is some(saved) { :weighed(saved.value) } else { :computed((try @totals).value) }
}
