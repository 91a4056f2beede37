// One report as a plain value. A report is either a weighing or an amendment, and both kinds are
// numbered, finished and signed alike. The parts have each way that it can change.
part report/sheet, report/figures, report/status
part report/weighing_edits, report/amendment_edits, report/naming

import error
import json { Json }
import sql { Row }
import ./amendment { Base, Equipment, Item, ItemList }
import ./errors
import ./names
import ./readings
import ./reduction { Figures, Fluid, Reaction, Totals }
import ./units { Pitch, Weight }

pub type Scale = nose | left_main | right_main
pub Scale is Json

// A scale's readings are accepted or rejected together, so they're stored together.
pub data ReactionRow is Row { measured: json.AsText<Reaction> }

pub data Report {
  sheet: Sheet? = none,                       // A report that doesn't exist has none.
  reactions: Map<Text, ReactionRow> = Map(),  // By the name of their Scale.
  fluids: Map<Text, Fluid> = Map(),           // By name.
}

pub spec fn Report.has_status(self, status: Status) -> Bool {
  @sheet is some(sheet) and sheet.status == status
}

pub spec fn Report.is_draft_of(self, kind: Kind) -> Bool {
  @sheet is some(sheet) and sheet.status == :draft and sheet.kind() == kind
}

pub fn Report.reaction(self, scale: Scale) -> Reaction? {
  claim result == @reactions.get(scale.name)?.measured.value

  (try @reactions.get(scale.name)).measured.value
}

// In the order of their bytes, as in "TKS", "oil", "Öl". Signed pages have their rows in this
// order, so it can never change, even to match the items'.
pub fn Report.fluids_by_name(self) -> List<(Text, Fluid)> {
  claim is_permutation(result.map(named => named.1), @fluids.values())

  @fluids.map((name, fluid) => (copy name, fluid)).sorted_by(named => named.0[..])
}

pub spec fn Report.items(self, list: ItemList) -> Map<Text, Item> {
  sheet = @sheet else return Map()
  sheet.equipment.value.items(list)
}

pub fn Report.readings_agree(self) -> Bool {
  claim result == every _, row in @reactions {
    @sheet?.tolerance_lb is some(allowed)
      and readings.are_acceptable(row.measured.value.readings, allowed)
  }

  tolerance = @sheet?.tolerance_lb else return @reactions.is_empty()
  @reactions.all((_, row) => readings.problem_with(row.measured.value.readings, tolerance) is none)
}

// ## What both kinds' edits share

// Every edit of a draft starts with this.
fn Report.begin_edit(edit self) {
  edit sheet = @sheet else fail error.not_found()
  check_status(sheet.status, needed: :draft)
  sheet.revision += 1
}

fn wrong_kind(needed: Kind) -> error.Error {
  message: error.Sentence = match needed {
    :weighing => "it's an amendment, which has only installed and removed items"
    :amendment => "it's a weighing, and only an amendment has items"
  }

  error.conflict(message, code: "wrong_kind")
}

// For an edit that only one kind of draft can have.
fn Report.begin_edit_of(edit self, needed: Kind) {
  @begin_edit()
  if @sheet?.kind() != some(needed) { fail wrong_kind(needed) }
}

// Whether the sheet is as it was in `before`, but for being its next revision.
spec fn Report.is_next_revision_of(self, before: Report) -> Bool {
  before.sheet is some(earlier)
    and @sheet is some(sheet)
    and sheet.revision == earlier.revision + 1
    and earlier == Sheet { ..sheet, revision: earlier.revision }
}
