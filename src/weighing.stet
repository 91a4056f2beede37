// One weighing as a plain value, and each way that it can change.
import error
import json { Json }
import sql { Row }
import ./units { Pitch, Weight }

pub type Name = Text
  where 1 <= it.char_count() <= 100 and not it.is_blank(), "must have 1 to 100 characters"

// The part that a mechanic edits directly.
pub data Details is Json, Row { aircraft: Name, tolerance_lb: Weight, pitch_deg: Pitch? = none }

pub data Sheet is Row {
  details: Details,
  mechanic: Text,
  opened_at: Moment,
  revision: Int = 1,  // This goes up with each edit.
}

// A weighing that doesn't exist has no sheet.
pub data Weighing { sheet: Sheet? = none }

pub fn Weighing.open(edit self, details: Details, mechanic: Str, now: Moment) {
  if @sheet is not none { fail error.conflict("that weighing is already open") }
  @sheet = Sheet { details, mechanic, opened_at: now }
}

// Every edit of a draft starts with this.
fn Weighing.begin_edit(edit self) {
  edit sheet = @sheet else fail error.not_found()
  sheet.revision += 1
}

pub fn Weighing.set_details(edit self, details: Details) {
  @begin_edit()
  edit sheet = @sheet else fail error.not_found()
  sheet.details = details
}

pub fn Weighing.discard(edit self) {
  @begin_edit()
  self = Weighing {}
}
