// A weighing as the API shows it.
import json { Json }
import ./store { WeighingId }
import ./units { Pitch, Weight }
import ./weighing { Weighing }

pub data View is Json {
  id: WeighingId,
  revision: Int,
  aircraft: Text,
  mechanic: Text,
  opened_at: Moment,
  tolerance_lb: Weight,
  pitch_deg: Pitch?,
}

pub fn View.new(id: WeighingId, found: Weighing) -> View {
  sheet = found.sheet else panic("a weighing that's shown exists")
  View {
    id,
    revision: sheet.revision,
    aircraft: sheet.details.aircraft,
    mechanic: sheet.mechanic,
    opened_at: sheet.opened_at,
    tolerance_lb: sheet.details.tolerance_lb,
    pitch_deg: sheet.details.pitch_deg,
  }
}
