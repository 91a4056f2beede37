// A weighing as the API shows it.
import json { Json }
import ./reduction { Reaction }
import ./store { WeighingId }
import ./units { Pitch, Weight }
import ./weighing { Weighing }

pub data Scales is Json { nose: Reaction?, left_main: Reaction?, right_main: Reaction? }

pub data View is Json {
  id: WeighingId,
  revision: Int,
  aircraft: Text,
  mechanic: Text,
  opened_at: Moment,
  tolerance_lb: Weight,
  pitch_deg: Pitch?,
  scales: Scales,
}

pub fn View.new(id: WeighingId, found: Weighing) -> View {
  sheet = found.sheet else panic("a weighing that's shown exists")
  View {
    id,
    revision: sheet.revision,
    aircraft: sheet.details.aircraft,
    mechanic: sheet.mechanic,
    opened_at: sheet.opened_at,
    tolerance_lb: sheet.details.tolerance_lb,
    pitch_deg: sheet.details.pitch_deg,
    scales: Scales {
      nose: found.reaction(:nose),
      left_main: found.reaction(:left_main),
      right_main: found.reaction(:right_main),
    },
  }
}
