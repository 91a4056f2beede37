// A weighing or an amendment as the API shows it.
import json { Json }
import server/row_ids
import ./amendment { Item }
import ./reduction { Fluid, Reaction }
import ./store { ReportId }
import ./units { Pitch, Weight }
import ./report { Obstacle, Outcome, Report, Signature, Status }

pub data Scales is Json { nose: Reaction?, left_main: Reaction?, right_main: Reaction? }

pub data View is Json {
  id: ReportId,
  status: Status,
  revision: Int,
  aircraft: Text,
  mechanic: Text,
  opened_at: Moment,

  // Only a weighing has these.
  tolerance_lb: Weight?,
  pitch_deg: Pitch?,
  scales: Scales?,
  fluids: Map<Text, Fluid>?,

  // Only an amendment has these.
  amends: Int?,
  installed: Map<Text, Item>?,
  removed: Map<Text, Item>?,

  // It has one of these two.
  figures: Outcome?,
  obstacle: Obstacle?,

  signature: Signature?,
}

// These are part of the report, and have no ids of their own.
pub View is row_ids.Searchable {
  skip fluids
  skip installed
  skip removed
  skip figures
  skip signature
}

pub fn View.new(id: ReportId, found: Report) -> View {
  // A draft shows what its entries come to, or else what's in the way.
  claim if found.has_status(:draft) and found.figures_match_entries() {
    result.obstacle == found.obstacle()
      and if result.figures is some(shown) {
        found.has_outcome(shown) and result.obstacle is none
      } else {
        result.obstacle is not none
      }
  }

  // A report shows the figures that were saved, and they're never worked out again.
  claim if found.sheet is some(saved) and saved.status != :draft {
    result.figures == saved.outcome() and result.obstacle is none
  }

  sheet = found.sheet else panic("a report that's shown exists")
  var figures = sheet.outcome(), obstacle: Obstacle? = none
  if sheet.status == :draft {
    { figures = found.work_out() } catch reason { obstacle = reason }
  }

  (is_weighing, equipment) = (sheet.kind() == :weighing, sheet.equipment.value)
  scales = Scales {
    nose: found.reaction(:nose),
    left_main: found.reaction(:left_main),
    right_main: found.reaction(:right_main),
  }

  View {
    id,
    status: sheet.status,
    revision: sheet.revision,
    aircraft: sheet.aircraft,
    mechanic: sheet.mechanic,
    opened_at: sheet.opened_at,
    tolerance_lb: sheet.tolerance_lb,
    pitch_deg: sheet.pitch_deg,
    scales: if is_weighing { scales } else { none },
    fluids: if is_weighing { Map.of_pairs(found.fluids_by_name()) } else { none },
    amends: sheet.base?.value.id,
    installed: if is_weighing { none } else { Map.of_pairs(equipment.by_name(:installed)) },
    removed: if is_weighing { none } else { Map.of_pairs(equipment.by_name(:removed)) },
    figures,
    obstacle,
    signature: sheet.signature?.value,
  }
}
