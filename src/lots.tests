// Small parcels for the tests of bounds and weighing.
import ./billing { Line, Lot }
import ./charges { Duty, Schedule, Stages }
import ./money { Amount, Rounding }
import ./postage { Postage }
import ./weight { Mass, Weight }

// A line of goods worth 100, whose customs value includes its postage.
pub fn line(duty: Duty, least: Mass, most: Mass) -> Line {
  stages = Stages {
    includes_postage: true,
    customs_value: money.unrounded,
    weight: Rounding { to: 0.1, mode: :up },
    duty: Rounding { to: 0.01, mode: :half_up },
  }

  weight = Weight { least, likely: least + (most - least).div(2, :up), most }
  Line { goods: 100, weight, schedule: Schedule { stages, duty, taxes: [] } }
}

pub fn post_free(lines: List<Line>, due_rounding: Rounding = money.unrounded) -> Lot {
  Lot { lines, sharing: :fixed(List.filled(lines.size, 0)), due_rounding, least_to_collect: 0 }
}

pub fn posted_by_weight(lines: List<Line>, paid: Amount) -> Lot {
  Lot {
    lines,
    sharing: :by_weight(Postage(paid, 0.01)),
    due_rounding: money.unrounded,
    least_to_collect: 0,
  }
}

pub fn with_origin(
  take general: Line,
  preferences: List<Duty>,
  surcharges: List<Duty> = [],
) -> Line {
  Line { ..general, schedule: Schedule { ..general.schedule, preferences, surcharges } }
}
