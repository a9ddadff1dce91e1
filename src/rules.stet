// The officer's rules, and the rates that they give an item.
import ./charges { Duty, Schedule, Stages, Tax }
import ./money { Money, Percent, PositiveAmount, Rounding }
import ./names { Name, NameKey }
import ./valuation { Rate, Threshold }
import ./weight { Tolerance }

pub type Places = Int where 0 <= it <= 6
pub type SpreadBy = value | weight

pub data Rules {
  currency: Name,
  places: Places,
  rates: Map<NameKey, Rate>,  // These include the home currency's.
  spread_postage_by: SpreadBy,
  weight_tolerance: Tolerance,
  stages: Stages,
  due_rounding: Rounding,
  tariff: Map<NameKey, Duty>,
  taxes: List<TaxRule>,
  exemptions: List<Exemption>,
}

pub data TaxRule { name: Name, standard: Tax, by_category: Map<NameKey, Percent> }

// A charge that can be waived. `tax` holds a position in the rules' taxes.
pub type Levy = duty | tax(Size)

pub data Exemption {
  name: Name,
  threshold: Threshold,
  gifts_only: Bool,
  waives: List<Levy>,
  except: List<NameKey>,
}

pub fn Rules.smallest_unit(self) -> PositiveAmount { Money.units(Int(10).pow(6 - @places)) }

// Returns none for a category that isn't in the tariff. `granted` are the exemptions that the
// parcel qualifies for.
pub fn Rules.schedule(self, category: NameKey, granted: [Exemption]) -> Schedule? {
  claim (result is none) == not @tariff.has(category)
  claim if result is some(schedule) {
    schedule.stages == @stages
      and schedule.duty
        == if is_waived(:duty, category, granted) { Duty {} } else { @tariff[category] }
  }

  full_duty = try @tariff.get(category)
  duty = if is_waived(:duty, category, granted) { Duty {} } else { full_duty }
  var taxes = List<Tax>()
  for at, rule in @taxes {
    percent: Percent = if is_waived(:tax(at), category, granted) {
      0
    } else {
      rule.percent_for(category)
    }

    taxes.push(Tax { ..rule.standard, percent })
  }

  Schedule { stages: @stages, duty, taxes }
}

fn TaxRule.percent_for(self, category: NameKey) -> Percent {
  @by_category.get(category) else @standard.percent
}

pub fn is_waived(levy: Levy, category: NameKey, granted: [Exemption]) -> Bool {
  granted.any(exemption => exemption.waives.has(levy) and not exemption.except.has(category))
}
