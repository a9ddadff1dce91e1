// Writes a case's worksheet from the model's figures, with one space between columns.
import ./calculation {
  Working, amount_due, convert, duty_parts, duty_under, has_unknown_origin, home_postage, is_held,
  is_open, is_trifling, least_to_collect, limit, matters_alone, meets, rounded, tested, trial,
  waives, workings,
}
import ./cases { Case, Currency, Duty, Kind, Relief, Threshold, cent, decimal }

// The advice may err toward weighing, so the model doesn't decide it. It's read from the worksheet,
// and the tests judge it by trying weights.
pub data Advice { picked: List<Int>, least: Int, most: Int }

pub fn expected_lines(case: Case, advice: Advice?) -> List<Text> {
  workings = workings(case, case.middles())
  var lines = case.heading()
  for at, figures in workings { lines.append(case.item_rows(at, figures)) }

  if is_held(case) { return lines + case.held_notice() }
  lines.append(case.total_rows(workings))
  if advice is some(given) { return lines + case.weighing_notice(given) }
  lines.push("Amount due: {case.amount(amount_due(case, case.middles()))} home")
  if case.weighings().size > 1 {
    lines.push("No weights within the stated ranges would change it.")
  }

  lines
}

fn Case.amount(self, millionths: Int) -> Text { decimal(millionths, @places) }

fn foreign(cents: Int) -> Text {
  decimal(cents * cent, if cents % 100 == 0 { 0 } else { 2 })
}

fn Case.conversion_text(self, cents: Int, currency: Currency, converted: Int) -> Text {
  home = "{@amount(converted)} home"
  if currency is :home { return home }
  rate = "{foreign(@rate(currency).foreign)} {currency.name} = {foreign(@rate(currency).home)} home"
  "{foreign(cents)} {currency.name} is {home} ({rate})"
}

fn Case.verdict(self, relief: Relief) -> Text {
  if relief.gifts_only and not @is_gift { return "not granted, as the parcel isn't a gift" }
  @threshold_verdict(relief.threshold)
}

fn Case.threshold_verdict(self, threshold: Threshold) -> Text {
  (value, over) = tested(self, threshold)
  shown = if value % over == 0 { @amount(value / over) } else { decimal(value / over, 6) + "..." }
  (answer, comparison) = match (meets(self, threshold), threshold.limit_is_included) {
    (true, true) => ("granted", "at most")
    (true, false) => ("granted", "below")
    (false, true) => ("not granted", "above")
    (false, false) => ("not granted", "not below")
  }

  figures = if threshold.tests_exactly { "exact" } else { "converted" }
  of = if threshold.tests_postage { "goods and postage" } else { "goods" }
  "{answer}, as the {figures} value of {of}, {shown}, is {comparison} {@amount(limit(self, threshold))}"
}

fn Case.heading(self) -> List<Text> {
  declared = @items().sum(item => item.value)
  converted = @items().sum(item => convert(self, item.value, @currency))
  measure = if @by_weight { "weight" } else { "value" }
  lines: List<Text> = [
    "Parcel",
    "Goods: {@conversion_text(declared, @currency, converted)}",
    "Postage: {@conversion_text(@postage, @postage_currency, home_postage(self))}, spread by {measure}",
  ]

  lines
    + @exemptions().map(relief => "Exemption \"Relief\": {@verdict(relief)}")
    + @preference_verdicts()
}

fn Case.preference_verdicts(self) -> List<Text> {
  workings = workings(self, @middles())
  rows = @positions().flat_map(at => @item_rows(at, workings[at]))
  var lines = List<Text>()
  for i, preference in @preferences {
    if preference?.without_proof is some(threshold)
        and rows.any(row => row.starts_with("Pact{i}")) {
      lines.push("Preference \"Pact{i}\" without proof: {@threshold_verdict(threshold)}")
    }
  }

  lines
}

fn Case.item_rows(self, at: Int, figures: Working) -> List<Text> {
  item = @items()[at]
  range = @range(item)
  about = if range[0] < range[2] { "about " } else { "" }
  declared = if @currency is :home { "" } else { "{foreign(item.value)} {@currency.name} " }
  from = if @origin_of(at) is some(origin) { "from {origin}, " } else { "" }
  var rows: List<Text> = [
    "{at + 1}. x ({@category(at)}, {from}{about}{decimal(range[1])} kg)",
    "Goods {declared}{@amount(figures.goods)}",
    "Postage share {@amount(figures.share)}",
  ]

  if @unknown_at == at { return rows + ["Duty and taxes unknown category held"] }
  if has_unknown_origin(self, at) { return rows + ["Duty and taxes unknown origin held"] }
  kind = item.kind
  rows.push("Customs value {@amount(figures.customs)}")
  rows.append(@duty_rows(at, figures))
  rows + [
    @charge_row("Excise", kind, "{kind.excise}% of {@amount(figures.excise_base)}", figures.excise),
    @charge_row("VAT", kind, "{kind.vat}% of {@amount(figures.vat_base)}", figures.vat),
    "Item's charges {@amount(figures.total())}",
  ]
}

fn Case.charge_row(self, label: Str, kind: Kind, working: Str, charge: Int) -> Text {
  is_waived = waives(self, label, kind)
  "{label} {if is_waived { "exempt" } else { working }} {@amount(charge)}"
}

fn Case.duty_rows(self, at: Int, figures: Working) -> List<Text> {
  kind = @items()[at].kind
  var rows = List<Text>()
  for i, slot in @preferences {
    preference = slot else continue
    if duty_under(self, preference.terms, at) is some(duty) and not waives(self, "duty", kind) {
      text = if is_open(self, preference, at) {
        @duty_text(duty, figures)
      } else {
        "no proof of origin refused"
      }

      rows.push("Pact{i} {text}")
    }
  }

  exempt = "exempt {@amount(0)}"
  for i, terms in @surcharges {
    duty = duty_under(self, terms, at) else continue
    rows.push(
      "Extra{i} {if waives(self, "Extra{i}", kind) { exempt } else { @duty_text(duty, figures) }}"
    )
  }

  general = if waives(self, "duty", kind) { exempt } else { @duty_text(kind.duty, figures) }
  if rows.is_empty() { return ["Duty {general}"] }
  rows.insert(0, "General duty {general}")
  rows + ["Duty {@amount(figures.duty)}"]
}

// A duty's working, and its amount.
fn Case.duty_text(self, duty: Duty, figures: Working) -> Text {
  (on_value, on_weight, charge) = duty_parts(self, duty, figures.customs, figures.charged_weight)
  (percent, cents_per_kg) = duty.rates()
  by_value = "{percent}% of {@amount(figures.customs)}"
  by_weight = "{decimal(figures.charged_weight)} kg at {@amount(cents_per_kg * cent)}"
  working = match (percent, cents_per_kg) {
    (_, 0) => by_value
    (0, _) => by_weight
    else => "{duty.combine().name} of {@amount(on_value)} ({by_value}) and {@amount(on_weight)} ({by_weight})"
  }

  "{working} {@amount(charge)}"
}

fn Case.total_rows(self, workings: [Working]) -> List<Text> {
  sum = workings.sum(item => item.total())
  var rows: List<Text> = [
    "Totals",
    "Duty {@amount(workings.sum(item => item.duty))}",
    "Excise {@amount(workings.sum(item => item.excise))}",
    "VAT {@amount(workings.sum(item => item.vat))}",
    "All charges {@amount(sum)}",
  ]

  if @due is some(stage) and rounded(stage, sum) != sum {
    mode = stage.direction.name.replace("_", " ")
    rows.push("Rounded {mode}, to {@amount(stage.step.millionths)} {@amount(rounded(stage, sum))}")
  }

  if is_trifling(self, rounded(@due, sum)) {
    rows.push("Not collected below {@amount(least_to_collect(self))} {@amount(0)}")
  }

  rows
}

fn Case.weighing_notice(self, advice: Advice) -> List<Text> {
  var lines: List<Text> = [
    "Provisional amount: {@amount(amount_due(self, @middles()))} home",
    "WEIGH THESE ITEMS. The amount due is at least {@amount(advice.least)}, and at most {@amount(advice.most)}.",
    "Item Could weigh Due if lightest Due if heaviest",
  ]

  for at in advice.picked.sorted_by(each => -(trial(self, each).1 - trial(self, each).0).abs()) {
    range = @range(@items()[at])
    (light, heavy) = trial(self, at)
    mark = if matters_alone(self, at) { "" } else { " *" }
    lines.push(
      "{at + 1}. x {decimal(range[0])} kg to {decimal(range[2])} kg {@amount(light)} {@amount(heavy)}{mark}"
    )
  }

  lines.push("Each row has the other items at their stated weights.")
  if not advice.picked.all(at => matters_alone(self, at)) {
    lines.push("* Neither end changes the amount alone, but a change can't be ruled out.")
  }

  lines
}

fn Case.held_notice(self) -> List<Text> {
  var lines = List<Text>()
  if @unknown_at is some(at) and at < @items().size {
    lines.push("HELD FOR REVIEW. No amount is assessed until every category is in the tariff.")
    lines.push("{at + 1}. x: \"toys\" isn't in the tariff")
  }

  for i, at in @positions().filter(each => has_unknown_origin(self, each) and @unknown_at != each) {
    if i == 0 {
      lines.push("HELD FOR REVIEW. No amount is assessed until these origins are known.")
    }

    fault = if @stray_at == at { `"atlantis" isn't a listed country` } else { "no origin is given" }
    lines.push("{at + 1}. x: {fault}")
  }

  lines
}
