// Lays out an assessment as a worksheet.
import printf
import unicode
import ./assessment { Assessment, Billed, Charged }
import ./billing { Bill }
import ./charges { Charges, Duty, DutyCharge, Schedule }
import ./figures { kilograms, percent }
import ./money { Amount }
import ./parcel { Currency, Item, Parcel }
import ./rules { Exemption, Hold, Levy, Preference, Profile, Rules, is_open, is_waived }
import ./valuation { Threshold }
import ./weighing { Advice, Trial }

pub data Worksheet { rules: read Rules, parcel: read Parcel, assessment: read Assessment }

// A row has a label, its working and an amount.
data Section { title: Text, rows: List<List<Text>> }

pub fn Worksheet.text(self) -> Text {
  var sections = List<Section>()
  for at in 0..@parcel.items.size { sections.push(@item(at)) }

  ending = match @assessment.outcome {
    :held(_) => @held_notice()
    :billed(Billed { bill, advice, trials, .. }) => {
      sections.push(@totals(bill))
      if advice.is_final() { @final_notice(bill) } else { @weighing_notice(bill, advice, trials) }
    }
  }

  [@heading(), aligned(sections), ending].join("\n")
}

fn Worksheet.heading(self) -> Text {
  values = @parcel.values()
  var lines: List<Text> = [
    if @parcel.reference is some(reference) { "Parcel {reference}" } else { "Parcel" },
    "Goods: {@conversion(money.total(values.goods), @parcel.currency, money.total(@assessment.goods))}",
    "Postage: {@conversion(@parcel.postage, @parcel.postage_currency, @assessment.postage.paid)}, spread by {@rules.spread_postage_by.name}",
  ]

  for exemption in @rules.exemptions {
    lines.push("Exemption \"{exemption.name}\": {@verdict(exemption)}")
  }

  for at, preference in @rules.preferences {
    if preference.without_proof is some(threshold) and @has_row(preference) {
      verdict = @threshold_verdict(threshold, @assessment.needs_no_proof[at])
      lines.push("Preference \"{preference.terms.name}\" without proof: {verdict}")
    }
  }

  lines.map(line => safe(line) + "\n").join("")
}

fn Worksheet.conversion(self, declared: Amount, currency: Currency, converted: Amount) -> Text {
  home = "{@amount(converted)} {@rules.currency}"
  if @rules.is_home(currency.name) { return home }
  rate = "{figures.foreign(currency.rate.foreign)} {currency.name} = {figures.foreign(currency.rate.home)} {@rules.currency}"
  "{figures.foreign(declared)} {currency.name} is {home} ({rate})"
}

fn Worksheet.verdict(self, exemption: Exemption) -> Text {
  if exemption.gifts_only and not @parcel.is_gift {
    return "not granted, as the parcel isn't a gift"
  }

  @threshold_verdict(exemption.threshold, @assessment.granted.has(exemption))
}

fn Worksheet.threshold_verdict(self, threshold: Threshold, is_granted: Bool) -> Text {
  comparison = match threshold.limit {
    :at_most(limit) => (if is_granted { "at most " } else { "above " }) + @amount(limit)
    :below(limit) => (if is_granted { "below " } else { "not below " }) + @amount(limit)
  }

  answer = if is_granted { "granted" } else { "not granted" }
  scope = threshold.tested_on.name.replace("_", " ")
  value = figures.fraction(threshold.value(@parcel.values()), @rules.places)
  "{answer}, as the {threshold.figures.name} value of {scope}, {value}, is {comparison}"
}

fn Worksheet.item(self, at: Size) -> Section {
  item = @parcel.items[at]
  declared = if @rules.is_home(@parcel.currency.name) {
    ""
  } else {
    "{figures.foreign(item.value)} {@parcel.currency.name}"
  }

  var rows: List<List<Text>> = [
    @row("Goods", declared, @assessment.goods[at]),
    @row("Postage share", "", @assessment.shares[at]),
  ]

  rows.append(match @assessment.outcome {
    :billed(Billed { lot, bill, .. }) =>
      @charge_rows(item.profile(), lot.lines[at].schedule, bill.charges[at])
    :held(items) => match items[at] {
      some(Charged { schedule, charges }) => @charge_rows(item.profile(), schedule, charges)
      none => [@held_row(item)]
    }
  })

  from = if item.origin is some(origin) { "from {origin}, " } else { "" }
  about = if item.weight.is_rough() { "about " } else { "" }
  Section {
    title: "{at + 1}. {item.description} ({item.category}, {from}{about}{kilograms(item.weight.likely)})",
    rows,
  }
}

fn Worksheet.held_row(self, item: Item) -> List<Text> {
  unknown = if @hold(item) == :unknown_category { "category" } else { "origin" }
  ["Duty and taxes", "unknown {unknown}", "held"]
}

fn Worksheet.charge_rows(
  self,
  item: Profile,
  schedule: Schedule,
  charges: Charges,
) -> List<List<Text>> {
  var rows: List<List<Text>> = [@row("Customs value", "", charges.customs_value)]
  rows.append(@duty_rows(item, schedule, charges))
  for at, tax in schedule.taxes {
    working = "{percent(tax.percent)} of {@amount(tax.base(charges, charges.taxes[..at]))}"
    name = @rules.taxes[at].name
    rows.push(@exempt_row(name, :tax(at), item) else @row(name, working, charges.taxes[at]))
  }

  rows.push(@row("Item's charges", "", charges.total))
  rows
}

fn Worksheet.duty_rows(
  self,
  item: Profile,
  schedule: Schedule,
  charges: Charges,
) -> List<List<Text>> {
  by_origin = @preference_rows(item, charges) + @surcharge_rows(item, charges)
  label = if by_origin.is_empty() { "Duty" } else { "General duty" }
  var rows: List<List<Text>> = [
    @exempt_row(label, :duty, item) else @duty_row(label, schedule.duty, charges),
  ]

  if by_origin.is_empty() { return rows }
  rows.append(by_origin)
  rows.push(@row("Duty", "", charges.duty))
  rows
}

fn Worksheet.preference_rows(self, item: Profile, charges: Charges) -> List<List<Text>> {
  var rows = List<List<Text>>()
  for at, preference in @rules.preferences {
    duty = @shown_duty(preference, item) else continue
    if is_open(item, @assessment.needs_no_proof[at]) {
      rows.push(@duty_row(preference.terms.name, duty, charges))
    } else {
      rows.push([preference.terms.name, "no proof of origin", "refused"])
    }
  }

  rows
}

// Returns none if the preference doesn't cover the item, or is set aside.
fn Worksheet.shown_duty(self, preference: Preference, item: Profile) -> Duty? {
  if is_waived(:duty, item.category, @assessment.granted) { return none }
  preference.terms.duty_for(item)
}

// No preference covers an item that's held, since its origins and categories are all known ones.
fn Worksheet.has_row(self, preference: Preference) -> Bool {
  @parcel.items.any(item => @shown_duty(preference, item.profile()) is not none)
}

fn Worksheet.surcharge_rows(self, item: Profile, charges: Charges) -> List<List<Text>> {
  var rows = List<List<Text>>()
  for at, surcharge in @rules.surcharges {
    duty = surcharge.duty_for(item) else continue
    name = surcharge.name
    rows.push(@exempt_row(name, :surcharge(at), item) else @duty_row(name, duty, charges))
  }

  rows
}

fn Worksheet.duty_row(self, label: Str, duty: Duty, charges: Charges) -> List<Text> {
  parts = duty.charge(@rules.stages.duty, charges.customs_value, charges.charged_kg)
  @row(label, @duty_working(duty, charges, parts), parts.amount)
}

fn Worksheet.duty_working(self, duty: Duty, charges: Charges, parts: DutyCharge) -> Text {
  by_value = "{percent(duty.percent)} of {@amount(charges.customs_value)}"
  by_weight = "{kilograms(charges.charged_kg)} at {@amount(duty.per_kg)}"
  if duty.per_kg == 0 { return by_value }
  if duty.percent == 0 { return by_weight }
  "{duty.combine.name} of {@amount(parts.by_value)} ({by_value}) and {@amount(parts.by_weight)} ({by_weight})"
}

// Returns none unless the charge is waived for the item.
fn Worksheet.exempt_row(self, label: Str, levy: Levy, item: Profile) -> List<Text>? {
  if not is_waived(levy, item.category, @assessment.granted) { return none }
  @row(label, "exempt", 0)
}

fn Worksheet.totals(self, bill: Bill) -> Section {
  var rows: List<List<Text>> = [@row("Duty", "", money.total(bill.charges.map(each => each.duty)))]
  for at, tax in @rules.taxes {
    rows.push(@row(tax.name, "", money.total(bill.charges.map(each => each.taxes[at]))))
  }

  rows.push(@row("All charges", "", bill.sum))
  if bill.rounded != bill.sum {
    rounding = @rules.due_rounding
    rows.push(
      @row(
        "Rounded",
        "{rounding.mode.name.replace("_", " ")}, to {@amount(rounding.to)}",
        bill.rounded,
      )
    )
  }

  if bill.due != bill.rounded {
    rows.push(@row("Not collected", "below {@amount(@rules.least_to_collect)}", bill.due))
  }

  Section { title: "Totals", rows }
}

fn Worksheet.final_notice(self, bill: Bill) -> Text {
  due = "Amount due: {@amount(bill.due)} {safe(@rules.currency)}\n"
  if not @parcel.items.any(item => item.weight.is_rough()) { return due }
  due + "No weights within the stated ranges would change it.\n"
}

fn Worksheet.weighing_notice(self, bill: Bill, advice: Advice, trials: [Trial]) -> Text {
  var rows: List<List<Text>> = [["Item", "Could weigh", "Due if lightest", "Due if heaviest"]]
  var footnote = ""
  for trial in trials {
    item = @parcel.items[trial.at]
    changes_alone = trial.if_lightest != bill.due or trial.if_heaviest != bill.due
    if not changes_alone {
      footnote = "* Neither end changes the amount alone, but a change can't be ruled out.\n"
    }

    rows.push([
      "{trial.at + 1}. {item.description}",
      "{kilograms(item.weight.least)} to {kilograms(item.weight.most)}",
      @amount(trial.if_lightest),
      @amount(trial.if_heaviest),
      if changes_alone { "" } else { "*" },
    ])
  }

  table = unicode.format_table(rows, [:left, :left, :right, :right])
  "Provisional amount: {@amount(bill.due)} {safe(@rules.currency)}\n"
    + "WEIGH THESE ITEMS. The amount due is at least {@amount(advice.least)}, and at most {@amount(advice.most)}.\n"
    + table.lines().map(line => "  {line.trim_end()}\n").join("")
    + "Each row has the other items at their stated weights.\n"
    + footnote
}

fn Worksheet.held_notice(self) -> Text {
  var categories = List<Text>(), origins = List<Text>()
  for at, item in @parcel.items {
    hold = @hold(item) else continue
    name = "{at + 1}. {item.description}"
    match hold {
      :unknown_category => categories.push("{name}: \"{item.category}\" isn't in the tariff")
      :no_origin => origins.push("{name}: no origin is given")
      :unlisted_origin => {
        origin = item.origin else panic("it's held for its origin")
        origins.push("{name}: \"{origin}\" isn't a listed country")
      }
    }
  }

  held_until("every category is in the tariff", categories)
    + held_until("these origins are known", origins)
}

fn held_until(condition: Str, faults: [Text]) -> Text {
  if faults.is_empty() { return "" }
  "HELD FOR REVIEW. No amount is assessed until {condition}.\n"
    + faults.map(fault => "  {safe(fault)}\n").join("")
}

fn Worksheet.hold(self, item: Item) -> Hold? { @rules.hold(item.profile(), @assessment.granted) }

fn Worksheet.row(self, label: Str, working: Str, value: Amount) -> List<Text> {
  [label, working, @amount(value)]
}

fn Worksheet.amount(self, value: Amount) -> Text { figures.amount(value, @rules.places) }

// The sections share one table, so that their amounts line up.
fn aligned(sections: [Section]) -> Text {
  table = unicode.format_table(sections.flat_map(section => section.rows), [:left, :left, :right])
  lines = table.lines()
  var blocks = List<Text>(), done = 0
  for section in sections {
    rows = lines[done..done + section.rows.size].map(line => "  {line}\n")
    blocks.push("{safe(section.title)}\n{rows.join("")}")
    done += section.rows.size
  }

  blocks.join("\n")
}

// A sender's words mustn't add a line to the worksheet, or control the terminal.
fn safe(text: Str) -> Text { printf.replace_control_chars(text) }
