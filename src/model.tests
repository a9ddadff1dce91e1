// Compares the program, from its two files to its worksheet, with the plain model in the folder
// model.
import ./assessment
import ./model/calculation {
  Working, amount_due, is_held, is_trifling, least_to_collect, matters_alone, shares, tax_base,
}
import ./model/cases { Case, Least, Levy, Step, chosen, million }
import ./model/files
import ./model/worksheet { Advice }
import ./parcel_file
import ./report { Worksheet }
import ./rules_file

// Why the rules are refused, which is empty if they aren't.
fn Case.complaint(self) -> Text {
  _ = rules_file.read(files.rules_json(self)) catch e { return e.message }
  ""
}

fn Case.printed(self, weighed: [Int?]) -> Text {
  rules = rules_file.read(files.rules_json(self))
  declared = parcel_file.read(files.parcel_json(self, weighed), rules)
  assessed = assessment.assess(rules, declared)
  Worksheet { rules, parcel: declared, assessment: assessed }.text()
}

// The amount that follows each `label` on a worksheet.
fn amounts_after(label: Str, sheet: Str) -> List<Int> {
  sheet.split_text(label).list()[1..].map(rest => {
    word = rest.words().first() else panic("an amount follows")
    (whole, digits) = word.trim_chars(ascii_set(",.")).cut('.')
    "{whole}{(digits else "").pad_end(6, '0')}".to_int() else panic("it's an amount")
  })
}

fn Case.advice_on(self, sheet: Str) -> Advice? {
  (_, notice) = sheet.cut_text("WEIGH THESE ITEMS.")
  text = try notice
  Advice {
    picked: @positions().filter(at => text.contains("  {at + 1}. x")),
    least: amounts_after("at least", text)[0],
    most: amounts_after("at most", text)[0],
  }
}

// A drawn case often has rules that are refused, or a parcel that's held or owes too little to
// collect. So the tests of worksheets each try every variant that one of these two gives.

// Cases that get a worksheet, whether held or not. Without its least amount, a case gets more
// advice. Without its origins, it has the plainer files that most officers use.
fn Case.each_assessed(self) -> Case {
  each(self, @without_least(), @without_origins(), @cleared(), @cleared().without_least())
    .made_valid()
}

// The same, for the tests of the advice, which a held parcel doesn't get.
fn Case.each_billed(self) -> Case {
  each(self, @without_least(), @without_origins()).made_valid().cleared()
}

// The same case with nothing to hold it.
fn Case.cleared(self) -> Case {
  case = Case { ..self, unknown_at: none, stray_at: none }
  if is_held(case) { Case { ..case, origin: :north } } else { case }
}

// The same case, with none of the fields for origins in its files.
fn Case.without_origins(self) -> Case {
  var case = Case {
    ..self,
    stray_at: none,
    origin: none,
    always_lists_countries: false,
    preferences: [none, none, none],
    surcharges: [none, none],
  }

  case.first.origin = none
  for edit other in case.others {
    if edit other is some(item) { item.origin = none }
  }

  case
}

// The same case with no least amount.
fn Case.without_least(self) -> Case { Case { ..self, least: none } }

// The steps that the amount due is made of have to be whole units of the currency.
fn Case.is_payable(self) -> Bool {
  steps: List<Step> = if @due is some(stage) {
    [stage.step]
  } else {
    [@duty.step, @excise.stage.step, @vat.stage.step]
  }

  steps.all(step => step.millionths * Int(10).pow(@places) % million == 0)
}

// The same case, with more places if its rules would be refused for too few.
fn Case.made_payable(self) -> Case {
  var case = copy self
  while not case.is_payable() { case.places += 1 }
  case
}

// The same case, with no tax on a part of the customs value as well as on the whole.
fn Case.counted_once(self) -> Case {
  Case {
    ..self,
    excise: @excise.counted_once(@includes_postage),
    vat: @vat.counted_once(@includes_postage),
  }
}

fn Levy.counted_once(self, includes_postage: Bool) -> Levy {
  if not @on_customs_value { return self }
  Levy { ..self, on_goods: false, on_postage: @on_postage and not includes_postage }
}

fn Case.made_valid(self) -> Case { @counted_once().made_payable() }

test "rules are refused just when an amount due might not be payable" (drawn: Case) {
  for case in [drawn, Case { ..drawn, due: none }] {
    // The other fault that's drawn is mended, so that it can't hide this one.
    complaint = case.counted_once().complaint()
    expect if case.is_payable() { complaint == "" } else { complaint.contains("amount_due") }
  }
}

test "rules are refused just when a tax's base would grow faster than the goods or the postage" (
  drawn: Case,
) {
  // Only the steps are mended, so that the taxes are the one thing that can be refused.
  case = drawn.made_payable()
  goods = Working { goods: 1, share: 0, customs: 1, charged_weight: 0, duty: 0 }
  postage = Working { ..goods, goods: 0, share: 1, customs: Int(case.includes_postage) }
  faults = [("Excise", case.excise), ("VAT", case.vat)].filter_map(((name, levy)) => {
    twice = chosen([
      ("the goods", tax_base(levy, goods) > 1),
      ("the postage", tax_base(levy, postage) > 1),
    ])
    if twice.is_empty() { return none }
    some("tax \"{name}\": it counts {twice.join(" and ")} twice, once within customs_value")
  })

  expect case.complaint() == (faults.first() else "")
}

test "every line of the worksheet matches the model's" (drawn: Case) {
  case = drawn.each_assessed()
  sheet = case.printed(List.filled(case.items().size, none))
  lines =
    sheet.lines().filter(line => not line.is_empty()).map(line => line.words().list().join(" "))
  expect lines == worksheet.expected_lines(case, case.advice_on(sheet))
}

test "an item that matters alone is picked out, and one whose weight is known isn't" (drawn: Case) {
  case = drawn.each_billed()
  picked = case.advice_on(case.printed(List.filled(case.items().size, none)))?.picked else []
  for at, item in case.items() {
    if matters_alone(case, at) { expect picked.has(at) }
    if case.range(item)[0] == case.range(item)[2] { expect not picked.has(at) }
  }
}

test "the shares and the amount match the model's" (drawn: Case) {
  case = drawn.each_assessed()
  middles = case.middles()
  sheet = case.printed(List.filled(middles.size, none))
  expect amounts_after("Postage share", sheet) == shares(case, middles)

  amounts = amounts_after("Provisional amount:", sheet) + amounts_after("Amount due:", sheet)
  expect sheet.contains("HELD FOR REVIEW") == is_held(case)
  if is_held(case) {
    expect amounts.is_empty()
  } else {
    expect amounts == [amount_due(case, middles)]
  }
}

test "weighing what's picked out settles the amount, inside the range that was printed" (
  drawn: Case,
  pick: u16,
) {
  case = drawn.each_billed()
  count = case.items().size
  sheet = case.printed(List.filled(count, none))
  advice = case.advice_on(sheet)
  is_picked = List.filled_by(count, at => advice is some(given) and given.picked.has(at))

  weighings = case.weighings()
  truth = weighings[Int(pick) % weighings.size]
  settled =
    case.printed(List.filled_by(count, at => if is_picked[at] { some(truth[at]) } else { none }))
  expect amounts_after("Amount due:", settled) == [amount_due(case, truth)]

  dues = weighings.map(weights => amount_due(case, weights))
  if advice is some(given) {
    expect dues.all(due => given.least <= due <= given.most)
    if not case.by_weight {
      expect dues.min() == given.least and dues.max() == given.most
    }
  } else {
    expect dues.min() == dues.max()
  }
}

test "the least amount turns each trifle in the advice to 0, and sends nobody else to the scales" (
  drawn: Case,
  least: Least,
) {
  // This compares one billed case with and without a least amount, so it needs no other variant.
  plain = drawn.made_valid().cleared().without_least()
  case = Case { ..plain, least }
  unweighed: List<Int?> = List.filled(case.items().size, none)
  advice = case.advice_on(case.printed(unweighed))
  if plain.advice_on(plain.printed(unweighed)) is some(before)
      and before.most >= least_to_collect(case) {
    expect advice
      == Advice { ..before, least: if is_trifling(case, before.least) { 0 } else { before.least } }
  } else {
    expect advice is none
  }
}
