# Parcel Duty Worksheet

This is a command for mail customs officers. You give it a file of your own rules and a file that
describes one parcel. It spreads the parcel's postage over its items, works out the duty and taxes on
each, and prints a worksheet. Senders only state weights roughly, so it also picks out the items whose
weighing could change the amount due.

## Assessing a parcel
Build the program, and run it on the example's rules and parcel:

    stet build
    tmp/main examples/rules.json examples/parcel.json

That prints [a worksheet](examples/worksheet.txt) with the working for each item, such as this one:

    2. Work boots (footwear, about 1.5 kg)
      Goods           74.99 USD                                                69.17
      Postage share                                                            12.87
      Customs value                                                            82.04
      Duty            greater of 6.56 (8% of 82.04) and 6.75 (1.5 kg at 4.50)   6.75
      Excise          0% of 88.79                                               0.00
      VAT             20% of 88.79                                             17.76
      Item's charges                                                           24.51

The *customs value* is the figure that a duty in percent is charged on. It's the item's value in your
currency, together with its share of the postage if your rules include that, as these do.

The boots were declared as "1.2 to 1.8 kg", and their duty can go by weight. So the worksheet ends:

    Provisional amount: 64.60 EUR
    WEIGH THESE ITEMS. The amount due is at least 64.40, and at most 66.25.
      Item           Could weigh       Due if lightest  Due if heaviest
      2. Work boots  1.2 kg to 1.8 kg            64.40            66.25
    Each row has the other items at their stated weights.

Weigh the boots, add what the scales show to their entry as `"weighed"`, and assess the parcel again. You
would usually edit the file. This command makes the same edit, and passes the result to the program, which
reads the parcel from standard input when it's given `-`:

    sed 's/1.8 kg"/&, "weighed": "1.72 kg"/' examples/parcel.json | tmp/main examples/rules.json -

The amount is now final, and the other three items needn't be weighed:

    Amount due: 66.25 EUR
    No weights within the stated ranges would change it.

| Exit code | Meaning |
|-|-|
| 0 | The amount is final. |
| 1 | The worksheet couldn't be written. |
| 2 | The command line or a file was [refused](#what-is-refused). |
| 3 | The amount is provisional, and some items should be weighed. |
| 4 | The parcel is held for review, as a category isn't in the tariff or an origin isn't known. |

## The parcel file
Start from [examples/parcel.json](examples/parcel.json). A parcel has a `currency`, its `postage` and its
`items`. It may also have a `reference`, a `postage_currency`, `"gift": true` and an
[`origin`](#duty-by-origin). Each item has a `description`, a `category`, a `value` and a weight in g or
kg, which is written in one of three ways:

- `"weight": "600 g"` is rough. The true weight may differ from it by the tolerance in your rules.
- `"weight": "1.2 to 1.8 kg"` is a range, and the item is assessed at its middle.
- `"weighed": "1.72 kg"` is exact, and replaces `weight`.

## The rules file
Start from [examples/rules.json](examples/rules.json), whose rates are made up. Numbers are exact, and
can have up to six places. The fields that are marked ? are optional.

| Field | Meaning |
|-|-|
| `currency`, `places`? | These are your currency and its decimal places, which are 2 unless you say. |
| `exchange_rates`? | Each says that so much `foreign` of its `currency` is worth so much at `home`. |
| `spread_postage_by` | Postage is shared among the items by their `value` or by their `weight`. |
| `customs_value` | An item's customs value is its `goods` alone, or its `goods_and_postage`. |
| `weight_tolerance_percent` | This is how far the true weight may be from a stated one, as a percent of what's stated. |
| `rounding` | This has the [stages](#rounding). |
| `tariff` | Each `category` pays a `percent` of the customs value, an amount `per_kg`, or both. With both, `combine` says whether it pays the `greater` or the `sum`. |
| `taxes`? | These are added in order. Each has a `name`, a `percent`, perhaps other percents `by_category`?, and its own `rounding`. It's charged `on` any of `goods`, `postage`, `customs_value`, `duty` and earlier taxes. |
| `exemptions`? | These waive charges on [parcels of low value](#exemptions). |
| `countries`?, `preferences`?, `surcharges`? | These set [duty by origin](#duty-by-origin). |
| `least_to_collect`? | This is the [least amount](#amounts-too-small-to-collect) that you collect, in your currency. It's 0 unless you say, and can't be negative. |

### Rounding
A *stage* is a point in the calculation where your rules round a figure. Each one rounds `to` a step, such
as 0.05, with the `mode` `down`, `up`, `half_up`, `half_down` or `half_even`. A stage that's left out
doesn't round.

| Stage | What it rounds |
|-|-|
| `conversion` | Each item's value, and the postage, if they're converted from a foreign currency |
| `customs_value`? | Each item's customs value |
| `weight_kg`? | The weight that each item's duty is charged on, in kilograms |
| `duty` | Each item's duty |
| `amount_due`? | The sum of all of the items' duty and taxes |

### Exemptions
An exemption has a `name`, and `waives` any of `duty`, the taxes and the surcharges. It may leave out some
categories with `except`, and may be for `gifts_only`. It applies if the whole parcel meets its
*threshold*, which has three parts:

- The parcel's value has to be `at_most` or `below` a limit in your currency.
- That value is `tested_on` either `goods` or `goods_and_postage`.
- Its `figures` are either `exact`, and never rounded, or `converted`, and each rounded at the conversion
  stage.

### Duty by origin
List the origins that you know in `countries`. A *preference* offers another duty on goods from some of
them, and a *surcharge* adds a duty. Each has a `name`, its `origins` and a `tariff` like the general one.
A preference may also have `without_proof`, which is a threshold like an exemption's.

A parcel may have an `origin`, and an item may have its own, which wins. An item that has an origin either
way may have `"origin_proved": true`.

    tmp/main examples/origin_rules.json examples/origin_parcel.json

Under [those rules](examples/origin_rules.json), [a Japanese jacket](examples/origin_parcel.json) owes
104.15, where the general duty would make it 144.50:

    1. Silk jacket (clothing, from JP, about 0.8 kg)
      Goods                             400.00
      Postage share                      20.00
      Customs value                     420.00
      General duty    12% of 420.00      50.40
      Pacific pact    4% of 420.00       16.80
      Duty                               16.80

- A preference or a surcharge *covers* an item whose origin and category it lists. A preference is *open*
  if the origin is proved, or if the whole parcel meets its `without_proof`.
- An item's `duty` is the lowest of its general duty and its open preferences' duties, plus every
  surcharge that covers it. Each is rounded by itself. No tax can be `on` a surcharge alone.
- Waiving `duty` waives the general duty and sets preferences aside. A surcharge is only waived by its
  own name.
- A parcel is held if an item's origin isn't in `countries`, unless you list none. It's also held if an
  item has no origin, and a surcharge that isn't waived for it lists its category.

### Amounts too small to collect
With `"least_to_collect": 5`, a parcel that comes to less than 5.00 is released with nothing to pay.
The working still shows what was forgone:

      All charges                        0.87
      Rounded         half up, to 0.05   0.85
      Not collected   below 5.00         0.00

    Amount due: 0.00 EUR

- The least amount is compared with the whole parcel's amount after the `amount_due` stage. An amount that
  reaches it is collected in full, and a parcel that already owes nothing gets no such row.
- The advice on weighing is about what you'd collect. Nothing needs weighing if the whole range is
  below your least amount. An end of the range that's below it is shown as 0.00, and so is an amount
  due if an item is lightest or heaviest.
- A parcel that's below it as stated, but whose range reaches it, isn't released until it's weighed.
  It has the row and a provisional amount of 0.00, and the exit code is 3.

## How names are matched
Categories, currencies, taxes, countries, preferences and surcharges are matched, and checked for repeats,
whatever their case and surrounding spaces. They're shown as they were written.

- I, İ, i and ı are one letter, so "ÇİN" is "Çin", and "AYAKKABI" is "ayakkabı".
- Accents on Greek letters are ignored, so "ΒΙΒΛΙΑ" is "βιβλία".
- Two words that only differ in those ways, such as "kır" and "kir", can't name different things.
- Other accents count, so "Cin" isn't "Çin". So do invisible characters, a Latin letter typed for a Greek
  one that looks the same, and an accent typed beside its letter, as in "΄Α". If such a spelling holds a
  parcel, correct the parcel. If you added it to `countries`, it would be a new country with no surcharges.

## What is refused
A file that's refused gets a message that says why, and no worksheet. Besides a file that's malformed, the
program refuses the following.

### In a parcel
**Grams whose point may mark thousands.** A figure such as `1.200 g` is 1.2 to some senders and 1200 to
others, so it's refused in a rough weight, a range or a weighing. Such a figure has one to three digits,
the first not 0, then a point and exactly three digits. Write `1200 g`, or else `1.2 g` or `1.2000 g`.

**Money whose point may mark thousands.** A `value` or `postage` of that form, such as `60.000`, is refused
too, in quotes or not. Write `60000`, or else `60.0000`. Any other figure is read as a decimal, such as
`12.3450`, `0.125` or `1200.500`, and so is a `60.000` that some other program has shortened to `60.0`. A
thousands point isn't caught in your own currency if your `places` is 3 or more, or anywhere in the rules.

**A slip at the scales.** A `weighed` is refused if it's more than ten times the top of the item's stated
range, or less than a tenth of its bottom. A rough weight's range includes your tolerance, so at 10%,
`"1 kg"` allows 90 g to 11 kg. If the scales are right, remove `weight`. A smaller slip isn't caught. Nor
is any slip if `weight` is missing or would be refused by itself, as `"about 2 lb"` and `"1.200 g"` would.

### In the rules
These are refused whatever the parcel.

**An amount due that couldn't be paid.** The step of `amount_due` must be a whole number of your currency's
smallest unit, and then other steps may be finer. With no `amount_due` stage, the steps of `duty` and of
every tax must be whole numbers of that unit.

**A tax that counts something twice.** A tax can't be on both `customs_value` and `goods`, nor on both
`customs_value` and `postage` if the customs value includes postage. That goes for a tax of 0% too. This
doesn't catch a tax that leaves something out, or one that's entered twice under different names.

**Rules on origin that don't fit the rest.** A preference or a surcharge is refused if it has an empty list,
an origin outside `countries`, or a category that's repeated or outside the general tariff. It's also
refused if it has the name of another one, of a tax or of anything that a tax can be `on`. A repeat in
`countries` is refused too.

### In the calculation
**A figure that's too large.** One above about 9.2 trillion is refused, even if it's only reached at the end
of a weight's range.

## How narrow the advice is
The advice errs toward weighing. An item is marked `*` if neither end of its weight changes the amount
alone, and such an item may turn out not to matter.

With postage spread by weight, each item has a least and a greatest share. Their differences, added up
over the items, are the *postage in doubt*. The range covers all shares within those limits that add up
to the postage, so it can be far wider than any real weights would give, even for a small parcel.

For example, take the example rules, spread postage of 4000 by weight, and add toys at 0%. A parcel has
books and clothing, each weighed at 1 kg, and toys of "0.5 to 2 kg", all at 100 EUR. You're told 763.35
to 939.80, where real weights give 849.80 to 853.40.

The range is exact for the shares that it covers if at most 20,000 units are in doubt, which is 200.00 in
a currency of two places. Past that, it can be wider still:

- For a parcel of up to 20 items, each end of the range can have a margin. At most, that's the duty and
  taxes on a thousandth of the postage in doubt, with any rounding steps that so much could tip. For
  4,800.00 in doubt and 34.4% in all, it's about 1.65.
- The margin is usually far less. Unless an item has a `greater` duty in which either part could win
  (even one that isn't its lowest), or more than one duty that could be the lowest, it's also at most
  about one step of each of the items' roundings, with the duty and taxes on that step. That doesn't
  grow with the postage, but it too can tip the `amount_due` stage by a step.
- A larger parcel's range has every share at its least, or at its greatest, and can be far too wide.

If a range that's too wide reaches your least amount, you can be sent to weigh a parcel that owes
nothing at any weight. If it dips below that amount, it starts at 0.00.

## How long it takes
These times were measured by hand. A parcel of up to 20 items gets its advice within a second, at any size
of postage. A parcel of 5,000 items that all need weighing takes up to about five seconds, and the time
grows with the square of that number. The count of duties only matters if postage goes by weight, and is so
large that one item's weight moves every share. Then four duties on every item take five seconds, and 22
take 15.

## What is proved
`stet prove` checks the proofs. They cover the calculation, from the rules and the parcel as they were read
to the figures that are to be printed, and they hold for every parcel that gets a worksheet.

### Postage
- The shares add up exactly to the postage in your currency, and are the ones that are charged.
- They go by value or by weight, as your rules say, and each is within a cent (or your currency's
  smallest unit) of its exact part. Spare units go to the largest remainders, and to the earlier item in
  a tie. An item never gets more than one that's larger by that measure.

### Duty and taxes
- An exemption is granted just when its threshold is met, and the parcel is a gift if it has to be. A
  threshold is tested on the exact or converted value that it names, with goods and postage each at
  their own exchange rate.
- A parcel is held, with no amount due, just when one of its categories isn't in the tariff, or an
  origin is unlisted or missing as described above. So no item escapes a surcharge for want of a known
  origin.
- Each item is charged on its own value and weight, at its category's duty and tax rates. A charge is
  waived just when a granted exemption names it and doesn't except that category.
- An item's duty is the lowest of its general duty and its open preferences' duties, plus the surcharges
  that cover it and aren't waived. A preference is open just when it covers the item, and the origin is
  proved or the preference's own threshold is met.
- A preference never raises the amount due.
- An item's customs value, duty and taxes are worked out in that order, with the taxes in your order,
  and each is rounded as you prescribe.

### The amount due
- It's the rounded sum of all of the items' charges, or 0 if that's below your least amount.
- The least amount never raises it, and changes neither an item's charges nor whether the parcel is
  held. An amount that reaches your least amount is collected in full.
- It's a whole number of your currency's smallest unit, and is never above 0 and below your least
  amount. That also goes for every amount in the advice on weighing.

### The advice on weighing
- Whatever the scales show, within the stated ranges, the amount due stays in the range that was given,
  and an amount that was called final stays the same. Once the listed items have been weighed, the
  others can't change it.
- An item whose weight is known is never listed, and nothing is listed if the range is a single amount.
- "Due if lightest" and "Due if heaviest" are what the parcel would then owe, with the other items as
  stated. The item with the widest difference comes first.
- With postage spread by value, both ends of the range can really be due, and an item is only listed
  if its own charges can change.

### Reading the files, and exit codes
A few things outside the calculation are proved too.

- The taxes keep their order, standard percent and rounding, and none is on a later one.
- In rules that are accepted, no tax is on two figures that both contain the goods, or the postage.
- Your tolerance gives the right range of weights.
- If an item's `weight` and `weighed` can both be read, the weighing is refused just when it's over ten
  times the top of the range, or under a tenth of its bottom.
- When a parcel is assessed, the exit codes 0, 3 and 4 are only chosen once the worksheet has been written.
  Then 0 means that the amount is final, 3 that it's provisional, and 4 that the parcel is held.

## What is only tested
`stet test --scripts` runs the tests. They compare every line of the worksheet with an independent model, on
generated rules and parcels of up to four items. The model doesn't choose the items to weigh or the range,
but checks them against the ends and the middle of each item's weight. The following are tested, and aren't
proved.

- The rest of the two files is read correctly, bad files are refused and good ones are accepted. That
  includes refusing a point that may mark thousands, and matching names.
- A slip at the scales is judged under the tolerance in your rules, and refuses the whole parcel.
- A valid parcel gets a worksheet at all, unless a figure is too large. Figures are checked for that at run
  time.
- The sum of the charges is left as it is when there's no `amount_due` stage.
- The worksheet prints the figures correctly. That includes its rows for the general duty, preferences and
  surcharges, its reason for each hold, its "Not collected" row, its `*` marks, and its totals of goods,
  duty and each tax.
- A wrong command line, a file that can't be read or a figure that's too large gives exit code 2, and
  `--help` gives 0.
- With postage spread by weight, the range is as narrow as [described above](#how-narrow-the-advice-is).
- The least amount adds no item to weigh, and only changes an end of the range that's below it.
- The run after you weigh the listed items calls its amount final.
