# Notes

## Open questions about the spec
None.

## Rules that must always hold
1. The postage shares add up exactly to the postage paid.
2. A threshold is tested on the value that my rules name, never on a figure rounded for display.
3. Goods of an unknown category are held for review. Their parcel is never given an amount due.
4. Each figure is rounded once, at its own stage and as my rules say, and taxes are added in order.
5. If I weigh the items that are picked out, weighing the others can't change the amount due.
6. Whatever the scales show, within the stated ranges, the amount due stays in the range I was told,
   at any size of postage.
7. A file that's malformed or contradicts itself is refused, and so is a figure too large to hold.
8. A weight in grams, a value or a postage whose point could mark thousands is never assessed. The one
   exception is money in my own currency, when that has three places or more.
9. Every amount due that I'm shown, whether final, provisional or an end of a range, is a whole number
   of my currency's smallest unit.
10. A preference never raises the amount due, and is never given without proof of origin unless its
    threshold is met.
11. An item with no origin, or one I don't know, never escapes a surcharge: its parcel is held, with no
    amount due.
12. Rules 5 and 6 hold whichever duty turns out lowest on the scales.
13. Nobody is asked to pay an amount that's above 0 and below my least amount. That goes for every
    amount due in rule 9, and for what's due if a listed item is lightest or heaviest.
14. The least amount never raises what's due, and never changes an item's own duty or taxes.
15. A weighing that's over ten times the top of its item's stated range, or under a tenth of its
    bottom, is never assessed.
16. No tax's base counts the goods or the postage twice.
17. A name matches itself in capitals and in small letters, also as Turkish and Greek write them.

## Other rules
- The rules file has to say whether postage is spread by value or by weight. There's no default.
- Postage that was paid in a foreign currency is converted once, and the shares add up to that figure.
- An unknown category holds the whole parcel, even an exempt one.
- Values are taken as declared. Only a weight can be rough.
- A compound duty is the greater of its two parts or their sum, and the tariff has to say which.
- Spare units of postage go to the largest remainders, and to the earlier item in a tie.
- Shares are in the currency's smallest unit, or a finer one if the postage has more places.
- If postage goes by value and no item has any, the items share it equally.
- Postage by weight uses the weights before the `weight_kg` rounding, which is only for duty.
- An amount that's already in the home currency isn't rounded at the conversion stage.
- Goods are converted item by item. The heading shows their sum, which can differ from the declared
  total at the rate that's shown.
- An item's value and weight are for its whole line. Every item needs a weight.
- Duty and taxes are rounded for each item, and a duty's two parts are rounded before they're combined.
- Every exemption that's met applies. A waived charge counts as 0 in the base of a later tax.
- An item that's held, for its category or its origin, still takes its share of postage, and counts
  toward thresholds. A held parcel shows the other items' charges, with no totals or advice on weighing.
- A currency with no exchange rate, or an item with no `category` field, is an error in the input, and
  not a hold.
- A Greek letter's diaeresis and breathings are ignored in a name, as its accents are. An iota that's
  written below a letter counts as an iota after it, so "ᾳ" matches "ΑΙ" and not "Α".
- A blank origin is still an origin. It wins over the parcel's, and may have `origin_proved`.
- `"origin_proved": false` is accepted on an item with no origin.
- An empty `countries` is the same as none. A repeat in a preference's or surcharge's `origins` is
  accepted, and counts once.
- An origin outside `countries` holds even an exempt parcel.
- An exemption can't name a preference in `waives`.
- A preference's verdict without proof is shown even if all of the items that it covers have proof.
- Weights are whole milligrams, and so are the ends of the range that a weighing is compared with.
- "+1.200 g" is refused as "1.200 g" is. Any other weight that only looks like a slip is read as
  written, so "1.5 to 1800 g" starts at 1.5 g.
- The worksheet rounds nothing for display. An exact value with more than six places ends in "...".
- `least_to_collect` needn't be a whole number of the currency's smallest unit, as it's never paid.
- Charges that round to 0 at the `amount_due` stage already owe nothing, so get no "Not collected" row.
