# Notes

## Open questions about the spec
None.

## Rules that must always hold
1. The postage shares add up exactly to the postage paid, once that's been converted to my currency.
2. A threshold is tested on the value that my rules name, never on a figure rounded for display.
3. A parcel is held for review, with no amount due, if an item's category or origin is one I don't know,
   even if the parcel is exempt. Nor does an item escape a surcharge by having no origin.
4. Each figure is rounded once, at its own stage and as my rules say. Taxes are added in order, and no
   tax's base counts the goods or the postage twice.
5. Whatever the scales show within the stated ranges, the amount due stays in the range I was told, and
   once I've weighed the items that are picked out, the others can't change it. That holds at any size of
   postage, and whichever duty turns out lowest.
6. Every amount due that I'm shown is a whole number of my currency's smallest unit, and is never above 0
   and below my least amount. That goes for a final or provisional amount, the ends of a range, and
   what's due if a listed item is lightest or heaviest.
7. The least amount never raises what's due, and never changes an item's own duty or taxes.
8. A preference never raises the amount due, and is never given without proof of origin unless its
   threshold is met.
9. A file that's malformed or contradicts itself is refused, and so is a figure too large to hold.
10. A likely slip is never assessed. One kind is a weight in grams, a value or a postage whose point could
    mark thousands, except for money in my own currency when that has three places or more. The other is a
    weighing that's over ten times the top of its item's stated range, or under a tenth of its bottom.
11. A name matches itself in capitals and in small letters, also as Turkish and Greek write them.

## Other rules
Values and postage:
- Values are taken as declared. Only a weight can be rough.
- An item's value and weight are for its whole line, however many articles that has.
- Shares are in the currency's smallest unit, or a finer one if the postage has more places.
- If postage goes by value and no item has any, the items share it equally.
- Postage by weight uses the weights before the `weight_kg` rounding.

Charges:
- A duty's two parts are rounded before they're combined.
- A waived charge counts as 0 in the base of a later tax.
- `least_to_collect` needn't be a whole number of the currency's smallest unit, as it's never paid.

Holds and origins:
- An item that's held still takes its share of postage, and counts toward thresholds. A held parcel
  shows the other items' charges, with no totals or advice on weighing.
- A currency with no exchange rate, or an item with no `category` field, is an error in the input, and
  not a hold.
- A blank origin is still an origin. It wins over the parcel's, and may have `origin_proved`.
- `"origin_proved": false` is accepted on an item with no origin.
- A repeat in a preference's or surcharge's `origins` is accepted, and counts once.

Weights and names:
- Weights are whole milligrams, and so are the ends of the range that a weighing is compared with.
- A range's first figure takes the unit of its second unless it has its own, so "1.5 to 1800 g" starts at
  1.5 g.
- "+1.200 g" is refused as "1.200 g" is.
- A Greek letter's diaeresis and breathings are ignored in a name, as its accents are. An iota that's
  written below a letter counts as an iota after it, so "ᾳ" matches "ΑΙ" and not "Α".

The worksheet:
- It rounds nothing for display. An exact value with more than six places ends in "...".
- Its heading shows the sum of the items' converted values, which can differ from the declared total at
  the rate that's shown.
- A preference's verdict without proof is shown even if all of the items that it covers have proof.
