# Notes

## Open questions about the spec
- **Is postage spread by value or by weight?** The spec doesn't say, so the rules file has to.
- **What do the shares add up to when postage was paid in a foreign currency?** Here the postage is
  converted once, and the shares add up to that figure.
- **Does an unknown category hold the item or the parcel?** Here it holds the parcel, even an exempt
  one, since the goods may be of a kind that no exemption covers.
- **Can a value be imprecise too?** The spec only speaks of rough weights, so values are taken as
  declared.
- **Is a compound duty the greater of two, or their sum?** The spec names the greater, and the trade
  uses the word for the sum. A tariff can ask for either.
- **May the amount due have more places than the currency?** Here it may. With `places` 0, duty rounded
  to 0.01 and no `amount_due` stage, 64.61 can be due. Such rules could be refused instead.
- **Should a weight that looks like a slip be refused?** Here it's read as written, so "1.200 g" is
  1.2 g, even if the sender meant 1,200 g, and "1.5 to 1800 g" starts at 1.5 g.

## Rules that must always hold
1. The postage shares add up exactly to the postage paid.
2. A threshold is tested on the value that my rules name, never on a figure rounded for display.
3. Goods of an unknown category are held for review. Their parcel is never given an amount due.
4. Each figure is rounded once, at its own stage and as my rules say, and taxes are added in order.
5. If I weigh the items that are picked out, weighing the others can't change the amount due.
6. Whatever the scales show, within the stated ranges, the amount due stays in the range I was told.
7. A file that's malformed or contradicts itself is refused, and so is a figure too large to hold.

## Other rules
- Spare units of postage go to the largest remainders, and to the earlier item in a tie.
- Shares are in the currency's smallest unit, or a finer one if the postage has more places.
- If postage goes by value and no item has any, the items share it equally.
- Postage by weight uses the weights before the `weight_kg` rounding, which is only for duty.
- An amount that's already in the home currency isn't rounded at the conversion stage.
- Goods are converted item by item. The heading shows their sum, which can differ from the declared
  total at the rate that's shown.
- An item's value and weight are for its whole line. Every item needs a weight.
- Duty and taxes are rounded for each item, and a duty's two parts are rounded before they're combined.
- Every exemption that's met applies. A waived charge counts as 0 in the base of a later tax.
- An item of an unknown or blank category still takes its share of postage, and counts toward
  thresholds. A held parcel shows the other items' charges, with no totals or advice on weighing.
- A currency with no exchange rate, or an item with no `category` field, is an error in the input, and
  not a hold.
- Categories, currencies and taxes match whatever their case and surrounding spaces.
- A weighing is believed even if it's outside the stated range. Weights are whole milligrams.
- An item's `weight` isn't read once it has `weighed`, so one such as "about 2 lb" can stay in the file.
- The worksheet rounds nothing for display. An exact value with more than six places ends in "...".
