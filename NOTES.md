# Notes

## Open questions about the spec
- **Is postage spread by value or by weight?** The spec doesn't say, so the rules file has to.
- **What do the shares add up to when postage was paid in a foreign currency?** Here the postage is
  converted once, and the shares add up to that figure.
- **Does an unknown category hold the item or the parcel?** Here it holds the parcel, even an exempt
  one, since the goods may be of a kind that no exemption covers.
- **Can a value be imprecise too?** The spec only speaks of rough weights, so values are taken as
  declared.
- **Is a compound duty the greater of two, or their sum?** The spec names the greater, and the trade
  uses the word for the sum. A tariff can ask for either.

## Rules that must always hold
1. The postage shares add up exactly to the postage paid.
2. A threshold is tested on the value that my rules name, never on a figure rounded for display.
3. Goods of an unknown category are held for review. Their parcel is never given an amount due.
4. Each figure is rounded once, at its own stage and as my rules say, and taxes are added in order.
5. If I weigh the items that are picked out, weighing the others can't change the amount due.
6. Whatever the scales show, within the stated ranges, the amount due stays in the range I was told.
7. A mistake in my files, or a figure too large to hold, is refused. It never gives a wrong amount.
