# Reviews

## 2027-01-07, at 1153afa
**No bug was found.**

### What was tried
- 12,000 drawn pairs of rules and parcel, of 1 to 21 items, against a new model in exact fractions. They
  had both ways of spreading postage, every rounding mode, exemptions, preferences, surcharges, and least
  amounts at the amount due and a millionth to either side. The shares, charges, totals and holds all
  matched. Drawn weights stayed in the range, and weighing the listed items always gave a final amount.
- The ranges of 120 parcels of two items, against every split of the postage. They were exact up to
  20,000 units in doubt, and at most 0.03 too wide past that.
- Odd weights, numbers and category names, a threshold's edge, figures near the limit, and line breaks
  and escapes in descriptions.
- Files that were cut short, doubled, nested, swapped, linked or piped, a worksheet given as a parcel,
  and output to a full disk.
- 5,000 items, which took at most 4.6 s, and 15,000 categories with 40 preferences and 300 surcharges,
  which took 0.3 s.

### For the owner to decide
README.md or NOTES.md describes each of these, so none is a bug, but each could hurt. All use
examples/rules.json, and a parcel in EUR.

1. **A slip in `weighed` gives a final amount, with no warning.** Tobacco at 60 with postage of 20 owes
   152.80 at 1.2 kg. With `"weight": "1.2 kg"`, `"weighed": "1.2 g"` gets a final 60.40, and
   `"weighed": "1200 kg"` a final 100852.00. The worksheet doesn't show the stated weight. Should it point
   out a weighing that's far outside the stated range?
2. **A parcel of over 20 items can be sent to the scales over money that would never be collected.** Spread
   postage by weight, and set `least_to_collect` to 150. Then 21 items of clothing, each at 5 and "1 kg",
   with postage of 600, come to between 140.90 and 141.10 at any weights. Yet the worksheet says to weigh
   them, as up to 166.10 could be due. With 20 such items the parcel is released. Is that acceptable?
3. **A parcel below the least amount isn't always released, though TICKET.md says that it is.** Set
   `least_to_collect` to 10. Tobacco at 1 and "100 g", with no postage, comes to 9.05. It gets "Not
   collected", but also exit code 3 and an item to weigh, as 110 g would owe 17.45. This is the open
   question in NOTES.md. Releasing the parcel would forgo that 17.45.
