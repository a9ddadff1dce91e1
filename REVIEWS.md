# Reviews

## 2027-01-07, at 1153afa
**No bug was found.**

### What was tried
- 12,000 drawn pairs of rules and parcel, of 1 to 21 items, against a new model in exact fractions. They
  had both ways of spreading postage, every rounding mode, exemptions, preferences, surcharges, and least
  amounts at the amount due and a millionth to either side. The shares, charges, totals and holds all
  matched. Drawn weights stayed in the range, and weighing the listed items always gave a final amount.
- The ranges of 120 parcels of two items, against every split of the postage. They were exact up to
  20,000 units in doubt, and at most 0.03 too wide past that.
- Odd weights, numbers and category names, a threshold's edge, figures near the limit, and line breaks
  and escapes in descriptions.
- Files that were cut short, doubled, nested, swapped, linked or piped, a worksheet given as a parcel,
  and output to a full disk.
- 5,000 items, which took at most 4.6 s, and 15,000 categories with 40 preferences and 300 surcharges,
  which took 0.3 s.

### For the owner to decide
README.md or NOTES.md describes each of these, so none is a bug, but each could hurt. All use
examples/rules.json, and a parcel in EUR.

1. **A slip in `weighed` gives a final amount, with no warning.** Tobacco at 60 with postage of 20 owes
   152.80 at 1.2 kg. With `"weight": "1.2 kg"`, `"weighed": "1.2 g"` gets a final 60.40, and
   `"weighed": "1200 kg"` a final 100852.00. The worksheet doesn't show the stated weight. Should it point
   out a weighing that's far outside the stated range?
2. **A parcel of over 20 items can be sent to the scales over money that would never be collected.** Spread
   postage by weight, and set `least_to_collect` to 150. Then 21 items of clothing, each at 5 and "1 kg",
   with postage of 600, come to between 140.90 and 141.10 at any weights. Yet the worksheet says to weigh
   them, as up to 166.10 could be due. With 20 such items the parcel is released. Is that acceptable?
3. **A parcel below the least amount isn't always released, though TICKET.md says that it is.** Set
   `least_to_collect` to 10. Tobacco at 1 and "100 g", with no postage, comes to 9.05. It gets "Not
   collected", but also exit code 3 and an item to weigh, as 110 g would owe 17.45. This is the open
   question in NOTES.md. Releasing the parcel would forgo that 17.45.

## 2027-01-07, at f0c1693
**One bug was found.** This review looked where the one above didn't.

### Bug: Turkish names don't match whatever their case
    sed 's/"CN"/"Çin"/; s/footwear/ayakkabı/' examples/origin_rules.json > tmp/rules.json
    echo '{"currency": "EUR", "postage": 20, "origin": "ÇİN", "items": [{"description": "Boots",
      "category": "ayakkabı", "value": 400, "weighed": "1 kg"}]}' | tmp/main tmp/rules.json -

- **The right answer** is "Amount due: 232.70 EUR", as it is for "Çin" and "çin". "ÇİN" is that name
  (China) in Turkish capitals, and NOTES.md says that countries and categories match whatever their case.
- **The program** holds the parcel with exit code 4, as `"ÇİN" isn't a listed country`. Categories fail
  too: "AYAKKABI", "GİYİM" and "İçki" aren't found in a tariff with "ayakkabı", "giyim" and "içki".
- **It can lead to a wrong amount.** Add "ÇİN" to `countries`, as the hold suggests. That's a repeat, and
  should be refused, as "çin" is. It's accepted, and the boots escape both surcharges with a final 124.30.

### What was tried
- The ranges of 400 drawn parcels of 3 to 20 items, against an exact search of every split of the postage.
  They had coarse roundings, taxes on taxes, preferences and surcharges. The 87 with up to 20,000 units in
  doubt were exact. The others, with up to about 100,000, used under half of README.md's margin.
- Names in German, Greek, Russian, Georgian and Turkish, invisible characters, and right-to-left text.
- Repeated and null fields, numbers in quotes, a byte-order mark, UTF-16 and Latin-1, closed standard
  input and output, a pipe that stalls, and a file name that isn't UTF-8.
- All 24 of the given cases, including those of earlier tickets.
- 20 items with 51 duties and 10 taxes each, and 50,000 items that were weighed or held. Each took under
  0.3 s.

### For the owner to decide
None of these is a bug, but each could hurt. All use examples/rules.json.

1. **A point that marks thousands is refused in grams, but not in money.** Clothing of "1 kg" at `60.000`
   JPY, with postage of `3.000`, is read as 60 yen. It's granted "Low value", and gets a final 0.10. At
   60000 and 3000 it owes 134.65. Senders who write "1.200 g" write prices that way too. Should such a
   figure be refused? It's a proper one in a currency of three places.
2. **With postage by weight, even a small parcel's range can be far wider than real weights give.**
   README.md says "somewhat wider". Spread by weight, and add toys at 0%. Take books and clothing, each
   weighed at 1 kg, and toys of "0.5 to 2 kg", all at 100 EUR. With postage of 40 the range is 66.45 to
   68.20, but every whole gram gives 67.30 or 67.35. So with `least_to_collect` at 68, three items are
   enough for point 2 of the review above. With postage of 4000 the range is 763.35 to 939.80, where
   849.80 to 853.40 is due. Is that acceptable?
3. **Names that read as the same can be held as different.** Greek drops its accents in capitals, so
   "ΒΙΒΛΙΑ" isn't found in a tariff with "βιβλία". Nor is "tea" with a zero-width space pasted after it,
   and the notice then seems to say that "tea" isn't in the tariff. Should those match?
