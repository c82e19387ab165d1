# Reviews

## 2027-01-09, at 67c07fb (the last resort)

One bug, which needs food names in Turkish or Azerbaijani. None was found in who wins, in the points
or in what the last resort gets.

### Bug: a food that's listed twice, with a Turkish capital, gets past an exclusion

*İçki* (alcohol) is *içki* with its first letter in capitals. The network:

    {"foods": ["içki", "İçki"], "kitchens": {"mosque": {"points": 10, "excludes": ["içki"]}}}

The day:

    {"reports": {"mosque": {"meals": 1, "room": {"dry": 10}}}, "last_resort": "mosque",
     "loads": {"wine": {"contains": ["İçki"], "storage": "dry", "kg": 10}}, "requests": {}}

- **The right answer** is to exit with 1 and name both spellings. NOTES.md says that names that differ
  only in capitals stop the day, as `œuf` and `Œuf` do, and SPEC.md that no kitchen receives food it
  has excluded.
- **The program** exits with 0, and sends the 10 kg of wine to the mosque with no warning. The mosque
  can also win it by a bid.
- The same happens with `balık` and `BALIK`, and with `ciğer` and `CİĞER`. And `İşkembe` can be listed
  beside `meat/işkembe`, so that it reaches a kitchen that excludes `meat`.

### For the owner to decide

Each of these was seen, and is within the rules as they're written. The first four use the sample
network and sample/crates.json, with the shelter as the last resort.

1. **The last resort can take a load from another kitchen for the price of one crate.** As the only
   request, the temple's bid of 150 wins all the rice. Add the shelter's bid for 1 crate at 10, which
   ranks as 160. The temple now loses, and the shelter is handed the other 15 crates. So it gets all
   400 kg for 10 points, of which 4 come back. Should it get for nothing what its own bid kept from
   another kitchen?
2. **Food can still stay behind, and the printout doesn't say why.** This is the open question in
   NOTES.md. The ticket's 50 kg of yogurt stay behind unless the shelter reports chilled room. With no
   `room` in its report and no requests, every load is unclaimed, as if nobody had been named.
3. **The last resort can get both loads of its either-or request.** With 2000 kg of room, it asks for
   rice at 20 or lentils at 10, wins the rice, and is handed the lentils. It's also handed, for
   nothing, a load that it bid for and couldn't pay for.
4. **A last resort that reports 0 meals, as a closed kitchen does, is still sent food** if its report
   gives any room. That suits a pantry, but not a kitchen whose name was left in yesterday's file.
5. **Names that look alike can be two foods.** `red meat` may be listed beside the same words with a
   no-break space or two spaces between them, and `meat` beside `meat` with a zero-width space after
   it. A kitchen that excludes one is sent the other. Nor does excluding `meat/pork` stop `meat/ham`,
   though `meat/pork/ham` is listed too. These gaps matter more now that food can come with no bid.
6. **A mistyped year stops the days that follow.** A day dated `2072-01-11` is settled, and then
   `2027-01-12` is refused until `last_settled` is corrected by hand.
7. **A library caller that reads a network's JSON itself misses the command's checks.** Plain
   `json.decode<Network>` skips a misspelled `exclude`, and takes a `fund` of 500 with no target.

### What was tried

- 6,000 random days through the built command, against a new model written for this review, with
  ties, crates, joint bids, bonuses, points in multiples of 10^15 and a last resort. Every table and
  saved balance agreed, apart from the words of refusals, which weren't compared. Each day gave the
  same bids' results and saved file with no last resort.
- About 80 odd files: repeated keys, nulls, wrong types, numbers at and past 64 bits, odd dates, a byte
  order mark, CRLF, a file cut short or doubled, a request nested 100,000 deep, and control characters
  in names. Each was settled rightly or refused.
- Saving onto the input, a link, a dangling link and a folder; 12 runs at once; pipes as input; and a
  full or closed output. Nothing was replaced or lost.
- Size: 100,000 kitchens, 400,000 loads and 2 million requests took 7 s and 1.9 GB. A list of 50,000
  foods with 400,000 loads took 8 s. 100,000 bids that tie or are for one load, a request with 200,000
  choices and joint bids of 100,000 kitchens each took under 1 s. One name of 10,000 letters made a
  6 MB printout 594 MB, which the owner has accepted by setting no limit on names.
- The library, from another project. The compiler refused eight attempts to print, compare, copy or
  forge an `Auction`. The debug print `trace` does show its bids.
