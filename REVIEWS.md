# Reviews

## 2027-01-09, second review, at cbe8677

No new kind of bug was found. The [first review's bug](#bug-a-food-thats-listed-twice-with-a-turkish-capital-gets-past-an-exclusion)
is still there, and it happens in Greek too.

### Bug: a food that's listed twice, once in Greek capitals, gets past an exclusion

Greek drops the accent from a word in capitals, so *χοιρινό* (pork) is written *ΧΟΙΡΙΝΟ*. The network:

    {"foods": ["χοιρινό", "ΧΟΙΡΙΝΟ"], "kitchens": {"mosque": {"points": 10, "excludes": ["χοιρινό"]}}}

The day:

    {"reports": {"mosque": {"meals": 1, "room": {"dry": 10}}}, "last_resort": "mosque",
     "loads": {"pork": {"contains": ["ΧΟΙΡΙΝΟ"], "storage": "dry", "kg": 10}}, "requests": {}}

- **The right answer** is to exit with 1 and name both spellings, since NOTES.md says that names that
  differ only in capitals stop the day. Accents have to count elsewhere, as in `pâte` and `pâté`.
- **The program** exits with 0, and sends the pork to the mosque with no warning. `κρέας` and `ΚΡΕΑΣ`
  do the same. README.md doesn't list this among the spellings that are missed.

### For the owner to decide

Each was seen, and is within the rules as they're written. They use the sample files unless they say
otherwise. Items 4 to 7 are gaps that README.md or NOTES.md names, and that the first review didn't list.

1. **An Arabic name puts a row's numbers under the wrong headings.** Rename the shelter `مطبخ النور`. The
   printed text is in the right order, but a viewer that supports right-to-left text reverses the row
   from the name onward. As drawn by Pango, its rice has 180 under `Kg` and 400 under `Paid`, and its
   balances run backward among the other kitchens' rows.
2. **One crate, for nothing, can leave a load behind.** With crates, the shelter offers to haul all the
   pickles for a bonus of 25. The temple bids 0 for 1 crate, which ranks higher. The shelter loses, and
   225 kg are left over. It needed a part bid to fall back on.
3. **The last resort can be paid for what it would have taken for nothing.** With crates and 2000 kg of
   dry room, the shelter is handed the pickles. If it bids -40 for them, it gets the same food and 40
   of the fund's 50 points.
4. **A day can be charged twice, or forgotten, with no warning.** Both sample days are undated, so one
   that's copied from them is too. Run again on the network that it saved, sample/day.json is settled
   again, and the shelter goes from 524 to 485. And a new day run on an older network file undoes the
   days between. Dates stop only the first of these.
5. **A request can spend any kitchen's points.** One named `school-1` bids all 400 of the temple's for
   rice, and wins. The pickups don't say which request won, so the printout doesn't show where it came
   from. Names are shared, too: if two kitchens each call a request `rice`, the second is refused, and
   a bid of 5 beats one of 180.
6. **Reported meals are trusted.** If the school's 100 is typed as 100000, it gets 273 of the 275 points
   returned. If the shelter reports 0, it counts as small and can win a joint bid.
7. **A fund that's added by hand to a saved network is given away** if the first network had none, since
   the saved `fund_target` is 0. All of 500 points went to the kitchens on a day with no requests.
8. **More names that look alike can be two foods,** as in the first review's item 5. They come from
   different keyboards: `goat's milk` with a straight or curly apostrophe, `pește` and `peşte`, `کباب`
   and `كباب`, and `ブタ` and `ﾌﾞﾀ`.
9. **Very long lists of exclusions are slow.** With 20,000 foods, and 500 kitchens that each exclude the
   last 5,000, a day with no requests took 126 s. That's a 55 MB network, and groups make such lists
   needless. 200 kitchens with 100 exclusions each and 5,000 bids took 0.4 s.

### What was tried

- 1,000 random dated days, each starting from the file that the last one saved. Points, kilograms, room
  and exclusions held in every printout, and each day was refused when it was run again.
- 150 runs stopped by a signal at a random moment, and a save cut off by a limit on file size. The new
  network was whole or absent, nothing was printed before it was saved, and a rerun finished the job.
  In 60 runs with the network being rewritten, each read one whole version or was refused.
- About 20 odd command lines, and 40 odd files: keys repeated by way of escapes, half a surrogate pair,
  brackets in names, fractions and exponents, UTF-16, and sections of the wrong type.
- 5,301 pairs of a letter and its other case or decomposed form. Only `ı` and `I` passed as two foods.
  Kitchen names in Arabic, Hebrew, Hindi, Japanese and emoji were saved unchanged.
- 200,000 requests that are all refused, in five ways, each took under 1 s.
- The library, from another project: a retry after a refusal, changing a bid after submitting it, and
  the largest and smallest prices and crates. As in the first review's item 7, plain `json.decode`
  skips a misspelled `min_crates`, so a bid for at least 5 crates won 2.

## 2027-01-09, at 67c07fb (the last resort)

One bug, which needs food names in Turkish or Azerbaijani. None was found in who wins, in the points
or in what the last resort gets.

### Bug: a food that's listed twice, with a Turkish capital, gets past an exclusion

*İçki* (alcohol) is *içki* with its first letter in capitals. The network:

    {"foods": ["içki", "İçki"], "kitchens": {"mosque": {"points": 10, "excludes": ["içki"]}}}

The day:

    {"reports": {"mosque": {"meals": 1, "room": {"dry": 10}}}, "last_resort": "mosque",
     "loads": {"wine": {"contains": ["İçki"], "storage": "dry", "kg": 10}}, "requests": {}}

- **The right answer** is to exit with 1 and name both spellings. NOTES.md says that names that differ
  only in capitals stop the day, as `œuf` and `Œuf` do, and SPEC.md that no kitchen receives food it
  has excluded.
- **The program** exits with 0, and sends the 10 kg of wine to the mosque with no warning. The mosque
  can also win it by a bid.
- The same happens with `balık` and `BALIK`, and with `ciğer` and `CİĞER`. And `İşkembe` can be listed
  beside `meat/işkembe`, so that it reaches a kitchen that excludes `meat`.

### For the owner to decide

Each of these was seen, and is within the rules as they're written. The first four use the sample
network and sample/crates.json, with the shelter as the last resort.

1. **The last resort can take a load from another kitchen for the price of one crate.** As the only
   request, the temple's bid of 150 wins all the rice. Add the shelter's bid for 1 crate at 10, which
   ranks as 160. The temple now loses, and the shelter is handed the other 15 crates. So it gets all
   400 kg for 10 points, of which 4 come back. Should it get for nothing what its own bid kept from
   another kitchen?
2. **Food can still stay behind, and the printout doesn't say why.** This is the open question in
   NOTES.md. The ticket's 50 kg of yogurt stay behind unless the shelter reports chilled room. With no
   `room` in its report and no requests, every load is unclaimed, as if nobody had been named.
3. **The last resort can get both loads of its either-or request.** With 2000 kg of room, it asks for
   rice at 20 or lentils at 10, wins the rice, and is handed the lentils. It's also handed, for
   nothing, a load that it bid for and couldn't pay for.
4. **A last resort that reports 0 meals, as a closed kitchen does, is still sent food** if its report
   gives any room. That suits a pantry, but not a kitchen whose name was left in yesterday's file.
5. **Names that look alike can be two foods.** `red meat` may be listed beside the same words with a
   no-break space or two spaces between them, and `meat` beside `meat` with a zero-width space after
   it. A kitchen that excludes one is sent the other. Nor does excluding `meat/pork` stop `meat/ham`,
   though `meat/pork/ham` is listed too. These gaps matter more now that food can come with no bid.
6. **A mistyped year stops the days that follow.** A day dated `2072-01-11` is settled, and then
   `2027-01-12` is refused until `last_settled` is corrected by hand.
7. **A library caller that reads a network's JSON itself misses the command's checks.** Plain
   `json.decode<Network>` skips a misspelled `exclude`, and takes a `fund` of 500 with no target.

### What was tried

- 6,000 random days through the built command, against a new model written for this review, with
  ties, crates, joint bids, bonuses, points in multiples of 10^15 and a last resort. Every table and
  saved balance agreed, apart from the words of refusals, which weren't compared. Each day gave the
  same bids' results and saved file with no last resort.
- About 80 odd files: repeated keys, nulls, wrong types, numbers at and past 64 bits, odd dates, a byte
  order mark, CRLF, a file cut short or doubled, a request nested 100,000 deep, and control characters
  in names. Each was settled rightly or refused.
- Saving onto the input, a link, a dangling link and a folder; 12 runs at once; pipes as input; and a
  full or closed output. Nothing was replaced or lost.
- Size: 100,000 kitchens, 400,000 loads and 2 million requests took 7 s and 1.9 GB. A list of 50,000
  foods with 400,000 loads took 8 s. 100,000 bids that tie or are for one load, a request with 200,000
  choices and joint bids of 100,000 kitchens each took under 1 s. One name of 10,000 letters made a
  6 MB printout 594 MB, which the owner has accepted by setting no limit on names.
- The library, from another project. The compiler refused eight attempts to print, compare, copy or
  forge an `Auction`. The debug print `trace` does show its bids.
