# Reviews

## 2027-01-09, at ec229b9

**No bug was found.** All of this was tried on the released site, in Chromium.

- Some 3,000 random notebooks of up to six plants and four genes, against a brute-force model in
  exact fractions that was written for this review. It checked conflicts, cards, the counts and
  chances on the table's first page and in the advice, the choice of a line or tests, each test's
  promise, and the seeds. Another 1,000 checked that a first step is found whenever there's one, with
  the most looks. Nothing differed.
- Odd numbers in the share, the room and a count, and a name with markup and an emoji. Double clicks
  on Save and Remove. Sorting, searching and paging the table. A phone at 320 pixels.
- Downloading, replacing, opening the same file twice and undoing that. Files that were cut short,
  doubled or empty. Full storage, two tabs, and a tab that was frozen or left while another saved.
- Fifteen made-up breeding programs of up to 20 plants, with their looks noted and room for up to
  2,000. They took from 2 to 11 seconds. Eight more that had a conflict showed it within 3.

### For the owner to decide

README.md or the last ticket's note names each of these. They're here because they could hurt, and
the worst is first.

1. **A notebook within the limits can take nearly five minutes.** Follow four genes, and list twenty
   plants of unknown background that show every dominant look. Cross each with the next, in a ring,
   and count 500 seedlings of each cross, none with a hidden look. The answer took 286 seconds, or 34
   with families of 100, while other checks were running. A reload starts the work again.
2. **Under a full bed, the chance that's shown isn't the chance of the seeds that she sows.** With one
   tall plant known to carry short, a target of short, room for 2 and 50% surviving, it says to sow 4
   seeds, and gives 60.9% for 2 seedlings. Those seeds have 56.4%. It can err either way, and the
   page does say that the figure is for seedlings.
3. **A test's promise can be undone by a sister's test that's sown beside it.** Ada and Bea are
   bristled, from a bristled plant of unknown background that was selfed, and the line must be
   bristled. Each is promised 96.0% after 9 clean seedlings. If Bea's test has a smooth one, Ada has
   only 92.2% after 11 clean, and needs another season. The page doesn't warn of that.
4. **Her confidence applies to each test's seeds by itself.** Three tests of 6 seedlings, at 95%
   surviving, get 21 seeds. Those give all three their seedlings 87% of the time, and not 95%.
5. **The fewest seeds can be absurdly many, for a sliver of a chance.** A and B are pure lines with no
   height noted, and only A is available. A × B gave 10 tall, and B × a known carrier gave 2,000 tall.
   For tall, at 50% confidence and 80% surviving, it says "Sow 862 seeds, for 1 seedling". Five seeds
   would have 49.9%, and these have 50.0%.
6. **A count stops at 2,000 for each look,** though she's told to raise all that live, which may be
   more. 2,100 is refused. She can record it as two sowings, but the page doesn't say so.

### Smaller things

- A share, a room or a count that's out of range is refused with just "This isn't valid." The limits
  aren't given, though the code has a sentence for each.
- The table's search outlasts a change of notebook. After searching for Amber, "Two pure lines" opens
  with no rows until the search is cleared.
