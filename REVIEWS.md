# Reviews

## 2027-01-09, at ec229b9

**No bug was found.** All of this was tried on the released site, in Chromium.

- Some 3,000 random notebooks of up to six plants and four genes, against a brute-force model in
  exact fractions that was written for this review. It checked conflicts, cards, the counts and
  chances on the table's first page and in the advice, the choice of a line or tests, each test's
  promise, and the seeds. Another 1,000 checked that a first step is found whenever there's one, with
  the most looks. Nothing differed.
- Odd numbers in the share, the room and a count, and a name with markup and an emoji. Double clicks
  on Save and Remove. Sorting, searching and paging the table. A phone at 320 pixels.
- Downloading, replacing, opening the same file twice and undoing that. Files that were cut short,
  doubled or empty. Full storage, two tabs, and a tab that was frozen or left while another saved.
- Fifteen made-up breeding programs of up to 20 plants, with their looks noted and room for up to
  2,000. They took from 2 to 11 seconds. Eight more that had a conflict showed it within 3.

### For the owner to decide

README.md or the last ticket's note names each of these. They're here because they could hurt, and
the worst is first.

1. **A notebook within the limits can take nearly five minutes.** Follow four genes, and list twenty
   plants of unknown background that show every dominant look. Cross each with the next, in a ring,
   and count 500 seedlings of each cross, none with a hidden look. The answer took 286 seconds, or 34
   with families of 100, while other checks were running. A reload starts the work again.
2. **Under a full bed, the chance that's shown isn't the chance of the seeds that she sows.** With one
   tall plant known to carry short, a target of short, room for 2 and 50% surviving, it says to sow 4
   seeds, and gives 60.9% for 2 seedlings. Those seeds have 56.4%. It can err either way, and the
   page does say that the figure is for seedlings.
3. **A test's promise can be undone by a sister's test that's sown beside it.** Ada and Bea are
   bristled, from a bristled plant of unknown background that was selfed, and the line must be
   bristled. Each is promised 96.0% after 9 clean seedlings. If Bea's test has a smooth one, Ada has
   only 92.2% after 11 clean, and needs another season. The page doesn't warn of that.
4. **Her confidence applies to each test's seeds by itself.** Three tests of 6 seedlings, at 95%
   surviving, get 21 seeds. Those give all three their seedlings 87% of the time, and not 95%.
5. **The fewest seeds can be absurdly many, for a sliver of a chance.** A and B are pure lines with no
   height noted, and only A is available. A × B gave 10 tall, and B × a known carrier gave 2,000 tall.
   For tall, at 50% confidence and 80% surviving, it says "Sow 862 seeds, for 1 seedling". Five seeds
   would have 49.9%, and these have 50.0%.
6. **A count stops at 2,000 for each look,** though she's told to raise all that live, which may be
   more. 2,100 is refused. She can record it as two sowings, but the page doesn't say so.

### Smaller things

- A share, a room or a count that's out of range is refused with just "This isn't valid." The limits
  aren't given, though the code has a sentence for each.
- The table's search outlasts a change of notebook. After searching for Amber, "Two pure lines" opens
  with no rows until the search is cleared.

## 2027-01-09, at 7457e76

**Two bugs were found,** both in plans for two seasons. The review above checked single answers, so
this one also followed the advice from season to season. It was all on the released site, in Chromium.

### Bugs

Both start from an empty notebook with its own goal: short, early and bristled, at 95%, with room for
200.

1. **After a plan's first season is recorded, the page advises that season again, and never the
   second.**
   - *Input.* Add Mopti, which is tall, early and smooth, of unknown background. Add Giant, a pure
     line that's tall, early and bristled. Count Mopti selfed as 3 short and 9 tall. The advice is
     "Cross Mopti × Giant. Raise 31 seedlings in each of two seasons", for 95.2%. Press **Record the
     first season**, enter 31 tall, 31 early and 31 bristled, and keep a seedling.
   - *Right answer.* Next season she should self each of the 31 and raise one seedling from each, as
     the plan said. The season went just as expected, so that still has 95.2%, and now takes one
     season. README.md says that once she records a season and keeps the best seedling, "the advice
     moves on", and that a plan for one season beats any that takes two.
   - *What it did.* The advice is the same, word for word: "Next season. Raise 31 seedlings, and keep
     them whatever their looks", from a new cross of Mopti × Giant. Following it wastes a year, and
     leads to the same advice again. It's the same with 18 seedlings kept, and a 19th is refused, as
     the notebook is full. "Best selfing" has only 49.9%. If she marks both parents as not available,
     she's told to cross two of the seedlings, for 71.2% after two more seasons.
   - *How often.* Thirty made-up breeders each began with three plants that had all the genes, asked
     for a line that breeds true, and kept their best-looking seedlings, up to three a season.
     Twenty-three got their line. The other seven were told to make the same cross for twelve seasons
     running.
2. **A plan that raises 126 seedlings is advised over one that raises 64, for the same chance.**
   - *Input.* Add these in order. Dwarf is a pure line that's short, late and smooth. Kano is tall,
     early and bristled, of unknown background. Giant is a pure line that looks like Kano. Count Kano
     selfed as 40 tall, 40 early and 40 bristled.
   - *Right answer.* Dwarf × Giant, which has 95.1% with one seedling, one selfing, and then 63
     seedlings. README.md says that "the fewest seedlings win".
   - *What it did.* It advises Dwarf × Kano, with "63 seedlings in each of two seasons" and 63 plants
     to self, also for 95.1%. The table shows both as 2 seasons and 63 seedlings, so she can't see
     there that one is twice the work. If Giant is listed before Kano, it advises Dwarf × Giant.
   - *Without a tie.* Take Dwarf, Giant and a plant of unknown background that's short, late and
     bristled. It advises 34 in each of two seasons, which is 68, over those 64. An owner might want
     that one, for its smaller bed, but README.md doesn't say that only one season is counted.

### What else was tried

- Some 3,300 random notebooks, against a brute-force model in floats, for what the last review left
  out: the offspring odds, the chart, the make-believe sowing's rate of success, the figures in the
  remarks, the warnings about genes, a conflict's suspects, and pairings picked from the table. Nothing
  differed. Twice a run stalled waiting on the browser, and I didn't find out why. The same notebooks
  then passed, and 1,400 more didn't stall.
- Some 1,600 random adds, edits, removals, changes of genes, undos and redos, through the forms. The
  save always matched a model, and each of the 533 times that it was compared, the page read as it
  does when that save is opened afresh.
- Numbers typed key by key, with separators and in other scripts. Ctrl+Z in a form and in a question.
  Storage that's blocked, and a worker's script that fails to load. Dark mode, forced colors, the tab
  order and a phone on its side.
- Eleven large pedigrees, such as a diallel, and 19 kept seedlings with no looks noted that were
  selfed or crossed. The slowest took 11 seconds.

### For the owner to decide

The six above still stand.

1. **A slip in a count is taken without a word, even where the family's totals disagree.** In the trial
   plot, Kano selfed with 120 tall (meant as 12), 12 early and 3 smooth is saved, and its chance of
   carrying short falls below 0.1%. One blank box of a pair counts as none, so a breeder who enters
   only the looks that she was after records that there were no others.

### Smaller things

- If the request for the worker's script hangs and doesn't fail, the page only says that it's working,
  and that fewer plants would be quicker. The trial plot had no answer after 20 seconds.
- A count for a trait that's no longer followed can still refuse a kept seedling, "for grain", though
  no card or form shows that count.
- Two separate moves of the confidence slider are undone as one, if nothing else changed between them.
