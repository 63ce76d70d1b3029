# Which Cross Comes Next

A millet breeder's adviser. It works out which hidden genes your plants may carry, compares every
cross and selfing, and says which to make next season, how many seedlings to raise and how many seeds
to sow. It's a web page with no server, written in Stet. Stet's pages are experimental, and this one
has been tried only in Chromium.

    stet run --watch    # serves it at http://127.0.0.1:8080 (needs Node 22.15 or later)
    stet test           # runs the tests, a few of which need Chromium
    stet test --scripts # also types in the built site while a slow notebook is worked out
    stet prove          # proves the claims
    stet release        # writes the site to site/dist

## Using it

The first visit opens an example, and **New** has three more and an empty notebook.

1. Pick the looks that you want, how sure you want to be, and how many seedlings you have room for.
   **Genes** chooses up to four traits to follow, and which look of each is dominant. **It must breed
   true** asks for a line whose seed all has those looks, and not just for one plant. Set **Seeds
   that survive** under 100%, and the advice says how many seeds to sow.
2. Add your plants, with any parents or siblings that you know of. Each card shows what the plant
   carries, or may carry.
3. Add any families of seedlings that you've counted, with both looks of each trait that you scored.
4. Read the advice. Below it are the offspring odds, a chart, a make-believe sowing and a table of
   every pairing. The table is for the whole target, so under a first step it names that step too.
5. After the season, **Record what came up**, keep the best seedling, and the advice moves on. A plan
   for two seasons has **Record the first season**. If it selfs each seedling, that starts its second
   season, which lasts until you mark it done. A count is only ever of its parents' own seedlings, so
   for the second, keep the seedling that was selfed, and count its seed as its own family. A test
   of whether a plant breeds true has its own button.

The notebook is saved in the browser, and can be downloaded and opened again. A form won't save over
an entry that has changed since it was opened, as in another tab. A save that can't be read is
offered as a download, exactly as it was. The offer lasts through changes and reloads, until she
dismisses it and confirms, and if there are several then each has its own.

## Decided

The brief leaves these open, and the owner has agreed to the answers.

- **What's believed before any evidence?** An unknown parent, or pollen from the open field, gives
  either form of a gene with even odds. A pure line has two copies of one form or of the other. A
  breeder who knows that a form is rare can't say so.
- **What if no count reaches her confidence?** That happens when a parent may lack a gene, or the
  bed is too small. The page says so, and gives the true, lower chance. It suggests a test, which is
  the smallest count that would reach her confidence if the genes are there, or else a full bed.
  Where a test leaves room to spare, it gives the full bed's size and chance too.
- **Is "pure line" taken at its word?** Yes. One tall seedling of a pure line, with no height noted,
  proves that it lacks short. The plant's form says so, and to choose "I don't know" if she's unsure.
- **Can a change be lost?** A browser that's killed may lose its last minute.
- **Can one seedling's look say anything of a sister's?** Yes. Both are among those counted, so
  noting one's look may narrow the other's.
- **What's a tie?** Chances are compared in tenths of a percent, and for plans that fall short, in
  whole percents.

## The rules that it keeps

The proofs hold the code to two plain definitions: a Punnett square (mendel.stet), and how likely the
records make each way of giving every plant its genes (model.stet). The files are in site/src/rules/.
These gaps are shared by all of the rules below.

- **All that the page words, draws, saves and undoes is only tested,** unless a rule says otherwise.
  So is that it takes input while it works, and doesn't flicker.
- **Joining the steps is only tested.** That means passing one step's answer to the next, and using
  an earlier answer again only while it still holds.
- **The proofs don't say that an answer comes, or how soon.** That one comes is tested on small
  generated notebooks. A large one can take minutes.
- **The two definitions are trusted.** Tests compare the results with textbook ratios, cases worked
  by hand, and slow models that are written another way. model.stet shares the code's lookups of a
  plant, its parents and a family's counts, so those are only tested too.

A *card* shows what a plant may carry, and *the table* compares every pairing. A *full bed* is all the
seedlings that she has room for. A *first step* is advice that aims for only some of the wanted looks.
"How it decides", below, has the details.

### What a plant carries

| Rule | Proved | Only tested |
|-|-|-|
| A plant's chances follow from all of the records. | Each chance on a card is exact, and so is what's believed of two parents together. A conflict is reported only if the records can't all be true. Without one, every plant's card has each gene, and just the available plants are paired, in every way (findings.stet). | That a conflict blames the entry that was miswritten. |
| A hidden trait's absence from a family never proves that the parent lacks it, unless she has called that parent a pure line. | Any other plant is found to lack a hidden form only where both of its own parents would have to lack it, so never if one of them is unknown (model.stet, findings.stet). A percentage reads "0%" or "100%" only when it's exactly that (chance.stet). | |
| A kept seedling is one of those counted. | For a trait that its family scored, it's weighed once, and no more seedlings of a look can have been kept than were counted. So its card gives no chance to a look that the family had none of (model.stet, findings.stet). | That keeping a seedling leaves its parents' cards as they were. Refusing to keep too many. |
| A warning never says that a plant lacks a gene that it may have. | A gene is called missing only if the records rule it out in every available plant. A wanted gene is called unlikely just when the likeliest plant's chance of it is above zero and under 5% (advice.stet, findings.stet). | That a missing gene is always warned of. Finding the plants to compare, each with its own card's chance. |

### Which pairing, and how many seedlings

| Rule | Proved | Only tested |
|-|-|-|
| Offspring odds are exact fractions that sum to one. | Each kind of seedling is listed once, with the fraction that Punnett squares give, in one season or two. They sum to exactly one (odds.stet, offspring.stet). | The chance that a seedling which looks right breeds true. That a fraction is reduced as far as it should be. |
| The advised count is the smallest that reaches her confidence. | In the advice and in the table, a count that's said to be enough is the smallest that is, and fits the room. Its chance is exact, and is said to fall short just when it does. The count that would be enough with more room, or if the parents have the genes, is the smallest too. A count that falls short and leaves room to spare comes with a full bed's exact chance (offspring.stet, plans.stet, outlook.stet). No count gets above the chance at which it's said to level off (seedlings.stet). | The chart and the make-believe sowing. |
| The best pairing comes first. | The table has a plan for each pairing, and none beats one above it. No pairing beats the first, in one season or two. When she only asks for looks, the first is advised if any plan reaches her confidence, and a target goes without advice only if no pairing has any chance (plans.stet, advice.stet). Any plan in view is the advised one, unless she has picked another (report.stet). | The order of plans that fall short with the same whole percent and seasons. |
| Among plans that reach her confidence in equally many seasons, none is above one that raises fewer seedlings in all. | That, in the table as it's first sorted. A first season counts as one seedling just when its seedlings would all be alike (plans.stet, advice.stet). | Sorting the table by its seedlings. |
| A first step is advised only if no pairing has a 50% chance of the whole target. | That, and that it's the best plan for two or more of the wanted looks, and reaches her confidence for them. No available plant is already known to have them all (advice.stet). | That a first step is found whenever there's one, and is the best of those with the most looks. |
| She's asked to look at a plant before spending a season on looks that it very likely has. | Under a first step, she's asked just when an available plant's chance of having that step's looks reaches her confidence. The plant is the likeliest, or the first listed in a tie (advice.stet, likeliest.stet). | Finding the plants to compare, each with its own card's chance. |

### A second season

The other rules about what's advised or warned of describe the *usual advice*, which is what she'd get
without a second season. These say when one takes its place.

| Rule | Proved | Only tested |
|-|-|-|
| While a second season applies and has any chance, she's never advised to start a plan for two seasons. | That. It's the advice just when it applies, has a chance and isn't outranked, and otherwise the advice is the usual one. The table is the same either way (selfing.stet). | Which advice outranks it. Telling whether it applies, and finding its parents for that chance. |
| She selfs the fewest that reach her confidence, or else all that she has and has room for. | That, and that the chance is exact, given each seedling's share (selfing.stet, offspring.stet). What's believed of the parents is exact, available or not (findings.stet), and so is what selfing a seedling of each look gives (mendel.stet). | Weighing those looks by the count to get that share. The family's size. |
| It lasts until she marks it done, starts another, or removes the family or changes its parents. | A change to the records ends it just when its family is gone or has other parents (notebook.stet). | Starting it, and marking it done. Telling whether the parents are the same. |
| While it's the advice, she isn't told to bring in a gene that its seedlings have. | It adds no warning to the usual ones (selfing.stet). | Which warnings it drops. |

### A line that breeds true

A plant is tested by raising its seedlings. The test is *clean* if none shows an unwanted look.

| Rule | Proved | Only tested |
|-|-|-|
| The advice is the first of these that applies: she has her line, test some plants, get the looks first, or breed for it. | Which one applies, and to which plants. Those are just the available ones that are sure to look right, in order of their exact chances of breeding true (purity.stet, stage.stet). A line or a test comes with no other sowing. Getting the looks follows the rules above for looks, and breeding for it takes the table's first plan (advice.stet). | That the advice for looks is the very same as with **It must breed true** off. That a plan to breed for it has some chance. |
| A test has the fewest seedlings that would bring the plant up to her confidence, if there's room. | No smaller count would do. Of selfing and crossing, the way with fewer seedlings wins, and a tie goes to selfing. The tests fit the room, and stop only at one that doesn't fit (progeny.stet). | Choosing the plant to cross with. |
| A clean test gives exactly the chance that was promised, if nothing else is recorded with it. | For each gene by itself, the plant's card then has exactly the promised chance (progeny.stet). Another record, such as a sister's test, can raise it or lower it. | That the advised plants are as that proof supposes, so that it holds for all of the genes together. That the button records the test for those parents. That she's warned when several tests are advised. |
| No clean test makes a plant certain to breed true. | For any count, the promised chance is certain only if the plant was certain before (progeny.stet). | That recording it gives that chance, as in the row above. |
| With **It must breed true** off, only looks count. | None of those four kinds of advice is given, and the counts are for seedlings that look right (advice.stet). | That older notebooks and the examples open with it off. |

### Seeds

| Rule | Proved | Only tested |
|-|-|-|
| The advised seeds are the fewest that reach her confidence, except for a full bed. | Seeds that are said to be enough, outright or if the parents have the genes, are the fewest that are, and their chance is exact. She's told that no number is enough only if none is (seedlings.stet, outlook.stet). Each test of a plant, taken by itself, has the fewest seeds that give its seedlings with her confidence. A full bed has the fewest that fill it on average (seeds.stet, report.stet). | Which season the seeds are for. The tests' total, and that each test shows its own seeds. |
| She's never told to sow fewer seeds than the seedlings that she's to raise. | For the plan in view, for each advised test, and for a full bed (outlook.stet, report.stet, seeds.stet). | |
| The share that survives changes no card and no advised pairing. | Changing only the share leaves the cards, the table and the advised pairing the very same (report.stet). | That the odds, the chart and the size of the make-believe sowing stay the same. |
| At 100% surviving, the advice goes by seedlings alone. | No plan or test is then given seeds (outlook.stet, report.stet). | That older notebooks, new ones and the examples open at 100%. |

### Her notebook

| Rule | Proved | Only tested |
|-|-|-|
| Adding an entry loses none. | A new plant leaves the other plants as they were, and a new family leaves the other families. A save that's refused changes nothing (notebook.stet). | That the rest of the notebook is kept too. Adding a parent, editing, removing, and two tabs at once. |
| A box that she left blank is never saved as a count of none. | No family is saved with a count for just one look of a trait, unless it already had that and the trait isn't followed (notebook.stet). | That the form passes on just the boxes that she filled in. The warning about totals. |
| A save that can't be read is kept until she says so. | The page throws one away only after she has answered yes to a question. Otherwise it writes to storage only to save the notebook (site/src/app.stet). | That saving the notebook sets such text aside first, and that it's offered as it was. That the yes was to this question, and only the one she was asked about goes. |

Some things are checked as it runs. That the notebook is well formed, with no plant its own ancestor
and no id used twice, is checked at every change and every load, and the proofs about cards and
pairings rely on the distinct ids. Four things are checked on every call, which would panic and not
give a wrong number: that a sum has taken in every plant, that a fraction divides exactly when it's
reduced, that a chance isn't over one, and that some count makes a test convincing.

## How it decides

- One gene sets each trait, one look fully hides the other, and the genes are independent.
- All the records about a gene are weighed together, so evidence passes to parents, offspring and
  siblings.
- A kept seedling is one of those counted, for each trait that its family scored, and is counted
  once. If its look isn't noted, its chance of each is that look's share of the seedlings not yet
  accounted for, weighed with whatever else is known. For a trait that wasn't scored, it's like any
  other offspring.
- A plant that's only listed with its parents is weighed beside their counts. Both forms warn of
  that, so that it isn't counted twice.
- A look that the records leave no doubt of is drawn and advised on as if it were noted.
- So keeping a seedling says nothing new about its parents, for a scored trait. But noting its look
  can narrow a sister's, and if she has offspring on record, they may then say more than they did.
- A trait with just one box filled is refused, and she's asked for the other. An older notebook's
  blanks still count as none, and she's asked for them when she next edits that count.
- Where the totals differ among the traits that are followed and scored, the form and the family's card
  give them. That still saves, since seedlings die between scorings.
- A change that would leave more seedlings kept than were counted for a scored trait is refused. A
  saved notebook that already has too many opens, and shows a conflict while that trait is followed.
- Seedlings share their parents, so if a parent lacks a gene then they all miss together. The count
  allows for that, and isn't worked out from the average odds.
- A plan that reaches the confidence next season, within the room, beats any that takes two. Then
  the fewest seedlings win, counting both seasons, then the higher chance, to a tenth of a percent,
  and then selfing. Wherever plans are compared, both numbers are shown, and sorted by their total.
- Plans that fall short come after those. Any chance beats none, then the higher whole percent wins,
  and then the fewer seasons.
- A plan for two seasons selfs each seedling and raises one seed from each. If the seedlings would
  all be alike, one is selfed for all the seed. Choosing among them by their looks can do better,
  and the advice takes that up for the seedlings that she keeps.
- If no pairing has a 50% chance even with a full bed, it aims first for as many of the wanted
  looks as it can bring together with confidence, if no available plant has them yet. Where there's
  no such step and no chance in two seasons, it blames the plants only if they lack a wanted gene.
- If an available plant's chance of already having a first step's looks reaches her confidence, the
  step is still advised, but she's asked to look at that plant and note them first.
- For each wanted look, it takes the available plant that's likeliest to have the gene, shown or
  hidden. If that chance is above zero but under 5%, it gives the chance, and warns that she'll
  probably need to bring in another plant. The advice itself stays the same.
- Records that can't all be true are kept, but stop the advice, and the page names the entries that
  could be to blame. A family may be wrong in its parents as well as in its count.
- A room, a share or a count that isn't a whole number in its range changes nothing, and she's given
  the range. For a room or a share that's in a toast. For a count, she's told that a larger family
  can be recorded as two sowings.
- Percentages are rounded down. Only the drawings and the make-believe sowing use floats for what
  they show.

### When a first season has been recorded

Saving **Record the first season**, for a plan that selfs each seedling, starts its second season. That
lasts until she marks it done, starts another, or removes the family or changes its parents. She can
mark it done from the advice, or at any time from the family's card. It's saved, downloaded and undone
with the notebook, and it's set aside while her target or the switch differs from then.

- It aims for the plan's looks, and counts seedlings that breed true if the plan did. The parents
  needn't be available, and no seedling need be kept.
- Swapping the family's mother and pollen parent isn't a change of parents. Naming other parents in
  the first season's form saves the count, and starts nothing.
- The family has as many seedlings as its largest total for a trait, followed or not. She selfs the
  fewest that reach her confidence, or else all that the room allows, and raises one seedling from each.
- The chance goes by today's records of the parents, whom the seedlings share. A trait that wasn't
  scored has the parents' usual odds.
- **The chance has a limit.** Each seedling is taken separately, with each scored look as likely as
  its share of the count. So with 1 bristled among 10, each has one chance in ten of being bristled,
  though in the bed there's exactly one. What's known of a kept seedling counts only for what it says
  of the parents, and seed that she has already raised doesn't use up its seedling.
- If it has any chance, it's the advice. The exceptions are where the usual advice is her line, tests,
  or a one-season plan for at least those looks that reaches her confidence or has a higher chance.
  That goes by whole percents, and a tie goes to the second season. The one-season plan may be for
  looks alone.
- While it's the advice, a gene isn't called missing if the family may have it, nor unlikely if the
  family has a 5% chance of it.
- It has no seeds, odds, chart or make-believe sowing. The table is as usual, and a pairing can be
  picked from it.

### When it must breed true

A plant *breeds true* if it has two copies of the gene for every wanted look. The switch is saved,
downloaded and undone with the rest of the goal. It's off in the examples and in older notebooks, and
while it's off, nothing here applies.

The available plants that are sure to have the target's looks are put in order of their exact chance
of breeding true, and then as listed. The advice is the first of these that applies.

1. **She has her line,** if the first one's chance reaches her confidence. She's told to save its
   selfed seed, and which hidden looks it may still carry. No sowing is advised.
2. **Test them,** if any has a chance of 5% or more. Each of those gets a test.
   - It's selfed, or crossed with a *tester*, which is the first listed available plant that's sure
     to show every unwanted look that it may carry. Fewer seedlings win, and a tie goes to selfing.
   - A test is *clean* if no seedling shows any of those looks. Its count is the smallest at which a
     clean one would bring the plant's chance up to her confidence, by today's records and that test
     alone. Recording it gives exactly the chance that was promised, which is never a certainty.
     Where several are advised together, she's told that each figure is for that test alone, and that
     a relative's result can lower it.
   - The tests share the room, in order, up to the first that doesn't fit. That one and the rest
     wait. If even the first doesn't fit, it gets the whole bed, with the lower chance that gives.
3. **Get the looks first,** if no available plant is sure to have them, and no pairing has a 50%
   chance of a seedling that breeds true, even with a full bed. The advice is as with the switch
   off, and says that it's for looks alone.
4. **Breed for it.** The best plan for at least one seedling that breeds true is advised, by the
   rules above. Where she can't tell those by eye, she's told to keep every one that looks right, and
   given each one's chance.

"Cross or self?" then always counts seedlings that breed true, and a pairing can be picked from it
under any advice. For a plan that counts those, so does the chart, the make-believe sowing says how
many look right and how many breed true, and the offspring odds add the fraction that breeds true.

The owner has agreed to these too.

- A first test that doesn't fit keeps the way that would need fewer seedlings, so on a tie it's
  still selfed, though a cross would get further in the same small bed.
- A plant under 5% isn't named as waiting. If all are under it, the best one's chance is given.
- A pure line with a look not noted isn't sure to look right, so it gets no test. It's still taken at
  its word, so a seedling that settles that look can make it the line for certain.
- Under a line or tests there's no plan in view, so there are no odds, chart or sowing, and the family
  tree picks out no pair, until she picks a pairing.

### When some seeds are lost

**Seeds that survive** is a whole percent from 10 to 100, and each seed has that chance, whatever its
genes or the other seeds do. It's saved, downloaded and undone with the rest of the goal. It's 100 in
the examples and in new and older notebooks, and at 100 nothing here applies.

The cards, the advised pairing and every count of seedlings are worked out without it. The table, the
odds, the chart, the make-believe sowing, the recorded counts and the room all go by seedlings. The
advice, or a pairing that she picks, then leads with the seeds, and she raises all that live. There
are never fewer seeds than seedlings, and the room doesn't limit them.

- **A plan that reaches her confidence** gets the fewest seeds that still reach it, and their chance.
  One that's sown as a test gets the fewest that reach it if the genes are there.
- **A test of whether a plant breeds true** gets the fewest seeds whose chance of giving all of its
  seedlings reaches her confidence. The total is the sum of the tests' seeds.
- **A full bed** gets enough to fill it on average, which is the room divided by the share, rounded
  up. That's for a plan or a first test that wants more room than she has, and for the full bed
  that's offered beside a test. Its chance is given for the seedlings, and not for the seeds.
- **In a plan for two seasons,** the seeds are for the second if the first raises one seedling, and
  otherwise for the first. The other season is sown as a pinch and thinned, so it loses nothing.

The owner has agreed that a full bed's chance stays as its seedlings', that the fewest seeds stay
however many they are, and to these four.

- **Only a full bed's seeds come from dividing by the share,** as she did by hand. Dividing gives the
  same number in each of the ticket's cases, but elsewhere it breaks the rule that the advised count
  is the smallest that reaches her confidence. For one sure seedling at 50% it gives 2 seeds, which
  fail one time in four, and 95% takes 5. For a test of 6 at 80% it gives 8, which come up short one
  time in five, and 95% takes 10. It can also be too many: at 99%, the trial plot's 23 seedlings need
  only 23 seeds.
- Her confidence applies to each test's seeds by itself, and not to all of the tests together.
- A count that only just fits the room isn't a full bed, and gets the seeds that keep her confidence.
- If the chance that the parents have the genes is exactly her confidence, one seedling may reach it
  though no number of seeds does. The page says so, gives the seeds that would raise that seedling
  with her confidence, and gives their true, lower chance.

### Size and speed

A notebook holds 20 plants and 20 families, with counts up to 2,000. Every one is worked out in the
background while the page stays usable, unless the browser can't load the worker's script. For the
first 0.3 seconds the page shows no sign of waiting, so a quick answer doesn't flicker, and a new or
renamed plant's card comes with its answer. After that the page says that it's working, and the last
answer is shown faded, unless it was for other plants. A warning about a gene is hidden then, if the
records have changed.

Doubt costs more than size, and the owner has agreed that very doubtful notebooks may be slow. The
examples take under 0.2 seconds. These times are for four genes and room for 200, on the built site in
Chromium. None held up the page for more than a third of a second, as its answer was drawn.

| Notebook | Time |
|-|-|
| Six plants with nothing noted, five families of 30 with no hidden seedling, and room for 300 | 2 seconds |
| The same with families of 2,000, and room for 200 | 105 seconds |
| Twenty plants with nothing noted, and ten families of 60 with no hidden seedling | 11 seconds |
| Twenty plants with nothing noted, no families, and room for 2,000 | 43 seconds |
| Twenty noted plants, each with a selfed family of 2,000 and no hidden seedling | 48 seconds |
| Twenty plants with nothing noted, and twenty families of 500 that show both looks | 60 seconds |
| The same with no hidden seedling | not finished after four minutes |

The switch made these from a third quicker to about twice as slow, in the notebooks that were tried.
Advice for looks alone works out two tables. Twenty plants that all get tests take 0.3 seconds, or 6
if each already has a family of 2,000.

Seeds are worked out only for the plan in view or the tests, and changing the share doesn't work out
the table again. At 10% surviving, with room for 2,000, they added up to 1.5 seconds for some 12,000
seeds, and 0.4 for twenty tests. Where the chance that the genes are there is only a sliver above her
confidence, it can take far more seeds: 26,309 for one seedling took 3 seconds.

A second season with 2,000 seedlings to self, and four genes in doubt, took up to 4 seconds. Marking one
done works out the whole notebook again.

Kept seedlings are slower to weigh where their looks aren't noted and the count leaves both. With
four genes, nineteen from one family took about 3 seconds. Nine from each of two families, crossed
in pairs, took 18, or two and a half minutes with their parents' looks not noted either.

## The code

- site/src/rules/ has the genetics, with no state or views. From the bottom up: `mendel` and
  `chance`; `weights`, `facts` and `inference`; `records`, `notebook` and `findings`; `odds`,
  `seedlings` and `offspring`; `plans` and `likeliest`; `purity`, `progeny` and `stage`, which are for
  a line that breeds true; and `seeds`, `advice`, `selfing` (a second season), `outlook` and
  `report`.
- rules/model.stet is only for proofs, and rules/proofs/ has the longer lemmas. A change to what a
  record means has to be made in both `model` and `findings`.
- site/src/state.stet has the saved notebook, answer.stet what follows from it, and editing.stet the
  form that's open. unread.stet has any saves that couldn't be read, and typed.stet reads the numbers
  that she types. The views are in site/src/views/.
- Every answer comes from a worker, so a page test calls `settle` before it reads one.

It uses Stet's look, data table, dialogs, menus, tabs, toasts, tooltips, shortcuts, file button,
icons and undo. Three parts that might have fitted were left. extra/tree_view gives each item one
parent, and a plant has two. extra/zoomable isn't needed for a tree of twenty plants, which scrolls.
A parent is picked from at most twenty, so that's a plain select and not a combobox.
