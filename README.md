# Which Cross Comes Next

A millet breeder's adviser. It works out which hidden genes your plants may carry, compares every
cross and selfing, and says which to make next season, how many seedlings to raise and how many seeds
to sow. It's a web page with no server, written in Stet. Stet's pages are experimental, and this one
has been tried only in Chromium.

    stet run --watch    # serves it at http://127.0.0.1:8080 (needs Node 22.15 or later)
    stet test           # runs the tests, a few of which need Chromium
    stet test --scripts # also types in the built site while a slow notebook is worked out
    stet prove          # proves the claims
    stet release        # writes the site to site/dist

## Using it

The first visit opens an example, and **New** has three more and an empty notebook.

1. Pick the looks that you want, how sure you want to be, and how many seedlings you have room for.
   **Genes** chooses up to four traits to follow, and which look of each is dominant. **It must breed
   true** asks for a line whose seed all has those looks, and not just for one plant. Set **Seeds
   that survive** under 100%, and the advice says how many seeds to sow.
2. Add your plants, with any parents or siblings that you know of. Each card shows what the plant
   carries, or may carry.
3. Add any families of seedlings that you've counted.
4. Read the advice. Below it are the offspring odds, a chart, a make-believe sowing and a table of
   every pairing. The table is for the whole target, so under a first step it names that step too.
5. After the season, **Record what came up**, keep the best seedling, and the advice moves on. A plan
   for two seasons has **Record the first season**. A count is only ever of its parents' own
   seedlings, so for the second, keep the seedling that was selfed, and count its seed as its own
   family. A test of whether a plant breeds true has its own button.

The notebook is saved in the browser, and can be downloaded and opened again. A form won't save over
an entry that has changed since it was opened, as in another tab. A save that can't be read is
offered as a download, exactly as it was. The offer lasts through changes and reloads, until she
dismisses it and confirms, and if there are several then each has its own.

## Decided

The brief leaves these open, and the owner has agreed to the answers.

- **What's believed before any evidence?** An unknown parent, or pollen from the open field, gives
  either form of a gene with even odds. A pure line has two copies of one form or of the other. A
  breeder who knows that a form is rare can't say so.
- **What if no count reaches her confidence?** That happens when a parent may lack a gene, or the
  bed is too small. The page says so, and gives the true, lower chance. It suggests a test, which is
  the smallest count that would reach her confidence if the genes are there, or else a full bed.
  Where a test leaves room to spare, it gives the full bed's size and chance too.
- **Is "pure line" taken at its word?** Yes. One tall seedling of a pure line, with no height noted,
  proves that it lacks short. The plant's form says so, and to choose "I don't know" if she's unsure.
- **Can a change be lost?** A browser that's killed may lose its last minute.
- **Can one seedling's look say anything of a sister's?** Yes. Both are among those counted, so
  noting one's look may narrow the other's.
- **What's a tie?** Chances are compared in tenths of a percent, and for plans that fall short, in
  whole percents.

## The rules that it keeps

The proofs run from the notebook to the numbers that are handed to the page. They hold the code to
two plain definitions: a Punnett square (mendel.stet), and how likely a notebook makes each *world*,
which gives every plant a makeup (model.stet). The files are in site/src/rules/.

| Rule | Proved | Only tested |
|-|-|-|
| A plant's chances follow from all of the records. | Each chance on a card, and each weight for two parents together, is exactly its share in a sum over every world. A conflict is reported only if no world fits. Without one, every plant has a reading for each gene, and just the available plants are paired, in every way (findings.stet). | That a conflict blames the entry that was miswritten. |
| Offspring odds are exact fractions that sum to one. | Each kind of seedling is listed once, with a fraction above zero, and they sum to exactly one (odds.stet). Each fraction is the one that Punnett squares give for the parents' weighted makeups, in one season or two (offspring.stet). | The chance that a seedling which looks right breeds true. That a fraction is reduced as far as it should be. |
| The advised count is the smallest that reaches her confidence. | A bed's chance is summed over every makeup of the parents, which its seedlings share, whether they have to look right or to breed true (offspring.stet). In the advice and in the table, a count that's said to be enough is the smallest that is, and fits the room. The chance is exactly that count's, and is said to fall short just when it does. A test's count, and the count that a cramped bed would need, are the smallest too. A count that falls short and leaves room to spare comes with exactly the full bed's chance (plans.stet, outlook.stet). No count gets above the chance at which it's said to level off (seedlings.stet). | The chart and the make-believe sowing. |
| A hidden trait's absence from a family never proves that the parent lacks it. | In any notebook, a plant that may lack a hidden form may also carry it, unless it's a pure line or its own parents would both have to lack it (model.stet). A card's chance is zero or one only where the worlds leave no doubt, so a plant with an unknown parent is never found to lack the form (findings.stet). A percentage reads "0%" or "100%" only when it's exactly that (chance.stet). | The words on the cards. |
| A kept seedling is one of those counted. | It's weighed once. No chance goes to a world with more kept seedlings of a look than were counted, for a scored trait, so a card gives none to a look that its family had none of (model.stet, findings.stet). | That keeping a seedling leaves its parents as they were. The looks that are drawn. Refusing to keep too many. |
| Adding an entry loses none. | A new plant goes after the other plants, which stay as they were, and the same holds for a new family. A save that's refused changes nothing (notebook.stet). | Editing, removing, undoing, and two tabs at once. |
| The best pairing comes first. | The table has a plan for each pairing, and none beats one above it, by the order given below. No pairing beats the first by either route. The rest of this is for advice that goes by looks. If any reaches her confidence, the first is advised. A first step is advised only if no pairing has a 50% chance, and is the best plan for two or more of the wanted looks, which it reaches with confidence. No available plant is already known to have all of those. With a target and a pairing, there's no advice only if no pairing has any chance (plans.stet, advice.stet). | That a first step is found whenever there's one, and is the best of those with the most looks. The order of plans that fall short with the same whole percent and seasons. |
| A season isn't spent unasked on looks that a plant very likely has. | Under a first step, she's asked to look at a plant just when an available one's chance of all its looks reaches her confidence. It's the likeliest, and then the first listed. That chance is exactly the product of those on its card (advice.stet, likeliest.stet). | Listing the available plants, each with its own card's chance. |
| A warning never says that a plant lacks a gene that it may have. | A gene is called missing only if every available plant's card lacks it, and a card lacks it only if no world that fits the records gives that plant a copy. A wanted gene is called unlikely just when its likeliest plant's chance is above zero and under 5%, and that chance is exactly what the card leaves (advice.stet, findings.stet). | That a missing gene is always warned of. Listing the available plants, each with its own card's chance. The warnings' words. |
| For a line, the advice is the first of the four that applies. | The plants that are weighed are just the available ones that are sure to look right, in order of their exact chances and then as listed. Each chance is the product of those on its card, and the looks that it may carry are those in doubt there (purity.stet). Which of the four applies, and to which plants (stage.stet). A line or a test comes with no sowing. Advice for looks alone keeps the same rules as with the switch off, and otherwise the table's first plan is advised (advice.stet). | That advice for looks alone is the very same as with the switch off. That a plan to breed for it has some chance. |
| A clean test gives exactly the chance that was promised, and one seedling fewer wouldn't do. | Once it's recorded, the plant's card has exactly the promised chance for each gene, whatever else is in the notebook. The promise is the product of those, and no smaller count, from one up, reaches her confidence. The way with fewer seedlings wins, and a tie goes to selfing. The tests fit the room, and stop only at one that doesn't fit (progeny.stet). | That the advised plant and tester are as that proof supposes, so that it holds for all of the genes together. That the button records it for those parents. |
| No clean test makes a plant certain to breed true. | For any count, the chance after a clean test is certain only if it was before (progeny.stet), and only a certainty reads "100%" (chance.stet). | The same as for the last row, and the words on the page. |
| With the switch off, every answer is as before. | It's then given none of the four kinds of advice, and the rows above hold for seedlings that look right (advice.stet). | That older notebooks and the examples open with it off. |
| The advised seeds are the fewest that reach her confidence. | A seed counts only if it lives and is on target (seedlings.stet). Seeds that are said to be enough are the fewest that are, and a sowing as a test has the fewest that would be if the genes are there. Each comes with exactly its own chance. It's only said that no number reaches her confidence if none does (outlook.stet). A plant's test has the fewest that give its seedlings with her confidence, and a full bed the fewest that fill it on average (seeds.stet, report.stet). | That the search for the fewest always ends. Which season the seeds are for, the tests' total, and that each test's card shows its own seeds. |
| She's never told to sow fewer seeds than the seedlings that she's to raise. | For the plan in view, for each advised test, and for a full bed (outlook.stet, report.stet, seeds.stet). | The words on the page. |
| The share that survives changes no card and no advised pairing. | Two questions that differ only in the share get the very same cards, table and advice, whatever earlier answer is used again (report.stet). | That the page shows the same odds, chart and size of sowing. |
| At 100%, every answer is as before. | No plan or test is then given seeds, and the rows above hold for seedlings at any share (outlook.stet, report.stet). | That the page's words are as they were, and that older notebooks, new ones and the examples open at 100%. |
| A save that can't be read is kept until she says so. | The page only throws one away after a question has been answered yes, and otherwise only writes to storage to save the notebook (app.stet). | That a save sets such text aside first, that it's offered as it was, and that only the one she was asked about goes. |

Where the proofs stop:

- **They're about calls that return.** That every notebook gets an answer is tested, on generated
  ones.
- **They trust the two definitions.** Tests compare the results with textbook ratios, cases worked
  by hand, and slow models that are written another way. model.stet shares the code's lookups of a
  plant, its parents and a family's counts, so those are only tested too.
- **Each stage is proved for what it's given.** That the page passes one stage's answer to the next,
  and reuses an earlier answer only while it still holds, is tested against fresh reports. It's
  proved that the plan in view is the advised one, unless she has picked another (report.stet).
- **All that the page words, draws, saves and undoes** is only tested, but for asking before an
  unreadable save is thrown away. So is that it takes input while it works, and doesn't flicker.

Some things are checked as it runs. That the notebook is well formed, with no plant its own ancestor
and no id used twice, is checked at every change and every load, and the proofs about cards and
pairings rely on the distinct ids. That every other plant has been summed out, that a fraction's
terms divide exactly when it's reduced, that a chance isn't over one, and that some count makes a
test convincing are checked on every call, which would panic and not give a wrong number.

## How it decides

- One gene sets each trait, one look fully hides the other, and the genes are independent.
- All the records about a gene are weighed together, so evidence passes to parents, offspring and
  siblings.
- A kept seedling is one of those counted, for each trait that its family scored, and is counted
  once. If its look isn't noted, its chance of each is that look's share of the seedlings not yet
  accounted for, weighed with whatever else is known. For a trait that wasn't scored, it's like any
  other offspring.
- A plant that's only listed with its parents is weighed beside their counts. Both forms warn of
  that, so that it isn't counted twice.
- A look that the records leave no doubt of is drawn and advised on as if it were noted.
- So keeping a seedling says nothing new about its parents, for a scored trait. But noting its look
  can narrow a sister's, and if she has offspring on record, they may then say more than they did.
- A change that would leave more seedlings kept than were counted for a scored trait is refused. A
  saved notebook that already has too many opens, and shows a conflict while that trait is followed.
- Seedlings share their parents, so if a parent lacks a gene then they all miss together. The count
  allows for that, and isn't worked out from the average odds.
- A plan that reaches the confidence next season, within the room, beats any that takes two. Then
  the fewest seedlings win, then the higher chance, to a tenth of a percent, and then selfing.
- Plans that fall short come after those. Any chance beats none, then the higher whole percent wins,
  and then the fewer seasons.
- A plan for two seasons selfs each seedling and raises one seed from each. If the seedlings would
  all be alike, one is selfed for all the seed. Choosing among them by their looks can do better,
  and the advice takes that up once they're recorded.
- If no pairing has a 50% chance even with a full bed, it aims first for as many of the wanted
  looks as it can bring together with confidence, if no available plant has them yet. Where there's
  no such step and no chance in two seasons, it blames the plants only if they lack a wanted gene.
- If an available plant's chance of already having a first step's looks reaches her confidence, the
  step is still advised, but she's asked to look at that plant and note them first.
- For each wanted look, it takes the available plant that's likeliest to have the gene, shown or
  hidden. If that chance is above zero but under 5%, it gives the chance, and warns that she'll
  probably need to bring in another plant. The advice itself stays the same.
- Records that can't all be true are kept, but stop the advice, and the page names the entries that
  could be to blame. A family may be wrong in its parents as well as in its count.
- Percentages are rounded down. Only the drawings and the make-believe sowing use floats for what
  they show.

### When it must breed true

A plant *breeds true* if it has two copies of the gene for every wanted look. The switch is saved,
downloaded and undone with the rest of the goal. It's off in the examples and in older notebooks, and
while it's off, nothing here applies.

The available plants that are sure to have the target's looks are put in order of their exact chance
of breeding true, and then as listed. The advice is the first of these that applies.

1. **She has her line,** if the first one's chance reaches her confidence. She's told to save its
   selfed seed, and which hidden looks it may still carry. No sowing is advised.
2. **Test them,** if any has a chance of 5% or more. Each of those gets a test.
   - It's selfed, or crossed with a *tester*, which is the first listed available plant that's sure
     to show every unwanted look that it may carry. Fewer seedlings win, and a tie goes to selfing.
   - A test is *clean* if no seedling shows any of those looks. Its count is the smallest at which a
     clean one would bring the plant's chance up to her confidence, by today's records and that test
     alone. Recording it gives exactly the chance that was promised, which is never a certainty.
   - The tests share the room, in order, up to the first that doesn't fit. That one and the rest
     wait. If even the first doesn't fit, it gets the whole bed, with the lower chance that gives.
3. **Get the looks first,** if no available plant is sure to have them, and no pairing has a 50%
   chance of a seedling that breeds true, even with a full bed. The advice is as with the switch
   off, and says that it's for looks alone.
4. **Breed for it.** The best plan for at least one seedling that breeds true is advised, by the
   rules above. Where she can't tell those by eye, she's told to keep every one that looks right, and
   given each one's chance.

"Cross or self?" then always counts seedlings that breed true, and a pairing can be picked from it
under any advice. For a plan that counts those, so does the chart, the make-believe sowing says how
many look right and how many breed true, and the offspring odds add the fraction that breeds true.

The owner has agreed to these too.

- A first test that doesn't fit keeps the way that would need fewer seedlings, so on a tie it's
  still selfed, though a cross would get further in the same small bed.
- A plant under 5% isn't named as waiting. If all are under it, the best one's chance is given.
- A pure line with a look not noted isn't sure to look right, so it gets no test. It's still taken at
  its word, so a seedling that settles that look can make it the line for certain.
- Under a line or tests there's no plan in view, so there are no odds, chart or sowing, and the family
  tree picks out no pair, until she picks a pairing.

### When some seeds are lost

**Seeds that survive** is a whole percent from 10 to 100, and each seed has that chance, whatever its
genes or the other seeds do. It's saved, downloaded and undone with the rest of the goal. It's 100 in
the examples and in new and older notebooks, and at 100 nothing here applies.

The cards, the advised pairing and every count of seedlings are worked out without it. The table, the
odds, the chart, the make-believe sowing, the recorded counts and the room all go by seedlings. The
advice, or a pairing that she picks, then leads with the seeds, and she raises all that live. There
are never fewer seeds than seedlings, and the room doesn't limit them.

- **A plan that reaches her confidence** gets the fewest seeds that still reach it, and their chance.
  One that's sown as a test gets the fewest that reach it if the genes are there.
- **A test of whether a plant breeds true** gets the fewest seeds whose chance of giving all of its
  seedlings reaches her confidence. The total is the sum of the tests' seeds.
- **A full bed** gets enough to fill it on average, which is the room divided by the share, rounded
  up. That's for a plan or a first test that wants more room than she has, and for the full bed
  that's offered beside a test. Its chance is given for the seedlings, and not for the seeds.
- **In a plan for two seasons,** the seeds are for the second if the first raises one seedling, and
  otherwise for the first. The other season is sown as a pinch and thinned, so it loses nothing.

The ticket left these to the programmer, and the owner hasn't seen them yet.

- **Only a full bed's seeds come from dividing by the share,** as she did by hand. Dividing gives the
  same number in each of the ticket's cases, but elsewhere it breaks the rule that the advised count
  is the smallest that reaches her confidence. For one sure seedling at 50% it gives 2 seeds, which
  fail one time in four, and 95% takes 5. For a test of 6 at 80% it gives 8, which come up short one
  time in five, and 95% takes 10. It can also be too many: at 99%, the trial plot's 23 seedlings need
  only 23 seeds.
- Her confidence applies to each test's seeds by itself, and not to all of the tests together.
- A count that only just fits the room isn't a full bed, and gets the seeds that keep her confidence.
- If the chance that the parents have the genes is exactly her confidence, one seedling may reach it
  though no number of seeds does. The page says so, gives the seeds that would raise that seedling
  with her confidence, and gives their true, lower chance.

### Size and speed

A notebook holds 20 plants and 20 families, with counts up to 2,000. Every one is worked out in the
background while the page stays usable, unless the browser can't load the worker's script. For the
first 0.3 seconds the page shows no sign of waiting, so a quick answer doesn't flicker, and a new or
renamed plant's card comes with its answer. After that the page says that it's working, and the last
answer is shown faded, unless it was for other plants. A warning about a gene is hidden then, if the
records have changed.

Doubt costs more than size. The examples take under 0.2 seconds. These times are for four genes and
room for 200, on the built site in Chromium. None held up the page for more than a third of a second,
as its answer was drawn.

| Notebook | Time |
|-|-|
| Six plants with nothing noted, five families of 30 with no hidden seedling, and room for 300 | 2 seconds |
| The same with families of 2,000, and room for 200 | 105 seconds |
| Twenty plants with nothing noted, and ten families of 60 with no hidden seedling | 11 seconds |
| Twenty plants with nothing noted, no families, and room for 2,000 | 43 seconds |
| Twenty noted plants, each with a selfed family of 2,000 and no hidden seedling | 48 seconds |
| Twenty plants with nothing noted, and twenty families of 500 that show both looks | 60 seconds |
| The same with no hidden seedling | not finished after four minutes |

The switch made these from a third quicker to about twice as slow, in the notebooks that were tried.
Advice for looks alone works out two tables. Twenty plants that all get tests take 0.3 seconds, or 6
if each already has a family of 2,000.

Seeds are worked out only for the plan in view or the tests, and changing the share doesn't work out
the table again. At 10% surviving, with room for 2,000, they added up to 1.5 seconds for some 12,000
seeds, and 0.4 for twenty tests. Where the chance that the genes are there is only a sliver above her
confidence, it can take far more seeds: 26,309 for one seedling took 3 seconds.

Kept seedlings are slower to weigh where their looks aren't noted and the count leaves both. With
four genes, nineteen from one family took about 3 seconds. Nine from each of two families, crossed
in pairs, took 18, or two and a half minutes with their parents' looks not noted either.

## The code

- site/src/rules/ has the genetics, with no state or views. From the bottom up: `mendel` and
  `chance`; `weights`, `facts` and `inference`; `records`, `notebook` and `findings`; `odds`,
  `seedlings` and `offspring`; `plans` and `likeliest`; `purity`, `progeny` and `stage`, which are for
  a line that breeds true; and `seeds`, `advice`, `outlook` and `report`.
- rules/model.stet is only for proofs, and rules/proofs/ has the longer lemmas. A change to what a
  record means has to be made in both `model` and `findings`.
- site/src/state.stet has the saved notebook, answer.stet what follows from it, and editing.stet the
  form that's open. unread.stet has any saves that couldn't be read. The views are in
  site/src/views/.
- Every answer comes from a worker, so a page test calls `settle` before it reads one.

It uses Stet's look, data table, dialogs, menus, tabs, toasts, tooltips, shortcuts, file button,
icons and undo. Three parts that might have fitted were left. extra/tree_view gives each item one
parent, and a plant has two. extra/zoomable isn't needed for a tree of twenty plants, which scrolls.
A parent is picked from at most twenty, so that's a plain select and not a combobox.
