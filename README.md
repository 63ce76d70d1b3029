# Which Cross Comes Next

This web page advises a millet breeder, whose plants' looks can hide what they carry. She writes
down her plants, their relatives and any seedlings that she has counted. The page works out which
hidden genes each plant may have, and compares every cross and every selfing, which is a plant
pollinated by itself. It then says which pairing to make next season, and how many seedlings to
raise.

The page is written in Stet, and has no server. To start it, run this command, which needs Node
22.15 or later, and open http://127.0.0.1:8080.

    stet run --watch

Stet's pages are experimental, and this one has been tried only in Chromium.

## One season, from start to end

1. The first visit opens an example, so press **start with your own plants**. The goal at the top is
   now short, early and bristled millet. You want to be 95% sure of getting one such plant, and you
   have room for 200 seedlings.
2. Press **Add your first plant**. Call it Kano, press **tall**, **early** and **bristled**, and
   press **Save**. Kano's card says "tall, may carry short (2/3)".
3. Press **Add a plant**. Call it Pip, press **short**, **early** and **smooth**, and press
   **Save**. The advice is "Cross Kano × Pip" and "Raise 17 seedlings in each of two seasons". One
   season isn't sure enough, since Kano may not have the gene for short.
4. You selfed Kano last year, so press **Counted offspring?** on its card. Enter 2 short, 6 tall, 6
   bristled and 2 smooth, and press **Save**. The card now says "tall, carries short", and the
   advice is this:

   > Cross Kano × Pip
   >
   > Raise 11 seedlings
   >
   > The chance that at least one is short, early and bristled is 95.7%.

   Below it are the offspring odds, a chart, a make-believe sowing, and a table that compares every
   pairing.
5. Make the cross, and raise the seedlings. Then press **Record what came up**, enter 5 short, 6
   tall, 6 bristled and 5 smooth, and press **Save**.
6. One of them is just what you wanted. On the card for Kano × Pip, press **Keep one of these
   seedlings**. Call it Star, press **short**, **early** and **bristled**, and press **Save**. The
   advice moves on to "Self-pollinate Star" and "Raise 3 seedlings", for 98.4%. It adds that "Star
   already looks like your target."

From here, **It must breed true** asks for a line whose seed all has those looks. **Seeds that
survive** allows for losses, **Genes** chooses the traits to follow, and **New** has four examples.

## What is proved, and what is only tested

The three rules of the brief, SPEC.md, are proved.

1. **Offspring odds are exact fractions that sum to one.** Each kind of seedling is listed once,
   with the fraction that Punnett squares give, after one season or two. It's only tested that a
   fraction is reduced as far as it should be.
2. **The advised count is the smallest that reaches her confidence.** In the advice and in the
   table, a count that's said to be enough is the smallest that is, and it fits her room. Its chance
   is exact, and is said to fall short just when it does.
3. **A hidden trait's absence from a small family never proves that the parent lacks it.** That
   holds for a family of any size, unless she has called the parent a pure line. Any other plant is
   found to lack a hidden form only where both of its own parents would have to lack it, so never if
   one of them is unknown.

Each other rule below is only tested, unless it's said to be proved. All of the proofs share these
gaps.

- What the page words, draws, saves and undoes is only tested, except where a rule says otherwise.
- It's only tested that each step's answer is passed to the next, and that an earlier answer is used
  again only while it still holds.
- The proofs don't say that an answer comes, or how soon. That one comes is tested on small
  generated notebooks.
- The proofs trust two definitions: a Punnett square, and how likely the records make each way of
  giving every plant its genes. Tests compare the results with textbook ratios, cases worked by hand
  and slow models. The second definition shares the code's lookups of a plant, its parents and a
  family's counts, so those are only tested too.

Some things are checked as the page runs. At every change and every load, it checks that no plant is
its own ancestor and no id is used twice, and the proofs rely on those distinct ids. On every call,
it checks that a sum has taken in every plant, that a fraction divides exactly when it's reduced,
that a chance isn't over one, and that some number of seedlings could show that a plant breeds true.
It would stop there, and not give a wrong number.

## The rules

### What a plant carries

She follows up to four traits, and says which look of each is dominant. One gene sets each trait,
one look fully hides the other, and the genes are independent. An unknown parent, or pollen from the
open field, gives either form of a gene with even odds, and she can't say that a form is rare.

A pure line has two copies of one form or of the other, and it's taken at its word. So one tall
seedling of a pure line with no height noted proves that it lacks short. The plant's form says so.

All of the records about a gene are weighed together, so evidence passes to parents, offspring and
siblings. Unless they conflict, it's proved that every plant's card has each gene's exact chances,
and that what's believed of two parents together is exact. A look that the records leave no doubt of
is treated as if it were noted. Percentages are rounded down, and it's proved that one reads "0%" or
"100%" only when it's exactly that. Only the drawings and the make-believe sowing show figures that
were worked out in floats.

Records that can't all be true are kept, but they stop the advice, and the page names the entries
that could be to blame. A family may be wrong in its parents as well as in its count. It's proved
that such a conflict is reported only when there is one, but naming the entries is only tested.

### Counted families and kept seedlings

A count is only ever of its parents' own seedlings. To record the generation after, she keeps the
seedling that was selfed, and counts its seed as its own family.

She fills in both boxes for a trait, or neither. An older notebook's blanks count as none, and
editing such a count asks for them, for the traits that she follows. It's proved that no new blank
is saved beside a number, but it's only tested that the form passes on just what she typed. If the
totals differ among the traits that are followed and scored, the form and the family's card give
them. The count is still saved, since seedlings die between scorings.

A kept seedling is one of those counted, for each trait that its family scored, so keeping it says
nothing new about its parents. It's proved that it's weighed once, and that its card gives no chance
to a look that the family had none of. If its look isn't noted, its chance of each goes by that
look's share of the seedlings not yet accounted for. So noting its look can narrow a sister's, and
her offspring may then say more than they did. For a trait that wasn't scored, it's like any other
offspring.

A change that would leave more seedlings kept than were counted is refused. A saved notebook that
already has too many still opens, and shows a conflict while that trait is followed. A plant that's
only listed with its parents is weighed beside their counts, and both forms warn her not to count it
twice.

### How many seedlings

Seedlings share their parents, so if a parent lacks a gene then they all miss together. The count
allows for that, and isn't worked out from the average odds.

A *full bed* is all the seedlings that she has room for. If even that falls short of her confidence,
the page says so, and gives the true, lower chance. If up to 2,000 seedlings would do, it advises a
full bed, and says how many it would take. Otherwise a parent may lack a gene, so it advises the
smallest count that would do if the genes are there, "as a test", or a full bed if that doesn't fit.
Beside a test that leaves room to spare, it gives a full bed's size and chance. It's proved that
each of those counts is the smallest, that those chances are exact, and that no count gets above the
chance at which it's said to level off.

### Which pairing

A plan for two seasons selfs each of the first season's seedlings, and raises one seed from each. If
those seedlings would all be alike, it raises and selfs just one. Choosing among them by their looks
can do better, and the advice takes that up for the seedlings that she keeps.

The table has the best plan for each pairing of the available plants, in this order.

1. Plans that reach her confidence come first, and one season beats two. Then the fewest seedlings
   over both seasons win, then the higher chance to a tenth of a percent, and then selfing.
2. Among plans that fall short, any chance beats none. Then the higher whole percent wins, and then
   the fewer seasons.

It's proved that the table has just those pairings, in that order, and that a first season has one
seedling just when they would all be alike. The order of any ties that are left is only tested.
Wherever plans are compared, both seasons' seedlings are shown, and they're sorted by their total.

The table's first plan is advised, unless a section below puts something in its place. While she
asks only for looks, and hasn't begun a plan for two seasons, it's proved that the first plan is
advised if any reaches her confidence, and that a target goes without advice only if no pairing has
any chance. She can pick any pairing from the table to look at. It's proved that what's in view is
otherwise the advice.

### A first step

If no pairing has a 50% chance of the whole target, even with a full bed, the advice aims first for
as many of the wanted looks as it can. That's a *first step*. It's the best plan for two or more
looks that no available plant is known to have together, and it reaches her confidence for them.
It's proved that any first step is advised only then, and is such a plan. It's only tested that one
is found whenever there is one, and that it's the best of those with the most looks.

The table is still for the whole target, so it names the step too. Where there's no step and no
chance in two seasons, the page blames the plants only if they lack a wanted gene.

If an available plant's chance of already having the step's looks reaches her confidence, the step
is still advised, but she's asked to look at that plant first. It's the likeliest one, or the first
listed in a tie. That's proved, but finding each plant's chance for the comparison is only tested.

### Warnings about genes

A wanted gene is called missing if the records rule it out in every available plant. It's proved
that it's never called missing otherwise. If the likeliest available plant's chance of having it,
shown or hidden, is above zero but under 5%, she's given that chance, and told that she'll probably
need another plant. That's proved too, but finding each plant's chance is only tested. Neither
warning changes the advice.

### A line that breeds true

A plant *breeds true* if it has two copies of the gene for every wanted look. While the switch **It
must breed true** is on, the available plants that are sure to have the target's looks are put in
order of their exact chance of breeding true, and then as they're listed. The advice is the first of
these that applies.

1. **She has her line,** if the first plant's chance reaches her confidence. She's told to save its
   selfed seed, and which hidden looks it may still carry.
2. **She tests each plant that has a chance of 5% or more,** as below. A plant under 5% isn't named
   as waiting for a test, and if all are under it, the best one's chance is given.
3. **She gets the looks first,** if no available plant is sure to have them, and no pairing has a
   50% chance of a seedling that breeds true, even with a full bed. The advice is as with the switch
   off, and says that it's for looks alone.
4. **She breeds for it,** by the table's first plan. Where she can't tell by eye which seedlings
   breed true, she's told to keep every one that looks right, and is given each one's chance.

It's proved which of these applies, and to which plants, and that none is given while the switch is
off. It's only tested that the third is the very same as with the switch off, that the fourth has
some chance, and that its chance for each seedling that looks right is exact.

With the switch on, the table counts seedlings that breed true. For a plan that counts those, so
does the chart, the odds add their fraction, and the make-believe sowing says how many look right
and how many breed true. Under a line or tests there are no odds, chart or sowing, and the family
tree picks out no pair, until she picks a pairing. A pure line with a look not noted isn't sure to
look right, so it gets no test, but a seedling that settles that look can make it the line for
certain.

### Testing a plant

A plant is tested by raising its seedlings, and the test is *clean* if none shows an unwanted look
that the plant may carry. The plant is selfed, or else crossed with the first listed available plant
that's sure to show all of those looks. The way with fewer seedlings wins, and a tie goes to
selfing. The count is the smallest at which a clean test would bring the plant's chance up to her
confidence.

The tests share the room in order, up to the first that doesn't fit, and that one and the rest wait.
If even the first doesn't fit, it keeps its way of testing and gets a full bed, with the lower
chance that gives. The way, the count and the sharing are proved, but choosing the plant to cross
with is only tested.

Each test has its own button to record it. A clean one gives exactly the chance that was promised,
if nothing else is recorded with it. That's proved for each gene by itself, and is only tested for
all of them together. It's proved that the promise is never a certainty for a plant that was in
doubt. Where several tests are advised, she's told that each figure is for that test alone.

### The second season of a plan

A plan for two seasons has the button **Record the first season**. If the plan selfs each seedling,
saving that count starts its second season, unless she names other parents in the form. That lasts
until she marks it done, starts another, or removes the family or changes its parents. Swapping the
mother and the pollen parent isn't a change. It's proved that no other change to the records ends
it, but telling whether the parents are the same is only tested. She can mark it done from the
advice, or at any time from the family's card. It's set aside while her target or the switch differs
from when it began.

It aims for the plan's looks, and counts seedlings that breed true if the plan did. The parents
needn't be available, and no seedling need be kept. The family has as many seedlings as its largest
total for a trait, followed or not. She selfs the fewest that reach her confidence, or else all that
she has and has room for, and raises one seedling from each.

The chance goes by today's records of the parents. Each seedling is taken separately, with each
scored look as likely as its share of the count, and a trait that wasn't scored has the parents'
usual odds. What's known of a kept seedling counts only for what it says of the parents, and seed
that she has already raised doesn't use up its seedling. Given each seedling's odds, it's proved
that the number to self is right and its chance is exact. Weighing the looks by the count is only
tested, and so is the family's size.

If it has any chance, the second season takes the place of the advice above, with two exceptions. It
gives way to her line or to tests. It also gives way to a one-season plan for at least its looks,
even for looks alone, if that reaches her confidence or has a chance that's higher in whole
percents. It's proved that while it has a chance and isn't set aside, she's never advised to start a
plan for two seasons, and that the table stays the same. Which advice it gives way to is only
tested, and so is telling whether it's set aside.

While it's the advice, it has no seeds, odds, chart or make-believe sowing. A gene isn't called
missing if the family may have it, nor unlikely if the family has a 5% chance of it. It's proved
that no warning is added.

### When some seeds are lost

**Seeds that survive** is each seed's chance of living, whatever its genes or the other seeds do.
Under 100%, the advice or a pairing that she picks leads with the seeds to sow, and she raises all
that live. The room doesn't limit the seeds, and everything else still goes by seedlings. It's
proved that the share changes no card, nothing in the table and no advised pairing, that there are
never fewer seeds than seedlings, and that none are given at 100%.

Each of these numbers is proved.

- A plan that reaches her confidence gets the fewest seeds that still reach it, and their exact
  chance, even if its count only just fits the room. One that's sown as a test gets the fewest that
  reach it if the genes are there.
- If the chance that the parents have the genes is exactly her confidence, one seedling may reach it
  though no number of seeds does. She's told so, and gets the seeds that would raise that seedling
  with her confidence, and their lower chance.
- A plant's test that fits the room gets the fewest seeds that give all of its seedlings with her
  confidence.
- A full bed gets enough to fill it on average, which is the room divided by the share, rounded up.
  Dividing isn't used elsewhere, since it can give too few or too many for her confidence.

The tests' total is the sum of their seeds. In a plan for two seasons, the seeds are for the second
if the first raises one seedling, and otherwise for the first. The other season is sown as a pinch
and thinned, so it loses nothing.

### Her notebook

A notebook holds 20 plants and 20 families. A count is a whole number from 0 to 2,000, the room is
from 1 to 2,000, and the share that survives is from 10 to 100. Anything else changes nothing, and
she's given the range, which for the room or the share comes in a toast.

The notebook is saved in the browser, with its goal and any second season, and all of it can be
downloaded, opened again and undone. The examples, a new notebook and one from before those settings
have the switch off and all seeds surviving. A form won't save over an entry that has changed since
it was opened, as in another tab. It's proved that adding a plant leaves the other plants as they
were, that adding a family leaves the other families, and that a save that's refused changes
nothing.

A save that can't be read is offered as a download, exactly as it was, and each such save has its
own offer. The offer lasts through changes and reloads, until she dismisses it and confirms. It's
proved that the page throws one away only after she has answered yes to a question, and otherwise
writes to storage only to save the notebook. It's only tested that the yes was about that very save.

### While it works

A worker works out each answer in the background while the page stays usable, unless the browser
can't load its script. For the first 0.3 seconds the page shows no sign of waiting, and a new or
renamed plant's card comes with its answer. After that it says that it's working, and shows the last
answer faded, unless that was for other plants. A warning about a gene is hidden then, if the
records have changed.

Doubt costs more time than size does. The examples take under 0.2 seconds, and these notebooks, with
four genes and nothing noted of their plants, take much longer in Chromium.

| Notebook | Time |
|-|-|
| Six plants, five families of 30 with no hidden seedling, and room for 300 | 2 seconds |
| Twenty plants, ten families of 60 with no hidden seedling, and room for 200 | 11 seconds |
| Twenty plants, no families, and room for 2,000 | 43 seconds |
| Six plants, five families of 2,000 with no hidden seedling, and room for 200 | 105 seconds |

Asking for a line can double the time. Seeds or a second season can add a few seconds, and many kept
seedlings whose looks aren't noted can add minutes.

## Known limits

- A notebook within the limits can take five minutes or more, as with twenty doubtful plants and
  twenty families of 500. A reload starts the work again, and so does marking a second season done.
- A full bed's chance is given for its seedlings, and not for the seeds that she sows. It can err
  either way, as where the page gives 60.9% and the seeds have 56.4%.
- A relative's test can lower the chance that a clean test promised, and cost another season.
- Her confidence applies to each test's seeds by itself. At 95% surviving, three tests of 6 all get
  their seedlings only 87% of the time.
- Where the chance that the genes are there is only a sliver above her confidence, the fewest seeds
  can be absurdly many, such as 862 for one seedling.
- She may raise more seedlings of one look than a count takes. The form then tells her to record
  them as two sowings.
- A second season's chance is only approximate for the bed that she has. With 1 bristled among 10,
  it gives each one chance in ten of being bristled, though exactly one is.
- A count for a trait that's no longer followed can still refuse a kept seedling, though no card or
  form shows that count.
- The table's search outlasts a change of notebook, so another notebook may open with no rows.
- The table scrolls sideways at some widths, such as 320, 600 and 1,000 pixels.
- Two moves of the confidence slider are undone as one, if nothing else changed between them.
- If the request for the worker's script hangs, the page only goes on saying that it's working.
- A browser that's killed may lose its last minute of changes.

## The code

    stet test           # runs the tests, a few of which need Chromium
    stet test --scripts # also types in the built site while a slow notebook is worked out
    stet prove          # proves the claims
    stet release        # writes the site to site/dist

The genetics are in site/src/rules/, which has no state or views. Each claim is beside the code that
it's about, and rules/proofs/ has the longer lemmas. The files build on each other in this order.

1. `mendel` has the Punnett square, and `chance` has exact fractions.
2. `weights`, `facts` and `inference` apply Bayes' rule to one gene.
3. `records` and `notebook` hold what she wrote, and `findings` says what follows from it. `model`
   is the definition that `findings` is proved against, so a change to what a record means goes in
   both.
4. `odds`, `seedlings` and `offspring` say what a pairing gives, and `plans` and `picks` choose one.
5. `purity`, `progeny` and `stage` are for a line that breeds true, and `second_season` is for a
   plan that she has begun.
6. `advice` decides what comes next, which is one case of its type `Next`.
7. `outlook` and `seeds` add the details and the seeds, and `report` says what's in view.

In site/src/, state.stet has the saved notebook, answer.stet has what follows from it, and
editing.stet has the form that's open. app.stet draws a view from views/ for whatever is in view.
Those views share their frame in panel.stet, and their wording for seeds or seedlings in
amounts.stet.

A file's tests are beside it, and the page tests of first steps, losses and typed numbers have files
of their own. Shared helpers are in rules/helpers.tests, views/pages.tests and
views/notebooks.tests. Every answer comes from a worker, so a page test calls `settle` before it
reads one. The season above is a test in app.tests.

The page uses Stet's look, data table, dialogs, menus, tabs, toasts, tooltips, shortcuts, file
button, icons and undo. It leaves three parts that might have fitted. extra/tree_view gives each
item one parent, and a plant has two. extra/zoomable isn't needed for a tree of twenty plants, which
scrolls. A parent is picked from at most twenty, so that's a plain select and not a combobox.
