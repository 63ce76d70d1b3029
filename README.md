# Which Cross Comes Next

A millet breeder's adviser. It works out which hidden genes your plants may carry, compares every
cross and selfing, and says which to make next season and how many seedlings to raise. It's a web
page with no server, written in Stet. Stet's pages are experimental, and this one has been tried
only in Chromium.

    stet run --watch    # serves it at http://127.0.0.1:8080 (needs Node 22.15 or later)
    stet test           # runs the tests, a few of which need Chromium
    stet prove          # proves the claims
    stet release        # writes the site to site/dist

## Using it

The first visit opens an example, and **New** has three more and an empty notebook.

1. Pick the looks that you want, how sure you want to be, and how many seedlings you have room for.
   **Genes** chooses up to four traits to follow, and which look of each is dominant.
2. Add your plants, with any parents or siblings that you know of. Each card shows what the plant
   carries, or may carry.
3. Add any families of seedlings that you've counted.
4. Read the advice. Below it are the offspring odds, a chart, a make-believe sowing and a table of
   every pairing.
5. After the season, **Record what came up**, keep the best seedling, and the advice moves on.

The notebook is saved in the browser, and can be downloaded and opened again.

## Decided

The brief leaves these open, and the owner has agreed to the answers.

- **What's believed before any evidence?** An unknown parent, or pollen from the open field, gives
  either form of a gene with even odds. A pure line has two copies of one form or of the other. A
  breeder who knows that a form is rare can't say so.
- **What if no count reaches her confidence?** That happens when a parent may lack a gene, or the
  bed is too small. The page says so, and gives the true, lower chance. It suggests a test, which is
  the smallest count that would reach her confidence if the genes are there, or else a full bed.

## The rules that it keeps

| Rule | Proved | Only tested |
|-|-|-|
| Offspring odds are exact fractions that sum to one. | The fractions for a pairing's kinds of seedling are each above zero, and sum to exactly one (odds.stet). | That each fraction is the right one, against textbook ratios and cases worked by hand. |
| The advised count is the smallest that reaches her confidence. | Given the weighted cases for the parents' makeups, the count reaches the confidence and no smaller one does. No count is found only if none within the room would do (seedlings.stet). | Building those cases from the records, against slow sums over every case. |
| A hidden trait's absence from a family never proves that the parent lacks it. | A makeup that fits the facts about a gene is never ruled out. So a parent that could be a carrier still has a chance above zero after a family of any size with no hidden seedling (inference.stet). A percentage reads "0%" or "100%" only when it's exactly that (chance.stet). | Turning the notebook into those facts, how large each chance is, and the words on the cards. |
| A kept seedling never has a chance of a look that its family's count rules out. | Given the facts about a gene, a plant has no chance of a makeup that can't fit them all, such as one with a look that its count has none left of (inference.stet). | Turning counts and kept seedlings into those facts, and how large each chance is, against a slow sum over whole notebooks. That keeping a seedling leaves its parents as they were. The looks that are drawn. |
| The best pairing comes first. | No other plan in the table that reaches the confidence takes fewer seasons, or fewer seedlings in as many seasons, and one that falls short is never put first over one that doesn't (plans.stet). | Choosing each pairing's plan, ties, and the order of plans that fall short. |

The proofs are about calls that return, and the files are in site/src/rules/. All that the page
draws, saves and undoes is only tested. That the notebook is well formed, with no plant its own
ancestor, is checked at every change and every load.

## How it decides

- One gene sets each trait, one look fully hides the other, and the genes are independent.
- All the records about a gene are weighed together, so evidence passes to parents, offspring and
  siblings.
- A kept seedling is one of those counted, for each trait that its family scored, and is counted
  once. If its look isn't noted, its chance of each is that look's share of the seedlings not yet
  accounted for, weighed with whatever else is known. If only one look is left, it's drawn and
  advised on as if that were noted. For a trait that wasn't scored, it's like any other offspring.
- So keeping a seedling says nothing new about its parents, for a scored trait. But noting its look
  can narrow a sister's, and if she has offspring on record, they may then say more than they did.
- A change that would leave more seedlings kept than were counted for a scored trait is refused. A
  saved notebook that already has too many opens, and shows a conflict while that trait is followed.
- Seedlings share their parents, so if a parent lacks a gene then they all miss together. The count
  allows for that, and isn't worked out from the average odds.
- A plan that reaches the confidence next season, within the room, beats any that takes two. Then
  the fewest seedlings win, then the higher chance, and then selfing.
- A plan for two seasons selfs each seedling and raises one seed from each. If the seedlings would
  all be alike, one is selfed for all the seed. Choosing among them by their looks can do better,
  and the advice takes that up once they're recorded.
- If no pairing has a 50% chance even with a full bed, it aims first for as many of the wanted
  looks as it can bring together with confidence.
- Records that can't all be true are kept, but stop the advice, and the page names the entries that
  could be to blame.
- Percentages are rounded down. Only the drawings and the make-believe sowing use floats for what
  they show.

A notebook holds 20 plants and 20 families, with counts up to 2,000. A large one is worked out in
the background while the page stays usable. Twenty related plants with ten families of 60 took under
two seconds. Twenty families of 500, with room for 2,000, took about 15 seconds. With those
families, no looks noted and no hidden seedling anywhere, it hadn't finished after two minutes.

Kept seedlings are slower to weigh where their looks aren't noted and the count leaves both. With
four genes, nineteen from one family took about 3 seconds. Nine from each of two families, crossed
in pairs, took 18, or two and a half minutes with their parents' looks not noted either.

## The code

- site/src/rules/ has the genetics, with no state or views. From the bottom up: `mendel` and
  `chance`; `weights`, `facts` and `inference`; `records`, `notebook` and `findings`; `odds`,
  `seedlings` and `offspring`; and `plans`, `advice`, `outlook` and `report`.
- site/src/state.stet has the saved notebook, answer.stet what follows from it, and editing.stet the
  form that's open. The views are in site/src/views/.

It uses Stet's look, data table, dialogs, menus, tabs, toasts, tooltips, shortcuts, file button,
icons and undo. Three parts that might have fitted were left. extra/tree_view gives each item one
parent, and a plant has two. extra/zoomable isn't needed for a tree of twenty plants, which scrolls.
A parent is picked from at most twenty, so that's a plain select and not a combobox.
