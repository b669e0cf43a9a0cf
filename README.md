# Ranking Formula Workpad

This web page helps you work out a formula for ranking search results. You type a formula on the left, and the results reorder on the right. The page judges each order against relevance grades, shows why one result is above another, and can tune the formula's numbers for you. It opens with six made-up searches, and you can bring your own. It has no server, so your data stays in your browser.

To start it, you need Stet and Node 22.15 or later. Run this in the project's folder, and open the address that it prints.

    stet run --watch

Stet's pages are experimental, and this one has only been tried in Chromium.

## A first job

Suppose that a site about tea ranks its advertisements above its articles, and you want to mend that.

**1. Open a file.** Save these lines as tea.csv. Each row is one result of a search, with a grade from 0 (bad) to 3 (perfect). The remaining columns are its features, which a formula can use.

```
search,title,grade,text_match,popularity
green tea,Brewing green tea,3,0.9,0.2
green tea,Sencha guide,2,0.7,0.3
green tea,Tea sale,0,0.4,0.9
black tea,Assam or Ceylon,3,0.8,0.5
black tea,A history of tea,1,0.9,0.1
black tea,Mug offers,0,0.3,0.8
oolong,What oolong is,3,0.8,0.3
oolong,Teapot deals,0,0.5,0.6
```

Press Data, then Open a CSV file, choose tea.csv, and press Close. The editor now shows a mistake, because the starting formula uses features that this file lacks.

**2. Type a formula.** Replace the editor's text with `text_match + 2 * popularity`. Each search gets a quality from 0 to 1, where 1 is the best possible order. Here they are 0.636, 0.644 and 0.631, and their mean, at the top of the page, is 0.637. Press Pin as baseline, so that later changes are measured against this formula.

**3. Compare two results.** For "green tea", Tea sale comes first, though its grade is Bad. Click it, and its values appear above every part of the formula. Then press Compare on Brewing green tea. Their scores are 2.2000 and 1.3000, and the page explains the gap:

> A is ahead by 0.9. It gains most, 1.4, from `2 * popularity`. B wins back 0.5 on `text_match`. With A's popularity, B would score 2.7.

So popularity counts for too much.

**4. Hold out a search.** Click "oolong", and press Hold out this search. Tuning won't see its grades, so it will show whether a gain holds on a fresh search. There are now two means: a tuning mean of 0.640, and a held-out mean of 0.631.

**5. Tune.** Press Tune all, and then Start. It proposes 2 → 0.45, which takes both means to 1.000. Press Apply. The formula becomes `text_match + 0.45 * popularity`, and the means are +0.360 and +0.369 on the baseline.

You can also tune by hand, by dragging the boxed 0.45 sideways. To leave your file, press Back to the sample, under Data.

## What's proved, and what's only tested

These things are proved, for every formula and all data:
- A result's terms add up to its score, and scoring a result never panics.
- Ties keep a fixed order, and a missing feature is never silently zero.
- Go to best and Tune all never use a held-out grade, lower the tuning mean or cost a result its score.

These things are only tested:
- A search's quality figure isn't proved right. The proofs about means and tuning take it as given.
- Splitting a file into cells and searches, reading its numbers and choosing which files to accept aren't proved. Nor are reading and rewriting a formula's text. The proofs start from what was read.
- Nothing that the page draws is proved, and nor are the baseline, scrubbing, touch, Undo or saving.

Apart from the proof that scoring never panics, the proofs say that an answer is right, and not that there will be one. Below, a rule is proved only where that's said. The files that are named, in site/src/rules, have the proofs.

## The rules in detail

### Formulas and scores

The page's Reference lists the features, functions and conditions.

**The breakdown reproduces the score.** Every step is rounded to four decimal places, and the value that's shown is the one that the next step uses. So `1/3 + 1/3 + 1/3` is 0.9999. These parts of that are proved:
- Each part's value follows from the values under it, including for `??`, `has` and conditions (`meaning.stet`).
- `+`, `-`, `*`, `/`, `not`, comparisons, min (and so cap), max, abs and saturate give the right answer to four places, and fail only when they should (`arithmetic.stet`).
- saturate refuses a negative number, as bad arithmetic, unless the halfway point is bad too, which is then the reason. Its answers are from 0 to 1, and a lower number never gets a higher one (`arithmetic.stet`, `operators.stet`).
- The terms' shares add up exactly to the score by which the result is ranked, and the differences between two results' terms add up to the gap between their scores (`score.stet`, `ranking.stet`, `gap.stet`).
- In "With A's popularity, B would score 2.7", that score is right, and is more than B has now. No other feature of A's would do more for B, and nor would going without one that A lacks (`what_if.stet`).

The answers of `^`, log, ln, sqrt, decay and gauss come from floats, and are only tested, as is printing a number in full. It's just proved that they refuse a bad logarithm, square root or halfway point, and a negative power of zero.

**No value is silently rounded to zero.** Where a step's own answer, or a file's cell, isn't zero but rounds to 0, however tiny it is, its part shows ≈0. A true zero shows 0, and so does a part that's zero only because an input is 0 or ≈0.
- It's proved that operators and functions tell 0 from ≈0, leaving out `0 ^ 0`, which is 1, and that after a ≈0 the next step gets 0 (`arithmetic.stet`, `meaning.stet`). Telling a tiny cell from a zero is only tested.
- A line under the term, such as "Rounds to 0 for 23 results", counts the scored results, in all searches, that have a ≈0 there that isn't struck out. Every term keeps room for that line, so it never moves a constant.
- Data shows a tiny cell as ≈0, and Reference counts them for each feature.

**A mistake never loses the last formula that worked.** That formula stays in use while the editor has a mistake. If the data lacks one of its features, the data's first feature stands in, and the formula comes back as soon as the data has them all, even after a reload or in another tab. Undo and Redo take it back and forth along with the editor's text. It's proved that typing, or a change of data, replaces it only by leaving the editor with no mistake (`draft.stet`). Bringing it back is only tested.

### Missing features and failures

**A missing feature is never silently zero.** A formula can say what to do without one, by `rating ?? 3` or `has(rating)`.
- It's proved that a row which is read lacks just those features whose cells are blank (`dataset.stet`).
- It's proved that a score would be the same whatever a missing feature turned out to be, unless the formula has that feature in a `has` or on the left of a `??` (`no_guessing.stet`). So `a ?? b` never guesses at b.
- It's proved that in a result that has a score, any failure that isn't struck out is a missing feature on the left of a `??` (`marks.stet`). So `rating ?? 3 + rating` still needs a rating, and `??` never hides bad arithmetic.
- If an operator meets both a missing feature and bad arithmetic, as in `(rating + 1/0) ?? 3`, the bad arithmetic counts. But a step that lacks an input isn't tried, so without a rating, `(rating / 0) ?? 3` is 3.
- The minus of a stand-in covers any `??` after it, so `x ?? -y ?? 3` is `x ?? -(y ?? 3)`. A `^` can't follow such a stand-in, so in place of `x ?? -1 ^ 2`, write `(x ?? -1) ^ 2` or `x ?? -(1 ^ 2)`. A saved formula like that opens as it was written, with the mistake shown.

**A result that can't be scored is set aside, with its failing term marked.** A failure is red, and its origin and its term are tinted. A value that isn't used, such as one in a branch that isn't taken, is gray and struck out. What's behind those marks is proved:
- A result has a score just when every term has a value, and otherwise it names a term that failed (`score.stet`).
- A failure points at the part of that term where it began, and a feature that's called missing is one that the result lacks. A struck-out value, even a failure, has no effect on any that isn't (`marks.stet`).

### Order and quality

**Tied results keep a fixed order.** It's proved that a higher score comes first, and that a tie goes to the earlier row of the data, whatever the formula. Every result is also proved to be either ranked once or set aside once, and to count as tied just when another has its score (`ranking.stet`). Reading a file keeps its rows' order, and the sentence about a tie names the higher result, but those are only tested.

**Quality is NDCG over the top five places, and the order of a file's rows never changes it.** That goes for the searches, the means, the baseline and scrubbing.
- A grade's gain is 2^grade − 1, and a search with no relevant result has a quality of 0.
- Each place in a tie earns the mean gain of all the results in that tie, including any below fifth place. A result below fifth place is drawn gray, unless it ties with the fifth.
- A result that's set aside still counts in the best possible order, so losing a good one costs quality. Losing a bad one can raise it, so the page shows how many are set aside.

**Changes in quality and in place are measured against the baseline.** Each mean counts its searches that gain, suffer and stay the same, and names the one that suffers most, or the earliest of equals. It's proved that a mean, those counts and that name are right for just the mean's own searches (`quality.stet`, `tally.stet`). No changes are shown while the data lacks one of the baseline's features, though it stays pinned. Nor are they if a saved baseline has a mistake, and then Back to baseline brings it into the editor to be mended.

### Scrubbing

To scrub a constant, drag its boxed number, or use the arrow keys on it. With Alt, Ctrl or Meta, they leave it alone. Escape puts it back. It has 101 values, from zero to over twice the number, so keep it and take hold again to go further.

A chart for each search, and one for each mean, shows where it gains and where it suffers. The searches' charts share one scale, and the means' charts another, so their heights can't be compared. The largest change at any value but zero fills each scale, which is at least 0.05 for the searches and 0.01 for the means.

**One touch does one thing, and scrolling never changes your work.** A finger changes nothing until it has lifted, as a tap, or gone over 16 pixels, more across than up or down, as a drag.
- A tap on a constant only takes hold of it, as Enter does. A sideways drag on it sets it, and so does a tap or a sideways drag on a chart or the slider.
- A swipe that scrolls, or a finger that stops the page's glide, leaves the formula, Undo, the constant that you hold, and any run or proposal as they were.
- If a constant's charts open under your finger, a second tap there within half a second is ignored, except on Go to best, which works at once.

### Holding out

Held-out searches are marked, the rest are tuning searches, and each kind has its own mean. Holding out or releasing a search ends a scrub, as Keep does.

**There's always a search to tune on.** The last one can't be held out. Opening other data keeps the held-out searches whose names it has, and forgets the others. It's proved that just the named searches are held out, or none if that would be all (`holdout.stet`). Naming the right ones is only tested.

**No held-out grade affects a value that Go to best or Tune all offers.** It's proved that on two sets of data that differ only in held-out grades, Go to best makes the same choice, and each step of Tune all, including the rounding, gives the same formula and goes on or stops alike (`no_peeking/`).

### Tuning

**Go to best never lowers the tuning mean, and never costs a result its score.** Both are measured from when you took hold of the constant. Of the values that you can scrub to, it passes over any that costs a result its score, even in a held-out search, though you can still scrub there by hand. Of the rest it takes the highest tuning mean, then the fewest steps away, and then the lower. That choice is proved (`dial.stet`, `quality.stet`). It's only tested that each value is judged by the formula that scrubbing there writes.

**Tune all presses Go to best for each ticked constant,** in written order, until a round changes nothing or five have run. It ends in a proposal to apply or discard. Whether it says that tuning again may gain more depends only on the fifth round, and not on rounding.
- Any change to the formula, the data or what's held out, in any tab, ends a run and discards its proposal. So does closing Tune all, but pinning a baseline doesn't.
- Ticks last through this tab's tuning and scrubbing. Any other change to the formula's text resets them, including Undo, and scrubbing or tuning in another tab. They aren't saved, and are locked during a run.
- Tune all gives up its place to the charts while you hold a constant.

**Every proposal raises the tuning mean, and costs no result its score in any search.** That's proved throughout the rounds, and for the rounded proposal. It's also proved that rounding never gives up all of the rounds' gain (`tuning.stet`). So there's nothing to change only when the rounds changed nothing, though it's only tested that a run which gains lists a constant to change.

**Proposals are rounded to two significant digits.** Each constant that the rounds changed, if it has more, goes in written order to the round value just below or just above it, such as 130 or 140 for 134. It takes the one with the higher tuning mean, with the earlier roundings in place, then the nearer, and then the lower. That can give up some of the gain.
- If the rounded formula would gain nothing or lose a score, the rounding is done again, passing over each value that would. A constant with neither value left stays as the rounds left it.
- It's proved that the two values are the closest round ones, that a round constant has none, and that only a ticked constant that the rounds changed is picked to be rewritten (`round_values.stet`, `proposal_rounding.stet`). The choice between the two is only tested.

**Applying a proposal changes only the ticked constants that it lists, and gives exactly the figures that it showed.** The comments, the spacing and the baseline stay as they were. A constant that moves and comes back, or rounds back, isn't listed, and keeps its spelling, such as 1.50. It's proved that the figures are those of the formula before and the one proposed, on the data that the run began with (`tuning.stet`). The text that's applied is only tested.

### Saving and Undo

The formula, the baseline, what's held out and your file are kept in the browser, and its tabs share them. Ctrl+Z undoes a step, and Ctrl+Shift+Z or Ctrl+Y redoes one. Applying a proposal is one step, and holding out is outside Undo. Undo lasts through a change of data, but not through a reload or an edit in another tab.

## Limits

- A value can be up to 100 billion, and a formula can have 400 parts, nested 40 deep, where each operator in a chain within a term adds a level. A file can have 500 results and 250 kB. With the largest formula and file together, taking hold of a constant stalls the tests' browser for about ten seconds.
- Tune all runs in a worker. With 500 results, the starting formula takes about 15 seconds, and never stalls the page for a second. The largest formula takes over a second for each constant in each round. Rounding adds at most a twenty-fifth of a round, and has no line of its own in the progress.
- Go to best can miss a better value between two that you can scrub to.
- Tune all can propose a stand-in that no result could have, such as a rating of 6.6.
- A chart doesn't mark a gain that comes from setting a result aside.
- Rounding that doesn't give 0 isn't marked, though it can be large for a small value: `1/15000` is 0.0001.
- "Use the median" works on the rounded values, so the median of tiny cells can be 0.
- With only two searches, "Hold out every third" releases what's held out.
- There's one baseline, which pinning replaces, and no list of earlier formulas. One that you've replaced is only in Undo.
- A scrub in another tab empties Undo, even if it's put back.
- Two stray quotes in a file make one title of the rows between them.
- A column that's hidden in Data stays hidden, by its position, if a file is opened before Data is closed.
- Data's filter calls a search for "true" "Yes".
- On a phone, the results are above the breakdown, so a drag that sets results aside can move the constant that you're dragging.

## The code

    stet test --scripts  # runs the tests, and checks the built site
    stet prove           # proves the claims
    stet release         # writes the site to site/dist

In site/src, rules/ has the language, the scoring and all the claims, with no vars or views. state/ has what the page knows, and views/ draws it. A table in `state/changes.stet` says what ends a scrub or a run, resets the ticks or clears the selection.

Tests sit beside the code, share `steps.tests` and `rules/fixtures.tests`, and need Chromium. They compare random formulas, quality and tuning with plain models, which are kept apart from the code that they check, and read back what the page shows. `touch.tests` uses emulated touch, and swipes from each control outside the menus and sheets. `first_job.tests` follows the job above.

A few things are checked at run time, and not proved. The parser has to build a well-formed formula of at most 400 terms, and a constant that's rounded can't be negative. Two compared scores need the same number of terms, a breakdown needs a value or a failure for each part, and each value of a scrub needs figures for the same number of searches.

The page uses Stet's look, panes, code field, data table, undo, uploads, icons, tabs, menus, dialogs, tooltips and shortcuts. It leaves out these parts:
- The ranked results and the breakdown don't use data_table, since only the formula may order them, and the results slide as they move. The Data table does use it, but can't sort by a feature, since those columns are only known once a file is read.
- Tune all uses neither data_table nor dialog. Its ticks and its proposal are short lists in written order, with nothing to sort or filter, and the rest of the page stays in use during a run.
- There's no tree_view, since values belong above the formula as it's written, and not in an outline.
- There's no combobox, since completion would compete with the code field for Enter and Tab. Buttons add features instead.
- There's no diff_view, since a formula is a few lines long, and what's compared with the baseline is its effect.
- There's no sortable or toasts, since nothing is ordered by hand, and each message is shown beside its cause.
