# Ranking Formula Workpad

Type a scoring formula on the left, and the results of six made-up searches reorder on the right. Each order is judged against relevance grades, by NDCG over the top five places.

It's a web page with no server, written in Stet. Stet's pages are experimental, and this one has only been tried in Chromium. It needs Node 22.15 or later to build, and Chromium for its tests.

    stet run --watch     # serves the page, and prints its address
    stet test --scripts  # runs the tests, and the scripts that check the built site
    stet prove           # proves the claims
    stet release         # writes the site to site/dist

## Using it

- **Write a formula** such as `3 * title_match + decay(age_days, 90) + cap(clicks ?? 0, 500) / 500`. Reference lists the features, functions and conditions. While there's a mistake in it, the last formula that worked stays in use.
- **Click a result** to write its values above every part of the formula.
- **Press Compare on another** to see which terms put one above the other, and which one feature would help the lower one most.
- **Drag a boxed number,** or use the arrow keys on it. With Alt, Ctrl or Meta, they leave it alone. A chart for each search shows where it gains and where it suffers. Escape puts the number back. The range runs from zero to over twice the number, so keep it and take hold again to go further.
- **On a touch screen,** tap a boxed number to take hold of it, or drag it sideways. A tap or a sideways drag on a chart or the slider sets it.
- **Hold out searches** to check a gain on searches that tuning never saw. The rest are tuning searches, and the last of those can't be held out. Each kind then has its own mean, and its own chart while you scrub. Holding out or releasing a search ends a scrub, as Keep does.
- **Tune all** sets each ticked constant, in written order, to what Go to best would offer. It repeats that until a round changes nothing, or five have run, and ends in a proposal to apply or discard, whose values are rounded to two significant digits where that keeps a gain and every score. Any change to the formula, the data or what's held out ends a run and discards its proposal.
- **Pin a baseline** to measure later changes in quality and in place against it. Each mean counts its searches that gain, suffer and stay the same, and names the one that suffers most. While the data lacks one of its features, it stays pinned, and no changes are shown.
- **Open your own searches** from a CSV file, under Data.

The formula, the baseline, what's held out and your file are kept in the browser, and its tabs share them. Ctrl+Z undoes a step, and Ctrl+Shift+Z or Ctrl+Y redoes one. Undo lasts through a change of data, but not through a reload or an edit in another tab. Holding out is outside Undo, and applying a proposal is one step of it.

## The rules that it keeps

The proofs have three gaps in common. Tests cover each of them.
- **A search's quality figure isn't proved right.** The proofs about means and tuning take it as given.
- **Reading and rewriting a formula's text aren't proved.** The proofs start from the formula as it was read.
- **Nothing that the page draws is proved,** and nor are the baseline, scrubbing, Undo or saving.

Scoring a result is proved never to panic. The other proofs say that an answer is right, and not that there will be one.

**Tied results keep a fixed order,** which is that of their rows in the data.
- Proved: a higher score comes first, and a tie goes to the earlier row, so two results are in the same order under every formula that ties them. Every result is either ranked once or set aside once, and counts as tied just when another has its score (`ranking.stet`).
- Only tested: that reading a file keeps the order of its rows, and that the sentence about a tie names the result that's higher in the list.

**The order of a file's rows never changes quality.** Each place in a tie earns the mean gain of all the results in that tie, including any below fifth place. That goes for the searches, the means, the baseline and scrubbing.
- Only tested: on generated files, quality is compared with a model, and with the same file shuffled (`quality.tests`).

**Go to best never lowers the tuning mean, and never costs a result its score.** Both are measured from when you took hold of the constant. It tries only the 101 values that you can scrub to, so it can miss a better one between them. It passes over any that costs a result its score, even in a held-out search, though you can still scrub there by hand. Of the rest it takes the highest tuning mean, then the fewest steps away, and then the lower.
- Proved: it chooses among those 101 values in just that way, so the tuning mean is no lower, and every result that had a score still has one (`dial.stet`, `quality.stet`).
- Only tested: that each value is judged by the formula that scrubbing there writes.
- Checked at run time: that each value has figures for the same number of searches.

**No held-out grade affects a value that Go to best or Tune all offers.**
- Proved: on two sets of data that differ only in held-out grades, Go to best makes the same choice, and each step of Tune all, including the rounding, gives the same formula and goes on or stops alike (`no_peeking.stet`, `tuning.stet`).
- Proved: just the named searches are held out, or none if that would be all, so there's always one to tune on (`holdout.stet`).
- Proved: each mean, and its counts of searches that gain, suffer and stay the same, come from its own searches alone. The search that's named is the one that suffers most, or the earliest of equals (`quality.stet`, `tally.stet`).
- Only tested: that the buttons, a change of data, a reload and another tab leave the right searches held out, and marked so.

**Every proposal raises the tuning mean, and costs no result its score in any search.** There's nothing to change only when the rounds changed nothing.
- Proved: once a run has changed the formula, the tuning mean is higher than it began, and no score is lost. That holds throughout the rounds, and for the rounded proposal. If the rounds gain, so does the rounded formula (`tuning.stet`).
- Only tested: that a run which gains lists a constant to change, that it stops after five rounds, and that its rounds end where pressing Go to best by hand would. `site/test/responsive.mjs` checks that with 500 results and the starting formula, the built page never stalls for a second.

**Proposals are rounded, and rounding touches only constants that the run changed.** After the rounds, each of those that has over two significant digits goes, in written order, to the round value just below or just above it, such as 130 or 140 for 134. It takes the one with the higher tuning mean, with the earlier roundings in place, then the nearer, and then the lower. That can give up some of the rounds' gain, but never all of it.

A gain matters more than round digits. If the rounded formula would have no higher a tuning mean than the one that the run began with, or would lose one of its scores, the rounding is done again, passing over each value that would. A constant with neither value left stays as the rounds left it.
- Proved: it finds the closest round values below and above a constant, or none if that's already round (`round_values.stet`). Only a ticked constant that the rounds changed is picked to be rewritten (`tuning.stet`).
- Only tested, against a model that rounds by hand: that every such constant is rounded, that it gets the better of its two values, and that rewriting it changes no other.
- Checked at run time: that a constant isn't negative.

**Applying a proposal changes only ticked constants, and gives exactly the figures that it showed.** The comments, the spacing and the baseline stay as they were. A constant that moves and comes back, or rounds back, isn't listed, and keeps its spelling, such as 1.50.
- Proved: a proposal's figures are those of the formula before and the formula that's proposed, on the data that the run began with (`tuning.stet`).
- Only tested: that its text differs just in the ticked constants that it lists, that applying the text gives those figures, and that a change in any tab discards it.

**A missing feature is never silently zero.** A formula can say what to do without one, by `rating ?? 3` or `has(rating)`.
- Proved: a score would be the same whatever a missing feature turned out to be, unless the formula has that feature in a `has` or on the left of a `??` (`no_guessing.stet`). So `a ?? b` never guesses at b.
- Proved: in a result that has a score, any failure that isn't struck out is a missing feature on the left of a `??`. So `rating ?? 3 + rating` still needs a rating, and `??` never hides a step whose arithmetic failed (`marks.stet`). A step that lacks an input isn't tried, so without a rating, `(rating / 0) ?? 3` is 3.
- Proved: a row that's read lacks just those features whose cells are blank (`dataset.stet`).
- Only tested: splitting a file into cells and searches, reading its numbers, and which files are accepted.

**A result that can't be scored is set aside, with its failing term marked.**
- Proved: scoring a result never panics. It has a score just when every term has a value, and otherwise it names a term that failed (`score.stet`).
- Proved: a failure points at the part of that term where it began, and a feature that's called missing is one that the result lacks. A struck-out value has no effect on any that isn't (`marks.stet`).
- Only tested: drawing the marks, with one result selected or two, and the words for each kind of failure. `site/test/marks.mjs` checks in Chromium, in light and dark, that a failure is red, that its origin and its term are tinted, and that a value that isn't used is gray and struck out.

**The breakdown reproduces the score.** Every step is rounded to four decimal places, and the value that's shown is the one that the next step uses. So `1/3 + 1/3 + 1/3` is 0.9999.
- Proved: each part's value follows from the values under it, including for `??`, `has` and conditions. That rule is written in `meaning.stet`, apart from the code that follows it.
- Proved: `+`, `-`, `*`, `/`, `not`, comparisons, min (and so cap), max, abs and saturate give the right answer to four places, and fail only when they should (`arithmetic.stet`).
- Proved: saturate refuses a negative number, as bad arithmetic, unless the halfway point is bad too, which is then the reason. Its answers are from 0 to 1, and a lower number never gets a higher one (`arithmetic.stet`, `operators.stet`).
- Proved: the terms' shares add up to the score exactly, and that's the score by which the result is ranked (`score.stet`, `ranking.stet`).
- Proved: the differences between two results' terms add up to the gap between their scores (`gap.stet`).
- Proved: in "With A's clicks, B would score 7.1963", that score is right, and is more than B has now. No other feature of A's would do more for B, and nor would going without one that A lacks (`what_if.stet`).
- Only tested: printing a number in full, and the answers of `^`, log, ln, sqrt, decay and gauss, which come from floats. Of those, it's just proved that they refuse a bad logarithm, square root or halfway point, and a negative power of zero.
- Checked at run time: that the parser builds a well-formed formula of at most 400 terms, that two compared scores have the same number of terms, and that a breakdown has a value or a failure for each part.

**No value is silently rounded to zero.** Where a step's own answer, or a file's cell, isn't zero but rounds to 0, however tiny it is, its part shows ≈0, and the next step uses 0. A true zero shows 0, and so does a part that's zero only because an input is 0 or ≈0. A line under the term, such as "Rounds to 0 for 23 results", counts the scored results, in all searches, that have a ≈0 there that isn't struck out. Every term keeps room for that line, so it never moves a constant. Data shows such a cell as ≈0, and Reference counts them for each feature. Other rounding isn't marked, though it can be large for a small value: `1/15000` is 0.0001.
- Proved: no operator or function answers a plain 0 where its true answer isn't zero, or ≈0 where it is. The proof leaves out `0 ^ 0`, which is 1 (`arithmetic.stet`). After a ≈0, the next step gets 0 (`meaning.stet`).
- Only tested: telling a tiny cell from a zero, writing ≈0 above the right parts, the counts, and that the line moves nothing.

**One touch does one thing, and scrolling never changes your work.** A finger changes nothing until it has lifted, as a tap, or gone over 16 pixels, more across than up or down, as a drag. A swipe that scrolls leaves the formula, Undo, the constant that you hold, and any run or proposal as they were. A tap on a constant only takes hold of it.
- Only tested, with Chromium's emulated touch: a swipe from each control, outside the menus and sheets, leaves all that the page says and saves as it was, and a tap on a constant does what Enter does, wherever its charts open (`touch.tests`). `site/test/glide.mjs` checks that a finger which stops the page's glide, on a chart or the slider, changes nothing.

**A change of data never loses the last formula that worked.** While there's a mistake in the editor, and the data lacks one of that formula's features, the data's first feature stands in. The formula comes back as soon as the data has them all, even after a reload or in another tab. Only another formula that works in the editor replaces it, whether it was just typed or a change of data made it work. Undo and Redo take it back and forth along with the editor's text.
- Proved: typing, and reading the editor's text against other data, keep the last working text unless the editor is left with no mistake (`draft.stet`).
- Only tested, against a model in two tabs: that it's saved, and that it's used again once it fits.

To test what the page draws, random formulas are compared with a plain model (`model.tests`): thousands from their text to each part's label, and 48 on the page itself, with their values, marks, scores and order. More page tests read back the explanations, bars and charts, and compare them with figures that were worked out separately.

## Choices and limits

- A result that's set aside still counts in the best possible order, so losing a good one costs quality. Losing a bad one can raise it, so the page shows how many are set aside, and Go to best never does it.
- A grade's gain is 2^grade − 1. A search with no relevant result has a quality of 0.
- A result below fifth place is drawn gray, unless it ties with the fifth.
- While you scrub, the searches' charts share one scale, and the means' charts another, so a mean's height can't be compared with a search's. The largest change at any value but zero fills each scale, which is at least 0.05 for the searches and 0.01 for the means.
- Opening other data keeps the held-out searches whose names it has, and forgets the others. If that would be all of its searches, none is kept.
- Ticks last through this tab's tuning and scrubbing, and any other change to the formula's text resets them. That includes Undo, and scrubbing or tuning in another tab. They aren't saved, and are locked during a run.
- Tune all gives up its place to the charts while you hold a constant, and closing it stops a run or discards its proposal. Pinning a baseline does neither.
- Whether tuning again may gain more depends only on the fifth round, and not on rounding.
- Tune all runs in a worker. With 500 results, the starting formula takes about 15 seconds, and the largest formula over a second for each constant in each round. Rounding adds at most a twenty-fifth of a round, and has no line of its own in the progress.
- A failure in a branch that isn't taken does no harm. `??` stands in for a missing feature, and never for bad arithmetic. If an operator meets both, as in `(rating + 1/0) ?? 3`, the bad arithmetic counts, and the result is set aside.
- A `^` can't follow a stand-in that begins with a minus. In place of `x ?? -1 ^ 2`, write `(x ?? -1) ^ 2` or `x ?? -(1 ^ 2)`. A saved formula like that opens as it was written, with the mistake shown. If it's the baseline, no changes are shown, and Back to baseline brings it into the editor to be mended.
- The minus of a stand-in covers any `??` after it, so `x ?? -y ?? 3` is `x ?? -(y ?? 3)`.
- "Use the median" works on the rounded values, so the median of tiny cells can be 0.
- If a constant's charts open under your finger, a second tap there within half a second is ignored, except on Go to best, which works at once.
- On a phone, the results are above the breakdown, so a drag that sets results aside can move the constant that you're dragging.
- There's one baseline, which pinning replaces, and no list of earlier formulas. One that you've replaced is only in Undo.
- A column that's hidden in Data stays hidden, by its position, if a file is opened before Data is closed.
- Data's filter calls a search for "true" "Yes".
- With only two searches, "Hold out every third" releases what's held out.
- Two stray quotes in a file make one title of the rows between them.
- A scrub in another tab empties Undo, even if it's put back.
- Tune all can propose a stand-in that no result could have, such as a rating of 6.6.
- A chart doesn't mark a gain that comes from setting a result aside.
- A value can be up to 100 billion, and a formula can have 400 parts, nested 40 deep, where each operator in a chain within a term adds a level. A file can have 500 results and 250 kB. With the largest formula and file together, taking hold of a constant stalls the tests' browser for about ten seconds.

## The code

In site/src, rules/ has the language, the scoring and all the claims, with no vars or views. state/ has what the page knows, and views/ draws it.

It uses Stet's look, panes, code field, data table, undo, uploads, icons, tabs, menus, dialogs, tooltips and shortcuts. It leaves out these parts:
- data_table, for the ranked results and the breakdown. Only the formula may order those, and the results slide as they move. It does draw the Data table, where it can't sort by a feature, since those columns are only known once a file is read.
- data_table and dialog, for Tune all. Its ticks and its proposal are short lists in written order, with nothing to sort or filter, and the rest of the page stays in use during a run.
- tree_view, since values belong above the formula as it's written, and not in an outline.
- combobox, since completion would compete with the code field for Enter and Tab. Buttons add features instead.
- diff_view, since a formula is a few lines long, and what's compared with the baseline is its effect.
- sortable and toasts, since nothing is ordered by hand, and each message is shown beside its cause.
