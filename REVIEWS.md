# Reviews

## 2027-01-08, at 5ab0f0b

Two small bugs. I found no wrong score, order, quality figure or proposal.

### What was tried

All of it was on the built site, in Chromium.
- About 3,300 random formulas on random files, and 1,000 runs of Tune all, against a separate model in exact decimals. Scores, order, quality and the rounded proposals all agreed.
- About 1,800 random steps in two tabs, one of them phone-sized. The tabs always agreed, and the breakdown always added up. Also a frozen tab, Back to a cached page, and full storage.
- Formulas at the limits of size, depth and value, and with emoji in their comments.
- Files with a byte-order mark, each kind of line end, stray quotes, NaN, repeated rows, and names such as `__proto__`. Each was read rightly or refused with a reason.
- 500 results as 1, 50 and 500 searches, and with 226 features. Tune all took 13 seconds at most on the starting formula.

Below, a slash separates a file's lines. The tea file is `search,title,grade,bm25` / `tea,Green,1,2` / `tea,Black,3,1`.

### Bugs, worst first

**1. Opening a file and going back loses the last formula that worked.**
- Input: on the sample, type `2 * body_match`, and then add ` +`. Under Data, open the tea file, and press Back to the sample.
- Right answer: `2 * body_match` is in use again, for a mean of 0.877, +0.223 on the baseline. README.md says that while there's a mistake, the last formula that worked stays in use. Without the ` +`, it does come back.
- What it did: it ranks by `title_match`, which was never typed, and shows 0.376, −0.278 on the baseline. The breakdown does show `title_match`, and Undo brings the formula back. But if the editor was emptied and the page reloaded first, the formula survives the reload, and is then lost for good by the change of data.

**2. Hiding a feature in the Data table hides a different one in the next file.**
- Input: under Data, untick title_match in Columns. Without closing Data, open the tea file.
- Right answer: the table shows bm25, which nobody hid.
- What it did: it shows only Query, Title and Grade, as if the file's feature hadn't been read. Closing Data and opening it again brings the column back. Scores aren't affected.

### For the owner to decide

Each of these follows a ticket or README.md, but could hurt a user. Items 1 to 3 use files with the header `search,title,grade,x,y`.

1. **Rounding can throw away the whole gain, and the page doesn't say so.** Rows: `p,a,3,1,0` / `p,b,0,0,1.22` / `q,c,3,0,1.28` / `q,d,0,1,0`. For `1.2 * x + y`, Tune all says "There's nothing to change", though Go to best offers 1.25, which lifts the mean from 0.816 to 1.000. For `2 * x + y`, it proposes 2 → 1.2, which leaves the mean at 0.816 and makes a search suffer. Should it say what rounding gave up, or withhold a proposal that gains nothing?
2. **A proposal can have three digits, though the ticket always rounds.** Rows: `p,a,3,1,0` / `p,b,0,0,1.03` / `q,c,3,0,1.09` / `q,d,0,1,0` / `r,e,3,1,0` / `r,f,0,0,1.01` / `s,e,3,0,1.07` / `s,f,0,1,0`. For `1.09 * x + y`, it proposes 1.05, since 1 and 1.1 would both lower the mean. That keeps the earlier rule that tuning does no harm. Is it the choice that you want?
3. **Go to best counts in steps, and a constant between two steps replaces the nearer one.** For `1.27 * x + y` the steps are 1.2, 1.27 and 1.3, so 1.25 is never tried.
   - With `p,a,3,1,0` / `p,b,0,0,1.22` / `q,c,3,0,1.26` / `q,d,0,1,0`, it stays at 1.27, for 0.816, though 1.25 gives 1.000.
   - With `p,a,3,1,0` / `p,b,0,0,1.28` / `q,c,3,0,1.22` / `q,d,0,1,0`, it offers 1.2, though 1.3 is as good and nearer. README.md said both "nearest" and "fewest steps", and now says the second.
4. **A small value can be far off with no mark, so long as it doesn't round to 0.** For 48,000 clicks, `clicks * (1/15000)` is 4.8, and `clicks / 15000` is 3.2. Cells of 0.00005 and 0.00014 tie under `10000 * ctr`. Click rates are often that small. Should a large loss of precision be marked too?
5. **Tune all can propose a stand-in that no result could have.** On the starting formula, with none held out, it turns `rating ?? 3` into `rating ?? 6.6`, though no rating is over 4.9. Should stand-ins start unticked?
6. **A look at other data forgets what's held out.** Hold out every third, open the tea file, and go back to the sample. None is held out, so the next run tunes on the searches that were kept as a check.
7. **A scrub in another tab empties Undo, even if it's put back.** One arrow and then Escape there is enough. A baseline that was replaced is only in Undo, so it's then gone.
8. **Tune all is slow on a large formula.** With 500 results and 80 terms such as `0.1 * decay(age_days, 5)`, it set 4 of 160 constants in 20 seconds. At that rate, five rounds take about an hour. Stop works at once.

## 2027-01-08, second review, at 81dee7d

Three bugs on a touch screen, and a very small one in Data. I found no wrong score, order, quality figure, chart or proposal. The code hasn't changed since the review above, so its bugs and questions still stand.

### What was tried

All of it was on the built site, in Chromium, and aimed at what the first review left. Touch was Chromium's emulation, and not a real phone.
- Taps and swipes at each height of the screen, drags with keys pressed partway, double clicks, and Escape and Ctrl+Z under each dialog and menu.
- The second, careful pass of rounding, which no random run had reached. A separate model found 64 runs that need it among 27,000, and 7 of those would otherwise lose a score. The page agreed on all 64, and on their 485 charts at every value.
- The editor with an input method, a Russian keyboard, pasted line ends, fast typing and 301 steps of Undo.
- Tune all offline and then online, older and broken saved work, cells that round on a half, UTF-16 and Latin-1 files, long and right-to-left titles, and the Data table's filter and pages.
- 1,200 random steps by mouse and keyboard, with resizing. Nothing panicked, the breakdown always added up, and what was saved matched the editor.

### Bugs, worst first

Bugs 1 to 3 use the sample and the starting formula, on a touch screen of 390 by 800.

**1. Scrolling with a finger on a chart rewrites the constant.**
- Input: tap the 3 of `3 * title_match`, and press Go to best, for 0 and a mean of 0.878. Put a finger near the right end of any search's chart, and swipe straight down to scroll to the results.
- Right answer: the page scrolls, and the constant stays 0. constant.tests asks the same of a scroll that begins on a constant.
- What it did: the page scrolled, the formula became `9 * title_match`, and the mean fell to 0.518. That's saved at once. Put back gives 3, and not the 0 that was chosen. With 20 searches, swiping to reach the lower charts changes the constant too.

**2. One tap on a constant also presses whatever opens under the finger.**
- Input: with no constant held, scroll until the 3 of `3 * title_match` is about 540 pixels from the top, and tap it once. Or put the 90 at about 575, and tap that.
- Right answer: the charts open at 3 → 3, or 90 → 90, as they do for a tap higher up the screen, or for a mouse.
- What it did: the first tap pressed Go to best, and wrote `0 * title_match`. The second moved the slider, and wrote a half-life of 190. With the 90 at 540, the charts closed again at once. Lower down, a tap on the 3 opened another search.
- To see it, use DevTools' `Input.dispatchTouchEvent`. `Input.synthesizeTapGesture` sends no click here, even to a plain tab, and so hides it.

**3. Scrolling with a finger on a constant can throw away Tune all's proposal.**
- Input: run Tune all until it proposes. Put a finger on the 3 in the breakdown, and scroll with a slightly slanted swipe, 120 pixels up and 25 to the right. Close the charts that this opens, with Put back.
- Right answer: the proposal is still there, as it is after a straight swipe. She only scrolled, and the formula is as it was.
- What it did: the charts showed 3 → 3, and then Tune all said "That run was discarded, since the formula, the data or what's held out changed." It has to be run again.

**4. The Data table's filter calls a search for "true" "Yes".**
- Input: open a file with the header `search,title,grade,x` and the row `true,t6,1,1` among others. Press Query, beside the search box.
- Right answer: it lists `true`, as the table does.
- What it did: it lists "Yes". Choosing that does show the right rows.

### For the owner to decide

A slash separates a file's lines.

1. **saturate can put the worst result first.** Reference says that it "climbs from 0 toward 1", but a feature such as net votes can be negative. With `search,title,grade,votes` / `q,liked,3,9000` / `q,hated,0,-600`, `saturate(votes, 500)` gives "hated" 6 and "liked" 0.9474, with no mark. Should a negative input be set aside, as it is for sqrt?
2. **A chart shows a gain that comes only from setting a bad result aside.** Open `search,title,grade,x,y` / `p,a,3,1,0.1` / `p,b,0,2,0.9` / `q,a,3,1,0` / `q,b,0,0,0`, and scrub the 1 in `x + 0 * sqrt(1 - y)` to 0.5. The mean's chart shows +0.184, while Go to best offers to stay at 1. The page counts "1 of 4 set aside", but nothing by the charts says why the peak is passed over. Should they mark those values?
3. **Two stray quotes can swallow rows without a word.** `search,title,grade,x` / `q,"Heroes,2,1` / `q,b,0,3` / `q,Monitor 27",1,4` opens as one result, and not three. That's valid CSV, but a title with a line break in it is more likely a slip. Should it warn?
4. **"Hold out every third" releases what's held out when there are only two searches.** Hold out one of item 2's searches, and press it. None is then held out. Should it be disabled with fewer than three?
