# Reviews

## 2027-01-07, at 5b856c3

**No bug found.**

### What was tried
- About 12,000 generated jobs against a separate model that searches every placing of the feeds. They
  had ethanol, ideal and jagged curves, up to five feeds with q from -10 to 10, ideal trays or one or
  two efficiencies, and refluxes from 1.003 times the minimum. The minimum and the costs agreed. So did
  the trays, feed trays and `Ideal` counts of every design of up to 600 trays, but for one exact tie
  (see 5), and no section had a negative flow.
- Each of those with `--max-trays` at or just under a design's count: the pick, the marks and the refusal.
- Odd limits, refluxes, prices and efficiencies, equal totals, and purities at and beside an azeotrope.
- Curve files with a BOM, CR or CRLF, Latin-1, quotes or the same content twice. One cut short, a link,
  the report piped back in, and a full disk.
- 100,000 points with 200 feeds and 42,216 real trays took 3 s, and about 5,000 reflux choices took 1 s.

### For the owner to decide
Each of these is documented or could fairly be wanted, but could hurt a user. The worst is first.

1. **Ditto marks in another column drop measurements, with no warning.** Add a `source` column to the
   ethanol example, with a lone `"` on the six rows from x = 0.5079 to 0.8943 and a word on the rest.
   One such quote is refused, but each pair is valid CSV for a cell of two lines, so three rows are lost,
   the azeotrope's among them. `-f 100,0.52 -d 0.74 -b 0.02 -r 0.6` then gets 14 trays where the whole
   curve needs 15, and `-f 100,0.3 -d 0.9 -b 0.02` gets 43, with warnings, where it would be refused.
   The summary does say 12 mixtures and not 15. Only a file that's typed by hand would be like this.
   Should a cell that holds what looks like a row of the curve get a warning?
2. **A tray limit can seem to cost far more than it does.** In README.md's example, `--max-trays 20`
   picks 16 trays at 407,972 a year, against 377,363 with no limit. But `-r 1.65` fits, with 20 trays
   at 379,677. The ticket asks for the same reflux choices as before. Should the report say that one
   between the last `too tall` row and the chosen one may cost less?
3. **The refusal can read as if no column would fit.** That job with `--max-trays 12` gets "the shortest
   needs 13 trays, at reflux 3.1615", but `-r 4` fits in 12. Only README.md says that a higher reflux
   may need fewer. Should the message say so?
4. **Past the last measurement, a design can be far out either way.** The ethanol example's first seven
   lines (up to x = 0.1661), with `-f 100,0.1 -d 0.95 -b 0.02`, get 9 trays for a purity beyond the real
   azeotrope. They get the warning that the curve is a guess, but not the one that the purity may be
   out of reach. On other curves the guess hugs the diagonal, and a high purity gets "needs over 100,000
   trays" or "too close together to calculate with". The second comes with no word that the curve there
   is a guess, as for (0.29, 0.5) and (0.58, 0.6) with `-f 100,0.985,0 -f 1,0.36,0.5 -d 0.999999 -b 0.24`.
5. **A tray that reaches the purity exactly can fall short by rounding.** With the mixtures (0.05, 0.3)
   and (0.2, 0.8), and `-f 100,0.3 -d 0.8 -b 0.05 -r 2`, one tray is just enough on paper: its liquid is
   0.2 and its vapor 0.8. The report has two, of which the lower already shows 0.8000, and
   `--max-trays 1` is refused. That happened in 20 of 725 such ties, and errs on the safe side. Should
   the purity have a margin, as the minimum reflux and the azeotropes do?
6. **A row of no-break spaces is blank only in UTF-8.** In a Windows-1252 file, which is otherwise
   accepted, the bytes `A0 2C A0 2C A0` get "x must be a mole fraction", for a line that looks empty.

## 2027-01-07, second review, at 2ae1518

**Two small bugs, both seen only with a cold feed of about ten parts in a billion or leaner.** None was
found on an everyday job.

### What was tried
All of it ran on the release build, and looked where the first review hadn't.
- 40,000 generated jobs, with up to 25 feeds whose flows span ten powers of ten, trace feeds, bottoms
  down to 1e-12, flat stretches of curve, and refluxes from 1.000001 times the minimum. Each design of
  up to 30,000 trays was stepped off again in 60 digits from its printed reflux and feed trays. That's
  about 225,000 designs, and 13,000 of them had over 600 trays.
- Each job with a report again: with its feeds shuffled, one split in two and all scaled, with an
  efficiency lowered, and at its printed minimum. The minimum was checked against a scan of the curve.
  Apart from exact ties, four jobs disagreed or lost a design to rounding (see bug 1 and question 5).
- 3,500 jobs on curves with up to a dozen mixtures on and around the diagonal, for the refusals.
- Options in any order, joined, repeated or with decimal commas. A curve from a slow pipe or with an odd
  name, and a slow reader of the report. Title, unit and comment rows, semicolons, tabs and NULs.
- A million points with about 100,000 azeotropes took 1.2 s, and 2,000 feeds took 0.4 s.

### Bugs
Both use examples/ethanol-water.csv.

1. **A cold trace feed can go on the wrong tray, which costs a tray, and a lower efficiency then saves
   it.** That breaks rules 2 and 10 in NOTES.md.
   - Input: `-f 100,1e-12,1.4 -d 0.5 -b 1e-13 --efficiency 0.7`. The first row, at reflux 0.04212, should
     have 44 trays with the feed on tray 3. Trying every feed tray in 60 digits gives that, with a top
     vapor of 0.516, so it's no tie. The program has 45, with the feed on tray 5. With the lower
     `--efficiency 0.7,0.69`, it has 44.
   - Input: `-f 100,1e-9,1.15 -d 0.5 -b 1e-10 -r 1.000001x`. The right answer is 104 ideal trays with the
     feed on tray 9, for a top vapor of 0.571. The program has 105, with the feed on tray 11, and refuses
     `--max-trays 104`. With `--efficiency 1,0.9999`, it has 104.
   - Such jobs can also get "the steps are too small to calculate" where a short column exists.
     `-f 100,1e-12,1.4 -d 0.5 -b 1e-13 --efficiency 0.5 -r 1.005x` does, and 62 trays would work.
   - In a sweep of q from 1 to 2, this began at a feed of 1e-9 for 1.000001x, and at 1e-12 for the
     default refluxes.
2. **A trace feed's pinch can be called a tangent pinch.** Input: `-f 100,1e-8,1.2 -d 0.5 -b 1e-10`. It
   should say `pinched by feed 1`, since the place is on that feed's q-line, and it does for a feed of
   2e-8. The program says `a tangent pinch at x = 0.0580, y = 0.3479`. The figures are right.

### For the owner to decide
The worst is first. The first review's six still stand.

1. **An option that's given twice keeps its last value, with no warning.** `-f` and `-r` add up, so a
   user may give each section's efficiency that way. On the ethanol example, `-f 100,0.3 -d 0.8 -b 0.02
   --efficiency 0.5 --efficiency 0.7` gets 20 trays at reflux 1.5807, where `0.5,0.7` needs 27. Likewise,
   `--max-trays 10 --max-trays 30` prints 17 trays. The summary does show the value that was used.
   Should a repeat be refused?
2. **The hint at a higher reflux is missing when the last rows have equally many trays.** On the ethanol
   example, `-f 5,0.1 -d 0.5 -b 0.02` has 3 trays at both 2x and 3x, so 2x is cheapest at 18,274, with no
   hint. But `-r 0.75` costs 14,287. Of 693 ethanol jobs with no hint, 24 cost over 10% more than
   another reflux would. Should the hint show when no higher row has fewer trays than the cheapest?
3. **A row that's commented out still counts, if the first column isn't x or y.** With the lines `T,x,y`,
   `80,0.2,0.5` and `#81,0.5,0.6`, `-f 100,0.3 -d 0.8 -b 0.02` gets 37 trays, and 11 without the last line.
   CSV has no comments, but where x comes first, such a row is refused. Should it be here too?
4. **Prices in a large unit can pick the dearest design.** Each cost is rounded to a whole unit first.
   README.md's first example, in millions (`--tray-price 0.005 --heating-price 0.00001 --cooling-price
   0.0000005`), has every total at 0. So it calls 73 trays cheapest, which cost 74% more than the 17.
   Should totals that small get a warning?
5. **Rounding can leave a very tall column short, and not only add a tray.** With the mixtures (0.5, 0.8),
   (0.9999, 0.99999) and (0.99995, 0.99999), `-f 100,0.7 -d 0.99999999 -b 0.5 -r 1.000001x` gets 41,991
   trays, and the same curve in 60 digits needs 41,993. This was seen only with over 13,000 trays, at
   that reflux and that purity or higher. README.md says that its rules are about the rounded figures.
   Should such a reflux be refused as too close to the minimum?

## The owner's answers to both reviews

The ticket "Five ways I was given a wrong answer" had both bugs fixed, and settled three questions:
ditto marks (the first review's 1) and repeated options (the second's 1) are refused, and small totals
(the second's 4) get a warning. Everything else that the two reviews raise stays as it is.
