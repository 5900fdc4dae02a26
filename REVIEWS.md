# Reviews

## 2027-01-07, at 5b856c3

**No bug found.**

### What was tried
- About 12,000 generated jobs against a separate model that searches every placing of the feeds. They
  had ethanol, ideal and jagged curves, up to five feeds with q from -10 to 10, ideal trays or one or
  two efficiencies, and refluxes from 1.003 times the minimum. The minimum and the costs agreed. So did
  the trays, feed trays and `Ideal` counts of every design of up to 600 trays, but for one exact tie
  (see 5), and no section had a negative flow.
- Each of those with `--max-trays` at or just under a design's count: the pick, the marks and the refusal.
- Odd limits, refluxes, prices and efficiencies, equal totals, and purities at and beside an azeotrope.
- Curve files with a BOM, CR or CRLF, Latin-1, quotes or the same content twice. One cut short, a link,
  the report piped back in, and a full disk.
- 100,000 points with 200 feeds and 42,216 real trays took 3 s, and about 5,000 reflux choices took 1 s.

### For the owner to decide
Each of these is documented or could fairly be wanted, but could hurt a user. The worst is first.

1. **Ditto marks in another column drop measurements, with no warning.** Add a `source` column to the
   ethanol example, with a lone `"` on the six rows from x = 0.5079 to 0.8943 and a word on the rest.
   One such quote is refused, but each pair is valid CSV for a cell of two lines, so three rows are lost,
   the azeotrope's among them. `-f 100,0.52 -d 0.74 -b 0.02 -r 0.6` then gets 14 trays where the whole
   curve needs 15, and `-f 100,0.3 -d 0.9 -b 0.02` gets 43, with warnings, where it would be refused.
   The summary does say 12 mixtures and not 15. Only a file that's typed by hand would be like this.
   Should a cell that holds what looks like a row of the curve get a warning?
2. **A tray limit can seem to cost far more than it does.** In README.md's example, `--max-trays 20`
   picks 16 trays at 407,972 a year, against 377,363 with no limit. But `-r 1.65` fits, with 20 trays
   at 379,677. The ticket asks for the same reflux choices as before. Should the report say that one
   between the last `too tall` row and the chosen one may cost less?
3. **The refusal can read as if no column would fit.** That job with `--max-trays 12` gets "the shortest
   needs 13 trays, at reflux 3.1615", but `-r 4` fits in 12. Only README.md says that a higher reflux
   may need fewer. Should the message say so?
4. **Past the last measurement, a design can be far out either way.** The ethanol example's first seven
   lines (up to x = 0.1661), with `-f 100,0.1 -d 0.95 -b 0.02`, get 9 trays for a purity beyond the real
   azeotrope. They get the warning that the curve is a guess, but not the one that the purity may be
   out of reach. On other curves the guess hugs the diagonal, and a high purity gets "needs over 100,000
   trays" or "too close together to calculate with". The second comes with no word that the curve there
   is a guess, as for (0.29, 0.5) and (0.58, 0.6) with `-f 100,0.985,0 -f 1,0.36,0.5 -d 0.999999 -b 0.24`.
5. **A tray that reaches the purity exactly can fall short by rounding.** With the mixtures (0.05, 0.3)
   and (0.2, 0.8), and `-f 100,0.3 -d 0.8 -b 0.05 -r 2`, one tray is just enough on paper: its liquid is
   0.2 and its vapor 0.8. The report has two, of which the lower already shows 0.8000, and
   `--max-trays 1` is refused. That happened in 20 of 725 such ties, and errs on the safe side. Should
   the purity have a margin, as the minimum reflux and the azeotropes do?
6. **A row of no-break spaces is blank only in UTF-8.** In a Windows-1252 file, which is otherwise
   accepted, the bytes `A0 2C A0 2C A0` get "x must be a mole fraction", for a line that looks empty.
