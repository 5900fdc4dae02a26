# Notes

## Open questions about the spec
- **Are the trays ideal?** The spec gives no tray efficiency, so each tray reaches equilibrium. A
  real column needs more trays than are printed, and the report says so.
- **Does the reboiler count as a tray?** Here it doesn't. It's one more equilibrium stage below the
  trays, and no feed enters it. So even the easiest separation has one tray.
- **What goes into a yearly cost?** The spec names only trays and heat. Here it's a price for each
  tray, plus the reboiler's heat and the condenser's cooling. A tray's price doesn't grow with the
  column's width.

## Rules that must always hold
1. A column that's built as printed gives the purities that I asked for. The tray count is a whole
   number, rounded up and never down.
2. Each feed enters exactly one tray, and no other choice of feed trays would save a tray.
3. A purity at or beyond an azeotrope is refused, and I'm told the azeotrope's composition.
4. Reflux at or below the minimum gets no design, and the minimum is the real one, wherever on the
   curve the pinch is.
5. The fitted curve goes through my measurements, never falls, and has no bump or azeotrope that
   they don't show.
6. The reflux that's called cheapest costs no more a year than any other that was compared.
