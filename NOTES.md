# Notes

## Open questions
- SPEC.md warns of "fittings" on a seam, but the only fitting that it describes is the batten
  pocket. So pockets are the only fittings. Are reef points, windows or corner patches wanted too?
- The sail is lofted flat. Its shape comes from the bowed edges, and the seams are straight, with
  no broadseam. Is that enough?
- Panels end at the sail's drawn edge, with nothing added for a hem. Should there be an allowance?

## Rules that must always hold
1. No panel, with its overlaps, is wider than my cloth.
2. Every point of my sail belongs to a panel.
3. Two neighbors list the same length for the seam that they share.
4. A batten pocket that crosses a seam is always marked, on the screen and in the list.
5. If I mark the panels as listed and lap them at their seams, I get the sail that I drew.
6. I never lose a drawing unless I choose to.
