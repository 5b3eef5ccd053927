# Notes

## Open questions
- **Where are titles reviewed?** The spec doesn't say. The server saves each reviewer's answer, but
  keeps no queue: the catalog job gets `needs_review` with the candidates, and shows them to someone.
- **What is plausible?** The spec gives no numbers. The built-in ranges are guesses, and the catalog
  job can replace them for any category.
- **Does a drained weight or a net weight set the unit price?** The drained weight does.

## Rules that must always hold
1. A title with two plausible quantities gets no unit price until someone reviews it.
2. A unit price is the exact price divided by the exact amount, rounded once.
3. Changing case never puts a dot on an I or takes one off.
4. A fat content, a diaper size or a baby's weight is never taken for the amount that I'm buying.
5. An implausible result is always flagged.
6. A review that was confirmed isn't lost, and settles only the title that was reviewed.
7. Every title gets one answer, in order, from my own job's lists, even if another title is bad.
