# Notes

## Open questions
- **Were the villages drawn within strata?** The spec only says that each replicate leaves out one
  village, so this is the plain jackknife (JK1), with no strata and no correction for a small
  population. For a stratified sample, its margins of error tend to be a little wide.
- **Should an estimate be published while a total is unmet?** The spec asks only that unmet totals
  be named. So it is published, and it says that some were unmet.
- **What about enough households that are all in one village?** No margin of error can be worked
  out for them, so their estimate is withheld too.

## Rules that must always hold
1. Each replicate leaves out all the households of its one village, and no others.
2. The full sample and each replicate take as many iterations as they would if raked alone by a
   plain version.
3. No weight is ever negative, or not a number.
4. No estimate is published from fewer households than the minimum that I chose.
5. Every total that the weights miss is named.
6. Every category with too few households to trust is listed.
