# Notes

## Rules that must always hold
1. Each replicate leaves out all the households of its one village, and no others. That goes for
   every figure, including a ratio, a group's estimate and a gap.
2. The full sample and each replicate take as many iterations as they would if raked alone by a
   plain version.
3. No weight is ever negative, or not a number.
4. No estimate is published from fewer households than the minimum that I chose.
5. Every total that the weights miss is named.
6. Every category with too few households to trust is listed.
7. The effective count applies exactly while the full sample has a miss that the tables' different
   sums don't explain. Then no estimate is published whose effective count is below my minimum, and
   every category with such a count is listed as thin.
8. Nothing is withheld or listed for a reason that isn't true.
9. Rules 4 and 7 hold for a ratio, a group's estimate and a village's own figure. Households that
   are left out never count toward the minimum.
10. A gap is published exactly when both of its groups' own estimates are, and is the difference
    between them.
11. The list of villages' own figures has every village exactly once.
12. A village's value is the weighted mean, total or ratio of its own households, and no other
    village's answers change it.
13. Every margin takes its degrees of freedom from the weights, as README.md says. So they're never
    more than one fewer than its households' villages, or for a gap, than either group's.
14. No household that starts with some weight is dropped by a total of 0.

## Other rules
- An iteration scales to each variable in the order given, and then checks every total. There's
  always at least one, and a sample that never meets its totals takes `max_iterations`.
- Totals that contradict each other aren't refused or rescaled. The last variable wins, and the
  totals that lose are named as unmet.
- A miss is explained if it's within the tolerance of its scaled total, as a fraction of that scaled
  total. A total that's met as it was given is never a miss, whatever scaling would make of it.
- A category with no weight is left as it is. Its total is unmet, unless that's 0.
- A replicate that misses a total still counts toward margins of error. Every published estimate
  says whether the full sample or any replicate missed one.
- A household whose raked weight is 0 doesn't count toward the minimum, for a category or an estimate.
  Its answer still counts in any replicate that gives it some weight.
- A mean is withheld if some sample gives the households that answered less than 1e-200 of weight in
  all, since weights near the smallest float have no digits left. Totals that can't all be met do
  that, given enough iterations.
- For a village's own mean or ratio, that limit looks only at the full sample. The reason is still
  `:no_margin_of_error`, whose text says that they have almost no weight, and it comes after too few
  households and before the effective count. A village's total has no such limit.
- An effective count, or the number of villages that sets the degrees of freedom, is rounded with a
  half going up. Within rounding error of a half, it may go either way.
- An estimate is printed with three decimal places, or as many as show two digits of its margin. A
  margin under a billionth of the value is taken for rounding error, and adds no places. A
  village's value is printed as an estimate's is when its margin is 0. A negligible gap always has
  three places.
- A starting weight or a total is 0, or from 1e-50 to 1e50, and an answer is from -1e50 to 1e50.
  Anything else is refused, so that nothing can overflow. A margin under about 1e-150 may come out as 0.
- A survey is refused if it has no variable, fewer than two villages, a repeated variable or
  category, or a household without exactly one known category for each variable.
- A survey with no other problem is refused if a total is 0 and one of its category's households
  starts with some weight. The refusal names the first such total, in the order that they were given.
- Households and cells are numbered in 32 bits, so a survey with billions of households panics.
- Names and labels are compared exactly, including their case and spaces. An empty text is a label
  like any other, and only `none` puts a household in no group.
- A ratio is withheld just when a mean of the same households would be. So the limit of 1e-200 is on
  their weight, and not on the total of their denominators.
- A call with several faults is refused for the first of these: an unknown variable or the wrong
  number of labels, a gap's two names, the length of a list of numbers, and the first household
  with a bad number. A gap that names an unknown label twice is refused for naming it twice.
