# Notes

## Rules that must always hold
1. Each replicate leaves out all the households of its one village, and no others. That goes for
   every figure, including a ratio, a group's estimate and a gap.
2. The full sample and each replicate take as many iterations as they would if raked alone by a
   plain version.
3. No weight is ever negative, or not a number.
4. No household that starts with some weight is dropped by a total of 0.
5. Every total that the weights miss is named.
6. No figure of any kind is published from fewer households than the chosen minimum, and every
   category with too few to trust is listed as thin. Households that are left out never count. The
   effective count has to reach the minimum too, exactly while the full sample has a miss that the
   tables' different sums don't explain.
7. Nothing is withheld or listed for a reason that isn't true.
8. Every margin takes its degrees of freedom from the weights, as README.md says. So they're never
   more than one fewer than its households' villages, or for a gap, than either group's.
9. A gap is published exactly when both of its groups' own estimates are, and is the difference
   between them.
10. The list of villages' own figures has every village exactly once. A village's value is the
    weighted mean, total or ratio of its own households, and no other village's answers change it.

## Other rules
Raking:
- An iteration scales to each variable in the order given, and then checks every total. There's
  always at least one, and a sample that never meets its totals takes `max_iterations`.
- Totals that contradict each other aren't refused or rescaled. The last variable wins.
- The tolerance for explaining a miss is a fraction of the scaled total. A total that's met as it was
  given is never a miss, whatever scaling would make of it.
- A category with no weight isn't scaled. Its total is unmet, unless that's 0.

Estimates:
- A replicate that misses a total still counts toward margins of error.
- A household whose raked weight is 0 doesn't count toward the minimum, but its answer still counts
  in any replicate that gives it some weight.
- The limit of 1e-200 for a ratio is on its households' weight, and not on the total of their
  denominators.
- An effective count, or the number of villages that sets the degrees of freedom, is rounded with a
  half going up. Within rounding error of a half, it may go either way.
- An estimate is printed with three decimal places, or as many as show two digits of its margin. A
  margin under a billionth of the value is taken for rounding error, and adds no places.

Input:
- A starting weight or a total is 0, or from 1e-50 to 1e50, and an answer is from -1e50 to 1e50.
  Anything else is refused, so that nothing can overflow. A margin under about 1e-150 may come out as 0.
- A survey is refused if it has no variable, fewer than two villages, a repeated variable or
  category, or a household without exactly one known category for each variable. Only one with no
  other problem is refused for a total of 0, and that names the first such total in the order given.
- Any other call with several faults is refused for the first of these: an unknown variable or the
  wrong number of labels, a gap's two names, the length of a list of numbers, and the first household
  with a bad number. A gap that names an unknown label twice is refused for naming it twice.
- Names and labels are compared exactly, including their case and spaces. An empty text is a label
  like any other.
