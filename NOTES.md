# Notes

## Open questions for the owner
- **When is a step weak?** The spec doesn't say. Here it takes two fresh mistakes on that step, and
  three accurate drills in a row clear it.
- **Does drift count as a mistake?** Lines that are each within tolerance can add up to one that
  isn't. Here that line is redrawn, but it isn't counted, because its error was inherited.
- **Does a line that the teacher sends back count as a mistake?** Here it doesn't. Its measurements
  were in tolerance, so the service can't tell whether its error was fresh or inherited.
- **Should unfinished practice hold a grid back?** Here it doesn't. The teacher sees it, and decides.

## Rules that must always hold
1. Every proportion that I'm given comes from my teacher, and doesn't change while I draw.
2. Proportions stay exact fractions. They're rounded once, to be displayed.
3. An error is traced to the first misplaced line, and I redraw just that line and what I built
   from it.
4. An error that a line inherited never counts as a new mistake.
5. My grid reaches the teacher only when every line of it has been measured in place.
6. Only the teacher approves moving on to the figure, and an approval is never lost.
7. No other apprentice sees or changes my work.

## Other rules
