# Notes

## Open questions
None.

## Rules that must always hold
1. Every proportion that I'm given comes from my teacher, and doesn't change while I draw.
2. Proportions stay exact fractions. They're rounded once, to be displayed.
3. An error, or a tilt where both ends are read, is traced to the first misplaced line. I redraw just
   that line and what I built from it.
4. A step that was given by its true place is a fresh mistake exactly when it's out of tolerance. On
   any other, an error or a tilt that it inherited is never my mistake, and nor is drift. The only
   exceptions are the cases of rounding that README.md gives under Limits. Nor is such a step ever my
   mistake if it's a crossing whose lines, as measured, don't meet within tolerance of my canvas.
5. My grid reaches the teacher only when every line of it has been measured in place. Where they ask
   for both ends, a horizontal or vertical line has to be so at each end.
6. Only the teacher approves moving on to the figure, and an approval is never lost.
7. No other apprentice sees or changes my work, and nobody else can discard my grid.
8. Whatever I've drawn so far, if I follow each instruction exactly from now on, my grid reaches the
   teacher. That doesn't cover a grid that runs out of redraws, or the cases of rounding that
   README.md gives under Limits.
9. While a line stays on my canvas, nothing that I send can hide its first failed reading from my
   teacher. Discarding a grid wipes its canvas, so every line on it counts as rubbed out.
10. Discarding a grid changes no other grid, and none of my mistakes or drills.
11. Which end of a joining line or its image I read first changes no verdict, nor my next step.

## Other rules
- A server holds one school, and every teacher sees all of its work. A teacher may draw a grid to try
  a construction, and it's reviewed like any other.
- A removed apprentice's name stays taken.
- Logging out ends one session. Changing a password ends them all, and its reply has a new token.
- To correct a construction, enter it again and retire the old one. No grid can begin on that, but
  its grids and drills carry on, and mistakes on the two are counted apart.
- Every step has to lie within the width and height. In a construction, two lines cross only where
  both are ruled, so a joining line isn't extended.
- A canvas has no margin unless one is given.
- The tolerance is in whole tenths of a millimeter, and at least 0.2. It includes its limit, and so
  does the 0.2 mm that's allowed for an image at an edge.
- Steps that the teacher didn't mark for a check are measured at the end.
- After a failed check, everything that the line was built from is measured, latest first. Nothing
  more is drawn until the error has been dealt with. Unrelated errors get a redraw each.
- Any drawn line may be measured until the grid is finished. The service takes measurements on trust.
- A failed reading that's sent again from its other end differs, so it counts as a correction.
- A good line that an earlier release saved as `misplaced`, for being read from its other end, stays
  so until it's measured again, which counts as a correction. If it's redrawn instead, it's `drifted`
  or `inherited`, even if it was given by its true place.
- With `both_ends`, a point or a joining line that's given by its true place isn't told to measure
  parallel to the edges, since it isn't told to mirror anything.
- Whether a crossing's lines meet within tolerance of the canvas goes by the readings just as they
  were sent, and by each edge apart.
- A line's true position is shown only once it's been measured, or is to be redrawn.
- The two mistakes that make a step weak may be on any of an apprentice's grids. Once its drills are
  done, it takes two more. A missed drill isn't a mistake. Drills use the canvas of the latest
  mistake, at a scale that changes each round, and a mistake replaces the drill that was set.
- Unfinished practice doesn't hold a grid back. The teacher sees it, and decides.
- A request that repeats an `idempotency-key` gets a 404 once its grid is discarded. But a repeat of
  the request that began the grid, or that discarded it, gets its first reply.
- Limits: 500 steps and 20 units in a construction, 60 characters in a name, 500 in a note and 40 in
  a number, 128 bits in each term of a position's fraction, and 100 m for a canvas. Going over a limit
  is refused, and never rounded or cut. A fraction in the form that the service sends back may have 80
  characters, so that it can be entered again.
