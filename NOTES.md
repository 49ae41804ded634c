# Notes

## Open questions
None.

## Rules that must always hold
1. Every proportion that I'm given comes from my teacher, and doesn't change while I draw.
2. Proportions stay exact fractions. They're rounded once, to be displayed.
3. An error is traced to the first misplaced line, and I redraw just that line and what I built
   from it.
4. A step that was given by its true place is a fresh mistake exactly when it's out of tolerance. On
   any other, an error that it inherited never counts as a new mistake, and nor does drift. The only
   exceptions are the cases of rounding that README.md gives under Limits.
5. My grid reaches the teacher only when every line of it has been measured in place.
6. Only the teacher approves moving on to the figure, and an approval is never lost.
7. No other apprentice sees or changes my work.
8. Whatever I've drawn so far, if I follow each instruction exactly from now on, my grid reaches the
   teacher. That doesn't cover a grid that runs out of redraws, or the cases of rounding that
   README.md gives under Limits.
9. While a line stays on my canvas, nothing that I send can hide its first failed reading from my
   teacher. Discarding a grid wipes its canvas, so every line on it counts as rubbed out.
10. Where the teacher asks for both ends, my grid never reaches them with a horizontal or vertical
    line that's measured out of tolerance at either end.
11. Where they do, a tilt is traced to the first tilted or misplaced line, and what I built faithfully
    from it is never my mistake. The only exceptions are the cases of rounding that README.md gives
    under Limits.
12. Discarding a grid changes no other grid, and none of my mistakes or drills.
13. Nobody else can discard my grid.
14. Which end of a joining line or its image I read first changes no verdict, nor my next step.
15. A crossing that's given by its rule is never my mistake if its lines, as measured, don't meet
    within tolerance of my canvas.

## Other rules
- A server holds one school. Every teacher sees all of its work, and may draw a grid to try a
  construction. Nobody signs up by themselves.
- An apprentice who is removed can't log in, and their work and their name are kept. Setting their
  password lets them back in, with all of it. Their old password and tokens stay dead.
- A teacher sets an apprentice's first password and can reset it, and so could log in as them.
- Apprentices can't read a whole construction. They get it a step at a time.
- To correct a construction, enter it again and retire the old one. Grids and drills on the old one
  carry on, and mistakes on the two are counted apart.
- Every step has to lie within the width and height. In a construction, two lines cross only where
  both are ruled, so a joining line isn't extended.
- The frame is scaled evenly, as large as the margins allow, and centered. A canvas has no margin
  unless one is given.
- The tolerance applies to each reading, includes its limit, and is at least 0.2 mm.
- Steps that the teacher didn't mark for a check are measured at the end. The last good measurement
  sends the grid to the teacher.
- After a failed check, everything that the line was built from is measured, latest first. Nothing
  more is drawn until the error has been dealt with. Unrelated errors get a redraw each.
- Any drawn line may be measured, or measured again, until the grid is finished. So a typing slip can
  be corrected, and mistakes are only counted when the apprentice confirms the redraw. The service
  takes measurements on trust.
- A failed reading that's sent again from its other end differs, so it counts as a correction.
- A good line that an earlier release saved as `misplaced`, for being read from its other end, stays
  so until it's measured again, which counts as a correction. If it's redrawn instead, it's `drifted`
  or `inherited`, even if it was given by its true place.
- A grid that an earlier release saved shows no corrections until its next one.
- A line that's where it belongs is no mistake, even if its source is misplaced, but it's redrawn with
  that source. A line that adds its own slip to an inherited error is a fresh mistake.
- Where a step's sources lead it off the canvas, it's no mistake to put it at the nearest place on
  the canvas, or to rule a slanting line until it runs off. An end of a joining line's image counts as
  led off an edge if its rule leads to within 0.2 mm of it, inclusive. The line then has to stop
  within tolerance of the edge itself.
- With `both_ends`, each end of a horizontal or vertical line is judged by itself. So one may be at
  its true place while the other is where its rule leads, or at the corner if that's off the canvas.
- With `both_ends`, a point or a joining line that's given by its true place isn't told to measure
  parallel to the edges, since it's no longer told to mirror anything.
- A crossing is no mistake if each reading is within tolerance of where its lines meet as they were
  measured, extended if need be. Nor is it if it's within tolerance of each line, at right angles, as
  that line was measured or as it belongs, however shallow the angle. For that, a measured joining
  line or its image stands for every line whose readings are each within 0.05 mm of its own. Drills
  are judged the same way.
- Whether a crossing's lines meet within tolerance of the canvas goes by the readings just as they
  were sent, and by each edge apart. A line of no length is parallel to every other.
- A step that's given by its true place isn't excused by the canvas's edge, or by being on the lines
  that cross there. On a grid that an earlier release saved, a step is only given that way from its
  next drift, and past redraws keep their verdicts and counts.
- A line that the teacher sends back isn't a mistake.
- A line's true position is shown only once it's been measured, or is to be redrawn.
- A step is weak after two fresh mistakes, on any of an apprentice's grids. Three accurate drills in
  a row clear it, and it then takes two more. A missed drill or another mistake restarts the three,
  but a missed drill isn't a mistake. Drills use the canvas of the latest mistake, at a scale that
  changes each round.
- Unfinished practice doesn't hold a grid back. The teacher sees it, and decides.
- A discarded grid can't be brought back, and the records of its redraws are removed with it.
- A request that repeats an `idempotency-key` gets a 404 too, once its grid is discarded. But a repeat
  of the request that began the grid, or that discarded it, gets its first reply.
- Limits: 500 steps and 20 units in a construction, 60 characters in a name, 500 in a note and 40 in
  a number, 128 bits in each term of a position's fraction, 100 m for a canvas, 2,000 grids for an
  apprentice and 1,000 redraws for a grid. Going over one is refused, and never rounded or cut. A
  fraction in the form that the service sends back may have 80 characters, so that it can be entered
  again.
