# Reviews

## 2027-01-08, of 560a4ac

One bug was found.

### Bug: a faithful crossing is called a mistake when a short line is extended to reach it

Enter a construction with the example face's units, width, height and tolerance (1 mm), and these
steps, of which only `pupil` is checked. Begin a grid on a canvas of 280 by 340 mm, with a margin of
20, and do each task as it comes.

| Step | Its rule | Its reading |
|-|-|-|
| `top`, `left` | those edges | 20.0, 20.0 |
| `upper` | 8 angula down from `top` | 100.0 |
| `lower` | 1 yava down from `upper` | 101.5 |
| `inner` | 8 angula right of `left` | 100.0 |
| `outer` | 1 angula right of `inner` | 110.0 |
| `a` | `inner` crossing `upper` | (100.0, 100.0) |
| `b` | `outer` crossing `lower` | (110.0, 101.5) |
| `lid` | joins `a` to `b` | (100.0, 100.0) to (110.0, 101.5) |
| `level` | 1/2 between `upper` and `lower` | 120.6 |
| `pupil` | `lid` crossing `level` | (244.8, 120.6) |

The lid really runs from (100, 100.04) to (110, 101.46), which is within tolerance, and every reading
is right to the nearest tenth. The one slip is `level`, which is 20 mm low. Told to extend the lines
if they fall short, the apprentice marks `pupil` exactly where they meet, at (244.79, 120.6).

- **Right answer:** `level` is `fresh`, and `pupil` is `inherited`. SPEC.md and rule 4 say that an
  inherited error never counts as a new mistake. The only rounding that the owner has allowed for is
  that of a mirror image, at a tolerance of 0.2 mm.
- **What it did:** both are `fresh`. Done twice, that gives `pupil` 2 mistakes and 3 drills.

The same happens in these cases, with the other readings as above:

- **With a smaller slip,** at a tolerance of 0.5 mm. `level` reads 110.6, and `pupil` (174.4, 110.6).
- **With `both_ends`,** against rule 11. `level` is tilted, and reads 100.6/124.6. The other lines
  read the same at both ends, and `pupil` reads (262.2, 123.1).
- **With no line out of tolerance, and then the grid never reaches the teacher,** against rule 8. The
  lid really runs from 100.26 to 100.34, so `upper`, `lower`, `a`, `b` and `lid` all read 100.3 for
  y. `level` reads 101.6, and the lines meet on the canvas, at (267.5, 101.6). Marked there, `pupil`
  should be `drifted`, and then be given by its true place. It was `fresh`, and got the same
  instruction each time, until it had 1,000 mistakes and the next redraw got a 409.

It's rare. A simulated painter, who slipped on one or two steps and did the rest exactly, met it on 3
of some 2,900 grids of a face with short eyelids, at 0.2 and 0.5 mm. It never came up on as many
grids of the example face.

### For the owner to decide

Each of these looks deliberate, and each was tried.

- **An approved grid can't be discarded** (409, `approved`), though the ticket says "any grid of
  their own". So an apprentice's finished grids stay in their list for good. This is the open
  question in NOTES.md.
- **Discarding can keep a weak step from the teacher.** An apprentice failed the same check on five
  grids, and discarded each without confirming its redraw. The teacher saw no grid and no drill. The
  ticket asks for that.
- **A teacher can act as an apprentice,** by resetting their password and logging in. That way a
  teacher discarded an apprentice's grid, despite "Nobody else can discard my grid".
- **Removing an apprentice can't be undone.** A new password doesn't let them in, and enrolling their
  name again gets a 409. So one who's removed by mistake begins again under another name.

Two limits that the owner has already settled were seen as README.md gives them: a point that's
13 mm out passed a drill at a shallow crossing, and a grid's 1,001st redraw was refused.

### What else was tried, with nothing found

All of it was on the built server.

- **Judging:** those simulated grids, with and without `both_ends`, at three tolerances and on random
  canvases. Drills through a miss, a repeat and being cleared.
- **Input:** names in Devanagari, Newa and Tibetan, with joiners, or differing only in case or
  composition. Odd numbers, readings at the canvas's edge, and the smallest and largest canvases.
- **Callers:** strangers, other apprentices, a removed one, reused idempotency keys, and one list's
  `next` in another list. Paging the reviews while their grids were discarded.
- **Races and faults:** 150 rounds of two discards, an approval and a send-back at once. Kills during
  writes, a second server on the same data, and a journal that was cut short.
- **Upgrading:** data that the first release saved was read, corrected and discarded.
- **Size:** 2,000 grids of 500 steps, one with 200 redraws of 499 lines. Their lists took 50 ms or
  less, and a restart 0.3 s.

## 2027-01-08, of 1f5a263

Two bugs were found, both in work that's led off the canvas. Like the one above, which is still
there, they need a line that lies between two tenths of a millimeter. Neither has a short line, and
README.md's cases of faithful work that's called a mistake include neither.

Both constructions have the example face's units, width, height and tolerance (1 mm), and only the
last step is checked. Do each task as it comes.

### Bug: a crossing that's led off the canvas is called a mistake at the nearest place on it

The canvas is 280 by 340 mm, with a margin of 20. The two lines are over 300 mm long, and should
cross at 4 degrees.

| Step | Its rule | Its reading |
|-|-|-|
| `top`, `left` | those edges | 20.0, 20.0 |
| `a` | `top` crossing `left` | (20.0, 20.0) |
| `b` | 2 angula right of `a` | (40.0, 20.0) |
| `foot` | 24 angula down from `a` | (20.0, 260.0) |
| `c` | 24 angula right of `foot` | (260.0, 260.0) |
| `d` | 23 angula right of `foot` | (264.5, 260.0) |
| `one` | joins `a` to `c` | (20.0, 20.0) to (260.0, 260.0) |
| `two` | joins `b` to `d` | (40.0, 20.0) to (264.5, 260.0) |
| `meet` | `one` crossing `two` | (280.0, 331.2) |

The one slip is `d`, which is really at (264.54, 259.96). The lines then meet at (331.23, 331.23),
beyond the right edge, and the apprentice marks `meet` at the nearest place on the canvas.

- **Right answer:** `meet` is `inherited`. Rule 4 says so, and NOTES.md says that where a step's
  sources lead it off the canvas, "it's no mistake to put it at the nearest place on the canvas".
- **What it did:** `meet` is `fresh`, with `both_ends` or without. Done twice, that gives it 2
  mistakes and 3 drills.

With `d` 10 to 22 mm too far right, and `b`, `c` and `d` a further 0.1 mm out at most, that happened
to 44 of the 509 crossings that left the canvas. At a tolerance of 0.5 mm it was 89.

### Bug: a mirrored line that's ruled until it runs off is called a mistake, each time it's drawn

The canvas is 240 by 300 mm, with no margin.

| Step | Its rule | Its reading |
|-|-|-|
| `top`, `left` | those edges | 0.0, 0.0 |
| `axis` | 12 angula right of `left` | 120.0 |
| `a` | `top` crossing `left` | (0.0, 0.0) |
| `b` | 1 angula right of `a` | (10.0, 0.0) |
| `foot` | 24 angula down from `a` | (0.0, 240.0) |
| `side` | joins `b` to `foot` | (10.0, 0.0) to (0.0, 240.0) |
| `other side` | mirrors `side` across `axis` | (230.1, 0.0) to (240.0, 238.1) |

There's no slip. The axis is really at 120.04, so the image would end at (240.08, 240). The
apprentice rules it until it runs off the right edge.

- **Right answer:** `other side` is `drifted`, and is then given by its true place. NOTES.md says that
  it's no mistake "to rule a slanting line until it runs off". That's the verdict when the axis is
  further out, at 120.4.
- **What it did:** it was `fresh` four times out of four, so it set drills, and the grid got no
  further. That's against rules 4 and 8.

This one is contrived, since a painter would hardly see that the line leaves the canvas.

### For the owner to decide

Each of these looks deliberate, and each was tried.

- **An apprentice can't say that two lines don't meet.** Above, `meet` has to be drawn before its
  sources are traced, and its instruction doesn't say what to do if they meet off the canvas. Marked
  where `one` runs off, at (280, 280), it's `fresh`. So it is when `d` is at (280, 260) and the lines
  are parallel.
- **A perfect line that's read from its other end is a mistake.** The example's `other jaw`, read as
  (140, 230) to (200, 105), is `fresh`. Neither the task to measure it nor a mirror's instruction says
  which end is `x2` and `y2`.
- **Mirroring with a set square is a mistake if the axis is tilted,** as README.md warns. An axis
  that read 140/142 was enough, for a point 120 mm from it.
- **A teacher can't be removed,** and nobody else can change their password. After a restart with a
  new `TEACHER_NAME`, the old teacher still logged in and approved a grid. The new one got a 404 on
  trying either.
- **A finished grid that has had 1,000 redraws can't be sent back** (409), as README.md says.

### What else was tried, with nothing found

All of it was on the built server.

- **Judging:** some 22,000 grids of random constructions, with every kind of rule, with `both_ends`
  and without, and with slips of up to 25 times the tolerance. No faithful line was blamed, and every
  grid reached the teacher. Neither bug came up, so both are rare.
- **Input:** repeated, misspelled, null and surplus fields, some 30 more ways to write a number, odd
  paths and queries, and names with spaces or control characters.
- **Upgrading:** four later releases each saved 45 grids, at every stage, and were killed. This one
  read the same lines, redraws, drills and reviews, and finished every grid.
- **Running it:** writes that the disk refused, which changed nothing, and data behind a link.
  Giving `TEACHER_NAME` an apprentice's name didn't make them a teacher.
- **Size:** 500 steps with long fractions and notes, paging through 998 drills, and a list of 200
  such constructions. Each read that was timed took under 50 ms, and a restart 0.7 s.
