# Reviews

## 2027-01-08, of 560a4ac

One bug was found.

### Bug: a faithful crossing is called a mistake when a short line is extended to reach it

Enter a construction with the example face's units, width, height and tolerance (1 mm), and these
steps, of which only `pupil` is checked. Begin a grid on a canvas of 280 by 340 mm, with a margin of
20, and do each task as it comes.

| Step | Its rule | Its reading |
|-|-|-|
| `top`, `left` | those edges | 20.0, 20.0 |
| `upper` | 8 angula down from `top` | 100.0 |
| `lower` | 1 yava down from `upper` | 101.5 |
| `inner` | 8 angula right of `left` | 100.0 |
| `outer` | 1 angula right of `inner` | 110.0 |
| `a` | `inner` crossing `upper` | (100.0, 100.0) |
| `b` | `outer` crossing `lower` | (110.0, 101.5) |
| `lid` | joins `a` to `b` | (100.0, 100.0) to (110.0, 101.5) |
| `level` | 1/2 between `upper` and `lower` | 120.6 |
| `pupil` | `lid` crossing `level` | (244.8, 120.6) |

The lid really runs from (100, 100.04) to (110, 101.46), which is within tolerance, and every reading
is right to the nearest tenth. The one slip is `level`, which is 20 mm low. Told to extend the lines
if they fall short, the apprentice marks `pupil` exactly where they meet, at (244.79, 120.6).

- **Right answer:** `level` is `fresh`, and `pupil` is `inherited`. SPEC.md and rule 4 say that an
  inherited error never counts as a new mistake. The only rounding that the owner has allowed for is
  that of a mirror image, at a tolerance of 0.2 mm.
- **What it did:** both are `fresh`. Done twice, that gives `pupil` 2 mistakes and 3 drills.

The same happens in these cases, with the other readings as above:

- **With a smaller slip,** at a tolerance of 0.5 mm. `level` reads 110.6, and `pupil` (174.4, 110.6).
- **With `both_ends`,** against rule 11. `level` is tilted, and reads 100.6/124.6. The other lines
  read the same at both ends, and `pupil` reads (262.2, 123.1).
- **With no line out of tolerance, and then the grid never reaches the teacher,** against rule 8. The
  lid really runs from 100.26 to 100.34, so `upper`, `lower`, `a`, `b` and `lid` all read 100.3 for
  y. `level` reads 101.6, and the lines meet on the canvas, at (267.5, 101.6). Marked there, `pupil`
  should be `drifted`, and then be given by its true place. It was `fresh`, and got the same
  instruction each time, until it had 1,000 mistakes and the next redraw got a 409.

It's rare. A simulated painter, who slipped on one or two steps and did the rest exactly, met it on 3
of some 2,900 grids of a face with short eyelids, at 0.2 and 0.5 mm. It never came up on as many
grids of the example face.

### For the owner to decide

Each of these looks deliberate, and each was tried.

- **An approved grid can't be discarded** (409, `approved`), though the ticket says "any grid of
  their own". So an apprentice's finished grids stay in their list for good. This is the open
  question in NOTES.md.
- **Discarding can keep a weak step from the teacher.** An apprentice failed the same check on five
  grids, and discarded each without confirming its redraw. The teacher saw no grid and no drill. The
  ticket asks for that.
- **A teacher can act as an apprentice,** by resetting their password and logging in. That way a
  teacher discarded an apprentice's grid, despite "Nobody else can discard my grid".
- **Removing an apprentice can't be undone.** A new password doesn't let them in, and enrolling their
  name again gets a 409. So one who's removed by mistake begins again under another name.

Two limits that the owner has already settled were seen as README.md gives them: a point that's
13 mm out passed a drill at a shallow crossing, and a grid's 1,001st redraw was refused.

### What else was tried, with nothing found

All of it was on the built server.

- **Judging:** those simulated grids, with and without `both_ends`, at three tolerances and on random
  canvases. Drills through a miss, a repeat and being cleared.
- **Input:** names in Devanagari, Newa and Tibetan, with joiners, or differing only in case or
  composition. Odd numbers, readings at the canvas's edge, and the smallest and largest canvases.
- **Callers:** strangers, other apprentices, a removed one, reused idempotency keys, and one list's
  `next` in another list. Paging the reviews while their grids were discarded.
- **Races and faults:** 150 rounds of two discards, an approval and a send-back at once. Kills during
  writes, a second server on the same data, and a journal that was cut short.
- **Upgrading:** data that the first release saved was read, corrected and discarded.
- **Size:** 2,000 grids of 500 steps, one with 200 redraws of 499 lines. Their lists took 50 ms or
  less, and a restart 0.3 s.
