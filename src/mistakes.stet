// Adding a redraw's fresh errors to the apprentice's records of practice.
import server/private_rows { Private }
import server/store
import ./access { Viewer }
import ./diagnosis { Finding }
import ./grid { Grid, Redraw }
import ./practice { Skill }
import ./state { mistakes_in, skill_row }

type Skills = store.Table<(Text, Text, Int), Private<Skill>>

spec fn mistakes_at(skills: Skills, key: (Text, Text, Int)) -> Int {
  if skills.row(key) is some(stored) { mistakes_in(stored) } else { 0 }
}

// The fresh errors that `findings` has for this key's apprentice, construction and step.
spec fn fresh_at(findings: [Finding], owner: Str, grid: Grid, key: (Text, Text, Int)) -> Int {
  findings.count(
    found => found.verdict is :fresh and key == (owner, grid.construction_id, found.step)
  )
}

spec fn changes_only_own(skills: Skills, before: Skills, owner: Str) -> Bool {
  every key: (Text, Text, Int) {
    identical(skills.row(key), before.row(key))
      or (key.0 == owner and skills.row(key)?.owner == owner)
  }
}

pub fn count_mistakes(edit skills: Skills, viewer: Viewer, grid: Grid, redraw: Redraw) {
  claim if succeeds {
    skills.sum_change(old skills, mistakes_in) == redraw.mistakes()
  }

  claim changes_only_own(skills, old skills, viewer.id)

  // Each fresh error is counted against its own step, and no other step's count changes.
  claim if succeeds {
    every key: (Text, Text, Int) {
      mistakes_at(skills, key)
        == mistakes_at(old skills, key) + fresh_at(redraw.findings, viewer.id, grid, key)
    }
  }

  for at, finding in redraw.findings {
    spec done = redraw.findings[..at]

    invariant skills.sum_change(old skills, mistakes_in)
      == done.count(found => found.verdict is :fresh)
    invariant changes_only_own(skills, old skills, viewer.id)
    invariant every key: (Text, Text, Int) {
      mistakes_at(skills, key)
        == mistakes_at(old skills, key) + fresh_at(done, viewer.id, grid, key)
    }

    if finding.verdict is :fresh { count_mistake(edit skills, viewer, grid, finding.step) }
  }
}

fn count_mistake(edit skills: Skills, viewer: Viewer, grid: Grid, step: Size) {
  key = (viewer.id, grid.construction_id, step)
  var skill = if skills.get(key) is some(stored) { viewer.open(stored) } else { Skill(grid.canvas) }

  skill.add_mistake(grid.canvas)
  skills.put(key, skill_row(viewer.id, skill))
}
