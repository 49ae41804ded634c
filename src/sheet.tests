import ./construction { Draft }
import ./samples { face }

test "on any canvas, a step that's measured as it's displayed is in place" (
  canvas: Canvas,
  both_ends: Bool,
) {
  strictest = Construction(Draft { ..face(), tolerance_mm: 0.2, both_ends })
  sheet = Sheet.on(strictest, canvas)
  for step in 0..strictest.targets.size {
    expect sheet.is_in_place(step, sheet.measured_place(step, sheet.should_be(step)))
  }
}
