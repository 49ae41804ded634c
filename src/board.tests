// 0 and 1 stand alone. 2 is built from 0, 3 from 1 and 2, and 4 from 1. The teacher checks 3.
fn small_board() -> Board {
  sources: List<List<Size>> = [[], [], [0], [1, 2], [1]]
  links = List.filled_by(5, step => Link { sources: sources[step], is_checked: step == 3 })
  Board { links, marks: List.filled(5, Mark.blank) }
}

// Does each task, and returns them. The `misplaced` steps measure wrong until they're erased.
fn work_through(misplaced: [Size]) -> List<Task> {
  var board = small_board(), wrong = copy misplaced, tasks = List<Task>()
  loop {
    task = board.task()
    tasks.push(task)
    match task {
      :draw(step) => expect board.draw(step)
      :check(step) | :trace(step) => expect board.measure(step, Position {}, not wrong.has(step))
      :redraw(step) => {
        board.erase(step)
        wrong.retain(each_step => board.marks[each_step] is not :erased)
      }
      :finished => return tasks
    }
  }
}

test "steps come in order, with the teacher's check on the way and the others at the end" {
  expect work_through([]) == [
    :draw(0),
    :draw(1),
    :draw(2),
    :draw(3),
    :check(3),
    :draw(4),
    :check(0),
    :check(1),
    :check(2),
    :check(4),
    :finished,
  ]
}

test "a failed check is traced back, and only the faulty branch is redrawn" {
  expect work_through([2, 3])[4..13] == [
    :check(3),
    :trace(2),
    :trace(1),
    :trace(0),
    :redraw(2),
    :draw(2),
    :draw(3),
    :check(3),
    :draw(4),
  ]
}

test "tracing goes on past a step that's in place" {
  expect work_through([0, 3])[4..12]
    == [:check(3), :trace(2), :trace(1), :trace(0), :redraw(0), :draw(0), :draw(2), :draw(3)]
}

test "two faulty lines each get their own redraw" {
  expect work_through([1, 2, 3]).filter(task => task is :redraw(_)) == [:redraw(1), :redraw(2)]
}

test "an error that no check showed is found at the end, without tracing what it doesn't rest on" {
  expect work_through([4])[9..] == [:check(4), :redraw(4), :draw(4), :check(4), :finished]
}

test "a step can't be skipped, drawn twice or measured before it's drawn" {
  var board = small_board()
  expect not board.draw(1) and not board.measure(0, Position {}, true)
  expect board.draw(0) and not board.draw(0)
}
