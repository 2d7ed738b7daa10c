// A run of steps that follow on from each other, and the taking of the oldest.
type Action = walk(from: Position, length: Length, stride: Block) | take_oldest
type Length = Int where 0 <= it <= 2 * max_steps_per_stretch + 1
type Actions = List<Action> where it.size <= 8

test "every step comes out once, in order, and a save's worth at most at a time" (
  actions: Actions,
) {
  var trail = Trail(), added = List<Step>(), taken = List<Step>()
  for action in actions {
    match action {
      :walk(first, length, stride) => {
        var from = first
        for _ in 0..length {
          step = Step { from, to: (from + 1 + stride) % blocks.max_blocks }
          trail.add(step)
          added.push(step)
          from = step.to
        }
      }
      :take_oldest => taken.append(trail.take_oldest())
    }

    expect trail.is_empty() == (taken.size == added.size)
  }

  while not trail.is_empty() {
    oldest = trail.take_oldest()
    expect 1 <= oldest.size <= 4_096
    taken.append(oldest)
  }

  expect taken == added
}

test "steps that follow on from each other are taken a whole save's worth at a time" {
  var trail = Trail()
  for to in 0..5_000 { trail.add(Step { from: to - 1, to }) }
  expect List.filled_by(3, _ => trail.take_oldest().size) == [4_096, 904, 0]
}
