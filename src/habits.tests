fn Habits.watch(edit self, reads: [Block], times: Int = 1) {
  for _ in 0..times {
    var from: Position = beginning
    for to in reads {
      @learn(Step { from, to })
      from = to
    }
  }
}

test "one start is enough to predict the next, from its beginning or from partway" {
  var habits = Habits()
  expect habits.predict(beginning, 10) == []
  habits.watch([7, 3, 9, 1])
  expect habits.predict(beginning, 10) == [7, 3, 9, 1]
  expect habits.predict(7, 2) == [3, 9]
  expect habits.predict(5, 10) == []
}

test "the usual branch comes first, but a rarer one doesn't wait for all of it" {
  var habits = Habits()
  habits.watch([0, 10, 11, 12, 13, 14, 15], times: 3)
  habits.watch([0, 20], times: 2)
  expect habits.predict(0, 10) == [10, 11, 12, 13, 20, 14, 15]
}

test "of two equal habits, the later comes first" {
  var habits = Habits()
  habits.watch([0, 1])
  habits.watch([0, 2])
  expect habits.predict(0, 10) == [2, 1]
}

test "an old habit is overtaken and then forgotten, however long it lasted" {
  var habits = Habits()
  habits.watch([0, 1], times: each(1000..1005))
  habits.watch([0, 2], times: 8)
  expect habits.predict(0, 10) == [2, 1]
  habits.watch([0, 2], times: 16)
  expect habits.predict(0, 10) == [2]
}

test "stray reads don't push out a habit" {
  var habits = Habits()
  habits.watch([0, 1], times: 2)
  for stray in 10..20 { habits.watch([0, stray]) }
  expect habits.predict(0, 10) == [1, 19, 18, 17]
}

type SmallBlock = Int where 0 <= it < max_followers

// There are too few blocks and steps here for any habit to be pushed out or to fade.
test "every block that can be reached is predicted once" (pairs: List<(SmallBlock, SmallBlock)>) {
  steps = pairs.first_items(max_weight)
  var habits = Habits(), reached: Set<Int> = Set.of([0])
  for (from, to) in steps { habits.learn(Step { from, to }) }
  for _ in steps {
    for (from, to) in steps {
      if reached.has(from) { reached.add(to) }
    }
  }

  expect habits.predict(0, 10).map(block => Int(block)).sorted()
    == reached.keys().filter(block => block != 0).sorted()
}
