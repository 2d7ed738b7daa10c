test "a prediction that's only looked at counts nothing, and can still be overtaken" {
  var known = Habits()
  known.learn(Step { from: habits.beginning, to: 5 })
  earlier = Earlier { progress: Progress { missing: 8 }, counted: Counted {}, written: BitSet() }
  var session = Session(8, earlier, 4)
  expect session.next_reason(known) is none

  _ = session.apply(:start)
  for _ in 0..2 { expect session.next_reason(known) == :prediction }
  expect session.progress() == Progress { missing: 8 }

  _ = session.apply(:need(2))
  expect session.next_reason(known) == :demand
  expect session.next_block(known) == Pick { block: 2, reason: :demand }
  expect session.next_reason(known) == :prediction
  expect session.next_block(known) == Pick { block: 5, reason: :prediction }
  expect session.next_reason(known) == :fill
}
