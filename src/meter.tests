test "a block is paid for by its own size, and idle time earns no more" {
  var meter = Meter(6), now = Clock.monotonic()
  for (size, delay) in [(3, 495ms), (3, 500ms), (1, 166_667us)] {
    now += meter.delay(now)
    meter.spend(size, now)
    expect meter.delay(now) == delay
  }

  now += 24h
  meter.spend(3, now)
  expect meter.delay(now) == 495ms
}

test "blocks that take less than a microsecond each aren't rounded up or down" {
  var meter = Meter(100_000_000_000), count = 0
  now = Clock.monotonic()
  while meter.delay(now) == 0s {
    meter.spend(50_000, now)
    count += 1
  }

  expect count == 10_001
  expect meter.delay(now) == 1us
}

type Pause = Duration where 0s <= it <= 20ms

test "no stretch of time has more than the limit allows" (rate: Rate, sends: [(Pause, BlockSize)]) {
  var meter = Meter(rate), now = Clock.monotonic(), begun = List<Begun>()
  for (pause, size) in sends {
    now += pause
    now += meter.delay(now)
    for first, earlier in begun {
      bytes = begun[first..].sum(block => block.size)
      expect i128(bytes) * 1_000_000 <= i128(rate) * (now - earlier.at + 10ms).micros()
    }

    meter.spend(size, now)
    begun.push(Begun { at: now, size })
  }
}

test "a sender that wakes up to 5 ms late loses nothing" (rate: Rate, sends: [(Pause, BlockSize)]) {
  began = Clock.monotonic()
  var meter = Meter(rate), now = began, bytes = 0
  for (pause, size) in sends {
    meter.spend(size, now)
    bytes += size
    if meter.delay(now) > 0s { now += meter.delay(now) + pause / 5 }
    expect (now - began).micros() <= bytes * 1_000_000 / rate
  }
}
