import ./geometry { zero }

test "a new id on every tick is remembered for just the time that was set, in bounded room" {
  settings = Settings { seed: 1, memory_ms: each(1, 7, 100) }
  var memory = Memory()
  for now in 0..1000 {
    memory.keep(now, zero, now)
    memory.tidy(now, settings)
    oldest = max(now - settings.memory_ms, 0)
    expect memory.place(oldest, now, settings) == zero
    expect memory.place(oldest - 1, now, settings) is none
    expect memory.sightings.size <= 2 * settings.memory_ms
  }
}
