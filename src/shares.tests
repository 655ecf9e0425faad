import ./samples { dusk, outlook_at, run_of }

expect spare_energy(outlook_at(dusk, 1_000, hours: 10)) == 300 * 60
expect spare_energy(outlook_at(dusk, 699, hours: 10)) == 0

// An hour of the next morning's sun adds 400 Wh.
expect spare_energy(outlook_at(dusk, 1_000, hours: 15)) == (800 - 750 + 400) * 60

expect allowance(100, 1, 3) == 33 and allowance(100, 2, 3) == 66 and allowance(100, 0, 0) == 0

test "only what a room's own runs have yet to take is booked" {
  runs = [
    run_of("started", 10, dusk - 5, 8),
    run_of("later", 100, dusk + 60, 2),
    Run { ..run_of("elsewhere", 500, dusk, 60), room: "lab" },
  ]

  expect booked_energy("ward", runs, dusk) == 230
}
