import ./samples { dusk, outlook_at, run_of, small_system }

test "the sun follows Kenyan time" {
  expect small_system().sun(5 * 60 - 1) == 0 and small_system().sun(5 * 60) == 400
  expect small_system().sun(13 * 60 - 1) == 400 and small_system().sun(13 * 60) == 0
}

test "a run may use all that the refrigerator doesn't need, and no more" {
  // Of 1,000 Wh, 200 are below the floor and the refrigerator needs 500.
  outlook = outlook_at(dusk, 1_000, hours: 10)
  expect outlook.shortage([run_of("sterilizer", 600, dusk, 30)]) is none
  expect outlook.shortage([run_of("sterilizer", 601, dusk, 30)]) == :battery_too_low
}

test "tomorrow's sun doesn't carry the refrigerator through tonight" {
  // The 14 hours until 08:00 take 700 Wh.
  expect outlook_at(dusk, 900, hours: 22).shortage([]) is none
  expect outlook_at(dusk, 899, hours: 22).shortage([]) == :battery_too_low
}

test "sun that a full battery can't store is lost" {
  // It's full at 16:00, and so has 800 Wh for the 16 hours until 08:00.
  outlook = outlook_at(dusk - 10 * 60, 1_000, hours: 24)
  expect outlook.shortage([]) is none
  expect outlook.shortage([run_of("lamp", 1, dusk, 1)]) == :battery_too_low
}

test "the wattage limit counts the refrigerator, and only runs that overlap" {
  outlook = outlook_at(dusk, 1_000, hours: 1)
  first = run_of("sterilizer", 900, dusk, 10)
  expect outlook.shortage([first, run_of("lamp", 50, dusk + 9, 10)]) is none
  expect outlook.shortage([first, run_of("lamp", 51, dusk + 9, 10)]) == :over_wattage
  expect outlook.shortage([first, run_of("kettle", 950, dusk + 10, 10)]) is none
}

test "a run that outlasts the outage is planned to its end" {
  outlook = outlook_at(dusk, 1_000, hours: 1)
  expect outlook.shortage([run_of("heater", 350, dusk, 120)]) is none
  expect outlook.shortage([run_of("heater", 350, dusk, 121)]) == :battery_too_low
}

test "only the rest of a run that has started is counted" {
  outlook = outlook_at(dusk, 1_000, hours: 1)
  runs = [run_of("done", 900, dusk - 60, 60), run_of("lamp", 10, dusk - 60, 62)]
  expect outlook.charges(runs, 3) == [60_000, 59_940, 59_880, 59_830]
}

test "how long the battery lasts is known for 7 days, that last minute included" {
  (week, floor) = (7 * 24 * 60, 200 * 60)
  system = System { ..small_system(), solar_watts: [49; 24] }
  outlook = Outlook { ..outlook_at(dusk, 0, hours: 1), system }
  expect Outlook { ..outlook, charge: floor + week - 1 }.lasts_until([]) == dusk + week
  expect Outlook { ..outlook, charge: floor + week }.lasts_until([]) is none
}

test "the battery lasts until it first goes below its floor, though the sun then fills it" {
  expect outlook_at(dusk, 899, hours: 1).lasts_until([]) == dusk + 14 * 60 - 1
  expect outlook_at(dusk, 900, hours: 1).lasts_until([]) is none
  expect outlook_at(dusk - 6 * 60, 199, hours: 1).lasts_until([]) == dusk - 6 * 60
}
