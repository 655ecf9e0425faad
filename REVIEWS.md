# Reviews

## 2027-01-07, at ce87962
**Tried on the built server:** odd bodies, times and names; each role and a stranger; retries, also
across a kill; 40 requests at once; full memory; a journal cut short; data from before borrowing;
and the largest clinic with 1,346 withdrawn runs (the slowest refusal took 0.08 s). About 1,000
random outages were checked against a separate projection of the battery, with advice followed and
253 kills, and showed no wrong answer. Moving the clock was tried in the tests' simulation. A full
disk wasn't tried.

Each case below starts at 18:00, with an outage until 06:00 and a reading of 90%. The battery has
5,000 Wh and a floor of 20%, the limit is 2,000 W, and there's no sun.

| Room | Share | Equipment |
|-|-|-|
| pharmacy | 0 | fridge (80 W, essential) |
| maternity | 3 | oxygen (350 W, priority 1) |
| theatre | 3 | sterilizer (1,800 W, priority 2) |
| lab | 2 | centrifuge (200 W, priority 3) |
| ward | 2 | fan (60 W, priority 8), kettle (1,500 W, priority 9) |

### Bugs
1. **After the clock is set back, a yes can go over the wattage limit.**
   - Input: the sterilizer gets 20 minutes. At 18:05 the monitor reports 85%. The server restarts
     with its clock at 15:05, and the monitor reports 85% again. The sterilizer is now under
     `switch_off`, and nobody has stopped it. Ask for the kettle for 5 minutes.
   - Right answer: `switch_off`, for `over_wattage`, listing the sterilizer. It was running a moment
     ago, and rule 10 says that no yes goes over the limit even if all that's still to be switched
     off is on. NOTES.md also says that a withdrawn run counts from its start to its end, but here
     those times are by a clock that the server has just found it can't trust.
   - What it did: `yes`, from 15:05 to 15:11. With the sterilizer and the fridge that's 3,380 W, on
     the 2,000 W system that carries the vaccines.
2. **The status shows an old estimate for up to a minute after the last run is stopped** (minor).
   - Input: the fan gets 400 minutes, and the monitor goes silent. At 23:00 stop the fan, and get
     the status in that same minute.
   - Right answer: `battery` is null. README.md and NOTES.md say so once the last reading is over 30
     minutes old and nothing is permitted, since an old estimate could falsely reassure.
   - What it did: it showed a battery from the 18:00 reading, with 3,800 Wh and a `lasts_until` of
     10:01 two days later. At 23:01 it was null.

### For the owner to decide
Each of these follows NOTES.md, and was seen. Each could hurt someone.

1. **Oxygen can still be told to take a break for a kettle.** Make the kettle 1,600 W. Oxygen gets
   30 minutes, and the kettle books 15 from 18:31. Oxygen for 30 more gets `later`, at 19:00, and
   the kettle isn't mentioned. Only asking for 18:31 says to switch it off. Likewise, after 109
   minutes of oxygen, 59 more get a bare `no`, though `borrow` would keep it on. This is the open
   question in NOTES.md. The ticket asked for the permission's end in both cases.
2. **Oxygen that's permitted and running can be under `switch_off`.** Oxygen gets 30 minutes, and
   60 more from 18:31. A reading of 45% withdraws just the second run, so the status lists oxygen
   as both `permitted` and to `switch_off`. After a reading of 90%, asking for a 1,600 W kettle at
   18:32 is told to switch off that oxygen run. Staff who go by the name would stop a patient's
   oxygen early. Booking more time, as README.md now advises, makes this common.
3. **A nurse's slip in the date withdraws everything, and she can't undo it.** Oxygen is running,
   and she moves the outage's end two days too far. Oxygen is withdrawn, asking again gets `no`,
   and putting the date right gets 409 until a technician comes.
4. **Corrected watts don't count for a withdrawn run.** The centrifuge is withdrawn, the battery
   recovers, and a technician corrects it to 600 W. The kettle then gets a yes: 2,180 W if the
   centrifuge is still on.
5. **A clock that jumps ahead ends runs without a warning.** The sterilizer gets 20 minutes, and a
   reading arrives while the clock is 3 hours fast. With the clock put right, at 18:00, that run is
   `finished` and isn't under `switch_off`. After a new reading the kettle gets a yes beside it.
6. **If no technician ends an outage, the next one inherits its use.** Oxygen runs for 120 minutes.
   Three days later a nurse declares a new outage, and the reading is 90%. Oxygen for 120 minutes
   gets `no`, for `over_room_share`, since maternity is still charged 706 Wh.
7. **`no` can hide a start that's between quarter hours.** With the outage ending at 18:44 and the
   sterilizer on until 18:33, the kettle for 5 minutes gets `no`. Asking for 18:33 gets `yes`.
8. **With memory full, a lower reading can be refused,** even with the 48 MB that README.md asks
   for. One that has an `idempotency-key` and withdraws nothing gets 507, so `lasts_until` goes on
   from the older, higher reading. Readings without a key were taken.

## 2027-01-07, a second review, at 138a6e8
This one looked where the first didn't, and doesn't repeat its findings. The cases start from the
same clinic, time and reading.

**Tried on the built server:** a full disk, by failing its writes past a quota, with restarts and
with 200 runs that borrow; the data folder removed, replaced, reached through a link and opened
twice; odd token settings, and one name in two roles; a retry of a long reply; the edge of the
floor; equipment that's on without a permission; and README.md's example. In the tests' simulation:
changes that are refused while the clock is wrong, a failing disk, and a silent monitor.

Rule 8 held on the full disk, up to case 4 below. A removed or replaced data folder got 503, except
when it was replaced within a second or so of the store's creation. Then writes were acknowledged,
and were gone after a restart. No clinic would meet that, so it isn't counted as a bug.

### Bugs
1. **A clock that's found to be behind is forgotten if the call that finds it is refused.** Seen in
   the simulation.
   - Input: the centrifuge gets 120 minutes. At 18:05 the server loses power, and restarts with its
     clock ten years behind. The monitor reports 30%, and gets 409 `clock_behind`. The clock is put
     right before anyone gets the status. Ask for the kettle for 15 minutes.
   - Right answer: 409 `no_reading`, with the centrifuge under `switch_off`. NOTES.md says that once
     the clock is found behind, "every permission is withdrawn, and a new reading is needed". The
     server did find it, since it refused the reading for that reason.
   - What it did: `yes`, on the 90% from 18:00. The status had the centrifuge `running`, 4,476 Wh
     and no `below_floor_at`. At 30% the battery can't carry even the fridge until 06:00. The next
     reading puts this right. The same happens with the clock 3 hours behind, if the only call in
     that time is a nurse's request, which gets 409 `no_reading`.
2. **A request can get a yes while the battery is below its floor** (minor).
   - Input: make the battery 1,000 Wh, with 800 W of sun in every hour, and report 19%. Ask for the
     fan for 30 minutes.
   - Right answer: `no`. NOTES.md says so "while the battery is below its floor, even for a start
     after the sun would have filled it".
   - What it did: `yes`, and the status then had the fan permitted beside a `below_floor_at` of now.
     A booking for an hour later got a yes too, and another 19% withdrew neither. At 18% the answer
     was `no`. It takes enough sun to reach the floor in one minute, so the harm is small.

### For the owner to decide
Each of these was seen, and nothing in NOTES.md rules it out. Each could hurt someone.

1. **Rounding alone can withdraw oxygen.** Oxygen borrows for 434 minutes, and gets a yes. At 18:01
   the battery is just as planned, at 4,492 Wh, which the monitor has to round down to 89%. That
   withdraws all seven hours at once, for a shortfall of about 40 Wh at 06:00. A kettle then gets a
   yes. Any plan that comes within 1% of the floor is open to this.
2. **Equipment that's on without a permission is on no list, and isn't counted.** Each of these gets
   a yes, with nothing under `switch_off`:
   - Oxygen is listed as essential, so it's on. A technician gives it a priority, and the sterilizer
     is asked for: 2,230 W.
   - The sterilizer is running when the grid comes back, and a technician ends the outage. The grid
     fails again at once, a new outage is declared, and the kettle is asked for: 3,380 W.
   - The kettle's time is up, nobody has said that it's off, and the sterilizer is asked for:
     3,380 W. A withdrawn run also leaves `switch_off` at its end, though nobody has stopped it.
3. **With the disk full, the status doesn't warn that the fridge is in danger.** With nothing
   permitted, a reading of 25% gets 507, even without a key or from a technician. The status goes on
   showing 90% and a `lasts_until` 44 hours away, when the floor is about 3 hours away. `/healthz`
   says `ok`. This is wider than case 8 above, where readings without a key were taken.
4. **With the disk full, stops can use up the reserve that a withdrawal needs.** With 200 runs
   permitted, 50 stops were saved. Then a stop and a reading of 10% both got 507, and 150 runs
   stayed permitted. Sent before the stops, that reading withdrew all 200.
5. **A nurse can raise her room's allowance by extending the outage.** With the sun in README.md's
   example, and at 20:29, the ward has 532 Wh and the kettle for 70 minutes gets `no`. She moves the
   outage's end to 7 days ahead. The ward now has 2,632 Wh, counting a week's sun, and the kettle
   gets a yes from tonight's battery. Oxygen for 300 minutes is then refused as `battery_too_low`,
   and told to switch off the kettle.
6. **A silent monitor lets a booking start, but doesn't let oxygen stay on.** With no reading after
   18:00, a sterilizer that was booked for 05:00 keeps its permission, on an estimate that's 11
   hours old. But oxygen that has 60 minutes, and asks for more at 18:55, gets 409 `no_reading`.
   Only a technician can report a level by hand, so at night that may mean a break.
7. **Correcting the clock by two minutes withdraws oxygen.** Oxygen gets 120 minutes, and the
   monitor reports 88% at 18:10. The clock is set back to 18:08, and it reports 88% again. Oxygen is
   now under `switch_off`, with ample energy, and nothing says that the clock was the cause.
