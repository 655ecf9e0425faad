# Reviews

## 2027-01-07, at ce87962
**Tried on the built server:** odd bodies, times and names; each role and a stranger; retries, also
across a kill; 40 requests at once; full memory; a journal cut short; data from before borrowing;
and the largest clinic with 1,346 withdrawn runs (the slowest refusal took 0.08 s). About 1,000
random outages were checked against a separate projection of the battery, with advice followed and
253 kills, and showed no wrong answer. Moving the clock was tried in the tests' simulation. A full
disk wasn't tried.

Each case below starts at 18:00, with an outage until 06:00 and a reading of 90%. The battery has
5,000 Wh and a floor of 20%, the limit is 2,000 W, and there's no sun.

| Room | Share | Equipment |
|-|-|-|
| pharmacy | 0 | fridge (80 W, essential) |
| maternity | 3 | oxygen (350 W, priority 1) |
| theatre | 3 | sterilizer (1,800 W, priority 2) |
| lab | 2 | centrifuge (200 W, priority 3) |
| ward | 2 | fan (60 W, priority 8), kettle (1,500 W, priority 9) |

### Bugs
1. **After the clock is set back, a yes can go over the wattage limit.**
   - Input: the sterilizer gets 20 minutes. At 18:05 the monitor reports 85%. The server restarts
     with its clock at 15:05, and the monitor reports 85% again. The sterilizer is now under
     `switch_off`, and nobody has stopped it. Ask for the kettle for 5 minutes.
   - Right answer: `switch_off`, for `over_wattage`, listing the sterilizer. It was running a moment
     ago, and rule 10 says that no yes goes over the limit even if all that's still to be switched
     off is on. NOTES.md also says that a withdrawn run counts from its start to its end, but here
     those times are by a clock that the server has just found it can't trust.
   - What it did: `yes`, from 15:05 to 15:11. With the sterilizer and the fridge that's 3,380 W, on
     the 2,000 W system that carries the vaccines.
2. **The status shows an old estimate for up to a minute after the last run is stopped** (minor).
   - Input: the fan gets 400 minutes, and the monitor goes silent. At 23:00 stop the fan, and get
     the status in that same minute.
   - Right answer: `battery` is null. README.md and NOTES.md say so once the last reading is over 30
     minutes old and nothing is permitted, since an old estimate could falsely reassure.
   - What it did: it showed a battery from the 18:00 reading, with 3,800 Wh and a `lasts_until` of
     10:01 two days later. At 23:01 it was null.

### For the owner to decide
Each of these follows NOTES.md, and was seen. Each could hurt someone.

1. **Oxygen can still be told to take a break for a kettle.** Make the kettle 1,600 W. Oxygen gets
   30 minutes, and the kettle books 15 from 18:31. Oxygen for 30 more gets `later`, at 19:00, and
   the kettle isn't mentioned. Only asking for 18:31 says to switch it off. Likewise, after 109
   minutes of oxygen, 59 more get a bare `no`, though `borrow` would keep it on. This is the open
   question in NOTES.md. The ticket asked for the permission's end in both cases.
2. **Oxygen that's permitted and running can be under `switch_off`.** Oxygen gets 30 minutes, and
   60 more from 18:31. A reading of 45% withdraws just the second run, so the status lists oxygen
   as both `permitted` and to `switch_off`. After a reading of 90%, asking for a 1,600 W kettle at
   18:32 is told to switch off that oxygen run. Staff who go by the name would stop a patient's
   oxygen early. Booking more time, as README.md now advises, makes this common.
3. **A nurse's slip in the date withdraws everything, and she can't undo it.** Oxygen is running,
   and she moves the outage's end two days too far. Oxygen is withdrawn, asking again gets `no`,
   and putting the date right gets 409 until a technician comes.
4. **Corrected watts don't count for a withdrawn run.** The centrifuge is withdrawn, the battery
   recovers, and a technician corrects it to 600 W. The kettle then gets a yes: 2,180 W if the
   centrifuge is still on.
5. **A clock that jumps ahead ends runs without a warning.** The sterilizer gets 20 minutes, and a
   reading arrives while the clock is 3 hours fast. With the clock put right, at 18:00, that run is
   `finished` and isn't under `switch_off`. After a new reading the kettle gets a yes beside it.
6. **If no technician ends an outage, the next one inherits its use.** Oxygen runs for 120 minutes.
   Three days later a nurse declares a new outage, and the reading is 90%. Oxygen for 120 minutes
   gets `no`, for `over_room_share`, since maternity is still charged 706 Wh.
7. **`no` can hide a start that's between quarter hours.** With the outage ending at 18:44 and the
   sterilizer on until 18:33, the kettle for 5 minutes gets `no`. Asking for 18:33 gets `yes`.
8. **With memory full, a lower reading can be refused,** even with the 48 MB that README.md asks
   for. One that has an `idempotency-key` and withdraws nothing gets 507, so `lasts_until` goes on
   from the older, higher reading. Readings without a key were taken.
