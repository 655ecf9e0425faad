# Clinic Battery Rations

An HTTP service that rations a clinic's battery during an outage, and protects the vaccine
refrigerator before it lets other equipment run. A technician describes the clinic, a monitor
reports the battery's level, and nurses ask to run things. One server serves one clinic. It switches
nothing itself: staff act on its answers.

## Running it
Build it with `stet build`. Each role has a list of `name:token` pairs, separated by commas. Use
random tokens of at least 16 characters, and restart to change them.

    export TECHNICIAN_TOKENS=otieno:replace-this-technician-token
    export NURSE_TOKENS=amina:replace-this-nurse-token
    export MONITOR_TOKENS=meter:replace-this-monitor-token
    tmp/main

It listens on `HOST`:`PORT` (127.0.0.1:8080), and keeps its data in the folder `DATA` (data). It
speaks plain HTTP, so put a proxy with TLS in front of it before others can reach it.

In another shell:

    as() { curl -s -w '\n' -H "Authorization: Bearer [REDACTED]" -X "$2" "127.0.0.1:8080$3" ${4:+--json "$4"}; }

    as technician PUT /system '{"capacity_wh": 5000, "floor_percent": 20, "max_watts": 2000,
      "solar_watts": [0,0,0,0,0,0,0,50,150,300,400,500,500,500,400,300,150,50,0,0,0,0,0,0]}'
    as technician PUT /rooms/pharmacy '{"share": 0}'
    as technician PUT /rooms/theatre '{"share": 3}'
    as technician PUT /rooms/ward '{"share": 1}'
    as technician PUT /equipment/fridge '{"room": "pharmacy", "watts": 80, "essential": true}'
    as technician PUT /equipment/sterilizer '{"room": "theatre", "watts": 1800, "priority": 1}'
    as technician PUT /equipment/fan '{"room": "ward", "watts": 150, "priority": 5}'

    as nurse PUT /outage "{\"until\": \"$(date -u -d '+10 hours' +%FT%TZ)\"}"
    as monitor POST /readings '{"percent": 90}'
    as nurse POST /requests '{"equipment": "fan", "minutes": 60}'         # yes
    as nurse POST /requests '{"equipment": "sterilizer", "minutes": 40}'  # switch off the fan
    as monitor POST /readings '{"percent": 15}'                           # the fan is withdrawn

## Routes
| Route | Who | What it does |
|-|-|-|
| `PUT /system` | technician | Sets the battery's size, the floor that it's never planned to go below, the wattage limit, and a cautious solar estimate for each hour of the Kenyan day |
| `PUT`, `DELETE /rooms/:name` | technician | `share` is the room's weight in the spare energy, from 0 to 1,000 |
| `PUT`, `DELETE /equipment/:name` | technician | Equipment is `essential` (always on), or has a `priority` from 1 (most important) to 100. Give `watts` as drawn from the battery, with the inverter's losses |
| `PUT /outage` | nurse, technician | Declares an outage or moves its planned end, `until`. Only a technician may bring that forward |
| `DELETE /outage` | technician | Says that the grid is back |
| `POST /readings` | monitor, technician | Reports the battery's level, as a whole `percent`, rounded down |
| `POST /requests` | nurse, technician | Asks to run `equipment` for `minutes`, now or at `start_at` |
| `POST /runs/:id/stop` | nurse, technician | Says that a run is switched off, or won't be started |
| `GET /status` | all three | The projected battery, each room's share, what's `permitted`, and what was withdrawn and is to `switch_off` |
| `GET /setup`, `GET /runs/:id` | all three | What the technician listed, and what became of a permission |
| `GET /healthz` | anyone | Whether the server is up |

Readings and changes to the outage answer with the status. Names have up to 40 lower-case letters,
digits and hyphens, and a path with any other name gets 404. Times are RFC 3339. To retry a write
safely, send an `idempotency-key` header.

A request's `answer` is one of these. All but the first have a `reason`: `battery_too_low`,
`over_wattage`, `over_room_share`, `already_permitted` or `too_many_runs` (200 are permitted).

| `answer` | Meaning |
|-|-|
| `yes` (201) | Go ahead. `run` has the permission's `id` and its times |
| `switch_off` | Stop the listed runs, and ask again. If waiting would also do, `start_at` says until when |
| `later` | It fits at `start_at`. Nothing is held until you ask again with that `start_at` |
| `no` | Neither would help before `grid_due_at` |

## What's proved
These hold for every input, given the setup, the battery's estimate and the room's allowance:
- A request gets a yes exactly when the projected battery stays at or above its floor through the
  outage with the essential loads on, the total draw stays within the wattage limit in every minute,
  the room stays within what's left of its allowance, and the equipment isn't already permitted then.
- No route can save a set of permissions that breaks the floor or the wattage limit. That's also
  checked on every save.
- Under such a plan, a real battery that starts no lower than the estimate, gets no less sun and
  gives no more power than planned stays at or above its floor until the planned end.
- Nothing is withdrawn from a safe plan. No run is withdrawn while a less important one is kept, and
  the most important run that's withdrawn couldn't have been kept with the rest.
- A later start is the first quarter hour that would be allowed. A list to switch off has only less
  important runs, and without them the request is allowed. A `no` means that no quarter hour would
  do, and nor would switching off all that's less important.

## What's only tested
- Keeping the battery's estimate and each room's use up to date between readings, and putting a
  projection's inputs and each room's allowance together, against a model of the clinic. (The sums
  for essential watts, spare energy and booked energy, and the division by shares, are proved.)
- That everything on a list to switch off is really in the way.
- Who may call each route. That only a technician changes the setup or shortens an outage, and that
  the essential loads alone are within the wattage limit, are also checked on every save.
- The JSON and its times, requests that race, and keeping what was reported through crashes, power
  cuts and disk faults.
- The largest clinic, whose slowest request took about 0.2 s.
