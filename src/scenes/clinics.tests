// The clinics that scenes start from.
import json
import server/scenarios { move_clock }
import ./staff {
  System, ask, nurse, plan_outage, put_setup, put_system, report, technician, today_at, tomorrow_at,
}

// The battery has 1,000 Wh and a floor of 20%, the limit is 1,000 W, and there's no sun.
pub fn set_up_clinic() {
  expect put_system(System {}).status() == 204
  put_setup("/rooms/ward", `{"share":1}`)
  put_setup("/equipment/fridge", `{"room":"ward","watts":50,"essential":true}`)
  put_setup("/equipment/sterilizer", `{"room":"ward","watts":800,"priority":1}`)
  put_setup("/equipment/lamp", `{"room":"ward","watts":40,"priority":2}`)
  put_setup("/equipment/fan", `{"room":"ward","watts":120,"priority":3}`)
}

// A full battery has 300 Wh to spare: 200 are below the floor, and the refrigerator needs 500.
pub fn begin_outage() {
  set_up_clinic()
  expect plan_outage(technician(), today_at("22:00")).status() == 200
  expect report(100).status() == 200
}

pub fn add_lab(share: Int) {
  put_setup("/rooms/lab", json.object().put("share", share).finish())
  put_setup("/equipment/centrifuge", `{"room":"lab","watts":200,"priority":2}`)
}

pub const large_system = System { capacity_wh: 5_000, max_watts: 2_000 }

pub fn set_up_large_clinic_at_dusk() {
  move_clock(6h)
  expect put_system(large_system).status() == 204
  put_setup("/rooms/ward", `{"share":1}`)
  put_setup("/equipment/fridge", `{"room":"ward","watts":80,"essential":true}`)
  put_setup("/equipment/sterilizer", `{"room":"ward","watts":1800,"priority":2}`)
  put_setup("/equipment/kettle", `{"room":"ward","watts":1500,"priority":5}`)
  put_setup("/equipment/fan", `{"room":"ward","watts":60,"priority":8}`)
  put_setup("/equipment/heater", `{"room":"ward","watts":500,"priority":9}`)
}

// The sterilizer was to run from 18:00 to 18:41, and nobody has stopped it. Returns that run's id.
pub fn withdraw_sterilizer() -> Text {
  set_up_large_clinic_at_dusk()
  expect plan_outage(nurse(), tomorrow_at("06:00")).status() == 200
  expect report(70).status() == 200
  expect ask("sterilizer", 40).text_at("run.ends_at") == today_at("18:41")
  report(60).text_at("switch_off.0.id")
}

// It's 18:00, and 2,540 Wh are spare until 06:00, which is 254 Wh for each share.
pub fn begin_outage_in_five_rooms() {
  move_clock(6h)
  expect put_system(large_system).status() == 204
  for (room, share) in [
    ("pharmacy", 0),
    ("maternity", 3),
    ("theatre", 3),
    ("lab", 2),
    ("ward", 2),
  ] {
    put_setup("/rooms/{room}", json.object().put("share", share).finish())
  }

  put_setup("/equipment/fridge", `{"room":"pharmacy","watts":80,"essential":true}`)
  put_setup("/equipment/oxygen", `{"room":"maternity","watts":350,"priority":1}`)
  put_setup("/equipment/sterilizer", `{"room":"theatre","watts":1800,"priority":2}`)
  put_setup("/equipment/centrifuge", `{"room":"lab","watts":200,"priority":3}`)
  put_setup("/equipment/fan", `{"room":"ward","watts":60,"priority":8}`)
  put_setup("/equipment/kettle", `{"room":"ward","watts":1500,"priority":9}`)
  expect plan_outage(nurse(), tomorrow_at("06:00")).status() == 200
  expect report(90).status() == 200
}

// The kettle doesn't fit beside the oxygen.
pub fn begin_outage_with_large_kettle() {
  begin_outage_in_five_rooms()
  put_setup("/equipment/kettle", `{"room":"ward","watts":1600,"priority":9}`)
}
