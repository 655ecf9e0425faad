// The routes by which a technician describes the clinic.
import error
import json { Json }
import server/http { Request, Response, SignedIn }
import server/verbs { Verbs }
import ./access { Technician }
import ./forecast { Percent, Priority, System, WattHours, Watts }
import ./live
import ./state { database, Equipment, Importance, Keep, Name, Room, Share }

pub fn add_routes(edit router: http.Router<Text>) {
  router.read("GET /setup", show_setup)
  router.write("PUT /system", put_system)
  router.write("PUT /rooms/:name", put_room)
  router.write("DELETE /rooms/:name", delete_room)
  router.write("PUT /equipment/:name", put_equipment)
  router.write("DELETE /equipment/:name", delete_equipment)
}

data SystemBody is Json {
  capacity_wh: WattHours,
  floor_percent: Percent,
  max_watts: Watts,
  solar_watts: [Watts; 24],
}

data RoomBody is Json { share: Share, keep_wh: Keep = 0 }

type Draw = Watts where it > 0
data NewEquipment is Json { room: Name, watts: Draw, essential: Bool = false, priority: Priority? }
data EquipmentView is Json { room: Text, watts: Watts, essential: Bool, priority: Priority? }

data Setup { system: SystemBody?, rooms: Map<Text, RoomBody>, equipment: Map<Text, EquipmentView> }
Setup is Json { writes_null = true }

fn show_setup(_: SignedIn<Text>, request: Request) -> Setup {
  database.read(request, state => Setup {
    system: state.system.map(system => body_of(system)),
    rooms: Map.of(
      state.rooms.all().to_list(),
      ((name, room)) => (name, RoomBody { share: room.share, keep_wh: room.keep_wh }),
    ),
    equipment: Map.of(state.equipment.all().to_list(), ((name, item)) => (name, view_of(item))),
  })
}

fn body_of(system: System) -> SystemBody {
  System { capacity_wh, floor_percent, max_watts, solar_watts } = system
  SystemBody { capacity_wh, floor_percent, max_watts, solar_watts }
}

fn view_of(item: Equipment) -> EquipmentView {
  priority: Priority? = if item.importance is :rationed(rank) { rank } else { none }
  EquipmentView { room: item.room, watts: item.watts, essential: priority is none, priority }
}

fn put_system(by: Technician, request: Request, new: SystemBody) -> Response {
  SystemBody { capacity_wh, floor_percent, max_watts, solar_watts } = new
  system = System { capacity_wh, floor_percent, max_watts, solar_watts }
  live.save(by.caller, request, (state, _) => state.set_system(system))
}

fn put_room(by: Technician, request: Request, name: Name, new: RoomBody) -> Response {
  room = Room { share: new.share, keep_wh: new.keep_wh }
  live.save(by.caller, request, (state, _) => state.rooms.put(name, room))
}

fn delete_room(by: Technician, request: Request, name: Name) -> Response {
  live.save(by.caller, request, (state, _) => {
    if not state.rooms.has(name) { fail error.not_found() }
    state.rooms.remove(name)
  })
}

fn put_equipment(by: Technician, request: Request, name: Name, new: NewEquipment) -> Response {
  importance: Importance = match (new.essential, new.priority) {
    (true, none) => :essential
    (false, some(priority)) => :rationed(priority)
    else => fail error.bad_request("Equipment is either essential or has a priority.")
  }

  live.save(by.caller, request, (state, _) => {
    state.put_equipment(name, Equipment { room: new.room, watts: new.watts, importance })
  })
}

fn delete_equipment(by: Technician, request: Request, name: Name) -> Response {
  live.save(by.caller, request, (state, _) => {
    if not state.equipment.has(name) { fail error.not_found() }
    state.equipment.remove(name)
  })
}
