// The routes by which a technician describes the clinic.
import json { Json }
import server/http { Request, Response }
import server/verbs { Verbs }
import ./access { Technician }
import ./state { database, Name, Room, Share }

pub fn add_routes(edit router: http.Router<Text>) { router.write("PUT /rooms/:name", put_room) }

data NewRoom is Json { share: Share }

fn put_room(by: Technician, request: Request, name: Name, new: NewRoom) -> Response {
  database.write(request, by.caller, (state, _) => {
    state.rooms.put(name, Room { share: new.share })
    http.empty(204)
  })
}
