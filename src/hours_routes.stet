// The routes for the shop's working hours.
import error
import tzdata
import server/http { Request, Response, SignedIn }
import server/verbs { Verbs }
import ./hours { Hours }
import ./state { database }

pub fn add_routes(edit router: http.Router<Text>) {
  router.read("GET /hours", show)
  router.write("DELETE /hours", remove)

  // A thousand full dates are over the usual limit if they're indented.
  router.with(http.Options { max_body: 1 << 20 }, group => {
    // allow(mass-assignment): staff set every field of the hours
    group.write("PUT /hours", replace_all)
  })
}

fn show(_: SignedIn<Text>, request: Request) -> Hours {
  database.read(request, state => error.found(state.hours()))
}

fn replace_all(staff: SignedIn<Text>, request: Request, hours: Hours) -> Response {
  _ = error.check_field("zone", tzdata.load(hours.zone), "must be an IANA time zone")
  database.write(request, staff, (state, _) => {
    state.set_hours(hours)
    http.json_of(200, hours)
  })
}

fn remove(staff: SignedIn<Text>, request: Request) -> Response {
  database.write(request, staff, (state, _) => {
    state.set_hours(none)
    http.empty(204)
  })
}
