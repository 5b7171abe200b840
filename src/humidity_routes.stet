// The routes for humidity readings and the forecast.
import error
import json { Json }
import time { Timestamp }
import server/http { Created, Reply, Request, Response, SignedIn }
import server/verbs { Verbs }
import ./drying { Percent, Point }
import ./humidity { PointTooOld }
import ./state { database }
import ./times

pub fn add_routes(edit router: http.Router<Text>) {
  router.read("GET /humidity", show)
  router.write("POST /humidity/readings", add_reading)
  router.write("PUT /humidity/forecast", set_forecast)
}

data Figure is Json { at: Timestamp, percent: Percent }

fn figure(point: Point) -> Figure { Figure { at: times.stamp(point.at), percent: point.percent } }

data HumidityView {
  percent: Percent,
  drying_seconds: Int,
  latest_reading: Figure?,
  forecast: List<Figure>,
}

HumidityView is Json { writes_null = true }

fn show(_: SignedIn<Text>, request: Request) -> HumidityView {
  now = Clock.now().seconds()
  database.read(request, state => {
    percent = state.humidity.timeline(now, now).humidity_at(now)
    HumidityView {
      percent,
      drying_seconds: drying.drying_time(percent),
      latest_reading: state.humidity.latest_reading(now).map(figure),
      forecast: state.humidity.forecast_after(now).map(figure),
    }
  })
}

data NewReading is Json { percent: Percent, at: Timestamp? }

fn add_reading(staff: SignedIn<Text>, request: Request, new: NewReading) -> Response {
  database.write(request, staff, (state, tx) => {
    reading = Point { at: times.happened_at(new.at, tx.now), percent: new.percent }
    state.humidity.add_reading(reading)
    Created(figure(reading)).respond()
  })
}

type Figures = List<Figure> where it.size <= 1000, "must have at most 1,000 points"
data Forecast is Json { points: Figures }

fn set_forecast(staff: SignedIn<Text>, request: Request, forecast: Forecast) -> Response {
  points =
    forecast.points.map(given => Point { at: times.seconds(given.at), percent: given.percent })
  distinct_times = Set.of(points.map(point => point.at))
  error.check(distinct_times.size == points.size, "two points have the same time")
  database.write(request, staff, (state, tx) => {
    state.humidity.set_forecast(tx.now.seconds(), points) catch PointTooOld { at } {
      fail error.bad_request("the point at {times.for_message(at)} is more than 24 hours ago")
    }

    http.empty(204)
  })
}
