import json
import time { Date }
import ./plain_hours { Sketch, is_plainly_open, parse_hours, utc }
import ./studio { hours_json }

fn denver(week: Str, dates: Str = `{}`) -> Calendar {
  Calendar(parse_hours(hours_json(week, dates)))
}

test "a period includes its start but not its end" {
  shop = denver(`{"fri":["13:00-17:00","08:00-12:00"]}`)
  expect shop.next_open(utc("2027-01-08T07:59:59-07:00")) == utc("2027-01-08T08:00:00-07:00")
  expect shop.next_open(utc("2027-01-08T11:59:59-07:00")) == utc("2027-01-08T11:59:59-07:00")
  expect shop.next_open(utc("2027-01-08T12:00:00-07:00")) == utc("2027-01-08T13:00:00-07:00")
  expect shop.next_open(utc("2027-01-08T17:00:00-07:00")) == utc("2027-01-15T08:00:00-07:00")
}

test "a time that the clocks repeat is open both times" {
  shop = denver(`{"sun":["01:00-01:30"]}`)
  expect shop.next_open(utc("2027-11-07T00:00:00-06:00")) == utc("2027-11-07T01:00:00-06:00")
  expect shop.next_open(utc("2027-11-07T01:30:00-06:00")) == utc("2027-11-07T01:00:00-07:00")
}

test "clocks that go forward can cut a stretch short, or join two" {
  night = utc("2027-03-14T00:00:00-07:00")
  cut = denver(`{"sun":["02:50-03:05"]}`)
  expect cut.next_open(night) == utc("2027-03-14T03:00:00-06:00")
  expect cut.next_open_for(night, 900) == utc("2027-03-21T02:50:00-06:00")

  joined = denver(`{"sun":["00:00-02:00","03:00-04:00"]}`)
  expect joined.open_until(night, night + 86_400) == utc("2027-03-14T04:00:00-06:00")
}

test "a long closure ends at an extra shift, and the first and last dates may be listed" {
  var dates = json.object().put("0000-01-01", List<Text>()).put("9999-12-31", List<Text>())
  for week in 0..900 {
    dates = dates.put("{Date.from_day_number(20_829 + 7 * week)}", List<Text>())
  }

  shift: List<Text> = ["10:00-11:00"]
  shop = denver(`{"mon":["08:00-08:15"]}`, dates.put("2040-07-04", shift).finish())
  expect shop.next_open(utc("2027-01-08T00:00:00Z")) == utc("2040-07-04T10:00:00-06:00")
  expect shop.next_open(utc("2040-07-05T00:00:00Z")) == utc("2044-04-11T08:00:00-06:00")
}

test "any hours are open just when the zone's clocks are within a period" (sketch: Sketch) {
  hours = sketch.hours()
  shop = Calendar(hours)

  // Nothing changes within one of these steps. A date or the clocks may cost the shop its only
  // period of the week, so the list goes on for three.
  step = 300
  is_open =
    List.filled_by(22 * 288, i => is_plainly_open(hours, shop.zone, sketch.start() + i * step))
  var opens = 0, closes = is_open.size, has_room = 0
  for i in reverse 0..is_open.size {
    if is_open[i] { opens = i } else { closes = i }
    if closes >= i + 3 { has_room = i }
    if i >= 3 * 288 { continue }

    (start, at) = (sketch.start(), sketch.start() + i * step)
    expect shop.next_open(at) == start + opens * step
    expect shop.next_open(at + step - 1) == max(at + step - 1, start + opens * step)
    expect shop.open_until(at, at + 3 * 3600) == min(at + 3 * 3600, start + closes * step)
    expect shop.next_open_for(at, 900) == start + has_room * step
  }
}
