// What may go in the kiln, and how it comes out. burnout_times.tests has when that may happen.
import tasks
import server/scenarios { wait }
import ./studio {
  add_piece, cancel_load, dip, dry_shell, finish_load, friday, is_conflict, january, load, now,
  outcome, read_humidity, set_kiln, staff, stage, with_server, with_shop,
}

with scenarios

test "a burnout takes no more than the kiln's count or volume" {
  with_server(() => {
    ids = [1, 1, 1, 99, 100].map(volume_ml => dry_shell(volume_ml: volume_ml))
    [a, b, c, big, bigger] = ids else panic("there are five")
    expect outcome(load([a])) == "no_kiln"
    _ = set_kiln(2, 100)
    expect outcome(load([a, b, c])) == "over_capacity"
      and outcome(load([a, bigger])) == "over_capacity"
    expect load([]).status() == 400 and load([a, a]).status() == 400
    expect load([a, "nothing"]).status() == 404 and stage(a) == "coated"
    expect outcome(load([a, big])) == "ok" and stage(a) == "in_kiln"

    // Nor can a later edit put it over.
    expect outcome(set_kiln(1, 100)) == "over_capacity"
      and outcome(set_kiln(2, 99)) == "over_capacity"
    expect outcome(staff().patch("/pieces/{a}", `{"volume_ml":2}`)) == "in_kiln"
    expect outcome(staff().delete("/pieces/{a}")) == "in_kiln"
    expect outcome(load([b])) == "kiln_busy"

    wait(8h)
    expect outcome(finish_load()) == "ok" and stage(a) == "burned_out" and stage(b) == "coated"
    expect outcome(finish_load()) == "kiln_empty" and outcome(load([a])) == "wrong_stage"
  })
}

test "a shell goes in only once its last coat is on, and dry" {
  with_server(() => {
    read_humidity(50)
    _ = set_kiln(2, 5000)
    id = add_piece("ann")
    expect outcome(load([id])) == "wrong_stage"
    _ = dip(id)
    wait(3h + 59m)
    expect outcome(load([id])) == "still_wet"
    wait(2m)
    expect outcome(load([id])) == "ok"
  })
}

test "a load with several faults is refused for its time, then its pieces in turn, then the kiln" {
  with_shop(friday("09:00"), () => {
    _ = set_kiln(1, 1_000_000)
    (a, b, c) = (dry_shell(), dry_shell(), dry_shell())
    (wet, bare) = (dry_shell(dry_at: january("06 11:00:00")), add_piece("ann"))
    expect outcome(load([a], january("06 08:00:00"))) == "ok"

    ahead = load(["unknown"], january("09 09:00:00"))
    expect ahead.status() == 400 and outcome(ahead) == "in_the_future"
    at = january("06 09:00:00")
    expect load(["unknown"], at).status() == 404
    expect is_conflict(load([bare, wet], at), "wrong_stage")
    expect is_conflict(load([wet, bare], at), "still_wet")
    expect is_conflict(load([b, c], at), "kiln_busy")

    expect outcome(cancel_load()) == "ok"
    expect is_conflict(load([b, c], at), "over_capacity")
    expect stage(b) == "coated" and stage(c) == "coated"
  })
}

test "with no kiln or an empty one, there's nothing to finish or cancel" {
  with_server(() => {
    expect is_conflict(finish_load(), "no_kiln") and is_conflict(cancel_load(), "no_kiln")
    _ = set_kiln(1, 1000)
    expect is_conflict(finish_load(), "kiln_empty") and is_conflict(cancel_load(), "kiln_empty")
    ahead = finish_load(now() + 24h)
    expect ahead.status() == 400 and outcome(ahead) == "in_the_future"
  })
}

test "a canceled burnout's shells wait for another" {
  with_server(() => {
    _ = set_kiln(2, 100)
    ids = [dry_shell(volume_ml: 1)]
    _ = load(ids)
    expect staff().get("/kiln").text_at("burnout.pieces.0") == ids[0]
    expect cancel_load().json_at("burnout") == "null"
    expect stage(ids[0]) == "coated" and outcome(load(ids)) == "ok"
  })
}

test "when two people load the kiln at once, only one load goes in" {
  with_server(() => {
    _ = set_kiln(1, 100)
    ids = List.filled_by(2, _ => dry_shell(volume_ml: 1))
    outcomes = simulate(only: [], () => tasks.map_index(2, i => outcome(load([ids[i]]))))
    expect outcomes.sorted() == ["kiln_busy", "ok"]
    expect ids.map(id => stage(id)).sorted() == ["coated", "in_kiln"]
  })
}
