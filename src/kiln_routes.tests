// What may go in the kiln, and how it comes out. burnout_times.tests has when that may happen.
import tasks
import server/scenarios { wait }
import ./studio {
  add_piece, cancel_load, dip, dry_shell, finish_load, load, outcome, read_humidity, set_kiln,
  staff, stage, with_server,
}

with scenarios

test "a burnout takes no more than the kiln's count or volume" {
  with_server(() => {
    ids = [1, 1, 1, 99, 100].map(volume_ml => dry_shell(volume_ml: volume_ml))
    [a, b, c, big, bigger] = ids else panic("there are five")
    expect outcome(load([a])) == "no_kiln"
    _ = set_kiln(2, 100)
    expect outcome(load([a, b, c])) == "over_capacity"
      and outcome(load([a, bigger])) == "over_capacity"
    expect load([]).status() == 400 and load([a, a]).status() == 400
    expect load([a, "nothing"]).status() == 404 and stage(a) == "coated"
    expect outcome(load([a, big])) == "ok" and stage(a) == "in_kiln"

    // Nor can a later edit put it over.
    expect outcome(set_kiln(1, 100)) == "over_capacity"
      and outcome(set_kiln(2, 99)) == "over_capacity"
    expect outcome(staff().patch("/pieces/{a}", `{"volume_ml":2}`)) == "in_kiln"
    expect outcome(staff().delete("/pieces/{a}")) == "in_kiln"
    expect outcome(load([b])) == "kiln_busy"

    wait(8h)
    expect outcome(finish_load()) == "ok" and stage(a) == "burned_out" and stage(b) == "coated"
    expect outcome(finish_load()) == "kiln_empty" and outcome(load([a])) == "wrong_stage"
  })
}

test "a shell goes in only once its last coat is on, and dry" {
  with_server(() => {
    read_humidity(50)
    _ = set_kiln(2, 5000)
    id = add_piece("ann")
    expect outcome(load([id])) == "wrong_stage"
    _ = dip(id)
    wait(3h + 59m)
    expect outcome(load([id])) == "still_wet"
    wait(2m)
    expect outcome(load([id])) == "ok"
  })
}

test "a canceled burnout's shells wait for another" {
  with_server(() => {
    _ = set_kiln(2, 100)
    ids = [dry_shell(volume_ml: 1)]
    _ = load(ids)
    expect staff().get("/kiln").text_at("burnout.pieces.0") == ids[0]
    expect cancel_load().json_at("burnout") == "null"
    expect stage(ids[0]) == "coated" and outcome(load(ids)) == "ok"
  })
}

test "when two people load the kiln at once, only one load goes in" {
  with_server(() => {
    _ = set_kiln(1, 100)
    ids = List.filled_by(2, _ => dry_shell(volume_ml: 1))
    outcomes = simulate(only: [], () => tasks.map_index(2, i => outcome(load([ids[i]]))))
    expect outcomes.sorted() == ["kiln_busy", "ok"]
    expect ids.map(id => stage(id)).sorted() == ["coated", "in_kiln"]
  })
}
