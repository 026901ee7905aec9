// Plays each scene in two worlds that differ in one secret, and compares every reply that an
// outsider can get, so that a count, an order or a refusal can't give the secret away.
import keys
import server/scenarios { anonymous }
import server/two_worlds
import ./scenes { add_person, hotel_line, meal_day, taxi, with_server }

with scenarios
with Keys, keys.KeyChecks = scenes.test_keys()

test "a colleague can't tell what someone has claimed" {
  set_time_limit(5m)
  two_worlds.run(with_server, worlds => {
    (office, bo) = (scenes.new_office(), add_person("bo"))
    (anns, bos) = (office.trip(), office.trip_of(bo))
    _ = office.upload([office.charge("a", 1, "YELLOW CAB", "30")])

    // Ids come from one counter, so both worlds have a report with one line.
    report = worlds.secretly_either(
      owner: office.ann.client,
      outsiders: [bo.client, anonymous()],
      () => {
        claims = "\{\"lines\":[{taxi(1, "30")}],\"meal_days\":[{meal_day(1)}]}"
        office.ann.post("/trips/{anns}/reports", claims)
      },
      () => office.ann.file(anns, [hotel_line("90", "own_money", [(1, "room", "90")])]),
    )

    // Bo claims the same things, and reaches for Ann's charge and line.
    own_line = bo.file(bos, [taxi(1, "30")]).int_at("lines.0.id")
    _ = bo.file_meals(bos, [meal_day(1)])
    _ = bo.choose(own_line, office.charge_id("a"))
    _ = bo.choose(report.int_at("lines.0.id"), office.charge_id("a"))
  })
}

test "a manager or a colleague can't tell that there's a charge which fits no line" {
  set_time_limit(5m)
  two_worlds.run(with_server, worlds => {
    (office, bo) = (scenes.new_office(), add_person("bo"))
    anns_line = office.ann.file(office.trip(), [taxi(1, "30")]).int_at("lines.0.id")
    bos = office.trip_of(bo)

    _ = worlds.secretly(
      owner: office.ann.client,
      outsiders: [office.max.client, bo.client],
      () => office.upload([office.charge("a", 1, "PHARMACY", "55")]),
    )

    // The charge's id is 1, if there is one.
    _ = office.max.choose(anns_line, 1)
    _ = bo.choose(bo.file(bos, [taxi(1, "55")]).int_at("lines.0.id"), 1)
    worlds.also_get([
      "/charges?employee_id={office.ann.id}",
      "/charges/unexplained?employee_id={office.ann.id}",
    ])
  })
}
