import keys
import tasks
import server/scenarios
import ./scenes { meal_day, refusal, terms_json, with_office }

with scenarios
with Keys, keys.KeyChecks = scenes.test_keys()

test "a day that two trips share gets one allowance" {
  with_office(office => {
    (first, second) = (office.trip(terms_json(1, 4)), office.trip(terms_json(4, 6)))
    filed = office.ann.file_meals(first, [meal_day(3), meal_day(4, ["breakfast"])])
    expect filed.json_at("meal_days.1") == `{"day":"2027-03-04","provided":["breakfast"]}`

    refused = office.ann.file_meals(second, [meal_day(5), meal_day(4)])
    expect refusal(refused) == "409 day_claimed" and refused.text_at("field") == "meal_days[1].day"
    expect refusal(office.ann.file_meals(first, [meal_day(4)])) == "409 day_claimed"
    expect refusal(office.ann.file_meals(second, [meal_day(6), meal_day(6)])) == "409 day_claimed"

    // A refused report leaves nothing behind.
    expect office.ann.get("/reports").int_at("items.size") == 1
    expect office.ann.file_meals(second, [meal_day(5), meal_day(6)]).status() == 201
  })
}

test "when two trips claim a day at once, only one gets it" {
  with_office(office => {
    both = [office.trip(terms_json(1, 4)), office.trip(terms_json(4, 6))]
    statuses = tasks.map_index(2, i => office.ann.file_meals(both[i], [meal_day(4)]).status())
    expect statuses.sorted() == [201, 409]
  })
}

test "a report that's withdrawn or rejected frees its days" {
  with_office(office => {
    trip = office.trip()
    _ = office.ann.post(
      "/reports/{office.ann.file_meals(trip, [meal_day(1)]).int_at("id")}/withdraw"
    )
    _ = office.max.post("/reports/{office.ann.file_meals(trip, [meal_day(1)]).int_at("id")}/reject")
    expect office.ann.file_meals(trip, [meal_day(1)]).status() == 201

    // The database refuses a second claim, whatever sends it.
    scenes.must_break("one_allowance_a_day", "update meal_day set is_void = false")
    scenes.save(["update meal_day set is_void = is_void"])
  })
}

test "colleagues each get an allowance for the same day" {
  with_office(office => {
    trip = office.trip_of(office.max)
    expect office.ann.file_meals(office.trip(), [meal_day(1)]).status() == 201
    expect office.max.file_meals(trip, [meal_day(1)]).status() == 201
  })
}

test "an allowance is only for the trip's days, even if those are amended" {
  with_office(office => {
    trip = office.trip()
    expect refusal(office.ann.file_meals(trip, [meal_day(5)])) == "400 outside_trip"
    expect office.ann.file_meals(trip, [meal_day(4)]).status() == 201

    path = "/trips/{trip}/approve"
    expect office.max.post(path, "\{\"terms\":{terms_json(1, 3)}}").status() == 409
    expect office.max.post(path, "\{\"terms\":{terms_json(2, 5)}}").status() == 200
    expect office.ann.file_meals(trip, [meal_day(5)]).status() == 201
  })
}
