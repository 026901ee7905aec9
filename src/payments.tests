import keys
import tasks
import server/scenarios
import server/test_db
import ./scenes { Person, must_break, refusal, terms_json, with_office }

with scenarios
with Keys, keys.KeyChecks = scenes.test_keys()

// The limits add up to 1,200, and four days' meals to 240.
test "finance advances up to the budget of an approved trip" {
  with_office(office => {
    requested = office.ann.request_trip().int_at("id")
    expect refusal(office.fay.advance(requested, "10")) == "409 not_approved"

    trip = office.trip()
    expect office.max.advance(trip, "10").status() == 403
    expect office.fay.advance(trip, "-10").status() == 400
    expect office.fay.advance(trip, "1000").text_at("kind") == "advance"
    expect refusal(office.fay.advance(trip, "440.01")) == "409 over_budget"
    expect office.fay.advance(trip, "440").status() == 201
    must_break("payment_never_changes", "update payment set amount = 1")
    must_break("payment_is_never_deleted", "delete from payment")
  })
}

test "new terms can take the budget below the advances, and the settlement collects them" {
  with_office(office => {
    trip = office.trip(terms_json(last: 14, ground: 900, airfare: 900, lodging: 900, allowance: 50))
    expect office.fay.advance(trip, "1000.00").status() == 201

    one_day = terms_json(last: 1, ground: 0, airfare: 0, lodging: 0, allowance: 50)
    expect office.max.post("/trips/{trip}/approve", "\{\"terms\":{one_day}}").status() == 200
    expect refusal(office.fay.advance(trip, "0.01")) == "409 over_budget"
    expect office.fay.settle(trip, "-1000.00").status() == 201
  })
}

test "nobody gives themselves an advance" {
  with_office(office => {
    trip = office.trip_of(office.fay)
    expect refusal(office.fay.advance(trip, "10")) == "403 own_expenses"
  })
}

test "two advances at once can't pass the budget together" {
  with_office(office => {
    trip = office.trip()
    expect tasks.map_index(2, _ => office.fay.advance(trip, "1000").status()).sorted() == [201, 409]
  })
}

test "a retry doesn't record an advance twice, even if a reply is lost" {
  with_office(office => {
    trip = office.trip()
    fay = Person {
      id: office.fay.id,
      client: office.fay.client.with_header("idempotency-key", "k"),
    }

    _ = simulate(only: [:lost_reply], () => fay.advance(trip, "100"))
    expect fay.advance(trip, "100").status() == 201
    expect test_db.rows("select id from payment").size == 1
  })
}
