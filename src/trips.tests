import keys
import server/scenarios
import ./scenes { add_person, refusal, terms_json, with_office }

with scenarios
with Keys, keys.KeyChecks = scenes.test_keys()

test "a manager approves a trip as it was asked for, and can amend it" {
  with_office(office => {
    requested = office.ann.request_trip()
    expect requested.status() == 201 and requested.text_at("status") == "requested"

    path = "/trips/{requested.int_at("id")}"
    expect office.max.post("{path}/approve", `{}`).text_at("status") == "approved"
    expect office.ann.get(path).json_at("terms") == requested.json_at("terms")
    expect office.ann.get(path).text_at("terms.limits.fees") == "0.00"

    _ = office.fay.post("{path}/approve", "\{\"terms\":{terms_json(ground: 250)}}")
    expect office.ann.get(path).text_at("terms.limits.ground") == "250.00"
    expect office.ann.get(path).int_at("decided_by") == office.fay.id
    expect refusal(office.max.post("{path}/reject")) == "409 already_decided"
  })
}

test "a rejected trip can't be approved" {
  with_office(office => {
    path = "/trips/{office.ann.request_trip().int_at("id")}"
    expect office.max.post("{path}/reject").text_at("status") == "rejected"
    expect refusal(office.fay.post("{path}/approve", `{}`)) == "409 rejected"
  })
}

test "nobody decides on their own trip, even in finance" {
  with_office(office => {
    for person in [office.ann, office.fay] {
      path = "/trips/{person.request_trip().int_at("id")}"
      expect refusal(person.post("{path}/approve", `{}`)) == "403 own_expenses"
      expect refusal(person.post("{path}/reject")) == "403 own_expenses"
    }
  })
}

test "a trip is seen by its traveler, their manager and finance" {
  with_office(office => {
    bo = add_person("bo")
    path = "/trips/{office.ann.request_trip().int_at("id")}"
    _ = office.max.request_trip()
    counts =
      [bo, office.ann, office.max, office.fay].map(who => who.get("/trips").int_at("items.size"))
    expect counts == [0, 1, 2, 2]
    expect bo.get(path).status() == 404 and bo.post("{path}/approve", `{}`).status() == 404
    expect office.fay.get("/trips?employee_id={office.ann.id}").int_at("items.size") == 1
    expect office.fay.get("/trips?status=approved").int_at("items.size") == 0
  })
}

test "terms that make no sense are refused" {
  with_office(office => {
    bad_terms = [
      terms_json(first: 5, last: 4),
      terms_json(ground: -1),
      terms_json().replace("150", "150.001"),
      terms_json().replace("2027", "0027"),
      terms_json().replace("airfare", "personal"),
    ]

    for terms in bad_terms { expect office.ann.request_trip(terms).status() == 400 }
  })
}

test "an employee can have only so many trips waiting" {
  with_office(office => {
    for _ in 0..max_open_requests { expect office.ann.request_trip().status() == 201 }
    expect refusal(office.ann.request_trip()) == "409 over_quota"
  })
}
