import server/scenarios
import ./samples { marker, needing, order, refund }
import ./scenes { client, get_held_refunds, get_notices, get_status, post, with_server }

with scenarios

test "the status shows the consistent point, and what holds up each region" {
  with_server(() => {
    _ = post("eu", 1, [marker("01:00")])
    _ = post("eu", 4, [marker("02:00")])
    _ = post("us", 1, [needing("eu", 3, order("01:10", "a", 500)), marker("02:00")])

    reply = get_status()
    expect reply.json_at("regions.0")
      == `{"region":"eu","highest":4,"merged":1,"waiting":1,"missing":2,`
        + `"holes":[{"first":2,"last":3}],"vouched_before":"2026-12-01T01:00:00Z",`
        + `"is_retired":false,"held_up_by":{"type":"hole","first":2,"last":3}}`
    expect reply.json_at("regions.1.held_up_by")
      == `{"type":"dependency","sequence":1,"depends_on":{"region":"eu","sequence":3}}`
  })
}

test "operations are told of a late order and of a replay that differs, newest first" {
  with_server(() => {
    _ = post("eu", 1, [order("01:10", "a", 500), marker("02:00")])
    _ = post("us", 1, [order("01:10", "a", 500), order("01:10", "a", 700), marker("02:00")])
    _ = post("us", 4, [order("01:20", "late", 30)])

    newest = get_notices("limit=1")
    expect newest.text_at("notices.0.id") == "late"
    expect newest.json_at("notices.0.problem") == `{"type":"moved","period":"2026-12-01T02:00:00Z"}`
    expect get_notices("cursor={newest.text_at("next")}").json_at("notices")
      == `[{"id":"a","event":{"region":"us","sequence":2},`
        + `"problem":{"type":"conflict","first_copy":{"region":"eu","sequence":1}}}]`
  })
}

test "operations see a refund for as long as it's held" {
  with_server(() => {
    _ = post("eu", 1, [refund("01:20", "r", "a", 200), refund("01:20", "r", "b", 200)])
    expect get_held_refunds().text_at("refunds.0.order_id") == "a"
    expect get_notices().text_at("notices.0.problem.type") == "conflict"
    expect get_status().int_at("held_refunds") == 1

    _ = post("us", 1, [order("01:10", "a", 500)])
    expect get_held_refunds().json_at("refunds") == "[]"
  })
}

test "nobody else sees the notices or the held refunds" {
  with_server(() => {
    expect client(each("finance", "eu")).get(each("/notices", "/held-refunds")).status() == 403
  })
}
