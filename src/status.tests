import server/scenarios
import ./samples { marker, needing, order }
import ./scenes { client, post, with_server }

with scenarios

test "the status shows the consistent point, and what holds up each region" {
  with_server(() => {
    _ = post("eu", 1, [marker("01:00")])
    _ = post("eu", 4, [marker("02:00")])
    _ = post("us", 1, [needing("eu", 3, order("01:10", "a", 500)), marker("02:00")])

    reply = client("operations").get("/status")
    expect reply.json_at("regions.0")
      == `{"region":"eu","highest":4,"merged":1,"waiting":1,"missing":2,`
        + `"holes":[{"first":2,"last":3}],"vouched_before":"2027-03-01T01:00:00Z",`
        + `"held_up_by":{"type":"hole","first":2,"last":3}}`
    expect reply.json_at("regions.1.held_up_by")
      == `{"type":"dependency","sequence":1,"depends_on":{"region":"eu","sequence":3}}`
  })
}
