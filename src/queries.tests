import server/scenarios { anonymous }
import ./samples { marker }
import ./scenes { client, hours, on_day, post, with_server }

with scenarios

test "a misspelled filter is refused, before anything but 401 and 403" {
  with_server(() => {
    for region in ["eu", "us"] { _ = post(region, 1, [marker(on_day("10:00"))]) }
    totals = "/totals/final?{hours(9, 10)}"
    entries = "/entries/final?{hours(9, 10)}"
    cases: List<(Text, Text, Int)> = [
      ("finance", "{totals}&regoin=eu", 400),
      ("finance", "{totals}&Region=eu", 400),
      ("finance", "{totals}&currency=USD", 400),
      ("finance", "{entries}&orderid=A", 400),
      ("finance", "{totals}&region=eu", 200),
      ("finance", "{totals}&expected=true", 200),
      ("finance", "{entries}&currency=USD&limit=5", 200),
      ("finance", "/totals/final?{hours(10, 11)}&regoin=eu", 400),
      ("operations", "/status?region=eu", 400),
      ("operations", "/notices?type=moved", 400),
      ("operations", "/finality?region=eu", 400),
      ("finance", "/status?region=eu", 403),
      ("stranger", "/status?region=eu", 401),
    ]
    for (caller, path, status) in cases { expect client(caller).get(path).status() == status }
    expect anonymous().get("/healthz?x=1").status() == 200
  })
}
