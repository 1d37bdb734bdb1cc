// Starts the server on data folders that earlier builds wrote, so that no such build is needed.
// Each was copied after a clean stop, without the files that the store makes again: `state.room`,
// `store/room` and `state.repeats`. Their times are on 2026-12-01.
import server/scenarios { run_command, start }
import ./samples { marker }
import ./scenes { client, post, token_list, with_stopped_server }

with scenarios

// From the first build (1fc4b6b), with the regions ".eu" and "us". ".eu" posted 1, a marker at
// 01:00.
const dotted_region = embed "../test/old-data/dotted-region/"

test "a region that the first build stored as .eu goes on vouching" {
  with_stopped_server(dotted_region, () => {
    start(["REGION_TOKENS={token_list([".eu", "us"])}"])
    expect post(".eu", 2, [marker("2026-12-01T02:00")]).status() == 200
    expect post("us", 1, [marker("2026-12-01T02:00")]).status() == 200
    expect client("finance").get("/finality").text_at("final_before") == "2026-12-01T02:00:00Z"
  })
}

test "on fresh data .eu is refused, and that start stores no region" {
  with_stopped_server([], () => {
    names = each([".eu", "us"], ["asia", ".eu"])
    expect run_command("REGION_TOKENS={token_list(names)}").exit_code == 2

    start(["REGION_TOKENS={token_list(["us"])}"])
    status = client("operations").get("/status")
    expect status.int_at("regions.size") == 1 and status.text_at("regions.0.region") == "us"
  })
}
