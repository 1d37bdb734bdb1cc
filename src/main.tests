import server/scenarios { anonymous, kill, run_command, start }
import ./scenes { client, token_list, with_server }

with scenarios

test "only operations staff see the status" {
  with_server(() => {
    expect client("operations").get("/status").text_at("regions.1.region") == "us"
    expect client("finance").get("/status").status() == 403
    expect client("eu").get("/status").status() == 403
    expect client("stranger").get("/status").status() == 401
    expect anonymous().get("/status").status() == 401
  })
}

test "a region stays when its token is taken away" {
  with_server(() => {
    start(["REGION_TOKENS={token_list(["asia", "eu"])}"])
    expect client("operations").get("/status").int_at("regions.size") == 3
  })
}

test "the server won't start if one caller has two roles" {
  with_server(() => {
    kill()
    outcome = run_command("FINANCE_TOKENS={token_list([each("operations", "eu")])}")
    expect outcome.exit_code == 2
  })
}
