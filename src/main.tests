// These tests run the real server on a simulated network, disk and clock.
import tasks
import server/scenarios { TestClient, anonymous, as_user, power_loss, start }

const token = "a-token-for-the-tests"

fn with_server(scene: fn()) {
  scenarios.run(main, settings: ["OPERATOR_TOKENS=ann:{token}"], scene)
}

fn operator() -> TestClient {
  as_user("ann").with_header("authorization", "Bearer {token}")
}

test "an upload outlasts a power loss, and can be repeated but not replaced" with scenarios {
  with_server(() => {
    ann = operator()
    expect anonymous().put("/recordings/monday", "one", :text).status() == 401
    expect ann.put("/recordings/monday", "one", :text).status() == 201

    power_loss()
    start([])
    expect ann.put("/recordings/monday", "one", :text).status() == 200
    expect ann.put("/recordings/monday", "two", :text).status() == 409
  })
}

test "when two uploads want the same name, only one gets it" with scenarios {
  with_server(() => {
    statuses = simulate(only: [], () => tasks.map_index(2, i => {
      operator().put("/recordings/monday", "file {i}", :text).status()
    }))

    expect statuses.sorted() == [201, 409]
  })
}
