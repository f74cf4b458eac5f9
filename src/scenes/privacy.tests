// Nobody can see or change another's district. These tests find each route by themselves.
import json
import server/access_test { Customer }
import server/request_search
import server/scenarios { TestClient, anonymous, as_user, send_unlogged }
import server/two_worlds
import ./helpers {
  adopt, hold_dryer, leave_routes, log_in, plan_of, route_a, route_c, set_pace, sign_up, skip,
  try_plan, with_server,
}

with scenarios

fn set_up_customer(name: Str) -> Customer {
  (owner, spare) = (sign_up(name), log_in(name))
  expect owner.post("/district", `{}`).status() == 201
  expect leave_routes(owner, 1, [`{"leaves":"00:30","farms":[1,2]}`]).status() == 200
  expect adopt(owner, plan_of([(2, [route_a]), (3, [route_c])])).status() == 200
  expect try_plan(owner, plan_of([(1, [route_a]), (2, [route_c])]), 1).status() == 200
  expect hold_dryer(owner).status() == 200
  expect set_pace(owner, 1).status() == 200
  Customer { people: [owner], leavers: [(spare, spare.new_request("POST", "/logout", ""))] }
}

test "each route keeps dispatchers apart" {
  set_time_limit(5m)
  access_test.run(with_server, set_up_customer)
}

test "no sequence of requests breaks a rule" (seed: request_search.Seed) {
  request_search.run(with_server, seed, set_up_customer)
}

// The outsiders try each word of the scene in each input, so this keeps the password from them.
// Whoever has that is no outsider, and is sent a random token that two worlds needn't share.
fn join_unseen(name: Str) -> TestClient {
  body = json.object().put("name", name).put("password", "{name} password").finish()
  as_user(name).with_login(send_unlogged(anonymous().new_request("POST", "/join", body)))
}

// Sends each kind of request that an outsider needs several inputs for.
fn pry(outsider: TestClient) {
  _ = leave_routes(outsider, 1, [])
  _ = try_plan(outsider, "[]", 12)
  _ = adopt(outsider, plan_of([(1, [])]))
  _ = hold_dryer(outsider)
  for path in ["/join", "/login"] {
    _ = outsider.post(path, `{"name":"ann","password":"a wrong guess"}`)
  }
}

test "nobody else can tell that Ann has a district" {
  two_worlds.run(with_server, worlds => {
    (ann, bo) = (join_unseen("ann"), join_unseen("bo"))
    _ = worlds.secretly(
      owner: ann,
      outsiders: [bo, anonymous()],
      () => ann.post("/district", `{"seed":7}`),
    )

    for outsider in [bo, anonymous()] { pry(outsider) }
  })
}

test "a dispatcher with the same seed can't tell what Ann has ordered" {
  set_time_limit(5m)
  two_worlds.run(with_server, worlds => {
    (ann, bo) = (join_unseen("ann"), join_unseen("bo"))
    for client in [ann, bo] {
      expect client.post("/district", `{"seed":7}`).status() == 201
    }

    _ = worlds.secretly_either(
      owner: ann,
      outsiders: [bo],
      () => leave_routes(ann, 1, [`{"leaves":"00:30","farms":[1,2]}`]),
      () => skip(ann, 30),
    )

    pry(bo)
  })
}
