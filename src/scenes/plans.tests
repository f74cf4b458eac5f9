// Adopting routes for several tankers at once.
import tasks
import server/scenarios { Reply, anonymous, set_disk_fault }
import ./helpers {
  adopt, bad_plans, dispatcher, plan_of, route_a, route_b, route_c, sign_up, skip, with_server,
}

with scenarios

fn route_counts(shown: Reply) -> List<Int> {
  List.filled_by(3, index => shown.int_at("tankers.{index}.routes.size"))
}

test "a plan replaces the routes of the tankers that it lists, and no others" {
  with_server(() => {
    ann = dispatcher("ann")
    adopted =
      adopt(ann, plan_of([(1, [route_a.replace("}", `,"km":1}`)]), (2, [route_b("[1,3]")])]))
    expect adopted.body == ann.get("/district").body and route_counts(adopted) == [1, 1, 0]
    expect adopted.json_at("tankers.0.routes") == `[{"leaves":"06:30","farms":[11,1],"km":44}]`
    expect adopt(ann, "[]").body == adopted.body

    cleared = adopt(ann, plan_of([(2, [])]))
    expect route_counts(cleared) == [1, 0, 0]
    expect cleared.json_at("tankers.0") == adopted.json_at("tankers.0")
  })
}

test "no part of a plan is adopted if any of it is refused" {
  with_server(() => {
    ann = dispatcher("ann")
    opening = ann.get("/district").body
    for plan in bad_plans() + ["null"] { expect adopt(ann, plan).status() == 400 }
    expect ann.put("/district/routes", `{}`).status() == 400

    set_disk_fault(:full)
    expect adopt(ann, plan_of([(1, [route_a]), (2, [route_c])])).status() == 507
    expect ann.get("/district").body == opening
  })
}

test "a plan needs a district whose season isn't over" {
  with_server(() => {
    (ann, bo) = (dispatcher("ann"), sign_up("bo"))
    expect adopt(bo, "[]").status() == 404 and adopt(anonymous(), "[]").status() == 401
    _ = skip(ann, 336)
    refused = adopt(ann, "[]")
    expect refused.status() == 409 and refused.text_at("error") == "season_over"
  })
}

// Two plans race, with a crash, a power loss or a disk fault at each write and sync in turn.
test "whatever fails, a plan is adopted whole or not at all" {
  with_server(() => {
    ann = dispatcher("ann")
    replies = simulate(() => tasks.map_index(3, i => {
      if i == 0 { return ann.get("/district") }
      adopt(ann, plan_of([1, 2, 3].map(number => (number, List.filled(i, Text(route_a))))))
    }))

    kept = ann.get("/district")
    for shown in replies.filter(reply => reply.end is :status(200)) + [kept] {
      expect route_counts(shown) is [0, 0, 0] | [1, 1, 1] | [2, 2, 2]
    }

    if replies[1..].any(reply => reply.end is :status(200)) { expect route_counts(kept)[0] > 0 }
  })
}
