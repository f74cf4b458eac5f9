// Joining, logging in and leaving.
import server/scenarios { anonymous, as_user, day, wait }
import ./helpers { dispatcher, is_conflict, sign_up, with_key, with_server }

with scenarios

test "joining and logging in ignore an idempotency key, and logging out ends just one session" {
  with_server(() => {
    (guest, login) = (with_key(anonymous(), "k"), `{"name":"ann","password":"ann password"}`)
    joined = guest.post("/join", login)
    expect joined.status() == 200 and is_conflict(guest.post("/join", login), "taken")
    started = as_user("ann").with_login(joined).post("/district", `{"seed":7}`)

    logins = List.filled_by(2, _ => guest.post("/login", login))
    expect logins.all(reply => reply.status() == 200)
    expect logins[0].text_at("token") != logins[1].text_at("token")

    sessions = logins.map(reply => as_user("ann").with_login(reply))
    expect sessions[0].post("/logout", "").status() == 204
    expect sessions[0].get("/district").status() == 401
    expect started.status() == 201 and sessions[1].get("/district").body == started.body
  })
}

test "a district doesn't pass to the next member who takes its owner's name" {
  with_server(() => {
    ann = dispatcher("ann")
    expect ann.delete("/me").status() == 204 and ann.get("/district").status() == 401
    expect sign_up("ann").get("/district").status() == 404
  })
}

test "an old session needs the password to delete the account" {
  with_server(() => {
    ann = sign_up("ann")
    wait(day)
    expect ann.delete("/me").status() == 403
    expect ann.call("DELETE", "/me", `{"password":"ann password"}`).status() == 204
  })
}
