// Joining, logging in and leaving.
import server/scenarios { day, wait }
import ./helpers { dispatcher, sign_up, with_server }

with scenarios

test "a district doesn't pass to the next member who takes its owner's name" {
  with_server(() => {
    ann = dispatcher("ann")
    expect ann.delete("/me").status() == 204 and ann.get("/district").status() == 401
    expect sign_up("ann").get("/district").status() == 404
  })
}

test "an old session needs the password to delete the account" {
  with_server(() => {
    ann = sign_up("ann")
    wait(day)
    expect ann.delete("/me").status() == 403
    expect ann.call("DELETE", "/me", `{"password":"ann password"}`).status() == 204
  })
}
