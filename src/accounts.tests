// Passwords and sessions, through the API.
import server/scenarios { anonymous }
import ./scenes { with_server }

with scenarios

test "a new password needs the old one, and ends the other sessions" {
  with_server(() => {
    (dee, stolen) = (scenes.log_in("dee"), scenes.log_in("dee"))
    change = `{"password":"dee password","new_password":"a better one"}`
    expect stolen.post("/api/password", change.replace("dee", "wrong")).status() == 403
    expect dee.post("/api/password", change).status() == 204
    expect stolen.get("/api/rounds").status() == 401
    expect anonymous().post("/api/login", `{"name":"dee","password":"a better one"}`).status()
      == 200
  })
}

test "logging out ends that session alone" {
  with_server(() => {
    (dee, elsewhere) = (scenes.log_in("dee"), scenes.log_in("dee"))
    expect dee.post("/api/logout", "").status() == 204
    expect dee.get("/api/rounds").status() == 401 and elsewhere.get("/api/rounds").status() == 200
  })
}
