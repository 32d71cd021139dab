import server/scenarios { anonymous }
import ./scenes { admin, reviewer, give_role, sign_up, with_server }

with scenarios

test "a member can use the service only while the admin lets them" {
  with_server(() => {
    ann = sign_up("ann")
    body = `{"name":"db","availability_percent":99.95}`
    expect ann.post("/components", body).status() == 403
    expect give_role(admin(), "ann", "engineer").status() == 204
    expect ann.post("/components", body).status() == 201
    expect give_role(admin(), "ann", "newcomer").status() == 204
    expect ann.post("/components", body).status() == 403
  })
}

test "only an admin gives roles, and can't add or remove an admin" {
  with_server(() => {
    (ann, rita, root) = (sign_up("ann"), reviewer("rita"), admin())
    expect give_role(ann, "ann", "reviewer").status() == 403
    expect give_role(rita, "ann", "engineer").status() == 403
    expect give_role(root, "ann", "admin").status() == 400
    expect give_role(root, "root", "engineer").status() == 403
    expect give_role(root, "nobody", "engineer").status() == 404
  })
}

test "an email address is refused as a name, and leaves no account behind" {
  with_server(() => {
    login = `{"name":"ann@example.com","password":"a long password"}`
    refused = anonymous().post("/join", login)
    expect refused.status() == 400 and refused.text_at("error") == "bad_name"
    expect anonymous().post("/login", login).status() == 401
  })
}
