// Accounts, passwords, and which admin may manage which.
import random
import server/scenarios { TestClient, anonymous }
import ./main { with_old_admins, with_server }
import ./testing/mill { add_account, refusal, restart_with_admin, try_password, with_customers }

with scenarios

test "only an admin makes accounts, and each name only once" {
  with_server(() => {
    admin = mill.log_in("admin")
    ann = add_account(admin, "ann", "metallurgist")
    account = `{"name":"bo","password":"a long pass phrase","role":"lab"}`
    expect anonymous().post("/accounts", account).status() == 401
    expect ann.post("/accounts", account).status() == 403
    expect admin.post("/accounts", account).status() == 201
    expect admin.post("/accounts", account).status() == 409
  })
}

test "an account's name is the same in any case, and its role can't be admin" {
  with_customers((mill, ann, _) => {
    mill.deliver("S", "ANN")
    expect mill.lab.get("/pieces/S").text_at("customer") == "ann"
    expect ann.get("/me/pieces").json_at("pieces") == `[{"id":"S","length":"10"}]`

    same_name = `{"name":"Ann","password":"a long pass phrase","role":"customer"}`
    expect mill.admin.post("/accounts", same_name).status() == 409
    as_admin = `{"name":"cy","password":"a long pass phrase","role":"admin"}`
    expect mill.admin.post("/accounts", as_admin).status() == 400
  })
}

test "a disabled account is shut out until it's enabled" {
  name = each("ann", "ann@example.com")
  with_server(() => {
    admin = mill.log_in("admin")
    ann = add_account(admin, name, "customer")
    expect admin.post("/accounts/{name}/disable", "").status() == 204
    expect ann.post("/logout", "").status() == 401
    expect try_password(name, "{name} pass phrase").status() == 403
    expect admin.post("/accounts/{name}/enable", "").status() == 204
    expect try_password(name, "{name} pass phrase").status() == 200
  })
}

test "a password can be changed by its owner, or reset by an admin" {
  with_server(() => {
    admin = mill.log_in("admin")
    ann = add_account(admin, "ann", "customer")
    change = `{"old_password":"ann pass phrase","password":"a second phrase"}`
    expect not ann.put("/me/password", change).text_at("token").is_empty()
    expect try_password("ann", "a second phrase").status() == 200
    expect admin.put("/accounts/ann/password", `{"password":"a third phrase"}`).status() == 204
    expect try_password("ann", "a second phrase").status() == 401
    expect try_password("ann", "a third phrase").status() == 200
  })
}

test "an admin can shut out an earlier one, who can't do the same to them" {
  with_server(() => {
    first = mill.log_in("admin")
    restart_with_admin("admin2")
    second = mill.log_in("admin2")
    for admin in [first, second] {
      expect refusal(admin.post("/accounts/admin2/disable", "")) == "403 outranked"
      expect refusal(admin.put("/accounts/admin2/password", `{"password":"a stolen phrase"}`))
        == "403 outranked"
    }

    expect second.post("/accounts/admin/disable", "").status() == 204
    expect first.post("/accounts/admin2/enable", "").status() == 401
    expect try_password("admin", "admin pass phrase").status() == 403
    restart_with_admin("admin")
    expect try_password("admin", "admin pass phrase").status() == 403

    expect second.post("/accounts/admin/enable", "").status() == 204
    expect refusal(mill.log_in("admin").post("/accounts/admin2/disable", "")) == "403 outranked"
  })
}

// Tries each way of managing an account, and leaves it enabled, with the password that it had.
fn try_managing(admin: TestClient, name: Str) -> List<Text> {
  password = json.object().put("password", "{name} pass phrase").finish()
  replies = [
    admin.post("/accounts/{name}/disable", ""),
    admin.post("/accounts/{name}/enable", ""),
    admin.put("/accounts/{name}/password", password),
  ]
  replies.map(reply => if reply.status() == 204 { "done" } else { refusal(reply) })
}

test "whatever names the mill is restarted with, an admin manages just the earlier ones" {
  var rng = random.new(u64(each(0..10)))
  names: List<Text> = ["admin", "ADMIN", "ann", "bo", "cy@example.com", "zed", "a"]
  with_server(() => {
    _ = add_account(mill.log_in("admin"), "ann", "customer")
    var admins: List<Text> = ["admin"]
    for _ in 0..6 {
      name = names[rng.below(names.size)]
      restart_with_admin(name)
      if name != "ann" { _ = admins.push_unique(name.lower_ascii()) }
    }

    for own_place, own_name in admins {
      admin = mill.log_in(own_name)
      expect try_managing(admin, "ann") == ["done", "done", "done"]
      for place, name in admins {
        outcome = if place < own_place { "done" } else { "403 outranked" }
        expect try_managing(admin, name) == [outcome, outcome, outcome]
      }
    }

    expect mill.log_in("ann").post("/accounts/admin/disable", "").status() == 403
  })
}

test "a new admin comes after all of those that an earlier version stored" {
  with_old_admins(() => {
    restart_with_admin("admin3")
    newest = mill.log_in("admin3")
    expect newest.put("/accounts/admin/password", `{"password":"admin pass phrase"}`).status()
      == 204
    expect newest.post("/accounts/admin2/disable", "").status() == 204
    expect try_password("admin", "an old pass phrase").status() == 401

    oldest = mill.log_in("admin")
    _ = add_account(oldest, "operator", "operator")
    expect refusal(oldest.post("/accounts/admin3/disable", "")) == "403 outranked"
  })
}
