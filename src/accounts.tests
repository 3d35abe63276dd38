import tasks
import server/scenarios { as_user, wait }
import ./helpers/people { password_of, request_new_password, sign_up, try_login }
import ./main { with_server }

with scenarios

test "logging in takes the password, and logging out ends only that session" {
  with_server(() => {
    first = sign_up("ann")
    expect try_login("ann", "a-wrong-password").status() == 401
    second = as_user("ann").with_login(try_login("ann", password_of("ann")))
    expect first.post("/logout", "").status() == 204
    expect first.post("/logout", "").status() == 401
    expect second.post("/logout", "").status() == 204
  })
}

test "a new password ends the old one and its sessions" {
  with_server(() => {
    ann = sign_up("ann")
    form = "password={password_of("ann")}&new_password=a-better-password"
    expect ann.post("/password", form, :form).status() == 200
    expect ann.post("/logout", "").status() == 401
    expect try_login("ann", password_of("ann")).status() == 401
    expect try_login("ann", "a-better-password").status() == 200
  })
}

test "a change of password checks the current one before the new one" {
  with_server(() => {
    ann = sign_up("ann")
    wrong = request_new_password(ann, "a-wrong-password", "x")
    expect wrong.status() == 403 and wrong.text_at("error") == "bad_password"
    weak = request_new_password(ann, password_of("ann"), "x")
    expect weak.status() == 400 and weak.text_at("error") == "bad_password"
  })
}

test "a guess at the password that has to wait doesn't hold up a logout" {
  with_server(() => {
    ann = sign_up("ann")
    for _ in 0..5 {
      expect request_new_password(ann, "a-wrong-password", "a-better-password").status() == 403
    }

    (guessed_at, logged_out_at) = tasks.all(
      () => {
        _ = request_new_password(ann, "a-wrong-password", "a-better-password")
        Clock.now()
      },
      () => {
        wait(100ms)
        expect ann.post("/logout", "").status() == 204
        Clock.now()
      },
    )

    expect logged_out_at + 500ms < guessed_at
  })
}
