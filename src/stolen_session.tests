// What someone can do with an owner's session, if they don't have the password.
import tasks
import server/scenarios { Reply }
import server/test_db
import ./access { Role }
import ./helpers/archives { ann_and_bob }
import ./helpers/people { TestTeam, grant, new_code, password_of, request_key, sign_up, use_code }
import ./main { with_server }

with scenarios

fn lacks_password(reply: Reply) -> Bool {
  reply.status() == 400 and reply.text_at("field") == "password"
}

fn is_bad_password(reply: Reply) -> Bool {
  reply.status() == 403 and reply.text_at("error") == "bad_password"
}

fn roles(team: TestTeam) -> List<Text> {
  people = team.owner.get("{team.path}/people")
  List.filled_by(people.int_at("items.size"), i => people.text_at("items.{i}.role"))
}

test "an invitation takes the owner's password, whatever its role" {
  with_server(() => {
    (team, role) = (ann_and_bob().0.team, each(Role.owner, Role.engineer))
    path: Text = "{team.path}/invitations"
    expect lacks_password(team.owner.post(path, grant(role, none)))
    expect is_bad_password(team.owner.post(path, grant(role, "a-wrong-password")))
    expect test_db.rows("select role from invitation").is_empty()

    made = team.owner.post(path, grant(role, password_of("ann")))
    expect made.status() == 201
    expect use_code(sign_up("cy"), made.text_at("code")).status() == 200
    expect use_code(sign_up("di"), made.text_at("code")).status() == 404
    expect roles(team) == ["owner", "owner", role.name]
  })
}

test "a change of role takes the caller's own password, and changes nothing without it" {
  with_server(() => {
    team = ann_and_bob().0.team
    (code, path) = (new_code(team), team.path_of("bob"))
    for role in [Role.engineer, :owner] {
      expect lacks_password(team.owner.put(path, grant(role, none)))
      expect is_bad_password(team.owner.put(path, grant(role, password_of("bob"))))
    }

    expect roles(team) == ["owner", "owner"]
    expect use_code(sign_up("cy"), code).status() == 200
    expect team.owner.put(path, grant(:engineer, password_of("ann"))).status() == 204
    expect roles(team) == ["owner", "engineer", "engineer"]
  })
}

type Grant = key | invitation | role

fn attempt(team: TestTeam, seat: Str, what: Grant, password: Str) -> Reply {
  match what {
    :key => request_key(team, team.owner, password)
    :invitation => team.owner.post("{team.path}/invitations", grant(:owner, password))
    :role => team.owner.put(seat, grant(:owner, password))
  }
}

test "wrong guesses on any of the three routes slow down the next guesses on all of them" {
  with_server(() => {
    team = ann_and_bob().0.team
    (seat, first, then) = (team.path_of("bob"), each(Grant.all), each(Grant.all))
    for _ in 0..5 {
      expect is_bad_password(attempt(team, seat, first, "a-wrong-password"))
    }

    // From here on there's one guess every 30 s, and a request only waits for so long.
    statuses = tasks.map_index(6, _ => attempt(team, seat, then, "a-wrong-password").status())
    expect statuses.sorted() == [403, 403, 429, 429, 429, 429]
  })
}

test "an invitation that's made as its owner is removed doesn't let them back in" {
  with_server(() => {
    (ann, bob) = ann_and_bob()
    path = ann.team.path_of("bob")
    (made, removal) = simulate(
      only: [],
      () => tasks.all(
        () => attempt(bob.team, path, :invitation, password_of("bob")),
        () => ann.team.owner.delete(path),
      ),
    )

    expect removal.status() == 204
    if made.status() != 404 {
      expect use_code(bob.team.owner, made.text_at("code")).status() == 404
    }
  })
}

test "repeating a change of role under its idempotency key doesn't make it again" {
  with_server(() => {
    team = ann_and_bob().0.team
    retrying = TestTeam { path: team.path, owner: team.owner.with_header("idempotency-key", "1") }
    expect retrying.set_role("bob", :owner).status() == 204
    expect team.set_role("bob", :engineer).status() == 204
    for password in [password_of("ann"), "a-wrong-password"] {
      expect attempt(retrying, team.path_of("bob"), :role, password).text_at("error")
        == "already_done"
    }

    expect roles(team) == ["owner", "engineer"]
  })
}
