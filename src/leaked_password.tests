// What's left of a team's invitations once one of its people has changed their password.
import tasks
import server/scenarios { as_user }
import ./helpers/archives { Sample, start_archive }
import ./helpers/people {
  TestTeam, grant, new_code, password_of, request_new_password, sign_up, start_team,
  team_started_by, use_code,
}
import ./main { with_server }

with scenarios

const new_password = "a-better-password"

test "a new password cancels the codes of every team that the person owns, and leaves their keys" {
  with_server(() => {
    archive = start_archive("ann")
    (first, second) = (archive.team, team_started_by(archive.team.owner))
    as_bob = TestTeam { path: first.path, owner: first.add_person("bob", :owner) }
    codes = [new_code(first, :owner), new_code(second, :engineer), new_code(as_bob)]

    changed = request_new_password(first.owner, password_of("ann"), new_password)
    (ann, thief) = (as_user("ann").with_login(changed), sign_up("thief"))
    expect codes.map(code => use_code(thief, code).status()) == [404, 404, 404]
    expect ann.get("{first.path}/people").int_at("items.size") == 2
    expect ann.get("{second.path}/people").int_at("items.size") == 1
    expect archive.store("v1", [Sample {}]).status() == 201

    code = ann.post("{first.path}/invitations", grant(:engineer, new_password)).text_at("code")
    expect use_code(sign_up("cy"), code).status() == 200
  })
}

test "an engineer's new password cancels nothing, and nor does one that's refused" {
  with_server(() => {
    team = start_team("ann")
    bob = team.add_person("bob", :engineer)
    (kept, canceled) = (new_code(team), new_code(team_started_by(bob)))
    expect request_new_password(bob, password_of("bob"), new_password).status() == 200
    expect request_new_password(team.owner, "a-wrong-password", new_password).status() == 403
    expect request_new_password(team.owner, password_of("ann"), "short").status() == 400

    cy = sign_up("cy")
    expect use_code(cy, kept).status() == 200
    expect use_code(cy, canceled).status() == 404
  })
}

test "a code that's made as the password changes is either refused or canceled" {
  with_server(() => {
    (team, thief) = (start_team("ann"), sign_up("thief"))
    (made, changed) = simulate(
      only: [],
      () => tasks.all(
        () => team.owner.post("{team.path}/invitations", grant(:owner, password_of("ann"))),
        () => request_new_password(team.owner, password_of("ann"), new_password),
      ),
    )

    expect changed.status() == 200
    if made.status() == 201 {
      expect use_code(thief, made.text_at("code")).status() == 404
    } else {
      expect made.status() == 401
    }
  })
}
