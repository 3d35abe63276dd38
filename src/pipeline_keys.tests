import server/scenarios
import ./helpers/people { grant, password_of, request_key, start_team, with_key }
import ./main { with_server }

with scenarios

test "making a key takes an owner and their password" {
  with_server(() => {
    team = start_team("ann")
    bo = team.add_person("bo", :engineer)
    expect request_key(team, bo, password_of("bo")).status() == 403
    expect request_key(team, team.owner, "a-wrong-password").status() == 403
    expect team.owner.get("{team.path}/keys").int_at("items.size") == 0
    expect bo.get("{team.path}/keys").status() == 403
  })
}

test "a key is shown once, and listed until it's revoked" {
  with_server(() => {
    team = start_team("ann")
    made = request_key(team, team.owner, password_of("ann"))
    listed = team.owner.get("{team.path}/keys")
    expect listed.text_at("items.0.role") == "pipeline" and not listed.contains(made.text_at("key"))
    expect team.owner.delete("{team.path}/keys/{made.text_at("id")}").status() == 204
    expect team.owner.get("{team.path}/keys").int_at("items.size") == 0
  })
}

test "a key isn't a person, and a person can't be a pipeline" {
  with_server(() => {
    team = start_team("ann")
    made = request_key(team, team.owner, password_of("ann"))
    expect with_key(made).get("{team.path}/people").status() == 401
    expect team.owner.get("{team.path}/people").int_at("items.size") == 1

    seat = "{team.path}/people/key:{made.text_at("id")}"
    expect team.owner.put(seat, grant(:owner, password_of("ann"))).status() == 404
    expect team.set_role("ann", :pipeline).status() == 400
  })
}
