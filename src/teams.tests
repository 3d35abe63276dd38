import tasks
import server/scenarios { anonymous }
import ./helpers/people { grant, password_of, sign_up, start_team }
import ./main { with_server }

with scenarios

test "anyone who has joined can start a team, under any name" {
  with_server(() => {
    body = `{"name":"Payments"}`
    expect anonymous().post("/teams", body).status() == 401
    (first, second) = (sign_up("ann").post("/teams", body), sign_up("bo").post("/teams", body))
    expect first.status() == 201 and first.text_at("name") == "Payments"
    expect second.text_at("id") != first.text_at("id")
  })
}

test "a person sees a team only while they're in it" {
  with_server(() => {
    team = start_team("ann")
    bo = team.add_person("bo", :engineer)
    expect bo.get("/teams").text_at("items.0.name") == "ann's team"
    people = json.decode<Page<Person>>(bo.get("{team.path}/people").body).items
    expect people.map(person => "{person.name} {person.role}") == ["ann owner", "bo engineer"]

    expect team.owner.delete(team.path_of("bo")).status() == 204
    expect bo.get("/teams").int_at("items.size") == 0
    expect bo.get("{team.path}/people").status() == 404
  })
}

test "only an owner changes who is in the team" {
  with_server(() => {
    team = start_team("ann")
    bo = team.add_person("bo", :engineer)
    expect bo.put(team.path_of("bo"), grant(:owner, password_of("bo"))).status() == 403
    expect bo.delete(team.path_of("ann")).status() == 403
    expect sign_up("cy").put(team.path_of("cy"), grant(:owner, password_of("cy"))).status() == 404
    expect team.owner.put("{team.path}/people/nobody", grant(:owner, password_of("ann"))).status()
      == 404
    expect team.set_role("cy", :owner).status() == 404
    expect team.owner.delete(team.path_of("cy")).status() == 404

    expect bo.post("{team.path}/invitations", grant(:owner, password_of("bo"))).status() == 403
    expect team.set_role("bo", :owner).status() == 204
    expect bo.delete(team.path_of("ann")).status() == 204
  })
}

test "the last owner can't step down" {
  with_server(() => {
    team = start_team("ann")
    expect team.set_role("ann", :engineer).status() == 409
    expect team.owner.delete(team.path_of("ann")).text_at("error") == "last_owner"
  })
}

test "when both owners leave at once, one stays" {
  with_server(() => {
    team = start_team("ann")
    owners = [copy team.owner, team.add_person("bo", :owner)]
    paths = owners.map(owner => team.path_of(owner.name))
    statuses =
      simulate(only: [], () => { tasks.map_index(2, i => owners[i].delete(paths[i]).status()) })

    expect statuses.sorted() == [204, 409]
  })
}
