import tasks
import server/scenarios { day, move_clock }
import ./helpers/people { TestTeam, new_code, sign_up, start_team, use_code }
import ./main { with_server }

with scenarios

test "when two people use one code at once, one gets in" {
  with_server(() => {
    team = start_team("ann")
    (people, code) = ([sign_up("bo"), sign_up("cy")], new_code(team))
    statuses = simulate(only: [], () => tasks.map_index(2, i => use_code(people[i], code).status()))
    expect statuses.sorted() == [200, 404]
    expect team.owner.get("{team.path}/people").int_at("items.size") == 2
  })
}

test "a code lasts a week, and changes nothing for someone who is already in the team" {
  with_server(() => {
    (team, bo, cy) = (start_team("ann"), sign_up("bo"), sign_up("cy"))
    (first, second) = (new_code(team), new_code(team))
    expect use_code(team.owner, first).text_at("error") == "already_in_team"
    move_clock(day * 6)
    expect "/teams/{use_code(bo, first).text_at("team")}" == team.path
    move_clock(day + 1s)
    expect use_code(cy, second).status() == 404
  })
}

test "someone who is removed can't come back with a code that they kept" {
  with_server(() => {
    team = start_team("ann")
    bo = team.add_person("bo", :owner)
    code = new_code(TestTeam { path: team.path, owner: bo }, :owner)
    expect team.owner.delete(team.path_of("bo")).status() == 204
    expect use_code(bo, code).status() == 404
  })
}

test "nor can they by using it while they're being removed" {
  with_server(() => {
    team = start_team("ann")
    bo = team.add_person("bo", :engineer)
    (code, path) = (new_code(team, :owner), team.path_of("bo"))
    (accepted, removal) =
      simulate(only: [], () => tasks.all(() => use_code(bo, code), () => team.owner.delete(path)))
    expect removal.status() == 204 and [404, 409].has(accepted.status())
    expect team.owner.get("{team.path}/people").int_at("items.size") == 1
  })
}
