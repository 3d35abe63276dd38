// Three people come and go in two teams, change roles, and make and revoke keys. After each step,
// the server has to let in exactly the people and keys that a plain list has.
import json
import random { Rng }
import server/api_keys_sql { Key }
import server/db { Page }
import server/scenarios { TestClient }
import ./access { Role }
import ./accounts { account_id, password_of, sign_up }
import ./invitations { new_code, use_code }
import ./main { with_server }
import ./model { pick }
import ./pipeline_keys { request_key, with_key }
import ./storing { Archive, Sample }
import ./teams { TestTeam }

with scenarios

data ModelKey { id: Text, client: TestClient, maker: Text, is_live: Bool = true }
data ModelTeam { path: Text, roles: Map<Text, Role>, keys: List<ModelKey> = [] }

fn found_by(founder: TestClient) -> ModelTeam {
  id = founder.post("/teams", `{"name":"Payments"}`).text_at("id")
  ModelTeam { path: "/teams/{id}", roles: Map.of_pairs([(copy founder.name, Role.owner)]) }
}

// Returns the status that it takes to change this person's role, or to remove them if it's none.
fn ModelTeam.status_of_change(self, name: Str, role: Role?) -> Int {
  if not @roles.has(name) { return 404 }
  has_other_owner = @roles.any((other, theirs) => other != name and theirs == :owner)
  if has_other_owner or role == some(Role.owner) { 204 } else { 409 }
}

type Step = invite | set_role | remove | add_key | revoke_key

fn ModelTeam.take_step(edit self, people: [TestClient], edit rng: Rng) {
  owner = pick(edit rng, people.filter(each => @roles.get(each.name) == some(Role.owner)))
  team = TestTeam { path: @path, owner }
  (person, role) = (pick(edit rng, people), pick(edit rng, [Role.owner, :owner, :engineer]))
  match pick(edit rng, Step.all[..] + [Step.invite, :add_key]) {
    :invite => {
      status = use_code(person, new_code(team, role)).status()
      expect status == if @roles.has(person.name) { 409 } else { 200 }
      if status == 200 { @roles[person.name] = role }
    }
    :set_role => {
      status = team.set_role(person.name, role).status()
      expect status == @status_of_change(person.name, role)
      if status == 204 { @roles[person.name] = role }
    }
    :remove => {
      status = owner.delete(team.path_of(person.name)).status()
      expect status == @status_of_change(person.name, none)
      if status != 204 { return }
      _ = @roles.swap_remove(person.name)
      for edit key in @keys {
        if key.maker == person.name { key.is_live = false }
      }
    }
    :add_key => {
      made = request_key(team, owner, password_of(owner.name))
      @keys.push(ModelKey { id: made.text_at("id"), client: with_key(made), maker: owner.name })
    }
    :revoke_key => {
      if @keys.is_empty() { return }
      edit key = @keys[rng.below(@keys.size)]
      status = owner.delete("{team.path}/keys/{key.id}").status()
      expect status == if key.is_live { 204 } else { 404 }
      key.is_live = false
    }
  }
}

fn ModelTeam.check(self, people: [TestClient], step: Int) {
  for key in @keys {
    archive = Archive { team: TestTeam { path: @path, owner: key.client }, pipeline: key.client }
    stored = archive.store(key.id, [Sample { minute: 10 * step }])
    expect stored.status() == if key.is_live { 201 } else { 401 }
  }

  live_ids = @keys.filter(key => key.is_live).map(key => copy key.id).sorted()
  for person in people {
    expect person.get("{@path}/windows/count").status()
      == if @roles.has(person.name) { 200 } else { 404 }
    if @roles.get(person.name) != some(Role.owner) { continue }
    listed = json.decode<Page<Key>>(person.get("{@path}/keys").body)
    expect listed.items.map(key => copy key.id).sorted() == live_ids
  }
}

test "a team lets in its people, and the keys that they've made since they joined" (seed: u32) {
  set_time_limit(5m)
  with_server(() => {
    people = [sign_up("ann"), sign_up("bob"), sign_up("cy")]
    var teams = [found_by(people[0]), found_by(people[1])], rng = random.new(seed)
    for step in 0..40 {
      teams[rng.below(2)].take_step(people, edit rng)
      for team in teams { team.check(people, step) }
    }
  })
}
