// Three people come and go in two teams, change roles and passwords, leave codes open, and make and
// revoke keys. After each step, the server has to let in exactly the people, codes and keys that a
// plain list has.
import json
import random { Rng }
import server/api_keys_sql { Key }
import server/db { Page }
import server/scenarios { TestClient, as_user }
import ./access { Role }
import ./helpers/archives { Archive, Sample }
import ./helpers/choices { pick }
import ./helpers/people {
  TestTeam, new_code, password_of, request_key, request_new_password, sign_up, use_code, with_key,
}
import ./main { with_server }

with scenarios

data ModelKey { id: Text, client: TestClient, maker: Text, is_live: Bool = true }
data ModelCode { code: Text, is_open: Bool = true }

data ModelTeam {
  path: Text,
  roles: Map<Text, Role>,
  keys: List<ModelKey> = [],
  codes: List<ModelCode> = [],
}

fn found_by(founder: TestClient) -> ModelTeam {
  id = founder.post("/teams", `{"name":"Payments"}`).text_at("id")
  ModelTeam { path: "/teams/{id}", roles: Map.of_pairs([(copy founder.name, Role.owner)]) }
}

// Returns the status that it takes to change this person's role, or to remove them if it's none.
fn ModelTeam.status_of_change(self, name: Str, role: Role?) -> Int {
  if not @roles.has(name) { return 404 }
  has_other_owner = @roles.any((other, theirs) => other != name and theirs == :owner)
  if has_other_owner or role == some(Role.owner) { 204 } else { 409 }
}

fn ModelTeam.cancel_codes(edit self) {
  for edit each in @codes { each.is_open = false }
}

type Step = invite | keep_code | set_role | remove | add_key | revoke_key

fn ModelTeam.take_step(edit self, people: [TestClient], edit rng: Rng) {
  owner = pick(edit rng, people.filter(each => @roles.get(each.name) == some(Role.owner)))
  team = TestTeam { path: @path, owner }
  (person, role) = (pick(edit rng, people), pick(edit rng, [Role.owner, :owner, :engineer]))
  match pick(edit rng, Step.all[..] + [Step.invite, :keep_code, :add_key]) {
    :invite => {
      status = use_code(person, new_code(team, role)).status()
      expect status == if @roles.has(person.name) { 409 } else { 200 }
      if status == 200 { @roles[person.name] = role }
    }
    :keep_code => @codes.push(ModelCode { code: new_code(team, role) })
    :set_role => {
      status = team.set_role(person.name, role).status()
      expect status == @status_of_change(person.name, role)
      if status != 204 { return }
      @roles[person.name] = role
      @cancel_codes()
    }
    :remove => {
      status = owner.delete(team.path_of(person.name)).status()
      expect status == @status_of_change(person.name, none)
      if status != 204 { return }
      _ = @roles.swap_remove(person.name)
      @cancel_codes()
      for edit key in @keys {
        if key.maker == person.name { key.is_live = false }
      }
    }
    :add_key => {
      made = request_key(team, owner, password_of(owner.name))
      @keys.push(ModelKey { id: made.text_at("id"), client: with_key(made), maker: owner.name })
    }
    :revoke_key => {
      if @keys.is_empty() { return }
      edit key = @keys[rng.below(@keys.size)]
      status = owner.delete("{team.path}/keys/{key.id}").status()
      expect status == if key.is_live { 204 } else { 404 }
      key.is_live = false
    }
  }
}

// The new password is the same as the old, so that the other steps still know it.
fn change_password(edit person: TestClient, edit teams: List<ModelTeam>, is_refused: Bool) {
  password = password_of(person.name)
  reply = request_new_password(person, password, if is_refused { "short" } else { password })
  expect reply.status() == if is_refused { 400 } else { 200 }
  if is_refused { return }
  person = as_user(person.name).with_login(reply)
  for edit team in teams {
    if team.roles.get(person.name) == some(Role.owner) { team.cancel_codes() }
  }
}

fn ModelTeam.check(self, people: [TestClient], step: Int) {
  // Someone who is already in the team can try a code without spending it.
  insider = people.first_where(each => @roles.has(each.name)) else panic("it has an owner")
  for each in @codes {
    expect use_code(insider, each.code).status() == if each.is_open { 409 } else { 404 }
  }

  for key in @keys {
    archive = Archive { team: TestTeam { path: @path, owner: key.client }, pipeline: key.client }
    stored = archive.store(key.id, [Sample { minute: 10 * step }])
    expect stored.status() == if key.is_live { 201 } else { 401 }
  }

  live_ids = @keys.filter(key => key.is_live).map(key => copy key.id).sorted()
  for person in people {
    expect person.get("{@path}/windows/count").status()
      == if @roles.has(person.name) { 200 } else { 404 }
    if @roles.get(person.name) != some(Role.owner) { continue }
    listed = json.decode<Page<Key>>(person.get("{@path}/keys").body)
    expect listed.items.map(key => copy key.id).sorted() == live_ids
  }
}

test "a team lets in just its people, its open codes, and its people's keys" (seed: u32) {
  set_time_limit(5m)
  with_server(() => {
    var people: List<TestClient> = [sign_up("ann"), sign_up("bob"), sign_up("cy")]
    var teams: List<ModelTeam> = [found_by(people[0]), found_by(people[1])], rng = random.new(seed)
    for step in 0..40 {
      teams[rng.below(2)].take_step(people, edit rng)
      if rng.chance(0.25) {
        change_password(edit people[rng.below(3)], edit teams, rng.chance(0.3))
      }

      for team in teams { team.check(people, step) }
    }
  })
}
