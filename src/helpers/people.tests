// Helpers that sign people up, and give them teams, invitations and keys.
import json
import server/scenarios { Reply, TestClient, anonymous, as_user }
import ../access { Role }

// ## Accounts

pub fn password_of(name: Str) -> Text { "{name}-password" }

pub fn sign_up(name: Str) -> TestClient {
  as_user(name)
    .with_login(anonymous().post("/join", "name={name}&password={password_of(name)}", :form))
}

pub fn try_login(name: Str, password: Str) -> Reply {
  anonymous().post("/login", "name={name}&password={password}", :form)
}

pub fn account_id(name: Str) -> Text { try_login(name, password_of(name)).text_at("id") }

pub fn request_new_password(person: TestClient, current: Str, new: Str) -> Reply {
  person.post("/password", "password={current}&new_password={new}", :form)
}

// ## Teams

pub data TestTeam { path: Text, owner: TestClient }

// Signs up someone who has this name, and has them start a team.
pub fn start_team(name: Str) -> TestTeam { team_started_by(sign_up(name)) }

pub fn team_started_by(owner: TestClient) -> TestTeam {
  id = owner.post("/teams", "\{\"name\":\"{owner.name}'s team\"}").text_at("id")
  TestTeam { path: "/teams/{id}", owner }
}

pub fn TestTeam.path_of(self, name: Str) -> Text { "{@path}/people/{account_id(name)}" }

pub fn TestTeam.add_person(self, name: Str, role: Role) -> TestClient {
  person = sign_up(name)
  expect use_code(person, new_code(self, role)).status() == 200
  person
}

// Returns the body of an invitation or a change of role.
pub fn grant(role: Role, password: Str?) -> Text {
  body = json.object().put("role", role)
  if password is some(given) { body.put("password", given).finish() } else { body.finish() }
}

pub fn TestTeam.set_role(self, name: Str, role: Role) -> Reply {
  @owner.put(@path_of(name), grant(role, password_of(@owner.name)))
}

// ## Invitations

pub fn new_code(team: TestTeam, role: Role = :engineer) -> Text {
  team.owner.post("{team.path}/invitations", grant(role, password_of(team.owner.name)))
    .text_at("code")
}

pub fn use_code(person: TestClient, code: Str) -> Reply {
  person.post("/invitations/accept", json.object().put("code", code).finish())
}

// ## Keys

pub fn request_key(team: TestTeam, client: TestClient, password: Str) -> Reply {
  body = json.object().put("label", "{client.name}'s pipeline").put("password", password).finish()
  client.post("{team.path}/keys", body)
}

pub fn with_key(made: Reply) -> TestClient {
  as_user("pipeline").with_header("authorization", "Bearer {made.text_at("key")}")
}

pub fn new_pipeline(team: TestTeam) -> TestClient {
  with_key(request_key(team, team.owner, password_of(team.owner.name)))
}
