// The seats that pipelines' keys have in their teams.
part of access

// The library gives a key's seat this name, followed by the key's id. That's also its id as a
// caller.
const key_prefix = "key:"

fn is_key(caller_id: Str) -> Bool { caller_id.starts_with(key_prefix) }

fn revoked_key() -> error.Error { error.new(401, "sign in to do this", code: "bad_key") }

pub fn Owner.pipeline_rights<T>(self, _: Confirmed<T>) -> api_keys_sql.Rights {
  api_keys_sql.tenant_key_rights(@team, Role.pipeline.name, Role.all.map(role => role.name))
}

// The library also knows who made each key, but doesn't let a transaction ask.
pub fn Owner.record_as_maker(self, key_id: Str) -> sql.Statement {
  "update {Seats.writable(@team)} set maker = {@caller.id} where who = {key_prefix} || {key_id}"
}

pub fn ids_of_keys_made_by(team: owned.Tenant, person: Str) -> sql.Statement<Text> {
  "select substr(who, length({key_prefix}) + 1) from {Seats.readable(team)} where maker = {person} order by who"
}
