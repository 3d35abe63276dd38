// What becomes of someone's keys when they leave a team.
import sql
import tasks
import server/db { Schema }
import server/scenarios { Reply, as_user }
import server/test_db
import ./database { Migrations }
import ./helpers/archives { Archive, Sample, ann_and_bob, get }
import ./helpers/people {
  TestTeam, account_id, new_code, new_pipeline, password_of, request_key, sign_up, use_code,
  with_key,
}
import ./main { with_server }

with scenarios

fn is_bad_key(reply: Reply) -> Bool {
  reply.status() == 401 and reply.text_at("error") == "bad_key"
}

test "the key of someone who was removed can't plant a baseline" {
  with_server(() => {
    (ann, bob) = ann_and_bob()
    _ = ann.store("v1", [Sample { minute: 540, figures: `{"p99":200}` }])
    _ = ann.store("v2", [Sample { minute: 570, kind: :canary, figures: `{"p99":400}` }])
    expect ann.team.owner.delete(ann.team.path_of("bob")).status() == 204
    expect is_bad_key(bob.store("v0", [Sample { minute: 560, figures: `{"p99":400}` }]))

    compared = get(ann, "/comparisons")
    expect compared.text_at("items.0.baseline.release") == "v1"
    expect compared.int_at("items.0.differences.0.change") == 200
    keys = ann.team.owner.get("{ann.team.path}/keys")
    expect keys.int_at("items.size") == 1 and keys.text_at("items.0.creator") == account_id("ann")
    expect ann.store("v3", [Sample {}]).status() == 201
  })
}

test "a key outlasts its maker's change of role, but not their removal, even if they come back" {
  with_server(() => {
    (ann, bob) = ann_and_bob()
    retrying = Archive {
      team: bob.team,
      pipeline: bob.pipeline.with_header("idempotency-key", "1"),
    }

    expect retrying.store("v1", [Sample {}]).status() == 201
    expect ann.team.set_role("bob", :engineer).status() == 204
    expect bob.store("v2", [Sample {}]).status() == 201

    expect ann.team.owner.delete(ann.team.path_of("bob")).status() == 204
    expect is_bad_key(retrying.store("v1", [Sample {}]))
    expect use_code(bob.team.owner, new_code(ann.team, :owner)).status() == 200
    expect is_bad_key(bob.store("v3", [Sample {}]))
    expect get(ann, "/windows/count").int_at("count") == 2
  })
}

test "an owner who leaves loses their keys for that team alone, and none if they're refused" {
  with_server(() => {
    (ann, bob) = ann_and_bob()
    id = bob.team.owner.post("/teams", `{"name":"Search"}`).text_at("id")
    team = TestTeam { path: "/teams/{id}", owner: bob.team.owner }
    second = Archive { pipeline: new_pipeline(team), team }

    expect bob.team.owner.delete(bob.team.path_of("bob")).status() == 204
    expect is_bad_key(bob.store("v1", [Sample {}]))
    expect second.store("v1", [Sample {}]).status() == 201

    refusal = ann.team.owner.delete(ann.team.path_of("ann"))
    expect refusal.status() == 409 and refusal.text_at("error") == "last_owner"
    expect ann.store("v1", [Sample {}]).status() == 201
  })
}

test "a key that's made as its maker is removed is either refused or revoked" {
  with_server(() => {
    (ann, bob) = ann_and_bob()
    path = ann.team.path_of("bob")
    (made, removal) = simulate(
      only: [],
      () => tasks.all(
        () => request_key(bob.team, bob.team.owner, password_of("bob")),
        () => ann.team.owner.delete(path),
      ),
    )

    expect removal.status() == 204
    expect ann.team.owner.get("{ann.team.path}/keys").int_at("items.size") == 1
    if made.status() == 404 { return }
    expect is_bad_key(Archive { team: bob.team, pipeline: with_key(made) }.store("v1", [Sample {}]))
  })
}

test "a removal goes through while the person revokes their own key" {
  with_server(() => {
    (ann, bob) = ann_and_bob()
    id = request_key(bob.team, bob.team.owner, password_of("bob")).text_at("id")
    path = ann.team.path_of("bob")
    (_, removal) = simulate(
      only: [],
      () => tasks.all(
        () => bob.team.owner.delete("{bob.team.path}/keys/{id}"),
        () => ann.team.owner.delete(path),
      ),
    )

    expect removal.status() == 204
    expect ann.team.owner.get("{ann.team.path}/keys").int_at("items.size") == 1
  })
}

test "when two owners remove each other at once, one stays, and so does their key" {
  with_server(() => {
    (ann, bob) = ann_and_bob()
    (archives, paths) = ([copy ann, copy bob], [ann.team.path_of("bob"), ann.team.path_of("ann")])
    statuses = simulate(only: [], () => {
      tasks.map_index(2, i => archives[i].team.owner.delete(paths[i]).status())
    })

    expect statuses.sorted() == [204, 404]
    for at, archive in archives {
      expect archive.store("v1", [Sample {}]).status()
        == if statuses[at] == 204 { 201 } else { 401 }
    }
  })
}

test "whatever fails, a person and their keys go together" {
  set_time_limit(5m)
  with_server(() => {
    (ann, bob) = ann_and_bob()
    path = ann.team.path_of("bob")
    removal = simulate(() => ann.team.owner.delete(path))
    statuses = (get(bob, "/windows").status(), bob.store("v1", [Sample {}]).status())
    expect statuses == (404, 401) or (statuses == (200, 201) and removal.end is not :status(204))
  })
}

// These are rows as the server wrote them while keys outlasted their makers. Bob was removed from
// team a, and is still in team b. Cy was removed and came back, and made a key each time. Di is now
// an engineer. Seats are numbered in the order that they were made.
const old_rows: Sql = """
  insert into team (id, name) values ('tenant:a', 'A'), ('tenant:b', 'B');
  insert into st_seat (tenant, who, role) values
    ('tenant:a', 'ann', 'owner'), ('tenant:a', 'ann1', 'pipeline'),
    ('tenant:b', 'bob', 'owner'), ('tenant:b', 'bob2', 'pipeline'),
    ('tenant:a', 'bob1', 'pipeline'),
    ('tenant:a', 'cy1', 'pipeline'), ('tenant:a', 'cy', 'owner'), ('tenant:a', 'cy2', 'pipeline'),
    ('tenant:a', 'di', 'engineer'), ('tenant:a', 'di1', 'pipeline');
  insert into st_key (id, sum, holder, maker, seat, scopes, name, made, kind)
  select '1' || left(md5(who), 15), sha256(('key_' || md5(who))::bytea), tenant, left(who, -1), n, '', who,
    now(), 'tenant'
  from st_seat where role = 'pipeline';
  update st_seat set who = 'key:1' || left(md5(who), 15) where role = 'pipeline'
  """

fn with_old_rows(scene: fn()) {
  test_db.run(main.main, Migrations.steps[..14], inserts: [old_rows], scene)
}

fn store_with_old_key(team: Str, label: Str) -> Reply {
  token = test_db.rows("select md5({label})")[0][0] else panic("a hash isn't null")
  pipeline = as_user(label).with_header("authorization", "Bearer key_{token}")
  archive = Archive { team: TestTeam { path: "/teams/tenant:{team}", owner: pipeline }, pipeline }
  archive.store(label, [Sample {}])
}

test "a key stops if an older server removed its maker, even one who has come back" {
  with_old_rows(() => {
    for (team, label) in [("a", "ann1"), ("b", "bob2"), ("a", "cy2"), ("a", "di1")] {
      expect store_with_old_key(team, label).status() == 201
    }

    for label in ["bob1", "cy1"] { expect is_bad_key(store_with_old_key("a", label)) }
  })
}

// Signs up an owner for one of the old teams, whose own people have no accounts here.
fn owner_of_old_team() -> TestTeam {
  owner = sign_up("eve")
  id = account_id("eve")
  with db.Pool = db.new_pool(), db.Db = test_db.of_scene() {
    _ = db.execute("insert into st_seat (tenant, who, role) values ('tenant:a', {id}, 'owner')")
  }

  TestTeam { path: "/teams/tenant:a", owner }
}

test "an older server's keys are only listed while they work, and leave with their makers" {
  with_old_rows(() => {
    team = owner_of_old_team()
    expect team.owner.get("{team.path}/keys").int_at("items.size") == 3
    expect team.owner.delete("{team.path}/people/di").status() == 204
    expect is_bad_key(store_with_old_key("a", "di1"))
    expect team.owner.get("{team.path}/keys").int_at("items.size") == 2
  })
}

test "the database refuses a key that has no maker, and a removal that leaves a key behind" {
  with_old_rows(() => {
    before = test_db.rows("select * from st_seat order by n")
    with db.Pool = db.new_pool(), db.Db = test_db.of_scene() {
      expect db.execute("delete from st_seat where who = 'di'") fails _
      expect db.execute(
        "insert into st_seat (tenant, who, role) values ('tenant:a', 'key:1', 'pipeline')"
      ) fails _
    }

    expect test_db.rows("select * from st_seat order by n") == before
  })
}
