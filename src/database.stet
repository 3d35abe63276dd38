// The tables, and how accounts are kept.
import server/api_keys_sql
import server/db
import server/db_rules
import server/idempotency_sql
import server/members_sql
import server/owned
import server/session_sql

pub const accounts: members_sql.Accounts = members_sql.Accounts {}

pub type Migrations {}

// At startup the server runs any of these that it hasn't run before. To change a table, add a step
// at the end, and never edit one that has run.
pub Migrations is db.Schema {
  steps = [
    db.app_id("a94baa8bb23eecce"),
    idempotency_sql.create_table,
    members_sql.create_table,
    session_sql.create_table,
    owned.create_memberships_table,
    db.step("create_team", "create table team (id text primary key, name text not null)"),
    api_keys_sql.create_table,
    api_keys_sql.membership_foreign_key,
    // `mix` and `figures` hold JSON. Names sort by their bytes, as filters compare them.
    db.step(
      "create_metric_window",
      """
        create extension if not exists btree_gist;
        create table metric_window (
          id uuid primary key,
          team text not null references team,
          service text collate "C" not null,
          release text collate "C" not null,
          metric text collate "C" not null,
          kind text collate "C" not null check (kind in ('baseline', 'canary')),
          starts_at timestamptz not null,
          ends_at timestamptz not null,
          length_seconds bigint not null check (length_seconds > 0),
          mix text collate "C" not null,
          figures text not null,
          constraint window_has_its_length check (extract(epoch from ends_at - starts_at) = length_seconds),
          constraint windows_never_overlap exclude using gist (
            team with =, service with =, release with =, metric with =,
            tstzrange(starts_at, ends_at) with &&))
        """,
    ),
    db.step(
      "index_windows_for_searches",
      """
        create index window_by_time on metric_window (team, starts_at, id);
        create index window_by_service on metric_window (team, service, starts_at, id);
        create index window_by_release on metric_window (team, release, starts_at, id);
        create index window_by_metric on metric_window (team, metric, starts_at, id)
        """,
    ),
    // A whole mix can be too long for an index.
    db.step(
      "index_baselines",
      """
        create index baselines_by_end
        on metric_window (team, service, metric, length_seconds, md5(mix), ends_at, release)
        where kind = 'baseline'
        """,
    ),
    db.step(
      "count_windows",
      """
        alter table team add column window_count bigint not null default 0 check (window_count >= 0);
        update team set window_count = (select count(*) from metric_window where metric_window.team = team.id)
        """,
    ),
    db.step(
      "create_invitation",
      """
        create table invitation (
          code_hash bytea primary key,
          team text not null references team,
          role text not null,
          expires_at timestamptz not null);
        create index invitation_by_team on invitation (team, expires_at)
        """,
    ),
    // Without it, a sort by id may walk through every team's windows in the primary key.
    db.step(
      "index_windows_by_id",
      "create index concurrently if not exists window_by_id on metric_window (team, id)",
    ),
    // With these two, no code can remove someone and leave a key of theirs behind. That includes
    // an older copy of the server that's still running.
    db.step(
      "add_key_maker",
      """
        alter table st_seat
          add column maker text,
          add constraint maker_is_in_the_team foreign key (tenant, maker) references st_seat (tenant, who);
        create index keys_by_maker on st_seat (tenant, maker)
        """,
    ),
    db_rules.on_insert(
      "key_has_a_maker",
      "st_seat",
      "new.role <> 'pipeline' or exists (select 1 from st_seat where n = new.n and maker is not null)",
    ),
    // Seats are numbered in order, so a maker whose seat is newer than the key's has left and come
    // back.
    db.step(
      "revoke_keys_of_removed_makers",
      """
        update st_seat key_seat set maker = person.who
        from st_key, st_seat person
        where st_key.seat = key_seat.n
          and person.tenant = key_seat.tenant and person.who = st_key.maker and person.n < key_seat.n;
        delete from st_key where seat in (select n from st_seat where role = 'pipeline' and maker is null);
        delete from st_seat where role = 'pipeline' and maker is null
        """,
    ),
    // `thresholds` holds the service's whole list, as JSON. A service that has none has no row.
    db.step(
      "create_threshold_list",
      """
        create table threshold_list (
          team text not null references team,
          service text collate "C" not null,
          thresholds text not null,
          primary key (team, service))
        """,
    ),
  ]
}
