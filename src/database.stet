// The tables. The tests check every statement in the program against them.
import server/db
import server/db_rules
import server/idempotency_sql

pub type Migrations {}

// At startup the server runs any of these that it hasn't run before. To change a table, add a step
// at the end, and never edit one that has run.
pub Migrations is db.Schema {
  steps = [
    // Another app has another id, so neither starts on the other's database. Only change it if you
    // copy this project to begin a new app.
    db.app_id("64cf58e052caa81d"),
    idempotency_sql.create_table,
    db.step(
      "create_account",
      """
        create table account (
          id bigserial primary key,
          name text not null,
          role text not null,
          token_hash bytea unique);
        insert into account (name, role) values ('admin', 'admin')
        """,
    ),
    db.step(
      "create_department",
      "create table department (id bigserial primary key, name text not null unique)",
    ),
    db.step(
      "create_winter",
      """
        create table winter (
          id bigserial primary key,
          name text not null unique,
          starts_at timestamptz not null,
          ends_at timestamptz not null check (ends_at > starts_at),
          planned_tons_per_storm numeric(12, 4) not null check (planned_tons_per_storm > 0))
        """,
    ),
    db.step(
      "create_pile",
      """
        create table pile (
          id bigserial primary key,
          winter_id bigint not null references winter,
          name text not null,
          lb_per_cubic_ft numeric(5, 2) not null,
          opening_tons numeric(12, 4) not null check (opening_tons >= 0),
          opening_cost numeric(12, 2) not null check (opening_cost >= 0),
          check (opening_tons > 0 or opening_cost = 0),
          unique (winter_id, name))
        """,
    ),
    db.step(
      "create_loader",
      """
        create table loader (
          id bigserial primary key,
          winter_id bigint not null references winter,
          name text not null,
          nominal_tons numeric(6, 4) not null,
          min_tons numeric(6, 4) not null check (min_tons > 0),
          max_tons numeric(6, 4) not null,
          check (nominal_tons between min_tons and max_tons),
          unique (winter_id, name))
        """,
    ),
    db.step(
      "create_delivery",
      """
        create table delivery (
          id bigserial primary key,
          pile_id bigint not null references pile,
          at timestamptz not null,
          tons numeric(12, 4) not null check (tons > 0),
          cost numeric(12, 2) not null check (cost >= 0),
          logged_by bigint not null references account,
          logged_at timestamptz not null default now(),
          voided_by bigint references account,
          voided_at timestamptz);
        create index delivery_by_pile on delivery (pile_id, at, id)
        """,
    ),
    db.step(
      "create_scoop_entry",
      """
        alter table pile add unique (winter_id, id);
        alter table loader add unique (winter_id, id);
        create table scoop_entry (
          id bigserial primary key,
          winter_id bigint not null,
          pile_id bigint not null,
          at timestamptz not null,
          loader_id bigint not null,
          department_id bigint not null references department,
          count integer not null check (count > 0),
          logged_by bigint not null references account,
          logged_at timestamptz not null default now(),
          voided_by bigint references account,
          voided_at timestamptz,
          foreign key (winter_id, pile_id) references pile (winter_id, id),
          foreign key (winter_id, loader_id) references loader (winter_id, id));
        create index scoop_entry_by_pile on scoop_entry (pile_id, at, id);
        create index scoop_entry_by_winter on scoop_entry (winter_id, at)
        """,
    ),
    db.step(
      "create_survey",
      """
        create table survey (
          id bigserial primary key,
          pile_id bigint not null references pile,
          at timestamptz not null,
          measured jsonb not null,
          cubic_ft numeric(14, 2) not null check (cubic_ft >= 0),
          logged_by bigint not null references account,
          logged_at timestamptz not null default now(),
          voided_by bigint references account,
          voided_at timestamptz);
        create index survey_by_pile on survey (pile_id, at, id);
        create unique index one_survey_at_a_time on survey (pile_id, at) where voided_at is null
        """,
    ),
    // The winter's id is compared as a range, since `with =` would need an extension.
    db.step(
      "create_storm",
      """
        create table storm (
          id bigserial primary key,
          winter_id bigint not null references winter,
          starts_at timestamptz not null,
          ends_at timestamptz not null check (ends_at > starts_at),
          logged_by bigint not null references account,
          logged_at timestamptz not null default now(),
          voided_by bigint references account,
          voided_at timestamptz,
          constraint one_storm_at_a_time exclude using gist (
            int8range(winter_id, winter_id, '[]') with &&,
            tstzrange(starts_at, ends_at) with &&) where (voided_at is null));
        create index storm_by_winter on storm (winter_id, starts_at, id)
        """,
    ),
    db_rules.on_update("delivery_stays_void", "delivery", stays_void),
    db_rules.on_update("scoop_entry_stays_void", "scoop_entry", stays_void),
    db_rules.on_update("survey_stays_void", "survey", stays_void),
    db_rules.on_update("storm_stays_void", "storm", stays_void),
    db.step(
      "create_set_aside",
      """
        create table set_aside (
          survey_id bigint primary key references survey,
          reason text not null,
          set_by bigint not null references account,
          set_at timestamptz not null)
        """,
    ),
    db.step(
      "create_statement",
      """
        create table statement (
          id bigserial primary key,
          winter_id bigint not null references winter,
          number integer not null check (number > 0),
          through timestamptz not null,
          final boolean not null,
          issued_by bigint not null references account,
          issued_at timestamptz not null default now(),
          bill jsonb not null,
          unique (winter_id, number))
        """,
    ),
    db_rules.on_update("statement_never_changes", "statement", "false"),
    db_rules.on_delete("statement_is_kept", "statement", "false"),
    db.step(
      "add_winter_is_closed",
      "alter table winter add column is_closed boolean not null default false",
    ),
    // An older build would list a removed department, and log scoops for it, so it mustn't start.
    db.step(
      "add_department_is_removed",
      """
        alter table department add column is_removed boolean not null default false;
        alter table department drop constraint department_name_key;
        create unique index department_name_key on department (name) where not is_removed
        """,
    ).block_rollback(),
    db.step(
      "index_scoop_entry_by_department",
      "create index concurrently if not exists scoop_entry_by_department on scoop_entry (department_id)",
    ),
    db_rules.on_update(
      "department_stays_removed",
      "department",
      "new.is_removed or not old.is_removed",
    ),
    // These two also make a set-aside and a change to its surveys take turns. So a request that
    // began before the set-aside was made is run again, and sees it.
    db_rules.on_insert(
      "set_aside_is_never_split",
      "survey",
      """
        not exists (select 1 from set_aside where survey_id = (
          select id from survey where pile_id = new.pile_id and at > new.at and voided_at is null
          order by at limit 1))
        """,
    ),
    db_rules.on_update(
      "set_aside_keeps_its_ends",
      "survey",
      """
        old.voided_at is not null or new.voided_at is null
          or not exists (select 1 from set_aside where survey_id in (new.id, (
            select id from survey where pile_id = new.pile_id and at > new.at and voided_at is null
            order by at limit 1)))
        """,
    ),
    // The default is also right for a statement that an older build issues while it's still
    // serving. That build mustn't start again, since it would report every closed winter by its own
    // rules.
    db.step(
      "add_statement_fit_rules",
      "alter table statement add column fit_rules text not null default 'original'",
    ).block_rollback(),
  ]
}

// A voided entry never counts again, and keeps who voided it and when.
const stays_void: Literal = """
  old.voided_at is null
    or (new.voided_at, new.voided_by) is not distinct from (old.voided_at, old.voided_by)
  """
