// The tables, and the rules that the database keeps for them.
import server/db
import server/idempotency_sql

pub type Migrations {}

// At startup the server runs any of these that it hasn't run before. To change a table, add a step
// at the end, and never edit one that has run.
pub Migrations is db.Schema {
  steps = [
    // Another app has another id, so neither starts on the other's database. Only change it if you
    // copy this project to begin a new app.
    db.app_id("54f87b6ed86cc8f9"),
    idempotency_sql.create_table,
    db.step(
      "create_account",
      """
        create table account (
          id bigserial primary key,
          name text not null,
          role text not null,
          token_hash bytea unique);
        insert into account (name, role) values ('admin', 'accountant')
        """,
    ),
    db.step(
      "create_pool",
      """
        create table pool (
          id bigserial primary key,
          name text not null unique,
          first_year int not null,
          open_year int not null check (open_year >= first_year))
        """,
    ),
    db.step(
      "create_fabric",
      """
        create table fabric (
          id bigserial primary key,
          name text not null unique,
          pool_id bigint not null references pool);
        create index fabric_by_pool on fabric (pool_id, id)
        """,
    ),
    db.step(
      "create_entry",
      """
        create table entry (
          id bigserial primary key,
          kind text not null check (kind in ('receipt', 'sale')),
          fabric_id bigint not null references fabric,
          date date not null,
          metres numeric(9, 2) not null check (metres > 0),
          change numeric(9, 2) not null
            generated always as (case kind when 'receipt' then metres else -metres end) stored,
          price numeric(11, 4) check (price > 0),
          reference text,
          recorded_by bigint not null references account,
          check ((kind = 'receipt') = (price is not null)));
        create index entry_by_fabric on entry (fabric_id, date, id);
        create index entry_by_date on entry (date, id)
        """,
    ),
  ]
}
