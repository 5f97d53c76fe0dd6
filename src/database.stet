// The tables, and the rules that the database keeps for them.
import server/db
import server/idempotency_sql

pub type Migrations {}

// At startup the server runs any of these that it hasn't run before. To change a table, add a step
// at the end, and never edit one that has run.
pub Migrations is db.Schema {
  steps = [
    // Another app has another id, so neither starts on the other's database. Only change it if you
    // copy this project to begin a new app.
    db.app_id("54f87b6ed86cc8f9"),
    idempotency_sql.create_table,
    db.step(
      "create_account",
      """
        create table account (
          id bigserial primary key,
          name text not null,
          role text not null,
          token_hash bytea unique);
        insert into account (name, role) values ('admin', 'accountant')
        """,
    ),
    db.step(
      "create_pool",
      """
        create table pool (
          id bigserial primary key,
          name text not null unique,
          first_year int not null,
          open_year int not null check (open_year >= first_year))
        """,
    ),
    db.step(
      "create_fabric",
      """
        create table fabric (
          id bigserial primary key,
          name text not null unique,
          pool_id bigint not null references pool);
        create index fabric_by_pool on fabric (pool_id, id)
        """,
    ),
    db.step(
      "create_entry",
      """
        create table entry (
          id bigserial primary key,
          kind text not null check (kind in ('receipt', 'sale')),
          fabric_id bigint not null references fabric,
          date date not null,
          metres numeric(9, 2) not null check (metres > 0),
          change numeric(9, 2) not null
            generated always as (case kind when 'receipt' then metres else -metres end) stored,
          price numeric(11, 4) check (price > 0),
          reference text,
          recorded_by bigint not null references account,
          check ((kind = 'receipt') = (price is not null)));
        create index entry_by_fabric on entry (fabric_id, date, id);
        create index entry_by_date on entry (date, id)
        """,
    ),
    db.step(
      "create_year_end",
      """
        create table year_end (
          pool_id bigint not null references pool,
          closed_year int not null,
          value numeric(15, 2) not null,
          current_cost numeric(15, 2) not null check (current_cost >= 0),
          closed_by bigint not null references account,
          closed_at timestamptz not null default now(),
          primary key (pool_id, closed_year));
        create table layer (
          pool_id bigint not null,
          closed_year int not null,
          year int not null check (year <= closed_year),
          base numeric(15, 2) not null check (base > 0),
          value numeric(15, 2) not null check (value >= 0),
          primary key (pool_id, closed_year, year),
          foreign key (pool_id, closed_year) references year_end on delete cascade);
        create table released (
          pool_id bigint not null,
          closed_year int not null,
          year int not null check (year < closed_year),
          base numeric(15, 2) not null check (base > 0),
          cost numeric(15, 2) not null check (cost >= 0),
          replacement_cost numeric(15, 2) not null check (replacement_cost >= 0),
          primary key (pool_id, closed_year, year),
          foreign key (pool_id, closed_year) references year_end on delete cascade);
        create table stock_line (
          pool_id bigint not null,
          closed_year int not null,
          fabric_id bigint not null references fabric,
          opening numeric(18, 2) not null check (opening >= 0),
          closing numeric(18, 2) not null check (closing >= 0),
          last_price numeric(11, 4) not null check (last_price > 0),
          price numeric(11, 4) not null check (price > 0),
          primary key (pool_id, closed_year, fabric_id),
          unique (fabric_id, closed_year),
          foreign key (pool_id, closed_year) references year_end on delete cascade)
        """,
    ),
  ]
}
