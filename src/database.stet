// Today's tables, and the steps that led to them. database/rules.stet has the rules in force.
//
// account (id, name, role, token_hash)
// pool (id, name, first_year, open_year, follow_rise)
// fabric (id, name, pool_id, quality)
//   Pools and fabrics have unique names. A pool's years are closed up to its open_year.
//
// entry (id, kind, fabric_id, date, metres, price, reference, recorded_by, change, sale_id)
//   A receipt, a sale or a return. Only a receipt has a price, and only a return has a sale_id.
//   `change` is generated: it's the metres, negated for a sale.
//
// year_end (pool_id, closed_year, value, current_cost, closed_by, closed_at, saved_in, rise)
//   A pool's closed year, or its opening figures. `saved_in` is the transaction that saved it.
//
// layer (pool_id, closed_year, year, base, value)
// released (pool_id, closed_year, year, base, cost, replacement_cost)
// stock_line (pool_id, closed_year, fabric_id, opening, closing, last_price, price, quality,
//     estimated)
//   A year_end's layers, what it took from them, and its fabrics. They're deleted with it.
//
// The libraries have tables of their own, for retries, steps and rules.
import server/db
import server/idempotency_sql
import ./database/retired
import ./database/rules

pub type Migrations {}

// At startup the server runs any of these that it hasn't run before. To change a table, add a step
// at the end and update the list above. Never edit or reorder steps that have run.
pub Migrations is db.Schema {
  steps = [
    // Another app has another id, so neither starts on the other's database. Only change it if you
    // copy this project to begin a new app.
    db.app_id("54f87b6ed86cc8f9"),
    idempotency_sql.create_table,
    db.step(
      "create_account",
      """
        create table account (
          id bigserial primary key,
          name text not null,
          role text not null,
          token_hash bytea unique);
        insert into account (name, role) values ('admin', 'accountant')
        """,
    ),
    db.step(
      "create_pool",
      """
        create table pool (
          id bigserial primary key,
          name text not null unique,
          first_year int not null,
          open_year int not null check (open_year >= first_year))
        """,
    ),
    db.step(
      "create_fabric",
      """
        create table fabric (
          id bigserial primary key,
          name text not null unique,
          pool_id bigint not null references pool);
        create index fabric_by_pool on fabric (pool_id, id)
        """,
    ),
    db.step(
      "create_entry",
      """
        create table entry (
          id bigserial primary key,
          kind text not null check (kind in ('receipt', 'sale')),
          fabric_id bigint not null references fabric,
          date date not null,
          metres numeric(9, 2) not null check (metres > 0),
          change numeric(9, 2) not null
            generated always as (case kind when 'receipt' then metres else -metres end) stored,
          price numeric(11, 4) check (price > 0),
          reference text,
          recorded_by bigint not null references account,
          check ((kind = 'receipt') = (price is not null)));
        create index entry_by_fabric on entry (fabric_id, date, id);
        create index entry_by_date on entry (date, id)
        """,
    ),
    db.step(
      "create_year_end",
      """
        create table year_end (
          pool_id bigint not null references pool,
          closed_year int not null,
          value numeric(15, 2) not null,
          current_cost numeric(15, 2) not null check (current_cost >= 0),
          closed_by bigint not null references account,
          closed_at timestamptz not null default now(),
          primary key (pool_id, closed_year));
        create table layer (
          pool_id bigint not null,
          closed_year int not null,
          year int not null check (year <= closed_year),
          base numeric(15, 2) not null check (base > 0),
          value numeric(15, 2) not null check (value >= 0),
          primary key (pool_id, closed_year, year),
          foreign key (pool_id, closed_year) references year_end on delete cascade);
        create table released (
          pool_id bigint not null,
          closed_year int not null,
          year int not null check (year < closed_year),
          base numeric(15, 2) not null check (base > 0),
          cost numeric(15, 2) not null check (cost >= 0),
          replacement_cost numeric(15, 2) not null check (replacement_cost >= 0),
          primary key (pool_id, closed_year, year),
          foreign key (pool_id, closed_year) references year_end on delete cascade);
        create table stock_line (
          pool_id bigint not null,
          closed_year int not null,
          fabric_id bigint not null references fabric,
          opening numeric(18, 2) not null check (opening >= 0),
          closing numeric(18, 2) not null check (closing >= 0),
          last_price numeric(11, 4) not null check (last_price > 0),
          price numeric(11, 4) not null check (price > 0),
          primary key (pool_id, closed_year, fabric_id),
          unique (fabric_id, closed_year),
          foreign key (pool_id, closed_year) references year_end on delete cascade)
        """,
    ),
    rules.layers_add_up,
    rules.layer_never_returns,
    retired.year_never_reopens,
    rules.year_end_is_final,
    rules.year_end_stays,
    rules.layer_is_final,
    rules.layer_stays,
    rules.released_is_final,
    rules.released_stays,
    rules.stock_line_is_final,
    rules.stock_line_stays,
    rules.entry_is_final,
    rules.entry_is_in_open_year,
    rules.closed_entry_stays,
    retired.first_year_is_fixed,
    retired.closed_year_is_saved,
    rules.saved_year_is_closed,
    rules.rows_come_with_their_year,
    rules.newest_layers_go_first,
    rules.what_leaves_is_released,
    db.step("add_fabric_in_pool", "alter table fabric add unique (id, pool_id)"),
    rules.stock_line_is_in_fabrics_pool,
    rules.moved_entries_are_open,
    retired.stock_is_never_short,
    rules.admin_has_no_stored_token,
    db.step("add_fabric_quality", "alter table fabric add column quality text"),
    db.step("add_stock_line_quality", "alter table stock_line add column quality text"),
    db.step(
      "add_pool_follow_rise",
      "alter table pool add column follow_rise boolean not null default false",
    ),
    db.step(
      "add_year_end_rise",
      "alter table year_end add column rise numeric(15, 4) check (rise > 0)",
    ),
    db.step(
      "add_stock_line_estimated",
      "alter table stock_line add column estimated boolean not null default false",
    ),

    // This rewrites the table, since Postgres can't alter a generated column. An older build has to
    // be stopped first in any case, or it could leave returned cloth out of a year that it closed.
    db.step(
      "add_returns",
      """
        alter table entry drop column change,
          add column change numeric(9, 2) not null
            generated always as (case kind when 'sale' then -metres else metres end) stored,
          add column sale_id bigint references entry,
          drop constraint entry_kind_check,
          add constraint entry_kind_check check (kind in ('receipt', 'sale', 'return')),
          add check ((kind = 'return') = (sale_id is not null));
        create index entry_by_sale on entry (sale_id) where sale_id is not null;
        drop trigger stock_covers_removal on entry;
        create constraint trigger stock_covers_removal after delete on entry initially deferred
          for each row when (old.kind <> 'sale') execute function refuse_shortage()
        """,
    ).block_rollback(),
    rules.return_is_of_a_sale,
    rules.returns_fit_their_sale,
    rules.moved_entries_were_open,
    db.step(
      "index_fabric_by_quality",
      """
        create index concurrently if not exists fabric_by_quality on fabric (quality, pool_id)
          where quality is not null
        """,
    ),
    rules.pool_is_checked_in_one_pass,
    rules.first_year_moves_while_unused,
    rules.closed_year_never_reopens,
    rules.closing_saves_its_year,
    retired.drop_first_year_is_fixed,
    retired.drop_year_never_reopens,
    retired.drop_closed_year_is_saved,
    rules.returns_go_with_their_sale,
  ]
}
