// The tables, and the rules that the database keeps for them.
import server/db
import server/db_rules
import server/idempotency_sql

pub type Migrations {}

// Until its first year closes, a pool's opening figures can be replaced.
const nothing_is_closed: Literal =
  "exists (select 1 from pool where id = old.pool_id and open_year = first_year)"

// At startup the server runs any of these that it hasn't run before. To change a table, add a step
// at the end, and never edit one that has run.
pub Migrations is db.Schema {
  steps = [
    // Another app has another id, so neither starts on the other's database. Only change it if you
    // copy this project to begin a new app.
    db.app_id("54f87b6ed86cc8f9"),
    idempotency_sql.create_table,
    db.step(
      "create_account",
      """
        create table account (
          id bigserial primary key,
          name text not null,
          role text not null,
          token_hash bytea unique);
        insert into account (name, role) values ('admin', 'accountant')
        """,
    ),
    db.step(
      "create_pool",
      """
        create table pool (
          id bigserial primary key,
          name text not null unique,
          first_year int not null,
          open_year int not null check (open_year >= first_year))
        """,
    ),
    db.step(
      "create_fabric",
      """
        create table fabric (
          id bigserial primary key,
          name text not null unique,
          pool_id bigint not null references pool);
        create index fabric_by_pool on fabric (pool_id, id)
        """,
    ),
    db.step(
      "create_entry",
      """
        create table entry (
          id bigserial primary key,
          kind text not null check (kind in ('receipt', 'sale')),
          fabric_id bigint not null references fabric,
          date date not null,
          metres numeric(9, 2) not null check (metres > 0),
          change numeric(9, 2) not null
            generated always as (case kind when 'receipt' then metres else -metres end) stored,
          price numeric(11, 4) check (price > 0),
          reference text,
          recorded_by bigint not null references account,
          check ((kind = 'receipt') = (price is not null)));
        create index entry_by_fabric on entry (fabric_id, date, id);
        create index entry_by_date on entry (date, id)
        """,
    ),
    db.step(
      "create_year_end",
      """
        create table year_end (
          pool_id bigint not null references pool,
          closed_year int not null,
          value numeric(15, 2) not null,
          current_cost numeric(15, 2) not null check (current_cost >= 0),
          closed_by bigint not null references account,
          closed_at timestamptz not null default now(),
          primary key (pool_id, closed_year));
        create table layer (
          pool_id bigint not null,
          closed_year int not null,
          year int not null check (year <= closed_year),
          base numeric(15, 2) not null check (base > 0),
          value numeric(15, 2) not null check (value >= 0),
          primary key (pool_id, closed_year, year),
          foreign key (pool_id, closed_year) references year_end on delete cascade);
        create table released (
          pool_id bigint not null,
          closed_year int not null,
          year int not null check (year < closed_year),
          base numeric(15, 2) not null check (base > 0),
          cost numeric(15, 2) not null check (cost >= 0),
          replacement_cost numeric(15, 2) not null check (replacement_cost >= 0),
          primary key (pool_id, closed_year, year),
          foreign key (pool_id, closed_year) references year_end on delete cascade);
        create table stock_line (
          pool_id bigint not null,
          closed_year int not null,
          fabric_id bigint not null references fabric,
          opening numeric(18, 2) not null check (opening >= 0),
          closing numeric(18, 2) not null check (closing >= 0),
          last_price numeric(11, 4) not null check (last_price > 0),
          price numeric(11, 4) not null check (price > 0),
          primary key (pool_id, closed_year, fabric_id),
          unique (fabric_id, closed_year),
          foreign key (pool_id, closed_year) references year_end on delete cascade)
        """,
    ),

    // No route breaks these rules. They stop a later mistake, or a statement that's typed by hand.
    db_rules.always(
      "layers_add_up",
      "year_end",
      """
        value = (select coalesce(sum(layer.value), 0) from layer
          where layer.pool_id = year_end.pool_id and layer.closed_year = year_end.closed_year)
        """,
    ),
    db_rules.on_insert(
      "layer_never_returns",
      "layer",
      """
        new.year = new.closed_year
          or exists (select 1 from pool where id = new.pool_id and open_year = first_year)
          or exists (select 1 from layer earlier
            where earlier.pool_id = new.pool_id and earlier.closed_year = new.closed_year - 1
              and earlier.year = new.year and earlier.base >= new.base and earlier.value >= new.value)
        """,
    ),
    db_rules.on_update("year_never_reopens", "pool", "new.open_year >= old.open_year"),
    db_rules.on_update("year_end_is_final", "year_end", "false"),
    db_rules.on_delete("year_end_stays", "year_end", nothing_is_closed),
    db_rules.on_update("layer_is_final", "layer", "false"),
    db_rules.on_delete("layer_stays", "layer", nothing_is_closed),
    db_rules.on_update("released_is_final", "released", "false"),
    db_rules.on_delete("released_stays", "released", nothing_is_closed),
    db_rules.on_update("stock_line_is_final", "stock_line", "false"),
    db_rules.on_delete("stock_line_stays", "stock_line", nothing_is_closed),
    db_rules.on_update("entry_is_final", "entry", "false"),
    db_rules.on_insert(
      "entry_is_in_open_year",
      "entry",
      """
        exists (select 1 from fabric join pool on pool.id = fabric.pool_id
          where fabric.id = new.fabric_id and extract(year from new.date) >= pool.open_year)
        """,
    ),
    db_rules.on_delete(
      "closed_entry_stays",
      "entry",
      """
        exists (select 1 from fabric join pool on pool.id = fabric.pool_id
          where fabric.id = old.fabric_id and extract(year from old.date) >= pool.open_year)
        """,
    ),

    // A pool's years are saved one at a time, each by the transaction that closes it. Its opening
    // figures count as the year before its first.
    db_rules.on_update("first_year_is_fixed", "pool", "new.first_year = old.first_year"),
    db_rules.on_update(
      "closed_year_is_saved",
      "pool",
      """
        new.open_year = old.open_year or (new.open_year = old.open_year + 1
          and exists (select 1 from year_end where pool_id = new.id and closed_year = old.open_year))
        """,
    ),
    db_rules.on_insert(
      "saved_year_is_closed",
      "year_end",
      "exists (select 1 from pool where id = new.pool_id and open_year = new.closed_year + 1)",
    ),

    // At the commit the year is closed already, so only the transaction's id tells the close's own
    // rows from later ones. db_rules can't read that id, and would take a step for each stock line.
    // 23R01 is its code for a broken rule.
    db.step(
      "rows_come_with_their_year",
      """
        alter table year_end add column saved_in xid8;
        alter table year_end alter column saved_in set default pg_current_xact_id();
        create function refuse_late_rows() returns trigger language plpgsql as $$ begin
          if exists (select 1 from (select distinct pool_id, closed_year from added) years
            left join year_end using (pool_id, closed_year)
            where saved_in is distinct from pg_current_xact_id())
          then
            raise 'a year is saved in one transaction' using errcode = '23R01',
              constraint = 'rows_come_with_their_year';
          end if;
          return null;
        end $$;
        create trigger comes_with_its_year after insert on layer
          referencing new table as added execute function refuse_late_rows();
        create trigger comes_with_its_year after insert on released
          referencing new table as added execute function refuse_late_rows();
        create trigger comes_with_its_year after insert on stock_line
          referencing new table as added execute function refuse_late_rows()
        """,
    ),

    // If a year took anything from a layer, no newer one is left, and the year added none.
    db_rules.on_insert(
      "newest_layers_go_first",
      "year_end",
      """
        not exists (select 1 from layer earlier
          where earlier.pool_id = new.pool_id and earlier.closed_year = new.closed_year - 1
            and earlier.year < (select max(newest.year) from layer newest
              where newest.pool_id = new.pool_id and newest.closed_year = new.closed_year)
            and not exists (select 1 from layer kept
              where kept.pool_id = new.pool_id and kept.closed_year = new.closed_year
                and kept.year = earlier.year and kept.base = earlier.base
                and kept.value = earlier.value))
        """,
    ),

    // Each of last year's layers is what's kept of it plus what's released, and nothing else is
    // released.
    db_rules.on_insert(
      "what_leaves_is_released",
      "year_end",
      """
        not exists (select 1 from (
            select year, base, value from layer earlier
            where earlier.pool_id = new.pool_id and earlier.closed_year = new.closed_year - 1
            union all
            select year, -base, -value from layer kept
            where kept.pool_id = new.pool_id and kept.closed_year = new.closed_year
              and kept.year < new.closed_year
              and exists (select 1 from pool where id = new.pool_id and open_year > first_year)
            union all
            select year, -base, -cost from released
            where released.pool_id = new.pool_id and released.closed_year = new.closed_year) parts
          group by parts.year having sum(parts.base) <> 0 or sum(parts.value) <> 0)
        """,
    ),

    // A fabric's stock lines hold it in their pool, and it can't bring entries into closed years.
    db.step("add_fabric_in_pool", "alter table fabric add unique (id, pool_id)"),
    db.step(
      "stock_line_is_in_fabrics_pool",
      """
        alter table stock_line drop constraint stock_line_fabric_id_fkey,
          add constraint stock_line_fabric_id_fkey
            foreign key (fabric_id, pool_id) references fabric (id, pool_id)
        """,
    ),
    db_rules.on_update(
      "moved_entries_are_open",
      "fabric",
      """
        new.pool_id = old.pool_id or not exists (select 1 from entry, pool
          where entry.fabric_id = new.id and pool.id = new.pool_id
            and extract(year from entry.date) < pool.open_year)
        """,
    ),

    // No commit leaves a fabric with less than nothing at the end of a day. As a step of db_rules,
    // this would check a closing pool's fabrics one by one, and make the close three times as slow.
    // For that reason too, stock lines that go with their year_end are left to its trigger.
    db.step(
      "stock_is_never_short",
      """
        create function refuse_shortage() returns trigger language plpgsql
        set plan_cache_mode = force_generic_plan as $$
        declare fabric_ids bigint[];
        begin
          if tg_table_name = 'year_end' then
            fabric_ids := array(
              select id from fabric where pool_id = coalesce(new.pool_id, old.pool_id));
          else
            fabric_ids := array[coalesce(new.fabric_id, old.fabric_id)];
          end if;
          if exists (select 1 from fabric join pool on pool.id = fabric.pool_id
            left join stock_line held
              on held.fabric_id = fabric.id and held.closed_year = pool.open_year - 1
            cross join lateral (
              select sum(sum(change)) over (order by date) as so_far from entry
              where entry.fabric_id = fabric.id and date >= make_date(pool.open_year, 1, 1)
              group by date) days
            where fabric.id = any(fabric_ids) and coalesce(held.closing, 0) + so_far < 0)
          then
            raise 'a fabric would be short' using errcode = '23R01',
              constraint = 'stock_is_never_short';
          end if;
          return null;
        end $$;
        create constraint trigger stock_covers_sale after insert on entry initially deferred
          for each row when (new.kind = 'sale') execute function refuse_shortage();
        create constraint trigger stock_covers_removal after delete on entry initially deferred
          for each row when (old.kind = 'receipt') execute function refuse_shortage();
        create constraint trigger stock_covers_removal after delete on stock_line initially deferred
          for each row when (pg_trigger_depth() = 0) execute function refuse_shortage();
        create constraint trigger stock_covers_next_year after insert or delete on year_end
          initially deferred for each row execute function refuse_shortage()
        """,
    ),

    // The admin's token is a setting. A stored one would go on working after that was changed.
    db.step(
      "admin_has_no_stored_token",
      """
        update account set token_hash = null where id = 1;
        alter table account add constraint admin_has_no_stored_token
          check (id <> 1 or token_hash is null)
        """,
    ),
    db.step("add_fabric_quality", "alter table fabric add column quality text"),
    db.step("add_stock_line_quality", "alter table stock_line add column quality text"),
    db.step(
      "add_pool_follow_rise",
      "alter table pool add column follow_rise boolean not null default false",
    ),
    db.step(
      "add_year_end_rise",
      "alter table year_end add column rise numeric(15, 4) check (rise > 0)",
    ),
    db.step(
      "add_stock_line_estimated",
      "alter table stock_line add column estimated boolean not null default false",
    ),

    // This rewrites the table, since Postgres can't alter a generated column. An older build has to
    // be stopped first in any case, or it could leave returned cloth out of a year that it closed.
    db.step(
      "add_returns",
      """
        alter table entry drop column change,
          add column change numeric(9, 2) not null
            generated always as (case kind when 'sale' then -metres else metres end) stored,
          add column sale_id bigint references entry,
          drop constraint entry_kind_check,
          add constraint entry_kind_check check (kind in ('receipt', 'sale', 'return')),
          add check ((kind = 'return') = (sale_id is not null));
        create index entry_by_sale on entry (sale_id) where sale_id is not null;
        drop trigger stock_covers_removal on entry;
        create constraint trigger stock_covers_removal after delete on entry initially deferred
          for each row when (old.kind <> 'sale') execute function refuse_shortage()
        """,
    ).block_rollback(),

    // No entry is ever updated, and the foreign key keeps a sale that has returns. So these only
    // have to look at a new return.
    db_rules.on_insert(
      "return_is_of_a_sale",
      "entry",
      """
        new.sale_id is null or exists (select 1 from entry sale
          where sale.id = new.sale_id and sale.kind = 'sale' and sale.fabric_id = new.fabric_id
            and new.date - sale.date between 0 and 365)
        """,
    ),
    db_rules.on_insert(
      "returns_fit_their_sale",
      "entry",
      """
        new.sale_id is null
          or (select sum(part.metres) from entry part where part.sale_id = new.sale_id)
            <= (select sale.metres from entry sale where sale.id = new.sale_id)
        """,
    ),

    // A fabric whose sales all came back on their own days may have no stock line to hold it.
    db_rules.on_update(
      "moved_entries_were_open",
      "fabric",
      """
        new.pool_id = old.pool_id or not exists (select 1 from entry, pool
          where entry.fabric_id = new.id and pool.id = old.pool_id
            and extract(year from entry.date) < pool.open_year)
        """,
    ),
    db.step(
      "index_fabric_by_quality",
      """
        create index concurrently if not exists fabric_by_quality on fabric (quality, pool_id)
          where quality is not null
        """,
    ),

    // A whole pool is checked in one pass, as in stock.stet. If each fabric's entries were looked
    // up, the statistics could have Postgres go through all the entries each time.
    db.step(
      "pool_is_checked_in_one_pass",
      """
        create function refuse_pool_shortage() returns trigger language plpgsql
        set plan_cache_mode = force_custom_plan as $$
        declare
          changed bigint := coalesce(new.pool_id, old.pool_id);
          fabric_ids bigint[] := array(select id from fabric where pool_id = changed);
          first_open int := (select open_year from pool where id = changed);
          open_from date := make_date(first_open, 1, 1);
        begin
          if exists (select 1 from (
              select sum(sum(change)) over (partition by fabric_id order by date) as so_far
              from (
                select fabric_id, open_from as date, closing as change from stock_line
                where pool_id = changed and closed_year = first_open - 1
                union all
                select fabric_id, date, change from entry
                where fabric_id = any(fabric_ids) and date >= open_from) changes
              group by fabric_id, date) days
            where so_far < 0)
          then
            raise 'a fabric would be short' using errcode = '23R01',
              constraint = 'stock_is_never_short';
          end if;
          return null;
        end $$;
        drop trigger stock_covers_next_year on year_end;
        create constraint trigger stock_covers_next_year after insert or delete on year_end
          initially deferred for each row execute function refuse_pool_shortage()
        """,
    ),

    // A pool that has saved no year can move its first, and its open year with it, but not past an
    // entry. These three rules take the place of those that are dropped below.
    db_rules.on_update(
      "first_year_moves_while_unused",
      "pool",
      """
        new.first_year = old.first_year
          or (old.open_year = old.first_year and new.open_year = new.first_year
            and not exists (select 1 from year_end where pool_id = new.id)
            and not exists (
              select fabric.id from fabric where fabric.pool_id = new.id
              intersect
              select entry.fabric_id from entry
              where entry.date >= make_date(old.first_year, 1, 1)
                and entry.date < make_date(new.first_year, 1, 1)))
        """,
    ),
    db_rules.on_update(
      "closed_year_never_reopens",
      "pool",
      "new.open_year >= old.open_year or old.open_year = old.first_year",
    ),
    db_rules.on_update(
      "closing_saves_its_year",
      "pool",
      """
        new.first_year <> old.first_year or new.open_year = old.open_year
          or (new.open_year = old.open_year + 1 and exists (
            select 1 from year_end where pool_id = new.id and closed_year = old.open_year))
        """,
    ),
    db_rules.drop("first_year_is_fixed"),
    db_rules.drop("year_never_reopens"),
    db_rules.drop("closed_year_is_saved"),

    // A sale's returns bring back no more than it took, and no sooner. So removing them all with it
    // leaves no day short, and the fabric's entries needn't be read again for each. This also drops
    // the check of a whole pool, which refuse_pool_shortage has taken over.
    db.step(
      "returns_go_with_their_sale",
      """
        create or replace function refuse_shortage() returns trigger language plpgsql
        set plan_cache_mode = force_generic_plan as $$ begin
          if tg_table_name = 'entry' then
            if old.kind = 'return' and not exists (select 1 from entry where id = old.sale_id) then
              return null;
            end if;
          end if;
          if exists (select 1 from fabric join pool on pool.id = fabric.pool_id
            left join stock_line held
              on held.fabric_id = fabric.id and held.closed_year = pool.open_year - 1
            cross join lateral (
              select sum(sum(change)) over (order by date) as so_far from entry
              where entry.fabric_id = fabric.id and date >= make_date(pool.open_year, 1, 1)
              group by date) days
            where fabric.id = coalesce(new.fabric_id, old.fabric_id)
              and coalesce(held.closing, 0) + so_far < 0)
          then
            raise 'a fabric would be short' using errcode = '23R01',
              constraint = 'stock_is_never_short';
          end if;
          return null;
        end $$
        """,
    ),
  ]
}
