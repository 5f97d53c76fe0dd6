// The rules that the database keeps today, beside its tables' own constraints. No route breaks
// them. They stop a later mistake, or a statement that's typed by hand.
//
// Each is a step in database.stet's list, and can't be edited once it has run. To change one, add
// another, and move the old one to retired.stet with the step that drops it.
import server/db
import server/db_rules

// ## Years close one at a time

// A year is saved by the transaction that closes it. A pool's opening figures count as the year
// before its first.
pub const closing_saves_its_year = db_rules.on_update(
  "closing_saves_its_year",
  "pool",
  """
    new.first_year <> old.first_year or new.open_year = old.open_year
      or (new.open_year = old.open_year + 1 and exists (
        select 1 from year_end where pool_id = new.id and closed_year = old.open_year))
    """,
)

pub const saved_year_is_closed = db_rules.on_insert(
  "saved_year_is_closed",
  "year_end",
  "exists (select 1 from pool where id = new.pool_id and open_year = new.closed_year + 1)",
)

pub const closed_year_never_reopens = db_rules.on_update(
  "closed_year_never_reopens",
  "pool",
  "new.open_year >= old.open_year or old.open_year = old.first_year",
)

// A pool that has saved no year can move its first, and its open year with it, but not past an
// entry.
pub const first_year_moves_while_unused = db_rules.on_update(
  "first_year_moves_while_unused",
  "pool",
  """
    new.first_year = old.first_year
      or (old.open_year = old.first_year and new.open_year = new.first_year
        and not exists (select 1 from year_end where pool_id = new.id)
        and not exists (
          select fabric.id from fabric where fabric.pool_id = new.id
          intersect
          select entry.fabric_id from entry
          where entry.date >= make_date(old.first_year, 1, 1)
            and entry.date < make_date(new.first_year, 1, 1)))
    """,
)

// ## A closed year never changes

// Until its first year closes, a pool's opening figures can be replaced.
const nothing_is_closed: Literal =
  "exists (select 1 from pool where id = old.pool_id and open_year = first_year)"

pub const year_end_is_final = db_rules.on_update("year_end_is_final", "year_end", "false")
pub const year_end_stays = db_rules.on_delete("year_end_stays", "year_end", nothing_is_closed)
pub const layer_is_final = db_rules.on_update("layer_is_final", "layer", "false")
pub const layer_stays = db_rules.on_delete("layer_stays", "layer", nothing_is_closed)
pub const released_is_final = db_rules.on_update("released_is_final", "released", "false")
pub const released_stays = db_rules.on_delete("released_stays", "released", nothing_is_closed)
pub const stock_line_is_final = db_rules.on_update("stock_line_is_final", "stock_line", "false")
pub const stock_line_stays = db_rules.on_delete("stock_line_stays", "stock_line", nothing_is_closed)

// At the commit the year is closed already, so only the transaction's id tells the close's own
// rows from later ones. db_rules can't read that id, and would take a step for each stock line.
// 23R01 is its code for a broken rule.
pub const rows_come_with_their_year = db.step(
  "rows_come_with_their_year",
  """
    alter table year_end add column saved_in xid8;
    alter table year_end alter column saved_in set default pg_current_xact_id();
    create function refuse_late_rows() returns trigger language plpgsql as $$ begin
      if exists (select 1 from (select distinct pool_id, closed_year from added) years
        left join year_end using (pool_id, closed_year)
        where saved_in is distinct from pg_current_xact_id())
      then
        raise 'a year is saved in one transaction' using errcode = '23R01',
          constraint = 'rows_come_with_their_year';
      end if;
      return null;
    end $$;
    create trigger comes_with_its_year after insert on layer
      referencing new table as added execute function refuse_late_rows();
    create trigger comes_with_its_year after insert on released
      referencing new table as added execute function refuse_late_rows();
    create trigger comes_with_its_year after insert on stock_line
      referencing new table as added execute function refuse_late_rows()
    """,
)

pub const entry_is_final = db_rules.on_update("entry_is_final", "entry", "false")

pub const entry_is_in_open_year = db_rules.on_insert(
  "entry_is_in_open_year",
  "entry",
  """
    exists (select 1 from fabric join pool on pool.id = fabric.pool_id
      where fabric.id = new.fabric_id and extract(year from new.date) >= pool.open_year)
    """,
)

pub const closed_entry_stays = db_rules.on_delete(
  "closed_entry_stays",
  "entry",
  """
    exists (select 1 from fabric join pool on pool.id = fabric.pool_id
      where fabric.id = old.fabric_id and extract(year from old.date) >= pool.open_year)
    """,
)

// ## A fabric neither leaves closed books nor enters them

pub const stock_line_is_in_fabrics_pool = db.step(
  "stock_line_is_in_fabrics_pool",
  """
    alter table stock_line drop constraint stock_line_fabric_id_fkey,
      add constraint stock_line_fabric_id_fkey
        foreign key (fabric_id, pool_id) references fabric (id, pool_id)
    """,
)

// A fabric whose sales all came back on their own days may have no stock line to hold it.
pub const moved_entries_were_open = db_rules.on_update(
  "moved_entries_were_open",
  "fabric",
  """
    new.pool_id = old.pool_id or not exists (select 1 from entry, pool
      where entry.fabric_id = new.id and pool.id = old.pool_id
        and extract(year from entry.date) < pool.open_year)
    """,
)

pub const moved_entries_are_open = db_rules.on_update(
  "moved_entries_are_open",
  "fabric",
  """
    new.pool_id = old.pool_id or not exists (select 1 from entry, pool
      where entry.fabric_id = new.id and pool.id = new.pool_id
        and extract(year from entry.date) < pool.open_year)
    """,
)

// ## Layers

pub const layers_add_up = db_rules.always(
  "layers_add_up",
  "year_end",
  """
    value = (select coalesce(sum(layer.value), 0) from layer
      where layer.pool_id = year_end.pool_id and layer.closed_year = year_end.closed_year)
    """,
)

pub const layer_never_returns = db_rules.on_insert(
  "layer_never_returns",
  "layer",
  """
    new.year = new.closed_year
      or exists (select 1 from pool where id = new.pool_id and open_year = first_year)
      or exists (select 1 from layer earlier
        where earlier.pool_id = new.pool_id and earlier.closed_year = new.closed_year - 1
          and earlier.year = new.year and earlier.base >= new.base and earlier.value >= new.value)
    """,
)

// If a year took anything from a layer, no newer one is left, and the year added none.
pub const newest_layers_go_first = db_rules.on_insert(
  "newest_layers_go_first",
  "year_end",
  """
    not exists (select 1 from layer earlier
      where earlier.pool_id = new.pool_id and earlier.closed_year = new.closed_year - 1
        and earlier.year < (select max(newest.year) from layer newest
          where newest.pool_id = new.pool_id and newest.closed_year = new.closed_year)
        and not exists (select 1 from layer kept
          where kept.pool_id = new.pool_id and kept.closed_year = new.closed_year
            and kept.year = earlier.year and kept.base = earlier.base
            and kept.value = earlier.value))
    """,
)

// Each of last year's layers is what's kept of it plus what's released, and nothing else is
// released.
pub const what_leaves_is_released = db_rules.on_insert(
  "what_leaves_is_released",
  "year_end",
  """
    not exists (select 1 from (
        select year, base, value from layer earlier
        where earlier.pool_id = new.pool_id and earlier.closed_year = new.closed_year - 1
        union all
        select year, -base, -value from layer kept
        where kept.pool_id = new.pool_id and kept.closed_year = new.closed_year
          and kept.year < new.closed_year
          and exists (select 1 from pool where id = new.pool_id and open_year > first_year)
        union all
        select year, -base, -cost from released
        where released.pool_id = new.pool_id and released.closed_year = new.closed_year) parts
      group by parts.year having sum(parts.base) <> 0 or sum(parts.value) <> 0)
    """,
)

// ## Returns
//
// No entry is ever updated, and the foreign key keeps a sale that has returns. So these only have
// to look at a new return.

pub const return_is_of_a_sale = db_rules.on_insert(
  "return_is_of_a_sale",
  "entry",
  """
    new.sale_id is null or exists (select 1 from entry sale
      where sale.id = new.sale_id and sale.kind = 'sale' and sale.fabric_id = new.fabric_id
        and new.date - sale.date between 0 and 365)
    """,
)

pub const returns_fit_their_sale = db_rules.on_insert(
  "returns_fit_their_sale",
  "entry",
  """
    new.sale_id is null
      or (select sum(part.metres) from entry part where part.sale_id = new.sale_id)
        <= (select sale.metres from entry sale where sale.id = new.sale_id)
    """,
)

// ## No fabric ends a day with less than nothing
//
// This rule is called stock_is_never_short. As a step of db_rules, it would check a closing pool's
// fabrics one by one, and make the close three times as slow. So it's two functions, which triggers
// run at the commit.

// Checks one fabric. stock_covers_sale runs it for a new sale, and stock_covers_removal for a
// receipt, a return or a stock line that's deleted. Lines that go with their year_end are left to
// refuse_pool_shortage.
//
// A sale's returns bring back no more than it took, and no sooner. So removing them all with it
// leaves no day short, and the fabric's entries needn't be read again for each.
pub const returns_go_with_their_sale = db.step(
  "returns_go_with_their_sale",
  """
    create or replace function refuse_shortage() returns trigger language plpgsql
    set plan_cache_mode = force_generic_plan as $$ begin
      if tg_table_name = 'entry' then
        if old.kind = 'return' and not exists (select 1 from entry where id = old.sale_id) then
          return null;
        end if;
      end if;
      if exists (select 1 from fabric join pool on pool.id = fabric.pool_id
        left join stock_line held
          on held.fabric_id = fabric.id and held.closed_year = pool.open_year - 1
        cross join lateral (
          select sum(sum(change)) over (order by date) as so_far from entry
          where entry.fabric_id = fabric.id and date >= make_date(pool.open_year, 1, 1)
          group by date) days
        where fabric.id = coalesce(new.fabric_id, old.fabric_id)
          and coalesce(held.closing, 0) + so_far < 0)
      then
        raise 'a fabric would be short' using errcode = '23R01',
          constraint = 'stock_is_never_short';
      end if;
      return null;
    end $$
    """,
)

// Checks a whole pool when a year_end is added or deleted. It takes one pass, as in stock.stet. If
// each fabric's entries were looked up, the statistics could have Postgres go through all the
// entries each time.
pub const pool_is_checked_in_one_pass = db.step(
  "pool_is_checked_in_one_pass",
  """
    create function refuse_pool_shortage() returns trigger language plpgsql
    set plan_cache_mode = force_custom_plan as $$
    declare
      changed bigint := coalesce(new.pool_id, old.pool_id);
      fabric_ids bigint[] := array(select id from fabric where pool_id = changed);
      first_open int := (select open_year from pool where id = changed);
      open_from date := make_date(first_open, 1, 1);
    begin
      if exists (select 1 from (
          select sum(sum(change)) over (partition by fabric_id order by date) as so_far
          from (
            select fabric_id, open_from as date, closing as change from stock_line
            where pool_id = changed and closed_year = first_open - 1
            union all
            select fabric_id, date, change from entry
            where fabric_id = any(fabric_ids) and date >= open_from) changes
          group by fabric_id, date) days
        where so_far < 0)
      then
        raise 'a fabric would be short' using errcode = '23R01',
          constraint = 'stock_is_never_short';
      end if;
      return null;
    end $$;
    drop trigger stock_covers_next_year on year_end;
    create constraint trigger stock_covers_next_year after insert or delete on year_end
      initially deferred for each row execute function refuse_pool_shortage()
    """,
)

// ## Accounts

// The admin's token is a setting. A stored one would go on working after that was changed.
pub const admin_has_no_stored_token = db.step(
  "admin_has_no_stored_token",
  """
    update account set token_hash = null where id = 1;
    alter table account add constraint admin_has_no_stored_token
      check (id <> 1 or token_hash is null)
    """,
)
