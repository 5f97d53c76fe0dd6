// Steps that later ones have replaced. They stay as they were, since databases have run them.
// rules.stet has what's in force.
import server/db
import server/db_rules

// ## From before a first year could be mended

// Replaced by first_year_moves_while_unused.
pub const first_year_is_fixed =
  db_rules.on_update("first_year_is_fixed", "pool", "new.first_year = old.first_year")

pub const drop_first_year_is_fixed = db_rules.drop("first_year_is_fixed")

// Replaced by closed_year_never_reopens.
pub const year_never_reopens =
  db_rules.on_update("year_never_reopens", "pool", "new.open_year >= old.open_year")

pub const drop_year_never_reopens = db_rules.drop("year_never_reopens")

// Replaced by closing_saves_its_year.
pub const closed_year_is_saved = db_rules.on_update(
  "closed_year_is_saved",
  "pool",
  """
    new.open_year = old.open_year or (new.open_year = old.open_year + 1
      and exists (select 1 from year_end where pool_id = new.id and closed_year = old.open_year))
    """,
)

pub const drop_closed_year_is_saved = db_rules.drop("closed_year_is_saved")

// ## The first check for a shortage

// Only two of these triggers are left: stock_covers_sale, and the one on stock_line. The function
// was replaced by returns_go_with_their_sale, the other trigger on entry by add_returns, and the
// one on year_end by pool_is_checked_in_one_pass.
pub const stock_is_never_short = db.step(
  "stock_is_never_short",
  """
    create function refuse_shortage() returns trigger language plpgsql
    set plan_cache_mode = force_generic_plan as $$
    declare fabric_ids bigint[];
    begin
      if tg_table_name = 'year_end' then
        fabric_ids := array(
          select id from fabric where pool_id = coalesce(new.pool_id, old.pool_id));
      else
        fabric_ids := array[coalesce(new.fabric_id, old.fabric_id)];
      end if;
      if exists (select 1 from fabric join pool on pool.id = fabric.pool_id
        left join stock_line held
          on held.fabric_id = fabric.id and held.closed_year = pool.open_year - 1
        cross join lateral (
          select sum(sum(change)) over (order by date) as so_far from entry
          where entry.fabric_id = fabric.id and date >= make_date(pool.open_year, 1, 1)
          group by date) days
        where fabric.id = any(fabric_ids) and coalesce(held.closing, 0) + so_far < 0)
      then
        raise 'a fabric would be short' using errcode = '23R01',
          constraint = 'stock_is_never_short';
      end if;
      return null;
    end $$;
    create constraint trigger stock_covers_sale after insert on entry initially deferred
      for each row when (new.kind = 'sale') execute function refuse_shortage();
    create constraint trigger stock_covers_removal after delete on entry initially deferred
      for each row when (old.kind = 'receipt') execute function refuse_shortage();
    create constraint trigger stock_covers_removal after delete on stock_line initially deferred
      for each row when (pg_trigger_depth() = 0) execute function refuse_shortage();
    create constraint trigger stock_covers_next_year after insert or delete on year_end
      initially deferred for each row execute function refuse_shortage()
    """,
)
