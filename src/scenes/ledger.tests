// Random writes go to the server and to a plain list of entries, and the two have to agree.
import server/scenarios { Reply }
import ../main { with_server }
import ./random_books { Day, Either, Few }
import ./shop {
  Holding, add_fabric, add_pool, close, closed_year, id_in, new_wool, on_hand, one_layer, open_with,
  receive, regroup, remove, remove_with_returns, sell, set_first_year, take_back,
}

with main

type Action =
  | receipt(Either, Day, Either)
  | sale(Either, Day, Either)
  | taking_back(Few, Day, Either)
  | removal(Few)
  | removal_with_returns(Few)
  | opening(Either, Few)
  | move(Either, Either)
  | closing(Either)
  | first_year(Either, Day)

type Actions = List<Action> where it.size <= 20

data Booked { id: Int, fabric: Int, day: Day, change: Int, sale_id: Int? = none }

// The lists are by id, so their first items are unused.
data Ledger {
  entries: List<Booked> = [],
  brought_in: List<Int> = [0, 0, 0],
  pool_of: List<Int> = [0, 1, 1],
  first_year: List<Int> = [0, 2025, 2025],
  open_year: List<Int> = [0, 2025, 2025],
}

fn Ledger.stock_on(self, fabric: Int, day: Day) -> Int {
  so_far = @entries.filter(entry => entry.fabric == fabric and Int(entry.day) <= Int(day))
  @brought_in[fabric] + so_far.sum(entry => entry.change)
}

fn Ledger.is_short(self) -> Bool {
  Day.all.any(day => @stock_on(1, day) < 0 or @stock_on(2, day) < 0)
}

fn Ledger.is_open(self, entry: Booked) -> Bool {
  entry.day.year >= @open_year[@pool_of[entry.fabric]]
}

fn Ledger.returned_of(self, sale: Booked) -> Int {
  @entries.filter(entry => entry.sale_id == sale.id).sum(entry => entry.change)
}

fn book(edit ledger: Ledger, fabric: Int, day: Day, change: Int) -> (Reply, Bool) {
  reply = if change > 0 {
    receive(fabric, day.date, "{change}", "{10 + ledger.entries.size}")
  } else {
    sell(fabric, day.date, "{-change}")
  }

  entry = Booked { id: id_in(reply), fabric, day, change }
  ledger.entries.push(entry)
  (reply, ledger.is_open(entry))
}

// Takes the action on the server, and in the ledger whether or not it's allowed. Returns the reply,
// and whether the action is allowed if it leaves no day short.
fn act(edit ledger: Ledger, action: Action) -> (Reply, Bool)? {
  match action {
    :receipt(fabric, day, metres) => book(edit ledger, fabric, day, metres)
    :sale(fabric, day, metres) => book(edit ledger, fabric, day, -metres)
    :taking_back(at, wanted, metres) => {
      sales = ledger.entries.filter(entry => entry.change < 0)
      if sales.is_empty() { return none }
      sale = sales[at % sales.size]
      day = Day.all[max(Int(wanted), Int(sale.day))]
      reply = take_back(sale.id, day.date, "{metres}")
      entry = Booked { ..sale, id: id_in(reply), day, change: metres, sale_id: sale.id }
      ledger.entries.push(entry)
      (reply, ledger.is_open(entry) and ledger.returned_of(sale) <= -sale.change)
    }
    :removal(at) => {
      if at >= ledger.entries.size { return none }
      entry = ledger.entries.remove(at)
      (remove(entry.id), ledger.is_open(entry) and ledger.returned_of(entry) == 0)
    }
    :removal_with_returns(at) => {
      if at >= ledger.entries.size { return none }
      entry = ledger.entries.remove(at)
      ledger.entries.retain(other => other.sale_id != entry.id)
      (remove_with_returns(entry.id), ledger.is_open(entry))
    }
    :opening(pool, metres) => {
      fabrics = [1, 2].filter(fabric => ledger.pool_of[fabric] == pool)
      for fabric in fabrics { ledger.brought_in[fabric] = metres }
      held = fabrics.filter(_ => metres > 0).map<Holding>(fabric => (fabric, metres, "9"))
      reply = open_with(if held.is_empty() { [] } else { [one_layer] }, held, pool)
      (reply, ledger.open_year[pool] == ledger.first_year[pool])
    }
    :move(fabric, pool) => {
      from = replace(edit ledger.pool_of[fabric], pool)
      closed_before = max(ledger.open_year[from], ledger.open_year[pool])
      is_in_closed_books = ledger.brought_in[fabric] > 0
        or ledger.entries.any(entry => entry.fabric == fabric and entry.day.year < closed_before)
      (regroup(fabric, pool), from == pool or not is_in_closed_books)
    }
    :closing(pool) => {
      year = ledger.open_year[pool]
      ledger.open_year[pool] += 1
      (close(pool, year), year < 2027)
    }
    :first_year(pool, day) => {
      has_closed = ledger.open_year[pool] > ledger.first_year[pool]
      has_layers = [1, 2].any(id => ledger.pool_of[id] == pool and ledger.brought_in[id] > 0)
      has_earlier = ledger.entries.any(entry => {
        ledger.pool_of[entry.fabric] == pool and entry.day.year < day.year
      })

      ledger.first_year[pool] = day.year
      ledger.open_year[pool] = day.year
      (set_first_year(pool, day.year), not (has_closed or has_layers or has_earlier))
    }
  }
}

test "a write is taken exactly when a plain ledger allows it, and closed years stay" (
  actions: Actions,
) {
  set_time_limit(5m)
  with_server(() => {
    _ = (new_wool(2025), add_fabric("Serge", 1), add_pool("Silk", 2025))
    var ledger = Ledger {}, closed = List<Reply>()
    for action in actions {
      var next = copy ledger
      (reply, is_allowed) = act(edit next, action) else continue
      if is_allowed and not next.is_short() {
        expect reply.status() < 300
        ledger = next
        if action is :closing(_) { closed.push(reply) }
      } else {
        expect reply.status() == 409
      }

      for fabric in 1..=2 {
        expect on_hand(fabric) == "{ledger.stock_on(fabric, :late)}.00"
      }
    }

    for report in closed {
      expect closed_year(report.int_at("pool_id"), report.int_at("year")).body == report.body
    }
  })
}
