// Random changes to a small set of books, for the tests that check one rule on any books.
import ./shop {
  add_fabric, add_pool, follow_rise, group, id_in, new_wool, one_layer, open_with, receive, regroup,
  sell, take_back,
}

// With so few of each, random steps often meet. The fabrics and the pools both have ids 1 and 2.
pub type Either = Int where 1 <= it <= 2
pub type Few = Int where 0 <= it <= 3

pub table Day | year: Int | date: Str {
  early       | 2025      | "2025-12-31"
  middle      | 2026      | "2026-01-01"
  late        | 2026      | "2026-12-31"
}

// Many of these leave a year's totals as they were. The server refuses some, which is fine.
pub type Change =
  | trade(fabric: Either, day: Day, received: Few, sold: Few, price: Either)
  | turnover(fabric: Either, day: Day, price: Either)
  | sale_and_return(fabric: Either, sold_on: Day, back_on: Day, metres: Few, back: Either)
  | opening(age: Either, base: Either, price: Either)
  | move(pool: Either)
  | settings(Settings)

// Which of the two fabrics are Harris, and whether the first pool follows its rise.
pub data Settings { is_harris: [Bool; 2], follows: Bool }

pub type Changes = List<Change> where it.size <= 5

pub fn make(change: Change) {
  match change {
    :trade(fabric, day, received, sold, price) => {
      _ = (receive(fabric, day.date, "{received}", "{price}0"), sell(fabric, day.date, "{sold}"))
    }
    :turnover(fabric, day, price) => make(:trade(fabric, day, 1, 1, price))
    :sale_and_return(fabric, sold_on, back_on, metres, back) => {
      _ = take_back(id_in(sell(fabric, sold_on.date, "{metres}")), back_on.date, "{back}")
    }
    :opening(age, base, price) => {
      _ = open_with([one_layer, (2025 - age, 10 * base, 30)], [(1, 3, "{price}0")])
    }
    :move(pool) => _ = regroup(2, pool)
    :settings(chosen) => {
      for at, is_harris in chosen.is_harris {
        group([at + 1], if is_harris { "Harris" } else { none })
      }

      _ = follow_rise(1, chosen.follows)
    }
  }
}

// Makes two pools that are open from 2025, with both fabrics in the first, and then the changes.
pub fn set_up_books(changes: Changes) {
  _ = (new_wool(2025), add_fabric("Serge", 1), add_pool("Silk", 2025))
  make(:opening(1, 1, 1))
  for change in changes { make(change) }
}
