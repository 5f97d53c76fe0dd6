// A pool's own figures can stop its year from being worked out, by being `TooLarge` or `Short`. A
// route for one pool then refuses the request, and the warnings go on without that year.
import error
import ./amounts { TooLarge }
import ./pools { Pool }

// A fabric ends the year with less than nothing. The database can miss that if a statement from
// outside races one of the service's.
pub data Short { fabric_id: Int }

pub fn or_refuse<T>(pool: Pool, work: fn() -> T fails TooLarge | Short | error.Error) -> T {
  work() catch e {
    match e {
      TooLarge(_) =>
        fail error.new(422, "a figure in pool {pool.id.value} is over a trillion", "too_large")
      Short(short) => fail error.new(500, "fabric {short.fabric_id} has less than nothing", "short")
      error.Error(other) => fail other
    }
  }
}

// Returns none if the pool's figures stop the work, or if it has nothing to start from.
pub fn or_none<T>(work: fn() -> T? fails TooLarge | Short | error.Error) -> T? {
  work() catch TooLarge(_) | Short(_) { none }
}
