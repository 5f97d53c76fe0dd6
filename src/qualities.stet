// Mills price by quality, which is one cloth in many patterns. So a quality's fabrics share prices.
import ./price_index { Line }

// Which of a pool's qualities a fabric is in. One with no `quality` is in one by itself.
pub type Quality = named(Text) | alone(fabric_id: Int)

pub fn Quality.of(fabric_id: Int, quality: Text?) -> Quality {
  if quality is some(name) { :named(name) } else { :alone(fabric_id) }
}

pub fn quality_of(line: Line) -> Quality { Quality.of(line.fabric_id, line.quality) }
