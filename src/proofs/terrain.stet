// Why a terrain's tables give the right masks.
part of terrain

proof fn table_finds_neighbors(
  table: TrailsByByte,
  trails: [Clearings; max_clearings],
  clearings: Clearings,
) {
  require tabulates(table, trails)
  claim every c in 0..max_clearings {
    has_bit(around_by(table, clearings), c) == is_near(trails, clearings, c)
  }

  prove every from in 0..max_clearings {
    every c in 0..max_clearings {
      if has_bit(clearings, from) and has_bit(trails[from], c) {
        has_bit(table[from / 8][u8.wrap(clearings >> (8 * (from / 8)))], c)
      }
    }
  }
}

proof fn one_more_clearing(
  trails: [Clearings; max_clearings],
  byte: Int,
  value: Int,
  others: Int,
  bit: Int,
) {
  require 0 <= byte < 8, 0 <= others < value < 256, 0 <= bit < 8
  require every b in 0..8 {
    has_bit(u64(value), b) == (b == bit or has_bit(u64(others), b))
  }

  claim led_to(trails, byte, value, 8) == led_to(trails, byte, others, 8) | trails[8 * byte + bit]

  prove every c in 0..max_clearings {
    has_bit(led_to(trails, byte, value, 8), c)
      == (has_bit(led_to(trails, byte, others, 8), c) or has_bit(trails[8 * byte + bit], c))
  }
}

// Once one more trail leads nowhere new, no number of them does.
proof fn spread_stays_settled(
  terrain: Terrain,
  from: Clearings,
  allowed: Clearings,
  settled: Int,
  steps: Int,
) {
  require 0 <= settled <= steps
  require every c in 0..max_clearings {
    terrain.spreads_to(from, allowed, settled + 1, c)
      == terrain.spreads_to(from, allowed, settled, c)
  }

  claim every c in 0..max_clearings {
    terrain.spreads_to(from, allowed, steps, c) == terrain.spreads_to(from, allowed, settled, c)
  }

  decreases steps

  if steps > settled {
    spread_stays_settled(terrain, from, allowed, settled, steps - 1)
  }
}
