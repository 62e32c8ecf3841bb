// Adds up exactly what candidates earn in their places, which is the DCG in NDCG.
import ./ranking { Worth }

// A discount is a whole number of coarse parts, and first place has this many. What's left over is
// rounded to fine parts, of which a coarse one has as many again.
const first_place_parts = 1e9

// Each number up to 12 divides this, so a half or a third of a discount is exact.
const units_per_part = 27_720

// A sum of worths times discounts. It's exact, so it takes two numbers to be fine enough without
// overflowing.
pub data Earnings { coarse: i128 = 0, fine: i128 = 0 }

pub fn Earnings.add(edit self, more: Earnings) {
  @coarse += more.coarse
  @fine += more.fine
}

pub fn Earnings.minus(self, other: Earnings) -> Earnings {
  Earnings { coarse: @coarse - other.coarse, fine: @fine - other.fine }
}

pub fn Earnings.to_float(self) -> F64 { F64(@coarse) + F64(@fine) / first_place_parts }

pub type Discount { coarse: Int = 0, fine: Int = 0 }

pub fn Discount.times(self, worth: Worth) -> Earnings {
  Earnings { coarse: i128(@coarse) * worth, fine: i128(@fine) * worth }
}

// Place p, counting from 0, is discounted by log2(p + 2). So where p + 2 is the kth power of a
// base, it earns 1/k of what the base's place does. Those shares are kept exact, so that two
// rankings that are equally good get the very same points.
pub fn discounts_of(place_count: Size) -> List<Discount> {
  var discounts = List.filled(place_count, Discount {})
  for place in 0..place_count {
    if discounts[place].coarse != 0 { continue }
    base = place + 2
    parts = first_place_parts / F64(base).log2()
    coarse = units_of(parts)
    fine = units_of((parts - parts.round()) * first_place_parts)
    discounts[place] = Discount { coarse, fine }

    var power = base * base, exponent = 2
    while power - 2 < place_count {
      discounts[power - 2] = Discount { coarse: coarse / exponent, fine: fine / exponent }
      power *= base
      exponent += 1
    }
  }

  discounts
}

fn units_of(parts: F64) -> Int {
  (parts.round().to_int() else panic("it's at most 1e9")) * units_per_part
}
