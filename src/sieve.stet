// Goes over a long stretch of road, to check a saved log against it or to find the next record.
// That can be millions of miles, which is too many to test one at a time.
import ./road { Gap, is_prime }

const block_size = 65_536

// Whether no gap is wider than `record`, from there up to the start of `later`.
pub fn stands_until(record: Gap, later: Gap) -> Bool {
  claim never panics
  claim terminates
  claim result == road.is_never_dry_for(record.width, record.start, later.start)

  farthest_well(record.start, record.width, later.start) >= later.start
}

// The last well up to mile `limit` that can be reached from the one at `first` without crossing a
// gap that's wider than `width`.
pub fn farthest_well(first: Size, width: Size, limit: Size) -> Size {
  proved require is_prime(first) and width >= 1
  claim is_prime(result) and first <= result <= max(first, limit)
  claim road.is_never_dry_for(width, first, result)
  claim every mile in result + 1..=min(result + width, limit) { not is_prime(mile) }

  var last_well = first, done = first
  while done < limit {
    block = wells_after(done, min(limit - done, block_size))
    for index, is_well in block {
      invariant done + index - last_well < width and is_prime(last_well)
      invariant every mile in last_well + 1..=done + index { not is_prime(mile) }

      // Every gap so far has been narrow enough.
      invariant road.is_never_dry_for(width, first, last_well)

      mile = done + 1 + index
      if is_well { last_well = mile }
      if mile - last_well >= width { return last_well }
    }

    done += block.size
  }

  last_well
}

// Whether each of the `count` miles after `start` has a well.
fn wells_after(start: Size, count: Size) -> List<Bool> {
  require start >= 1 and count <= block_size
  claim result.size == count
  claim every index, is_well in result { is_well == is_prime(start + 1 + index) }

  var is_well = List.filled(count, true), divisor = 2
  while divisor <= (start + count) / divisor {
    invariant every index in 0..count {
      is_well[index] == has_no_divisor_below(divisor, start + 1 + index)
    }

    decreases start + count + 1 - divisor

    cross_out_multiples(edit is_well, start, divisor)
    divisor += 1
  }

  prove every index in 0..count { is_well[index] == is_prime(start + 1 + index) } by {
    small_divisors_decide(start + 1 + index, divisor)
  }

  is_well
}

fn cross_out_multiples(edit is_well: [Bool], start: Size, divisor: Size) {
  require divisor >= 2
  claim every index in 0..is_well.size {
    is_well[index] == ((old is_well)[index] and not divides(divisor, start + 1 + index))
  }

  var multiple = max(start / divisor + 1, 2) * divisor
  while multiple <= start + is_well.size {
    invariant multiple > start and divides(divisor, multiple)

    is_well[multiple - start - 1] = false
    multiple += divisor
  }
}

spec fn divides(divisor: Int, mile: Int) -> Bool { 2 <= divisor < mile and mile % divisor == 0 }

spec fn has_no_divisor_below(limit: Int, mile: Int) -> Bool {
  every divisor in 2..limit { not divides(divisor, mile) }
}

proof fn small_divisors_decide(mile: Int, limit: Int) {
  require mile >= 2 and limit >= 2 and limit * limit > mile
  claim has_no_divisor_below(limit, mile) == is_prime(mile)

  if has_no_divisor_below(limit, mile) {
    prove every large in limit..mile { mile % large != 0 } by {
      // A large divisor would have a small partner.
      road.has_small_partner(mile, large, limit)
      prove mile % large != 0 or not divides(mile / large, mile)
    }
  }
}
