// Divides a whole number in proportion to some weights, by the largest remainders.
import big { Integer }

spec fn sum_of(numbers: [Integer]) -> Int { numbers.sum(number => number.value()) }

// Each share is rounded down. What's spare goes to those that lost the most by that, and among
// equals to the first. Some weight has to be more than 0.
pub fn split(total: Int, weights: [Integer]) -> List<Int> {
  claim result.size == weights.size and result.sum() == total

  var whole = Integer.from_int(0)
  for done, weight in weights {
    invariant whole.value() == sum_of(weights[..done])

    whole = whole.add(weight)
  }

  if whole.sign() <= 0 { panic("there's a weight") }
  var shares = List<Int>(), remainders = List<Integer>()
  for done, weight in weights {
    invariant shares.size == done and remainders.size == done
    invariant shares.sum() * whole.value() + sum_of(remainders) == total * sum_of(weights[..done])
    invariant 0 <= sum_of(remainders) <= done * whole.value()

    division = weight.mul_int(total).div_rem_floor(whole) else panic("it isn't 0")
    shares.push(division.quotient.to_int() else panic("a share is no more than the total"))
    remainders.push(division.remainder)
  }

  spare = total - shares.sum()
  prove spare * whole.value() == sum_of(remainders)
  prove 0 <= spare <= weights.size

  var order = List.filled_by(weights.size, index => index)
  order.sort_with((a, b) => remainders[a].compare(remainders[b]) > 0)
  for given in 0..spare {
    invariant shares.size == weights.size and shares.sum() == total - spare + given

    shares[order[given]] += 1
  }

  shares
}
