// The lemmas that show that rounding the cuts loses no cent, and cuts no amount by too much.
part of capping

proof fn cuts_are_fair(total: Int, amounts: [Int]) {
  require is_up_to(total, amounts.sum())
  claim after_cuts(total, amounts).sum() == total
  claim every at, left in after_cuts(total, amounts) { is_up_to(left, amounts[at]) }
  claim if total == amounts.sum() { after_cuts(total, amounts) == amounts }

  excess = amounts.sum() - total
  weights = weights_of(amounts, excess)
  weights_cover(amounts, excess)
  cuts_add_up(amounts, after_cuts(total, amounts), weights, excess, amounts.size)
  prove every at in 0..amounts.size {
    is_up_to(cut_at(at, weights, excess), if excess > 0 { weights[at] } else { -weights[at] })
  } by {
    cut_fits(at, weights, excess)
  }
}

proof fn weights_cover(amounts: [Int], excess: Int) {
  claim weights_of(amounts, excess).sum()
    >= max(if excess > 0 { amounts.sum() } else { -amounts.sum() }, 0)
}

proof fn cuts_add_up(amounts: [Int], left: [Int], weights: [Int], excess: Int, end: Int) {
  require 0 <= end <= amounts.size, left.size == amounts.size
  require every at, each in left { each == amounts[at] - cut_at(at, weights, excess) }
  claim left[..end].sum() == amounts[..end].sum() - cut_before(end, weights, excess)

  if end > 0 { cuts_add_up(amounts, left, weights, excess, end - 1) }
}

proof fn cut_fits(at: Int, weights: [Int], excess: Int) {
  require 0 <= at < weights.size, excess.abs() <= weights.sum(), weights.all(weight => weight >= 0)
  claim is_up_to(cut_at(at, weights, excess), if excess > 0 { weights[at] } else { -weights[at] })
}
