part of report

// If no tip is in two cycles, adding up the tipped cycles is the same as adding up the tips.
proof fn sum_by_tip(cycles: [Cycle], tip_count: Size) {
  require have_own_tips(cycles, tip_count)
  claim cycles.filter(cycle => cycle.fate is :tipped(_)).sum(cycle => cycle.payload)
    == range_list(0, tip_count).sum(tip => delivered_by(tip, cycles))

  tips = range_list(0, tip_count)
  if cycles.last() is some(last) {
    rest = cycles[..cycles.size - 1]
    sum_by_tip(rest, tip_count)
    if last.fate is :tipped(own) {
      // The last cycle's tip had delivered nothing so far.
      prove delivered_by(own, rest) == 0 and delivered_by(own, cycles) == last.payload

      // No other tip is changed by it.
      prove every tip in tips {
        tip == own or delivered_by(tip, cycles) == delivered_by(tip, rest)
      }

      sum_differs_at(tips, own, tip => delivered_by(tip, cycles), tip => delivered_by(tip, rest))
    } else {
      sum_same(tips, tip => delivered_by(tip, cycles), tip => delivered_by(tip, rest))
    }
  }
}
