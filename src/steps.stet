// Cuts a day into the steps that it's simulated in.
import ./camps { Camp }
import ./clock { Minute, minutes_per_day }
import ./tanks { Milliliters }

pub type StepMinutes = Int where 1 <= it <= 60

// The minutes `start..end` of a day, which have one set of flows. `slot` is none while the pump is
// off.
pub data Step { start: Minute, end: Size, slot: Size?, water_wanted: List<Milliliters> }

// A step lies wholly in its slot, or wholly outside the pumping hours. It has what each block wants
// in those minutes.
pub spec fn Step.is_in(self, camp: Camp) -> Bool {
  @start < @end <= minutes_per_day
    and every minute in @start..@end { camp.slots.at(minute) == @slot }
    and @water_wanted.size == camp.blocks.size
    and every at, block in camp.blocks {
      @water_wanted[at]
        == camp.usage.wanted_before(block.daily_need, @end)
          - camp.usage.wanted_before(block.daily_need, @start)
    }
}

// Each step begins where the last one ended, from midnight until `end`.
spec fn are_unbroken_until(steps: [Step], end: Int) -> Bool {
  end == (steps.last()?.end else 0) and every at, step in steps {
    step.start == if at == 0 { 0 } else { steps[at - 1].end }
  }
}

pub spec fn are_cut_at(minute: Int, steps: [Step]) -> Bool {
  every step in steps { not (step.start < minute < step.end) }
}

pub spec fn are_a_day_in(camp: Camp, steps: [Step]) -> Bool {
  steps.size <= minutes_per_day
    and are_unbroken_until(steps, minutes_per_day)
    and every step in steps { step.is_in(camp) }
}

// A step ends at each multiple of `step_minutes`, where a slot begins or ends, and at any `cut`.
pub fn steps_of_day(camp: Camp, step_minutes: StepMinutes, cut: Minute? = none) -> List<Step> {
  claim are_a_day_in(camp, result)
  claim if cut is some(minute) { are_cut_at(minute, result) }

  var steps = List<Step>(), start = 0
  for end in 1..minutes_per_day + 1 {
    invariant start < end and every step in steps { step.is_in(camp) }
    invariant are_unbroken_until(steps, start)
      and (end <= minutes_per_day or start == minutes_per_day)
    invariant if cut is some(minute) { are_cut_at(minute, steps) and not (start < minute < end) }
    invariant every minute in start..min(end, minutes_per_day) {
      camp.slots.at(minute) == camp.slots.at(start)
    }

    slot = camp.slots.at(start)
    if Minute.of(end) is some(next)
        and next % step_minutes != 0
        and cut != next
        and camp.slots.at(next) == slot {
      continue
    }

    wanted = camp.blocks.map(block => camp.usage.wanted(block.daily_need, start, end))
    steps.push(Step { start, end, slot, water_wanted: wanted })
    start = end
  }

  steps
}
