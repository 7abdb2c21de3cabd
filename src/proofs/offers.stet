part of negotiation

proof fn keeping_to_the_terms_is_enough(
  whole: Network,
  handovers: Handovers,
  open: Outline,
  offered: [Term],
) {
  spec events = [epoch] + handovers.values()

  require every event in events { event < whole.size }
  require open.windows.size == handovers.size
  require every chosen: Schedule {
    open.allows(chosen.times) == outline.can_be_at(whole, events, chosen.times)
  }

  require offered.size == (open.windows + open.gaps).size
    and every i, gap in open.windows + open.gaps {
      gap.from < gap.to < events.size and every schedule: Schedule {
        if offered[i].holds(handovers, schedule.times) {
          Range { min: gap.min, max: gap.max }.holds(
            events[gap.from],
            events[gap.to],
            schedule.times,
          )
        }
      }
    }

  claim every picked: Schedule {
    if picked.times.size == whole.size
        and every term in offered { term.holds(handovers, picked.times) } {
      any schedule: Schedule {
        whole.allows(schedule.times) and agree_on(handovers, schedule.times, picked.times)
      }
    }
  } by {
    chosen = outline.times_of(events, picked.times)
    prove every i, gap in open.windows + open.gaps { gap.allows(chosen.times) }

    prove open.allows(chosen.times)
  }
}
