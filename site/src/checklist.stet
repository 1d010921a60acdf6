// Which steps a checklist has, and what its ticks record.
import ../../share/breaches { Breach }
import ../../share/fit { Verb, Work }
import ../../src/bench { Bench }
import ../../src/history { Event, ShownEntry }
import ../../src/labels { Step }

// A tick has its verb, so that it can't turn from Apply to Undo when someone else changes the
// board.
pub type Tick = (Verb, Int)

pub fn tick_for(step: Step) -> Tick { (step.verb, step.mod.number) }

// A tick, and the revision that the board had when it was made.
pub data Mark { verb: Verb, key number: Int, revision: Int }

// A tick ends for good once anyone logs work on its modification.
pub fn standing_ticks(marks: [Mark], log: [ShownEntry]) -> List<Tick> {
  marks
    .filter(
      mark => not log.any(it => it.revision > mark.revision and is_work_on(it.event, mark.number))
    )
    .map(mark => (mark.verb, mark.number))
}

fn is_work_on(event: Event, number: Int) -> Bool {
  event is :worked(undone, struck_off, applied)
    and (undone + struck_off + applied).any(mod => mod.number == number)
}

// A checklist has the steps that it offers, such as a sheet's plan. Above those go any that were
// ticked before they stopped being offered.
pub fn listed_steps(offered: [Step], possible: [Step], ticks: [Tick]) -> List<Step> {
  spec above = result.size - offered.size
  claim above >= 0 and result[above..] == offered
  claim every step in result[..above] {
    ticks.has(tick_for(step)) and not has_step(offered, tick_for(step))
  }

  claim every step in possible {
    if ticks.has(tick_for(step)) { has_step(result, tick_for(step)) }
  }

  possible.filter(step => ticks.has(tick_for(step)) and not has_step(offered, tick_for(step)))
    + offered
}

fn has_step(steps: [Step], tick: Tick) -> Bool { steps.any(step => tick_for(step) == tick) }

// What's recorded is just the steps that are listed and ticked.
pub fn ticked_work(listed: [Step], ticks: [Tick]) -> Work {
  claim every verb: Verb {
    every number: Int {
      result.includes(verb, number)
        == (ticks.has((verb, number))
          and any step in listed { step.verb == verb and step.mod.number == number })
    }
  }

  work_of(listed.filter(step => ticks.has(tick_for(step))))
}

// The relations that the board would break once this work is done.
pub fn breaches_after(work: Work, on_bench: Bench) -> List<Breach> {
  // There's no warning exactly when the board would have every base, and no two that clash.
  claim result.is_empty()
    == ((every (top, base) in on_bench.relations.built_on {
      if would_have(on_bench, work, top) { would_have(on_bench, work, base) }
    })
      and (every (one, other) in on_bench.relations.clashes {
        not (would_have(on_bench, work, one) and would_have(on_bench, work, other))
      }))

  reworked = work.done_on(Set.of(on_bench.board.mods.map(mod => mod.number)))
  on_bench.relations.broken_by(reworked)
}

spec fn would_have(on_bench: Bench, work: Work, number: Int) -> Bool {
  work.apply.has(number)
    or (not work.removes(number) and any mod in on_bench.board.mods { mod.number == number })
}

pub fn work_of(steps: [Step]) -> Work {
  Work {
    undo: numbers_with(steps, :undo),
    apply: numbers_with(steps, :apply),
    strike_off: numbers_with(steps, :strike_off),
  }
}

fn numbers_with(steps: [Step], verb: Verb) -> Set<Int> {
  claim every number: Int {
    result.has(number) == any step in steps { step.verb == verb and step.mod.number == number }
  }

  Set.of(steps.filter(step => step.verb == verb).map(step => step.mod.number))
}
