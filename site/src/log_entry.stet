// One entry of a board's log.
import locale
import ../../share/fit { Verb }
import ../../src/history { Event, LoggedStep, ShownEntry }
import ../../src/labels { ModLabel }
import ./parts { ModLink, ModNumber }

pub view LogEntry(entry: ShownEntry) {
  <div class="entry">
    <div class="event"><EventLines event={entry.event}/></div>
    if not entry.note.is_blank() { <p class="note prose">{entry.note}</p> }
    <small class="muted">"{entry.made.name} · {locale.date_time(entry.made.at)}"</small>
  </div>
}

view EventLines(event: Event) {
  match event {
    :added => <p>"Added to the lab"</p>
    :retired => <p>"Retired"</p>
    :returned => <p>"Returned to service"</p>
    :worked(undone, struck_off, applied) => {
      for step in undone { <DoneStep verb={:undo} step={step}/> }
      for step in struck_off { <DoneStep verb={:strike_off} step={step}/> }
      for step in applied { <DoneStep verb={:apply} step={step}/> }
    }
    :edited(was, now) => {
      <ChangedDetail label="Name" was={was.name} now={now.name}/>
      <ChangedDetail label="Design" was={was.design} now={now.design}/>
      <ChangedDetail label="Location" was={was.location} now={now.location}/>
    }
  }
}

view DoneStep(verb: Verb, step: LoggedStep) {
  <p>
    <span class="verb {verb.name}">{verb.done}</span>" "
    if step.is_reworded {
      <a class="quiet" href="/mods/{step.number}/wordings/{step.version}">
        <ModNumber number={step.number}/>" {step.title} "
        <span class="badge warning">"Reworded since"</span>
      </a>
    } else {
      <ModLink mod={ModLabel { number: step.number, title: step.title }}/>
    }
  </p>
}

view ChangedDetail(label: Str, was: Str, now: Str) {
  if was == now { return }
  <p>
    if was.is_blank() {
      "{label} set to “{now}”"
    } else if now.is_blank() {
      "{label} “{was}” removed"
    } else {
      "{label} changed from “{was}” to “{now}”"
    }
  </p>
}
