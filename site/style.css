@import "stet/look";

/* The colors are a circuit board's: green solder mask, and copper for the modifications. */
@palette { color: #12694a }

:root {
  --radius: 6px;
  --solder-mask: #0c2e23;
  --copper: light-dark(#8f4410, #f0b183);
  --copper-tint: light-dark(#fbeee3, #3a2414);
  --silkscreen: ui-monospace, "SF Mono", Menlo, Consolas, "DejaVu Sans Mono", monospace;
}

/* The frame */
.shell > header { background: var(--solder-mask); color: var(--foreground) }
.brand svg, .lobby-brand svg { color: var(--copper) }
.brand { line-height: 1.2; text-wrap: balance }
.shell > header nav a[aria-current] { background: rgb(255 255 255 / .1) }
main section { padding-top: 0; border-top: 0 }
h1 { overflow-wrap: anywhere }
.my-name { color: inherit; text-decoration: none }

/* Signing in */
.lobby { max-width: 28rem; padding-top: 12vh }
.lobby-brand { display: flex; gap: .6rem; align-items: center; justify-content: center; font-size: 1.35rem; font-weight: 650 }
.sign-in { width: 100%; max-width: 24rem; margin-inline: auto }
.signed-out { visibility: hidden }
.sign-in-again { width: 26rem; border: 0; background: none; box-shadow: none }
.sign-in-again[open] { display: grid; gap: 1rem }
.sign-in-again > .row { order: -1 }
.sign-in-again::backdrop { background: var(--background) }

/* Forms */
.short-form { max-width: 28rem }
.long-form { max-width: 52rem }
textarea.tall { min-height: 8rem }
.permanence { --gap: .2rem }
.picker { display: grid; gap: .4rem; align-content: start }

/* What several screens share */
.back { display: inline-flex; gap: .35rem; align-items: center; width: fit-content; margin-bottom: -.4rem; color: var(--muted-foreground); text-decoration: none }
.back:hover { color: var(--foreground) }
.prose { max-width: 72ch; white-space: pre-wrap; overflow-wrap: anywhere }
.titled { display: grid; gap: .1rem }
.titled > a { font-weight: 600 }
.titled > small { color: var(--muted-foreground) }
.mod-number { padding: .12em .4em; border-radius: 4px; background: var(--copper-tint); color: var(--copper); font: 600 .86em var(--silkscreen); text-decoration: none; white-space: nowrap }
.mod-numbers { line-height: 1.9 }
.mod-numbers a { position: relative; z-index: 1 } /* This lifts them over a row's own link. */
.board-name { font-family: var(--silkscreen); font-weight: 650; overflow-wrap: anywhere }
a.quiet { color: inherit; text-decoration: none }
a.quiet:hover { color: var(--primary-text); text-decoration: underline }
.columns.roomy, .stack.roomy { gap: 2rem 3rem }
.verb { display: inline-block; min-width: 3.9em; font-weight: 600; white-space: nowrap }
.verb.apply { color: var(--primary-text) }
.verb.undo, .verb.strike_off { color: light-dark(#b3261e, #ffa79e) }

/* A log is drawn as a copper trace, with a pad for each entry. */
.trace { padding: 0; list-style: none }
.trace > li { position: relative; margin: 0 0 0 .4rem; padding: 0 0 1.25rem 1.4rem }
.trace > li::before { content: ""; position: absolute; inset: .5rem auto -.5rem -1px; border-left: 2px solid var(--copper); opacity: .3 }
.trace > li:last-child::before { display: none }
.trace > li::after { content: ""; position: absolute; top: .3rem; left: -6px; box-sizing: border-box; width: 12px; height: 12px; border: 3px solid var(--copper); border-radius: 50%; background: var(--background) }
.entry, .event { display: grid; gap: .3rem }
.entry p { margin: 0 }
.event:empty { display: none }
.note { font-style: italic }

/* Recording work */
.checklist { display: grid; gap: .5rem; padding: 0; list-style: none }
.checklist > li { margin: 0; padding: .75rem 1rem; border: 1px solid var(--border); border-radius: var(--radius); background: var(--card); break-inside: avoid }
.checklist > li:has(:checked) { border-color: var(--primary); background: color-mix(in srgb, var(--primary) 6%, var(--card)) }
.checklist label { display: flex; gap: .75rem; align-items: center; width: 100%; cursor: pointer }
.checklist p { margin: .5rem 0 0 }
.checklist label ~ p { margin-inline-start: 1.75rem }
.step { display: flex; flex: 1; gap: .5rem; align-items: baseline }
.step > .title { flex: 1; overflow-wrap: anywhere }
.step > .muted { white-space: nowrap }
.batch-step { --gap: .5rem }
.reason { color: var(--muted-foreground); font-style: italic }
.caution { color: var(--copper); font-weight: 600 }
.checklist :is(.unsound, .breach) { color: light-dark(#b3261e, #ffa79e); font-weight: 600 }
.reworded, .checklist .changed { margin-top: .75rem }
.changed, .reworded { padding: 1rem; border: 1px solid var(--copper); border-radius: var(--radius); background: color-mix(in srgb, var(--copper-tint) 50%, var(--card)) }

/* A person's own change can arrive before the answer to their save, and isn't news to them. */
form[aria-busy] .changed { display: none }

/* Wordings */
.wording { align-content: start; --gap: .6rem }
.wording h3 { overflow-wrap: anywhere }
a.badge { text-decoration: none }
a.badge:hover { text-decoration: underline }
.card.wording p { margin: 0 }

/* Builds */
.needs { align-content: start; --gap: .5rem }
.need { flex-wrap: wrap; align-items: center }
.theirs { display: block; margin-top: .4rem; color: var(--copper) }
.need:not(:has(.field-error)) .theirs { display: none }
.need .required[aria-pressed=true] { background: var(--primary); color: var(--primary-foreground) }
.need .forbidden[aria-pressed=true] { background: #b3261e; color: white }
.steps { display: grid; gap: .35rem; padding-block: .3rem }
.steps .reason { display: block; padding-inline-start: 3.7rem }

/* A board that suits a build is drawn as a little circuit board, with gold fingers along its edge. */
.pcbs { display: grid; grid-template-columns: repeat(auto-fill, minmax(13rem, 1fr)); gap: .75rem }
.pcbs:empty { display: none }
.pcb { display: grid; gap: .2rem; align-content: start; padding: .9rem 1rem 1.4rem; border-radius: var(--radius); color: white; text-decoration: none;
  background: repeating-linear-gradient(90deg, #e2b857 0 6px, transparent 6px 10px) 1rem 100% / 76px 9px no-repeat, #12694a }
.pcb:hover { background-color: #0f5a3f }
.pcb .board-name { display: flex; gap: .5rem; align-items: center; font-size: 1.15rem }
.pcb small { color: #d3eee1 }
a.sheet-link { color: var(--primary-text); font-weight: 550 }

/* The overview */
.matrix :is(th, td):not(:first-child) { padding-inline: .35rem; text-align: center }
.matrix thead th:not(:first-child) { font: 600 .8rem var(--silkscreen) }

/* The Build column is pinned, so no title may widen it, and a board's name has to fit beside it. */
.matrix :is(th, td):first-child { width: 40% }
.matrix .titled { min-width: min(8rem, 36vw); contain: inline-size; overflow-wrap: anywhere }
.matrix thead th:not(:first-child) > * { display: inline-block; width: max-content; max-width: min(9rem, 40vw); padding-block: .3rem; white-space: normal; overflow-wrap: anywhere }

.pad { display: inline-grid; place-items: center; box-sizing: border-box; width: 1.9rem; height: 1.9rem; border: 1px solid var(--border); border-radius: 50%; color: var(--muted-foreground); text-decoration: none; vertical-align: middle }
.pad.runs { border-color: var(--primary); background: var(--primary); color: var(--primary-foreground) }
.pad.cant, .legend .pad.cant { width: auto; padding-inline: .4rem; border-color: transparent; border-radius: var(--radius); background: light-dark(#fde8e6, #4a1a16); color: light-dark(#b3261e, #ffa79e); font-size: .8rem; font-weight: 600 }
a.pad:hover { outline: 2px solid var(--copper) }
.titled > .none-suit { color: var(--copper); font-weight: 600 }
.legend { gap: .5rem 1.5rem; font-size: .9em }
.legend .pad { width: 1.5rem; height: 1.5rem; margin-inline-end: .5rem }
.trace > .news { display: grid; grid-template-columns: 6.5rem 1fr; gap: .75rem; align-items: start }

@media (max-width: 40rem) {
  .trace > .news { grid-template-columns: 1fr; gap: .3rem }
}

@media print {
  .back, .hint, form > footer, main button, .shell > header { display: none }
}
