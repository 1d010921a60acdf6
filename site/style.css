@import "stet/look";

/* The colors are a circuit board's: green solder mask, and copper for the modifications. */
@palette { color: #12694a }

:root {
  --radius: 6px;
  --solder-mask: #0c2e23;
  --copper: light-dark(#8f4410, #f0b183);
  --copper-tint: light-dark(#fbeee3, #3a2414);
  --silkscreen: ui-monospace, "SF Mono", Menlo, Consolas, "DejaVu Sans Mono", monospace;
}

/* The frame */
.shell > header { background: var(--solder-mask); color: var(--foreground) }
.brand svg, .lobby-brand svg { color: var(--copper) }
.my-name { color: inherit; text-decoration: none }

/* Signing in */
.lobby { max-width: 28rem; padding-top: 12vh }
.lobby-brand { display: flex; gap: .6rem; align-items: center; justify-content: center; font-size: 1.35rem; font-weight: 650 }
.sign-in { width: 100%; max-width: 24rem; margin-inline: auto }
.signed-out { visibility: hidden }
.sign-in-again { width: 26rem; border: 0; background: none; box-shadow: none }
.sign-in-again[open] { display: grid; gap: 1rem }
.sign-in-again > .row { order: -1 }
.sign-in-again::backdrop { background: var(--background) }
fieldset[name=code] { display: contents }

/* Forms */
.short-form { max-width: 28rem }
.long-form { max-width: 52rem }
textarea.tall { min-height: 8rem }

/* What several screens share */
.back { display: inline-flex; gap: .35rem; align-items: center; width: fit-content; margin-bottom: -.75rem; color: var(--muted-foreground); text-decoration: none }
.back:hover { color: var(--foreground) }
.prose { max-width: 72ch; white-space: pre-wrap; overflow-wrap: anywhere }
.titled { display: grid; gap: .1rem }
.titled > a { font-weight: 600 }
.titled > small { color: var(--muted-foreground) }
.mod-number { padding: .12em .4em; border-radius: 4px; background: var(--copper-tint); color: var(--copper); font: 600 .86em var(--silkscreen); text-decoration: none; white-space: nowrap }
