@import "stet/look";

@palette { color: #1f5f6b; gray: warm }

:root {
  --radius: 8px;
  --font-heading: "Iowan Old Style", Charter, Georgia, "Liberation Serif", serif;
  --paper: light-dark(#f5f1e8, #171615);
  --sheet: light-dark(#fffefb, #211f1d);
  --water: light-dark(#1769b5, #62b2f7);
  --heating: light-dark(#c8431b, #ff8d63);
  --wiring: light-dark(#946a00, #f0c23c);
  --alarm: light-dark(#b3261e, #ff8f87);
}

body { background: var(--paper) }

/* Anything that belongs to a service takes that service's color as its tint. */
:root { --tint: var(--muted-foreground) }
[data-service="water"] { --tint: var(--water) }
[data-service="heating"] { --tint: var(--heating) }
[data-service="wiring"] { --tint: var(--wiring) }

/* The frame */

.desk { display: flex; flex-direction: column; min-height: 100dvh }
.desk > main { flex: 1; min-height: 0 }

.top {
  display: flex;
  flex-wrap: wrap;
  align-items: center;
  gap: 0.5rem 0.75rem;
  padding: 0.7rem 1.25rem;
  background: var(--sheet);
  border-bottom: 1px solid var(--border);
}

.top h1 { font-size: 1.2rem; line-height: 1.2 }
.top hgroup p { margin: 0; font-size: 0.82rem }

.top [role="tablist"] { align-self: stretch; margin: -0.7rem auto calc(-0.7rem - 1px) 1.25rem; box-shadow: none; border: 0 }
.top [role="tab"] { height: auto; gap: 0.4rem }
.desk [role="tabpanel"] { height: 100%; margin: 0; padding: 0 }

#unreadable { display: flex; flex-wrap: wrap; align-items: center; gap: 0.5rem 1rem; margin: 0.5rem 1.25rem }
#unreadable p { margin: 0 }

.tools { display: flex; align-items: center; gap: 0.25rem }

.count {
  min-width: 1.35rem;
  padding: 0 0.35rem;
  border-radius: 1rem;
  background: var(--muted);
  font-size: 0.78rem;
  line-height: 1.35rem;
  text-align: center;
}

[aria-selected="true"] .count { background: var(--primary); color: var(--primary-foreground) }

.logo, .tile {
  display: grid;
  place-items: center;
  flex: none;
  width: 2.25rem;
  height: 2.25rem;
  border-radius: var(--radius);
  font-size: 1.1rem;
}

.logo { background: var(--primary); color: var(--primary-foreground) }
.tile { background: color-mix(in srgb, var(--tint) 14%, transparent); color: var(--tint) }

/* Notices go under the list, where they don't cover the drawing. */
.toasts { --toasts-inset: auto auto 0.75rem 0.75rem; width: 16rem }

/* A workspace has a list, the item that's picked from it, and the drawing. */

.workspace {
  display: grid;
  grid-template-columns: 17.5rem minmax(22rem, 29rem) minmax(0, 1fr);
  height: 100%;
}

.rail { overflow-y: auto; padding: 0.25rem 0.6rem 1rem }
.rail > p { padding: 0 0.65rem }
.rail ul { display: grid; gap: 2px; margin: 0; padding: 0; list-style: none }
.rail li { margin: 0 }

.rail h2, .eyebrow {
  margin: 0;
  font: 600 0.72rem var(--font-sans);
  letter-spacing: 0.07em;
  text-transform: uppercase;
  color: var(--muted-foreground);
}

.rail h2 { padding: 0.9rem 0.65rem 0.45rem }

.rail-row {
  display: grid;
  grid-template-columns: auto minmax(0, 1fr);
  gap: 0 0.65rem;
  align-items: start;
  width: 100%;
  padding: 0.45rem 0.65rem;
  border-radius: var(--radius);
  line-height: 1.3;
  text-align: start;
}

.rail-row.compact { grid-template-columns: 2.1rem minmax(0, 1fr); overflow-wrap: anywhere }
.rail-row .tile { grid-row: span 3; margin-top: 0.15rem }
.rail-row:hover { background: color-mix(in srgb, var(--sheet) 60%, transparent) }
.rail-row[aria-current="true"] { background: var(--sheet); box-shadow: 0 0 0 1.5px var(--primary) }
.tags { display: flex; flex-wrap: wrap; gap: 0.3rem; margin-top: 0.2rem }

.detail {
  display: flex;
  flex-direction: column;
  gap: 0.9rem;
  overflow-y: auto;
  padding: 1.1rem 1.25rem;
  background: var(--sheet);
  border-inline: 1px solid var(--border);
}

.detail h2 { margin: 0; font: 700 1.6rem / 1.15 var(--font-heading) }
.detail p { margin: 0 }
.detail h3 { margin: 0.4rem 0 -0.5rem }
.facts { display: flex; flex-wrap: wrap; align-items: center; gap: 0.5rem; padding-top: 0.4rem }

.message { margin: 0; padding: 0.1rem 0 0.1rem 0.8rem; border-left: 3px solid var(--border) }
.message figcaption { margin-top: 0.15rem; font-size: 0.82rem; color: var(--muted-foreground) }

.message blockquote {
  margin: 0;
  padding: 0;
  border: 0;
  font: italic 1.05rem / 1.35 var(--font-heading);
  color: var(--foreground);
  overflow-wrap: anywhere;
}

.detail h2:focus { outline: none }

.rows { margin: 0; padding: 0; list-style: none }
.rows > li { display: flex; align-items: center; justify-content: space-between; gap: 0.6rem; margin: 0; padding: 0.45rem 0 }
.rows > li + li { border-top: 1px solid var(--border) }
.rows button { flex: none }
.rows small { color: var(--muted-foreground) }
.said { margin: 0; font: italic 0.98rem / 1.3 var(--font-heading); overflow-wrap: anywhere }

.fields { display: grid; grid-template-columns: repeat(2, minmax(0, 1fr)); gap: 0.8rem }
.actions { display: flex; flex-wrap: wrap; gap: 0.5rem }
.notice { display: grid; justify-items: start; gap: 0.6rem; padding: 0.8rem; border-radius: var(--radius); background: var(--paper) }

.all-done { display: grid; justify-items: center; gap: 0.7rem; margin: auto 0; padding: 2rem 0; text-align: center }
.all-done > svg { width: 2.75rem; height: 2.75rem; color: var(--primary-text) }

.standing { flex: 0 1 auto; max-width: 100%; height: auto; white-space: normal }
select.answer { flex: none; width: 7.25rem; min-height: 0; height: 1.9rem; padding-block: 0 }

.overdue { color: var(--alarm); font-weight: 600 }

.kind { --hue: var(--muted-foreground); color: var(--hue); background: color-mix(in srgb, var(--hue) 13%, transparent) }
.kind:is([data-kind="shared_fault"], [data-kind="building_wide"]) { --hue: light-dark(#6b3fb3, #c3a6f7) }
.kind:is([data-kind="known_fault"], [data-kind="already_fixed"]) { --hue: light-dark(#1c6b45, #74d3a2) }
.kind[data-kind="duplicate"] { --hue: var(--water) }
.kind[data-kind="failed_fix"] { --hue: var(--alarm) }

@media screen and (min-width: 1100px) {
  .desk { height: 100dvh }
}

@media (min-width: 1100px) and (max-width: 1199px) {
  .logo { display: none }
  .top [role="tablist"] { gap: 0.8rem; margin-inline-start: 0.5rem }
}

/* On a narrower screen the list becomes a strip that scrolls sideways, above the rest. */
@media (max-width: 1099px) {
  .top { padding: 0.7rem 1rem 0 }
  .top hgroup { flex: 1; min-width: 0 }
  .top [role="tablist"] { order: 1; flex: 1 0 100%; min-height: 2.6rem; margin: 0 0 -1px }
  .workspace { grid-template-columns: repeat(2, minmax(0, 1fr)); height: auto }
  .rail { grid-column: 1 / -1; display: flex; align-items: center; overflow-x: auto; padding: 0.5rem }
  .rail h2 { flex: none; padding: 0 0.3rem; writing-mode: vertical-rl; rotate: 180deg }
  .rail ul { display: flex }
  .rail-row, .rail-row .standing { white-space: nowrap }
  .rail-row .tags { flex-wrap: nowrap }
  .rail-row, .rail-row.compact { grid-template-columns: auto auto }
  .detail { border-block: 1px solid var(--border); border-inline-start: 0 }
}

@media (max-width: 759px) {
  .logo { display: none }
  .top hgroup { flex-basis: 100% }
  .top [role="tablist"] { justify-content: space-between; gap: 0.4rem }
  .top [role="tab"] { flex: 0 1 auto; gap: 0.25rem; font-size: 0.8rem; line-height: 1.1; white-space: normal }
  .tools { flex: 1 }
  .tools > :last-child { margin-inline-start: auto }
  .workspace { grid-template-columns: minmax(0, 1fr) }
  .detail { padding-inline: 1rem; border-inline: 0 }
}

@media (max-width: 359px) {
  .top [role="tablist"] { flex-wrap: wrap; justify-content: start; gap: 0 1rem }
  .top [role="tab"] { min-height: 2.4rem }
}

@media print {
  body { background: none }
  .tools, .top [role="tablist"] { display: none }
}
