.cutaway {
  --masonry: light-dark(#cdbfa8, #48423a);
  --room: light-dark(#fffefb, #262421);
  --pipe: light-dark(#a9a298, #77716a);
  display: grid;
  grid-template: auto minmax(0, 1fr) auto / minmax(0, 1fr);
  justify-items: center;
  gap: 0.5rem;
  min-height: 0;
  padding: 0.8rem 1rem;
  background: linear-gradient(light-dark(#dde9ec, #151d24), var(--paper) 80%);
}

.frame { width: 100%; height: 100%; min-height: 0 }
/* The padding keeps the zoom buttons off the cellar. */
.drawing { box-sizing: border-box; width: 100%; height: 100%; padding-bottom: 2.25rem; font-family: var(--font-sans); user-select: none }
.overlay { pointer-events: none }

.earth { fill: light-dark(#e3d9c6, #24211d) }
.wall { fill: var(--masonry) }
.roof { fill: light-dark(#5d666d, #39424a) }
.common { fill: light-dark(#efe9dc, #1d1b19) }
.stairs { fill: none; stroke: var(--masonry); stroke-width: 2 }

.room { cursor: pointer; outline: none }
.walls { fill: var(--room); transition: fill 0.2s }
.room:hover .walls { fill: color-mix(in srgb, var(--foreground) 5%, var(--room)) }
.room.affected .walls { fill: color-mix(in srgb, var(--tint) 15%, var(--room)) }
.room.focus .walls { stroke: var(--primary-text); stroke-width: 3 }
.room:focus-visible .walls { stroke: var(--foreground); stroke-width: 3; stroke-dasharray: 6 4 }
.number { font-size: 16px; font-weight: 700; fill: var(--foreground) }
.surname { font-size: 12px; fill: var(--muted-foreground) }

.legend { display: flex; flex-wrap: wrap; gap: 0.2rem 1.1rem; margin: 0; padding: 0; list-style: none }
.legend li { display: flex; align-items: center; gap: 0.4rem; margin: 0; font-size: 0.8rem; color: var(--muted-foreground) }
.legend i { height: 0.7rem; width: 1.2rem; border-radius: 1rem; background: var(--tint) }
.legend .key-report { width: 0.7rem }
.legend .key-job { border-radius: 2px; background: var(--foreground) }
.legend .key-cause { box-shadow: 0 0 0 3px color-mix(in srgb, var(--tint) 25%, transparent) }

@media (max-width: 1099px) {
  .cutaway { height: min(44rem, 145vw); padding-inline: 0.25rem }
}
