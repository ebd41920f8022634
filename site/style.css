@import "stet/look";

@palette { color: #f2b211; gray: cool }

/* Each view's own rules are in the .css file beside it. These are the frame and the shared colors. */
:root {
  --font-size: 14px;
  --asphalt: #252a32;
  --verge: #33483d;
  --roof: #66707f;
  --chalk: #f4f6f8;
  --alarm: #f0413a;
  --caution: #ff8f2e;
  --signal: #ffc933;
}

.app {
  display: grid;
  grid-template: auto minmax(0, 1fr) / minmax(0, 1fr) 25rem;
  height: 100dvh;
}

.workspace { display: grid; grid-template: auto minmax(0, 1fr) auto / minmax(0, 1fr) }

.panel {
  display: flex;
  flex-direction: column;
  border-left: 1px solid var(--border);
  overflow-y: auto;
  overflow-wrap: anywhere;
}

.panel-body {
  display: grid;
  flex: 1;
  grid-template-columns: minmax(0, 1fr);
  align-content: start;
  gap: 1.1rem;
  min-height: 8rem;
  margin: 0;
  padding: 1rem;
  overflow-y: auto;
}

.panel [role="tablist"] { flex: none; padding-inline: 1rem }
.panel h3 { margin: 0 0 0.3rem; color: var(--muted-foreground); font-size: 0.8rem }
.footnote { margin: 0.5rem 0 0; color: var(--muted-foreground); font-size: 0.78rem }

.fields { display: grid; grid-template-columns: repeat(3, minmax(0, 1fr)); align-items: end; gap: 0.5rem }
.fields.pair { grid-template-columns: 3fr 2fr }
.field { gap: 0.15rem; margin: 0; font-size: 0.8rem }
.field input { width: 100% }
.field input:invalid { border-color: var(--alarm); outline-color: var(--alarm) }

.toasts { --toasts-inset: auto 26rem 14rem auto }

.comparison { max-width: 28rem; max-height: 30rem; margin-inline: -0.4rem; padding-inline: 0 }
.comparison :is(th, td) { padding-inline: 0.4rem; font-size: 0.82rem }

.swatch {
  display: inline-block;
  flex: none;
  width: 0.65rem;
  height: 0.65rem;
  margin-right: 0.4rem;
  border-radius: 2px;
  background: var(--paint);
}

.neutral { --tone: var(--muted-foreground) }
.bad { --tone: light-dark(#c2261f, #ff8078) }
.tight { --tone: light-dark(#915c00, #ffc933) }
.good { --tone: light-dark(#14753c, #5cd48c) }

.paint-blue { --paint: #4a9df8 }
.paint-teal { --paint: #1fbfa8 }
.paint-violet { --paint: #a583fa }
.paint-ochre { --paint: #d9954a }
.paint-pink { --paint: #ee7ac0 }
.paint-olive { --paint: #9cba3a }

/* On a phone or on paper, the panel goes under the map and the whole page scrolls. */
@media print, (max-width: 60rem) {
  .app { display: block; height: auto }
  .workspace { display: block }
  .panel { border-left: none; overflow: visible }
  .toasts { --toasts-inset: auto 1rem 1rem auto }
}

@media print {
  :root { --asphalt: white; --verge: #e1ece3; --roof: #d3d8de; --chalk: #15181d }
  .app { print-color-adjust: exact }
  .app:has(.sheets) > :is(.workspace, .panel) { display: none }
  .panel [role="tablist"], .toasts { display: none }
  .panel-body { overflow: visible }
  .panel-body section { break-inside: avoid }

  /* A heading's arrow for sorting would push it out of line with its figures. */
  .comparison th svg { display: none }
}
