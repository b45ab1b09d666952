@import "stet/look";

@palette { color: #ffc933; gray: cool }

/* The console is always dark, so that the noise map glows. */
:root {
  color-scheme: dark;
  --font-size: 14px;
  --radius: 8px;
  --page: #0d1016;
  --panel: #151a23;
  --raised: #1d2430;
  --line: #2a3342;
  --text: #e9edf3;
  --faint: #9aa6b8;
  --hi-vis: #ffc933;
  --good: #5ddb9a;
  --bad: #ff7a70;
  --screen: #6ff0ff;
  --message-row: 50px;
}

html, body { background: var(--page); color: var(--text); font-variant-numeric: tabular-nums }

/* Each source has one color, which is the same on the map, the bars and the charts. */
.tone-breaker_1 { --tone: #ff8a5c }
.tone-breaker_2 { --tone: #ffc24d }
.tone-breaker_3 { --tone: #f582b9 }
.tone-drill_1 { --tone: #5aa9ff }
.tone-drill_2 { --tone: #ab92ff }
.tone-drill_3 { --tone: #54d3d8 }
.tone-truck_1 { --tone: #7fd672 }
.tone-truck_2 { --tone: #d3e58a }
.tone-street { --tone: #6b778a }
.tone-limit { --tone: var(--bad) }
.tone-unknown { --tone: repeating-linear-gradient(135deg, #e9edf3 0 1.5px, #2a3342 1.5px 4px) }

.panel { background: var(--panel); border: 1px solid var(--line); border-radius: 12px; padding: 14px 16px; min-width: 0 }
.panel h2 { font-size: 1rem; margin: 0 }
.good { color: var(--good) }
.bad { color: var(--bad) }
.faint { color: var(--faint) }

button.primary { background: var(--hi-vis); border-color: var(--hi-vis); color: #191400; font-weight: 600 }

.tag-chip {
  display: inline-block; min-width: 1.9rem; padding: 0 3px; border: 1px solid var(--tone); border-radius: 5px;
  background: var(--tone); color: #0d1016; font-size: 0.78rem; font-weight: 700; line-height: 1.3rem; text-align: center;
}
.tag-chip.part { background: linear-gradient(0deg, var(--tone) 22%, transparent 0); color: var(--tone) }
.tag-chip.off { background: none; border: 1px dashed #5a667a; color: var(--faint); text-decoration: line-through; font-weight: 500 }

/* Toasts stand side by side in the top bar's first row, newest first, so that they cover nothing on the page. */
.toasts {
  --side: max(16px, 50% - 824px);
  --toasts-inset: 0 var(--side) auto calc(var(--side) + 410px);
  display: flex; flex-direction: row; align-items: center; gap: 6px;
  width: auto; max-width: none; height: auto; min-height: var(--message-row); padding: 0; overflow: auto hidden; scrollbar-width: none;
}
.toast { flex: 0 1 auto; width: auto; min-width: min(28rem, 94%); min-height: 0; margin: 0; padding: 2px 4px 2px 10px; gap: 4px; font-size: 0.9rem; line-height: 1.15; box-shadow: none }

/* There's no room beside the title, so they take its place, after the logo. */
@media (max-width: 1180px) {
  .toasts { --toasts-inset: 0 8px auto 60px }
  /* The list follows the top bar, and moves into any dialog that's open. */
  .console > header:has(~ * .toast) .title > div { opacity: 0 }
}
@media (max-width: 720px) {
  .toasts { --toasts-inset: 0 8px auto 46px }
  .toast { font-size: 0.8rem; line-height: 1.1 }
  .toast button { padding-inline: 6px }
  /* A message that has "OK" needs no second button to close it. */
  .toast kbd, .toast button ~ button { display: none }
}
/* The longest messages fill three lines here, and may need a fourth. */
@media (max-width: 389px) { :root { --message-row: 64px } }

.chart-key { display: flex; flex-wrap: wrap; gap: 2px 12px; margin: 4px 0 0; padding: 0; list-style: none; color: var(--faint); font-size: 0.85rem }
.chart-key li { display: flex; align-items: center; gap: 5px; margin: 0 }
.chart-key li::before { content: ""; width: 10px; height: 10px; border-radius: 2px; background: var(--tone) }
