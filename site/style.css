@import "stet/look";

@palette { color: #14626b; gray: warm }

:root {
  --font-heading: "Iowan Old Style", "Palatino Linotype", Charter, Georgia, "Liberation Serif", serif;
  --paper: light-dark(#f8f6f1, #151413);
}

body { background: var(--paper); }
.brand { font: 700 1.2rem var(--font-heading); }

/* Each status has one color, wherever it's shown. */
[data-status="open"] { --tone: light-dark(#c98a12, #e5ae47); }
[data-status="accepted"] { --tone: light-dark(#6f6a61, #aaa49a); }
[data-status="contested"] { --tone: light-dark(#3a62b8, #8fb0f5); }
[data-status="won"] { --tone: light-dark(#23784a, #6bcb94); }
[data-status="lost"] { --tone: light-dark(#b23a31, #f28b82); }
[data-status="fight"] { --tone: var(--primary-text); }
[data-status="history-needed"] { --tone: var(--warning); }

/* What can be done next with a fight, along the foot of its panel. */
.next-step { flex: 1 0 100%; display: flex; flex-wrap: wrap; gap: 0.5rem; align-items: center; padding-top: 0.75rem; border-top: 1px solid color-mix(in srgb, var(--tone) 25%, transparent); }

/* A plain button would be lost on the tinted panels. */
.verdict button:not(.primary), .next-step button { background: var(--card); box-shadow: inset 0 0 0 1px var(--input); }
.verdict button:not(.primary):hover, .next-step button:hover { background: var(--secondary); }

.tag { color: color-mix(in srgb, var(--tone) 80%, var(--foreground)); background: color-mix(in srgb, var(--tone) 14%, transparent); }
.tag.danger { --tone: var(--destructive); }
.tag[data-status="fight"] { color: var(--primary-foreground); background: var(--primary); }

.screen h1 { font: 700 1.75rem/1.2 var(--font-heading); }
.sheet { --background: var(--card); padding: 1rem 1.25rem 1.25rem; border: 1px solid var(--border); border-radius: 0.75rem; background: var(--card); }
.ways { --column-width: 22rem; --gap: 1.25rem; align-items: start; }
.screen > .alert { max-width: none; }
.hint { max-width: none; margin: 0; font-size: 0.82rem; color: var(--muted-foreground); }

/* The heading of one part of a screen, with a note or a button at its end. */
.part-heading { display: flex; gap: 0.75rem; align-items: center; min-height: 2.25rem; border-bottom: 1px solid var(--border); }
.part-heading h2 { margin: 0 auto 0 0; font: 700 1.1rem var(--font-heading); }
.part-heading p { margin: 0; font-size: 0.85rem; color: var(--muted-foreground); }
.shell > header { padding-inline: max(1.5rem, 50% - 48.5rem); }
.shell > header > .brand { margin-inline-start: 0; }

/* A printed case has none of the desk around it, and one with a statement on show is only that. */
@media print {
  html, body { background: none; }
  .shell > header, .queue > :not(.chosen), .back, .tools, .case-file:has(.letter) > :not(.part) { display: none !important; }
  .queue, .case-file:has(.letter) { display: block !important; padding: 0 !important; border: 0 !important; }
}
