figure { margin: 0; }
svg { display: block; width: 100%; max-height: max(19rem, 100dvh - 23rem); overflow: visible; }

.triangle { fill: var(--seated); fill-opacity: 0.14; stroke: var(--seated); stroke-opacity: 0.2; stroke-width: 9; stroke-linejoin: round; }

.chord { fill: none; stroke: var(--tie); stroke-width: 1.2; stroke-linecap: round; opacity: 0.3; transition: opacity 0.2s; }
.chord.matters { stroke-width: 2.2; opacity: 1; }
.chord.tie-joint_work { stroke-dasharray: 7 5; }
.chord.tie-mentoring { stroke-dasharray: 1 4; }

.author { --edge: var(--foreground); --middle: var(--foreground); }
.conflicted { --edge: var(--conflict); --middle: var(--conflict); }
.offered { --edge: var(--seated); --middle: var(--card); }
.seated { --edge: var(--seated); --middle: var(--seated); }
.out { --edge: var(--muted-foreground); --middle: var(--input); }

.dot { cursor: pointer; transition: opacity 0.2s; }
.dot circle { fill: var(--middle); stroke: var(--edge); stroke-width: 2.5; transition: r 0.2s, fill 0.2s; }
.dot text { fill: var(--edge); font-size: 13px; dominant-baseline: central; }
.dot:is(.author, .seated, .pointed) text { font-weight: 700; }

/* A small dot keeps a wide, unseen edge for the pointer to find. */
.dot:is(.out, .conflicted) circle { r: 5px; stroke: transparent; stroke-width: 14; }
.dot.out circle { r: 3.5px; }
.dot.going { opacity: 0.2; }

/* In a crowd, all but the authors, the picks and their ties fall into the background. */
.crowded .chord:not(.matters) { stroke: var(--muted-foreground); stroke-width: 0.6; stroke-dasharray: none; opacity: 0.07; }
.crowded .chord.matters { stroke-width: 1.8; }
.crowded .dot circle { r: 3px; stroke-width: 1; }
.crowded .dot:is(.offered, .out) circle { r: 2px; }
.crowded .dot:is(.author, .seated, .pointed) circle { r: 5px; }
.crowded .dot text { font-size: 8px; }
.crowded .dot:is(.offered, .out):not(.pointed) text { opacity: 0.25; }
.crowded .dot:is(.author, .seated, .pointed) text { font-size: 12px; stroke: var(--card); stroke-width: 3; paint-order: stroke; }

figcaption { display: grid; place-content: center; gap: 0.2rem; min-height: 2.8rem; font-size: 0.8rem; text-align: center; }
figcaption p { margin: 0; }

.legend { display: flex; flex-wrap: wrap; justify-content: center; gap: 0 0.8rem; color: var(--muted-foreground); font-size: 0.75rem; }
.legend span { display: inline-flex; align-items: center; gap: 0.3rem; }
.key::before { content: ""; width: 0.7rem; aspect-ratio: 1; border: 2px solid var(--edge); border-radius: 50%; background: var(--middle); }
.key:is(.out, .conflicted)::before { width: 0.45rem; border: 0; }
.stroke::before { content: ""; width: 1.3rem; border-top: 2px solid var(--tie); }
.stroke.tie-joint_work::before { border-top-style: dashed; }
.stroke.tie-mentoring::before { border-top-style: dotted; }
