.diagram { display: block; width: 100%; user-select: none; }
text { fill: var(--dim); font-size: 13px; font-variant-numeric: tabular-nums; }

.space rect { fill: #16322a; stroke: var(--wall); stroke-width: 2; }
.space.corridor rect { fill: #11281f; stroke: var(--dim); }
.space.pinch rect { stroke: var(--amber); stroke-width: 3; }
.space.pinch .count { fill: var(--amber); }
.name { fill: #fff; font-size: 14px; font-weight: 650; }
.count.stranded { fill: var(--fire); font-weight: 650; }
.centerline { stroke: var(--dim); stroke-width: 2; stroke-dasharray: 8 8; opacity: 0.3; }

.dot { fill: #fff; opacity: 0.14; transition: fill 0.3s, opacity 0.3s; }
.dot.present { fill: var(--glow); opacity: 1; }
.dot.stranded { fill: var(--fire); opacity: 1; }

polyline { fill: none; stroke-linejoin: round; }
.pipe { stroke: #24493c; }
.pinch .pipe { stroke: #6b5420; }
.lost .pipe { stroke: #5c2a22; }
.shut .pipe { stroke: var(--dim); stroke-width: 2; stroke-dasharray: 3 6; }

/* A dash with no length and round ends is a dot. */
.people { stroke: var(--glow); stroke-linecap: round; stroke-dasharray: 0 14; animation: walk 0.6s linear infinite; }
.people.backward { animation-direction: reverse; }

.sign rect { fill: none; stroke: var(--dim); stroke-width: 1.5; stroke-dasharray: 4 4; }
.sign text { font-size: 15px; font-weight: 800; letter-spacing: 0.06em; text-anchor: middle; }
.exit rect { fill: #0c9a58; stroke: none; filter: drop-shadow(0 0 7px rgb(79 240 164 / 0.55)); }
.exit text { fill: #fff; }
:is(.shut, .lost) .exit rect { fill: #22352e; filter: none; }
:is(.shut, .lost) .exit text { fill: var(--dim); }

.door text { text-anchor: middle; }
.door circle { fill: var(--night); stroke: var(--wall); stroke-width: 2; }
.door .letter { fill: #fff; font-size: 14px; font-weight: 750; }
.door .width { font-size: 12px; }
.door .traffic { fill: var(--wall); }
.door.tried circle { stroke: var(--tried); stroke-dasharray: 4 3; }
.door.tried .width { fill: var(--tried); }
.door.pinch circle { fill: var(--amber); stroke: var(--amber); }
.door.pinch .traffic { fill: var(--amber); }
.door.lost circle { fill: var(--fire); stroke: var(--fire); }
.door.lost .traffic { fill: var(--fire); }
.door:is(.pinch, .lost) .letter { fill: var(--night); }
.flame { color: var(--fire); }

[role="button"] { cursor: pointer; outline: none; }
.space:hover rect { fill: #1e4237; }
.door:hover circle { stroke: #fff; stroke-width: 4; }
.diagram [role="button"]:focus-visible :is(rect, circle:not(.dot)) { stroke: #fff; stroke-width: 5; }

/* This marks what the interview is asking about. */
.space.here rect, .door.here circle { stroke: #7cc7ff; stroke-width: 3; filter: drop-shadow(0 0 8px #7cc7ff); }

@keyframes walk { to { stroke-dashoffset: -14; } }

@media (prefers-reduced-motion: reduce) {
  .people { animation: none; }
}
