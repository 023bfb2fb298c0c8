body { font: 15px/1.4 system-ui, sans-serif; color: #1b2733; max-width: 70rem; margin: auto; padding: 1rem; }
main > svg { width: 100%; background: #f2f7fb; border: 1px solid #cfdae4; }
.dot { width: 0.8em; }
.legend { display: flex; flex-wrap: wrap; gap: 0 1.5rem; list-style: none; padding: 0; }
table { width: 100%; border-collapse: collapse; }
caption, th, td { text-align: left; padding: 0.3rem 0.6rem; border-bottom: 1px solid #cfdae4; }
.summary td { vertical-align: top; }
.summary b, .summary span { display: block; white-space: nowrap; }
.summary .empty { color: #55697b; font-style: italic; }
tr:target { background: #fff3c4; }
label { display: block; margin-bottom: 0.6rem; }
.filter { display: flex; flex-wrap: wrap; align-items: end; gap: 0 1rem; }
.filter input, .filter button { display: block; }
.filter button { margin-bottom: 0.6rem; }
.stale, [role="alert"] { color: #b3261e; font-weight: bold; }
