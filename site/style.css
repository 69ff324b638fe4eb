@import "stet/look";

/* The yellow and black are those of a Lagos danfo bus. */
@palette { color: #f5b800; gray: warm; buttons: ink }

:root {
  --font-size: 14px;
  --radius: 8px;
  --danfo: #ffc61a;
  --ink: #1d1a14;
  --desk: light-dark(#f3efe6, #161411);
  --panel: light-dark(#fffdf8, #211e19);
  --line: light-dark(#e2dbcb, #3a352c);
  --bad: light-dark(#c2271a, #ff8a7a);
  --bad-wash: light-dark(#fdebe7, #3d1f1a);
  --caution: light-dark(#8a5600, #ffc85c);
  --caution-wash: light-dark(#fff3d3, #382c12);
  --good: light-dark(#1c7340, #6fd698);
  --good-wash: light-dark(#e4f4e8, #183022);
}

body { background: var(--desk); font-variant-numeric: tabular-nums }

.rider-0 { --rider: light-dark(#1f63d6, #6fa5ff) }
.rider-1 { --rider: light-dark(#a82d92, #f08ade) }
.rider-2 { --rider: light-dark(#0a7a6a, #43d0b9) }
.rider-3 { --rider: light-dark(#a85400, #ffab57) }

.panel { background: var(--panel); border: 1px solid var(--line); border-radius: 12px }

.eyebrow {
  margin: 0;
  font-size: 0.75rem;
  font-weight: 700;
  letter-spacing: 0.07em;
  text-transform: uppercase;
  color: var(--muted-foreground);
}

/* These are roughly the colors of the real notes. */
.note-n1000 { --note: #8a6446 }
.note-n500 { --note: #6759a8 }
.note-n200 { --note: #2a7f8a }
.note-n100 { --note: #bd4468 }
.note-n50 { --note: #3f74b8 }

.banknote {
  width: 54px;
  border-radius: 3px;
  font-size: 0.82rem;
  font-weight: 700;
  line-height: 24px;
  text-align: center;
  color: white;
  background: var(--note);
}
