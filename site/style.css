@import "stet/look";
@import "./scene.css";

@palette { color: #c8401f; gray: warm }

:root {
  --ink: #33241f;
  --cream: #fff8ea;
  --soil: #33241f;
  --gold: #ffc53d;
  --good: #1f7a45;
  --bad: #c8321a;
  --radius: 12px;
  --font-heading: "Iowan Old Style", "Palatino Linotype", Palatino, Georgia, serif;
}

/* A side of the wheel and its humps share a color. */
.side-1 { --side: #f58f6c }
.side-2 { --side: #6cc5c0 }
.side-3 { --side: #f7d065 }
.side-4 { --side: #b3a0e6 }
.side-5 { --side: #a4cf72 }
.side-6 { --side: #f4a3c4 }
.side-7 { --side: #84b6f0 }
.side-8 { --side: #d9bc98 }

/* The frame */

.game {
  display: grid;
  grid-template: auto minmax(17rem, 1fr) auto / minmax(0, 1fr);
  min-height: 100dvh;
  color: var(--ink);
  background: var(--soil);
}

.bar {
  display: flex;
  align-items: center;
  gap: 0.25rem 1.5rem;
  padding: 0.5rem 1.25rem;
  background: var(--cream);
}

.bar h1 { margin: 0; font-size: 1.35rem; line-height: 1.1 }

.stage { position: relative; overflow: hidden }
.scene { position: absolute; inset: 0; width: 100%; height: 100% }
