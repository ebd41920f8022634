@import "stet/look";

@palette { color: #f2b211; gray: cool }

/* Each view's own rules are in the .css file beside it. These are the frame and the shared colors. */
:root {
  --font-size: 14px;
  --asphalt: #252a32;
  --verge: #33483d;
  --roof: #66707f;
  --chalk: #f4f6f8;
  --alarm: #f0413a;
  --signal: #ffc933;
}

.app {
  display: grid;
  grid-template: auto minmax(0, 1fr) / minmax(0, 1fr) 25rem;
  height: 100dvh;
}

.workspace { display: grid; grid-template: minmax(0, 1fr) / minmax(0, 1fr) }

.paint-blue { --paint: #4a9df8 }
.paint-teal { --paint: #1fbfa8 }
.paint-violet { --paint: #a583fa }
.paint-ochre { --paint: #d9954a }
.paint-pink { --paint: #ee7ac0 }
.paint-olive { --paint: #9cba3a }
