.canyon {
  position: absolute;
  inset: 0 0 0 auto;
  z-index: -1;
  width: min(46rem, 66%);
  height: 100%;
  background: linear-gradient(#2f6f78, #e9b779 80%);
  mask-image: linear-gradient(to right, transparent 4%, #000 48%);
  transition: filter 0.6s;
}

.fogged {
  filter: grayscale(0.9) contrast(0.55) blur(3px) brightness(0.75);
}

.sun { fill: #ffe6b0; }
.far { fill: #4f8385; }
.mid { fill: #2c5e63; }
.near { fill: #153c43; }
.rock { fill: #56686a; }

.river {
  translate: 0 calc(172px - var(--height) * 84px);
  transition: translate 0.5s ease-out;
}

.swell {
  fill: color-mix(in oklab, #a07c46 calc(var(--height) * var(--height) * 100%), #27a5b5);
  opacity: 0.92;
  transition: fill 0.5s;
}

.back {
  filter: brightness(1.35);
  opacity: 0.7;
}

.raft {
  transform-box: fill-box;
  transform-origin: 50% 80%;
  transition: opacity 0.4s;
}

.fogged .raft { opacity: 0; }
.vest { fill: #d9482f; }
.helmet { fill: #fff; }

.tube,
.paddle {
  fill: none;
  stroke-linecap: round;
}

.tube {
  stroke: #ffc531;
  stroke-width: 10;
}

.paddle {
  stroke: #10282d;
  stroke-width: 1.4;
}

@media (prefers-reduced-motion: no-preference) {
  .swell { animation: flow 3s linear infinite; }
  .back { animation-duration: 5s; }
  .raft { animation: bob 1.5s ease-in-out infinite alternate; }
}

@keyframes flow {
  to { translate: 80px; }
}

@keyframes bob {
  from { rotate: -4deg; }
  to { rotate: 4deg; }
}

/* On a narrow screen the picture fades out above the summary, so the words stay easy to read. */
@media (width < 64rem) {
  .canyon {
    width: min(30rem, 100%);
    height: 9.25rem;
    mask-image: linear-gradient(to right, transparent 35%, #000 78%), linear-gradient(#000 72%, transparent);
    mask-composite: intersect;
  }
}
