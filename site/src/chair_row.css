.stage {
  overflow: hidden;
  border-radius: 1rem;
  color: #fbf1e6;
  background: var(--curtain);
}
ol {
  display: grid;
  grid-template-columns: repeat(4, minmax(0, 1fr));
  max-width: 56rem;
  margin: 0 auto;
  padding: 0;
  list-style: none;
}
.seat {
  position: relative;
  display: flex;
  flex-direction: column;
  align-items: center;
  margin: 0;
  padding: 2.5rem 0.25rem 1rem;
  text-align: center;
  overflow-wrap: anywhere;
}
.seat.taken { background: radial-gradient(closest-side, #ffe2a833, #0000) }
.figure:not(.taken) { opacity: 0.35 }
.seat small, .seat:not(.taken) strong { color: #cdb9b0 }
.seat strong { line-height: 1.3 }
.figure { position: relative; width: min(6.5rem, 85%); margin-bottom: 0.5rem; container-type: inline-size }
.face {
  position: absolute;
  top: 13cqw;
  left: 27cqw;
  width: 46cqw;
  height: 46cqw;
  font-size: 18cqw;
  color: #2b1218;
  background: #fbf1e6;
}
.next-flag {
  position: absolute;
  top: 0.8rem;
  padding: 0.05rem 0.6rem;
  border-radius: 1rem;
  font-size: 0.75rem;
  font-weight: 700;
  white-space: nowrap;
  color: #2b1218;
  background: #ffd98a;
}
.whose-next {
  max-width: none;
  margin: 0;
  padding: 0.75rem 1rem;
  border-top: 3px solid #8a5a34;
  text-align: center;
  overflow-wrap: anywhere;
  color: #ffe9bd;
  background: #2e1a14;
}

.armchair { display: block; width: 100%; height: auto }
.back { fill: var(--chair) }
.cushion { fill: color-mix(in oklab, var(--chair), white 30%) }
.arm { fill: color-mix(in oklab, var(--chair), black 18%) }
.legs { stroke: #a8743f; stroke-width: 4; stroke-linecap: round }
text { font-size: 13px; font-weight: 700; text-anchor: middle; fill: #2b1218 }

@media (width < 40rem) {
  .seat strong { font-size: 0.8125rem }
  .next-flag { padding-inline: 0.375rem; font-size: 0.6875rem }
}
