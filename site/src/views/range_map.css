section.map {
  display: grid;
  align-content: center;
  padding: 0.4rem 0 0;
  overflow: hidden;
  border: 0;
  color: #dcebf3;
  background: #0c2a3a;
}
svg { display: block; width: 100%; max-height: 22rem; overflow: visible }
text { font-size: 10.5px; fill: currentColor }
.caption {
  position: relative;
  margin: 0;
  padding: 0.25rem 1rem 0.7rem;
  font-size: 0.8rem;
  text-align: center;
}

.ring { fill: none; stroke: #ffffff2e }
.scale { fill: #9db8c6 }
.home { fill: white }
.reach { opacity: 0.17; fill: #4ade80; stroke: #4ade80 }
.wind-arrow path { fill: none; stroke: #9db8c6; stroke-width: 2; stroke-linecap: round }
.plane, .stop line { pointer-events: none }
.plane { fill: #fad201; stroke: #0c2a3a; stroke-width: 0.6 }

.stop circle { fill: #0c2a3a; stroke: currentColor }
.served circle { fill: #7cc7f2; stroke: none }
.served line { stroke: #7cc7f255 }
.held { color: #ff9b91 }
.held circle { fill: currentColor }
.held line { stroke: #ff9b9177; stroke-dasharray: 3 3 }
