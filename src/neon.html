<style>
  text { font-family: 'Avenir Next', 'Century Gothic', Futura, 'DejaVu Sans', sans-serif }
  path, rect, circle { stroke-linecap: round; stroke-linejoin: round }
  .tubes { fill: none; stroke-width: 6 }
  .click { stroke-width: 4.5 }
  .rest { stroke-width: 2.5; stroke-dasharray: 0.1 7; opacity: 0.6 }
  .core { stroke: #fff; stroke-width: 1.5; opacity: 0.7 }
  .name { font-size: 34px; letter-spacing: 3px; fill: #fff; stroke-width: 3.5; paint-order: stroke; stroke-linejoin: round; fill-opacity: 0.65 }
  .habit { font: bold 20px 'DejaVu Sans Mono', Menlo, Consolas, monospace; text-anchor: end }
  .caption { font-size: 15px; letter-spacing: 2px; fill: #7c88a3 }
</style>
<filter id="glow" x="-10%" y="-25%" width="120%" height="150%" color-interpolation-filters="sRGB">
  <feGaussianBlur in="SourceGraphic" stdDeviation="14" result="haze"/>
  <feGaussianBlur in="SourceGraphic" stdDeviation="4" result="halo"/>
  <feMerge>
    <feMergeNode in="haze"/><feMergeNode in="haze"/><feMergeNode in="halo"/><feMergeNode in="SourceGraphic"/>
  </feMerge>
</filter>
