<style>
  text { font-family: 'Avenir Next', 'Century Gothic', Futura, 'DejaVu Sans', sans-serif }
  path, rect, circle { stroke-linecap: round; stroke-linejoin: round }
  .tubes { fill: none; stroke-width: 6 }
  .click { stroke-width: 4.5 }
  .rest { stroke-width: 2.5; stroke-dasharray: 0.1 7; opacity: 0.6 }
  .core { stroke: #fff; stroke-width: 1.5; opacity: 0.7 }
  .name { font-size: 34px; letter-spacing: 3px; fill: #fff; stroke-width: 3.5; paint-order: stroke; stroke-linejoin: round; fill-opacity: 0.65 }
  .title { font-size: 66px; stroke-width: 6 }
  .habit { font: bold 20px 'DejaVu Sans Mono', Menlo, Consolas, monospace; text-anchor: end }
  .caption { font-size: 15px; letter-spacing: 2px; fill: #7c88a3 }
</style>
<filter id="glow" x="-10%" y="-25%" width="120%" height="150%" color-interpolation-filters="sRGB">
  <feGaussianBlur in="SourceGraphic" stdDeviation="14" result="haze"/>
  <feGaussianBlur in="SourceGraphic" stdDeviation="4" result="halo"/>
  <feMerge>
    <feMergeNode in="haze"/><feMergeNode in="haze"/><feMergeNode in="halo"/><feMergeNode in="SourceGraphic"/>
  </feMerge>
</filter>
<filter id="spill" x="-30%" y="-100%" width="160%" height="300%"><feGaussianBlur stdDeviation="45 28"/></filter>
<filter id="ripple" x="-5%" y="-10%" width="110%" height="150%" color-interpolation-filters="sRGB">
  <feGaussianBlur in="SourceGraphic" stdDeviation="3 22"/>
  <feOffset dy="16"/>
  <feComponentTransfer result="smear"><feFuncA type="linear" slope="2.6"/></feComponentTransfer>
  <feTurbulence type="fractalNoise" baseFrequency="0.006 0.21" numOctaves="2" seed="7" result="waves"/>
  <feColorMatrix in="waves" values="1 0 0 0 0  0 0 0 0 0.5  0 0 0 0 0  0 0 0 0 1" result="sideways"/>
  <feColorMatrix in="waves" values="0 0 0 0 0  0 0 0 0 0  0 0 0 0 0  0 3.4 0 0 -1.1" result="crests"/>
  <feComposite in="smear" in2="crests" operator="in"/>
  <feDisplacementMap in2="sideways" scale="46" xChannelSelector="R" yChannelSelector="G" result="trails"/>
  <feDisplacementMap in="SourceGraphic" in2="sideways" scale="11" xChannelSelector="R" yChannelSelector="G"/>
  <feGaussianBlur stdDeviation="0.9 0.5" result="image"/>
  <feMerge><feMergeNode in="trails"/><feMergeNode in="image"/></feMerge>
</filter>
