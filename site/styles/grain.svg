<svg xmlns="http://www.w3.org/2000/svg" width="240" height="240">
  <filter id="fibres" x="0" y="0" width="1" height="1">
    <feTurbulence type="fractalNoise" baseFrequency="0.55 0.8" numOctaves="2" stitchTiles="stitch"/>
    <feColorMatrix values="0 0 0 0 0.2  0 0 0 0 0.12  0 0 0 0 0.08  0.4 0 0 0 -0.15"/>
  </filter>
  <rect width="240" height="240" filter="url(#fibres)"/>
</svg>
