<svg xmlns="http://www.w3.org/2000/svg" width="240" height="240">
  <filter id="grain" x="0" y="0" width="1" height="1">
    <feTurbulence type="fractalNoise" baseFrequency="0.7 0.5" numOctaves="3" stitchTiles="stitch"/>
    <feColorMatrix values="0 0 0 0 0.35  0 0 0 0 0.25  0 0 0 0 0.15  0.42 0 0 0 -0.16"/>
  </filter>
  <rect width="240" height="240" filter="url(#grain)"/>
</svg>
