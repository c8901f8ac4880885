  <path d="M318 6C300 -30 236 -46 176 -38C160 -36 150 -40 136 -48C136 -38 130 -30 118 -26C92 -18 70 -18 54 -36C60 -56 58 -72 44 -88C40 -72 36 -62 34 -54C22 -58 8 -58 -8 -52C4 -38 18 -30 34 -28C50 16 110 52 176 60"/>
  <path d="M318 6C312 40 270 62 222 62M318 6C292 4 268 8 250 18"/>
  <path d="M216 36C212 76 178 112 128 122C160 96 180 70 186 38"/>
  <path d="M298 22C284 36 262 44 240 46M274 22C264 28 252 32 238 33" stroke-width="2"/>
  <circle cx="236" cy="6" r="2.5"/>
  <path d="M262 -30v.1M280 -22v.1M296 -12v.1" stroke-width="8"/>
  <path d="M232 -54C232 -76 222 -90 206 -92M238 -54C240 -76 250 -86 266 -86M235 -78V-102" stroke="#19e3ff" stroke-width="3"/>
