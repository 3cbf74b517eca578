<svg xmlns="http://www.w3.org/2000/svg" viewBox="-16 -16 32 32" stroke="#ffc93c">
  <circle r="15" fill="#853556"/>
  <circle r="10" fill="#276b72"/>
  <circle r="5" fill="#5c4899"/>
</svg>
