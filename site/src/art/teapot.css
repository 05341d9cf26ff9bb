.lid { transform-origin: 140px 86px; animation: rattle 0.5s }
.steam { animation: rise 3s infinite }

@keyframes rattle {
  15%, 55% { translate: 0 -12px; rotate: 8deg }
  35%, 75% { translate: 0 -5px; rotate: -6deg }
}

@keyframes rise {
  from { translate: 0 8px; opacity: 0 }
  40% { opacity: 0.9 }
  to { translate: 0 -18px; opacity: 0 }
}
