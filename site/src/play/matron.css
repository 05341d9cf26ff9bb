/* She waits out of sight, so she isn't seen at all if motion is turned off. */
.matron {
  position: absolute;
  left: 100%;
  bottom: -12px;
  z-index: 2;
  height: min(88%, 80vw);
  pointer-events: none;
  filter: drop-shadow(6px 4px 0 #0003);
  transform-origin: 75% 100%;
  animation: cross 3.6s linear, bustle 0.24s infinite alternate ease-in-out;
}

@keyframes cross { to { translate: calc(-100vw - 100%) } }
@keyframes bustle { from { rotate: -1.2deg } to { rotate: 1.2deg } }
