/* An arrow lands level with the first line of its question. */
.margin { position: relative; --landing: 1.6rem; }

span {
  position: absolute;
  inset: 0 auto 0 0;
  border: 0 solid;
  border-right-width: var(--stroke);
  --stroke: 1.5px;
}

.leaving {
  top: calc(50% - var(--stroke) / 2);
  border-top-width: var(--stroke);
  border-top-right-radius: 9px;
}

.landing {
  height: var(--landing);
  border-bottom-width: var(--stroke);
  border-bottom-right-radius: 9px;
}

.landing::after {
  content: "";
  position: absolute;
  left: -2px;
  bottom: calc(-5.5px - var(--stroke) / 2);
  width: 11px;
  height: 11px;
  background: currentColor;
  clip-path: polygon(0 50%, 100% 0, 100% 100%);
}

@media screen {
  .followed { z-index: 1; color: var(--pen); --stroke: 3px; }
}
