.pin {
  position: absolute;
  display: grid;
  place-items: center;
  width: 1.6rem;
  height: 1.6rem;
  min-height: 0;
  padding: 0;
  border: 2px solid white;
  border-radius: 50%;
  background: #a13a28;
  box-shadow: 0 1px 4px #0008;
  color: white;
  font-size: .75rem;
  font-weight: 700;
  translate: -50% -50%;
}

.detail { position: relative; flex: none; width: 4.5rem; height: 4.5rem; overflow: hidden; border-radius: var(--radius); background: var(--paper) }
.detail img { position: absolute; top: 50%; left: 50%; width: 400%; max-width: none }
.detail .pin { top: .9rem; left: .9rem; width: 1.3rem; height: 1.3rem; border-width: 1px }

.chooser { width: min(44rem, 94vw); max-width: none }
.chooser[open] { display: grid; gap: 1rem }
.target { position: relative; justify-self: center; cursor: crosshair }
.target img { display: block; max-width: 100%; max-height: 55dvh }
.sliders { display: grid; grid-template-columns: 1fr 1fr; gap: 1rem }
