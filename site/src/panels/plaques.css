.plaque {
  --screw: radial-gradient(circle, #fff1bd 1px, #8a6420 5px, #4a3208 6px, transparent 7px);
  display: grid;
  gap: 0.4rem;
  margin: 0 0 1rem;
  padding: 2.4rem clamp(1.8rem, 6vw, 3rem);
  border-radius: 8px;
  outline: 3px double #5b3f0e;
  outline-offset: -10px;
  background:
    var(--screw) left 16px top 16px / 16px 16px no-repeat,
    var(--screw) right 16px top 16px / 16px 16px no-repeat,
    var(--screw) left 16px bottom 16px / 16px 16px no-repeat,
    var(--screw) right 16px bottom 16px / 16px 16px no-repeat,
    linear-gradient(125deg, #bf9440, #f3dc94 30%, #d8b25c 52%, #efd68a 70%, #b98c38);
  box-shadow: inset 0 2px 2px #fff7d6, inset 0 -3px 3px #6b4a12, 0 6px 18px #0008;
  color: #38240a;
  text-align: center;
  text-shadow: 0 1px 0 #fff3c699;
  text-wrap: balance;
  overflow-wrap: anywhere;
}

.plaque * { margin: 0; color: inherit; }
h3 { font-size: clamp(1.2rem, 4vw, 1.7rem); letter-spacing: 0.08em; text-transform: uppercase; }
.small { font-size: 0.75rem; letter-spacing: 0.22em; text-transform: uppercase; }
.figure { font-size: clamp(1.6rem, 5vw, 2.5rem); font-variant: small-caps; font-weight: bold; line-height: 1; }
.patron { font-size: 1.3rem; font-variant: small-caps; }
.cost, .honour { font-size: 0.92rem; }

.plaque .dedication {
  margin: 0.3rem 0;
  padding: 0.7rem 0;
  border-block: 1px solid #5b3f0e88;
  font-size: 1.15rem;
  font-style: italic;
}

.dare { display: grid; margin: -0.4rem 0 1rem; scroll-margin-block: 1rem; }
.dare p { margin: 0; text-align: center; }
.dare p:not(:empty) { margin: 0.5rem 0; }
.dare input { min-width: 0; background: var(--deep); font: 1rem var(--lettering); }

.vacancy { margin: 0 0 0.6rem; padding: 1rem; border: 1px dashed var(--rule); text-align: center; overflow-wrap: anywhere; }
