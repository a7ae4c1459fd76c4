.clock { color: var(--amber); font: 2.6rem/1 var(--lettering); }
