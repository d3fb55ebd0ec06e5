.setup { width: 46rem; max-width: calc(100vw - 1rem) }
form { display: grid; grid-template-columns: minmax(0, 1fr); gap: .9rem; max-width: none }
h2 { margin: 0; font-size: 1.5rem }
p, label, footer { margin: 0 }
input:not([type=checkbox]) { width: 100%; min-width: 0 }

.lesson, .oven { display: grid; gap: .6rem; align-items: end }
.lesson { grid-template-columns: minmax(0, 2fr) repeat(2, minmax(0, 1fr)) }

.oven {
  grid-template-columns: minmax(0, 1.7fr) repeat(3, minmax(0, 1fr)) auto auto;
  padding-top: .8rem;
  border-top: 1px solid var(--border);
}

.steam { padding: 0 .3rem .4rem }
.add { margin-right: auto }

@media (max-width: 640px) {
  .lesson { grid-template-columns: repeat(2, minmax(0, 1fr)) }
  .oven { grid-template-columns: repeat(3, minmax(0, 1fr)) }
  .lesson > :first-child, .name { grid-column: 1 / -1 }
  .oven > button { grid-column: 3; justify-self: end }
}
