.bench { display: grid; gap: .7rem; outline: none }

ul {
  display: grid;
  grid-template-columns: minmax(0, 1fr);
  gap: .45rem;
  margin: 0;
  padding: 0;
  list-style: none;
}

li { margin: 0 }
.wants { display: grid; gap: .1rem; font-size: .74rem; text-align: right; white-space: nowrap }
.wants > :last-child { color: #6d5946 }
.hint { margin: 0; font-size: .86rem; color: var(--muted-foreground) }
.aimed { border-radius: .3rem; outline: 2px dashed var(--primary); outline-offset: .4rem }
