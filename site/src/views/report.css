.goals {
  display: grid;
  grid-template-columns: repeat(auto-fit, minmax(min(16rem, 100%), 1fr));
  gap: 0.5rem;
  margin: 0;
  padding: 0;
  list-style: none;
}

/* Above the map, the goals go two by two, or in one row if they fit. */
@container (min-width: 33rem) {
  .goals { grid-template-columns: 1fr 1fr }
}

@container (min-width: 59rem) {
  .goals { grid-template-columns: repeat(4, auto) }
}

li { display: flex; align-items: center; gap: 0.6rem; margin: 0; line-height: 1.3 }
.mark { display: flex; font-size: 1.4rem; color: var(--muted-foreground) }
.met .mark { color: var(--admitted) }
small, dt, .in-bed, .luck { display: block; font-size: 0.87rem; color: var(--muted-foreground) }

h2 { margin-bottom: 1rem; font-size: 1.7rem; color: var(--primary-text); outline: none }
h3 { margin: 1.2rem 0 0.5rem }
dl { display: grid; grid-template-columns: 1fr 1fr; gap: 0.5rem; margin: 0 }
dl div { padding: 0.6rem 0.8rem; border-radius: 10px; background: var(--muted) }
dd { margin: 0 }
.yours { font-size: 1.5rem; font-weight: 700; line-height: 1.2 }
.name { white-space: nowrap }
.luck { margin: 0.6rem 0 0 }
footer { display: flex; flex-wrap: wrap; justify-content: end; gap: 0.5rem; margin-top: 1.2rem }
