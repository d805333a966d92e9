p { margin: 0.3rem 0 0; font-size: 0.87rem }
header { display: flex; align-items: center; justify-content: space-between; gap: 0.5rem }
section, ol, ul { outline: none }
ol, ul { list-style: none; margin: 0.5rem 0 0; padding: 0 }

ul {
  display: grid;
  grid-template-columns: repeat(auto-fill, minmax(10rem, 1fr));
  gap: 0 1.5rem;
  margin-top: 0.2rem;
  font-size: 0.87rem;
  font-variant-numeric: tabular-nums;
}

ul li { display: flex; align-items: baseline; justify-content: space-between; margin: 0 }
p.warning { margin-top: 0.6rem }

ol li {
  display: grid;
  grid-template-columns: auto 1fr auto;
  align-items: center;
  gap: 0 0.6rem;
  margin: 0;
  padding: 0.3rem 0;
  line-height: 1.35;
  border-top: 1px solid var(--border);
}

.rank {
  grid-row: 1 / 4;
  width: 1.6rem;
  line-height: 1.6rem;
  border-radius: 50%;
  background: var(--fetch);
  color: #2b1700;
  font-weight: 700;
  text-align: center;
}

.who, .forecast, .more { display: flex; flex-wrap: wrap; align-items: baseline; gap: 0 0.45rem }
.flagged { background: var(--flagged); color: white }
.forecast { grid-area: 3 / 2; font-size: 0.87rem; font-variant-numeric: tabular-nums }
.not-soon { color: light-dark(#9a4a00, var(--fetch)) }
.more button { margin: 0.3rem 0 0 auto; font-size: 0.87rem }
li > button { grid-area: 1 / 3 / 4 }
small { grid-area: 2 / 2; color: var(--muted-foreground); font-variant-numeric: tabular-nums }

@media (max-width: 450px) {
  li > button { grid-row: 1 }
  small, .forecast { grid-column: 2 / 4 }
}
