header, ol li { display: flex; align-items: center; justify-content: space-between; gap: 0.5rem }
p, .on-foot { margin: 0.3rem 0 0; font-size: 0.87rem }
ul { list-style: none; margin: 0.4rem 0 0; padding: 0; max-height: 33rem; overflow-y: auto; outline: none }
ol, .round { list-style: none; margin: 0; padding: 0 }
h3 { padding: 0.35rem 0 0.15rem; font-size: 1rem }
ol li { margin: 0; padding: 0.35rem 0; border-top: 1px solid var(--border) }
small { display: block; color: var(--muted-foreground) }
