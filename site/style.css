@import "stet/look";

/* Delft blue. */
@palette { color: #1f4e9c; gray: warm }

:root {
  --font-size: 15px;
  --font-heading: "Iowan Old Style", "Palatino Linotype", Georgia, serif;
  --radius: 10px;
  --paper: light-dark(#f4efe3, #16140f);

  /* Each of these means the same thing wherever it's used. */
  --milk: #3d7fd6;
  --flagged: #d6336c;
  --fetch: #f08300;
  --rinse: #14b1ab;
  --cleaning: #8a63d2;
  --broken: #6b4a3a;
  --repair: #e8b100;
  --admitted: #2f9e44;
}

html, body { background: var(--paper) }
h1, h2, h3 { font-family: var(--font-heading); margin: 0 }
h2 { font-size: 1.25rem }
h3 { font-size: 1.1rem }
dialog h2 + p { margin-top: 0.4rem }

.panel {
  background: var(--card);
  border: 1px solid var(--border);
  border-radius: 14px;
  padding: 1rem;
  min-width: 0;
}

.panel.slim { padding-block: 0.6rem }
.panel tr:not(:hover) { --row-background: var(--card) }

.job-milking { --job: var(--milk) }
.job-discarding { --job: var(--flagged) }
.job-rinsing { --job: var(--rinse) }
.job-cleaning { --job: var(--cleaning) }
.job-broken { --job: var(--broken) }
.job-repairing { --job: var(--repair) }
.job-idle { --job: #9aa3ab }

.swatch::before {
  content: "";
  display: inline-block;
  width: 0.7em;
  height: 0.7em;
  margin-right: 0.4em;
  border-radius: 50%;
  background: var(--job);
}

/* This lets all of the desk, and whatever has the focus, scroll out from behind a cow's card. */
@media (min-width: 1250px) {
  html:has(.cow-card) { padding-bottom: 10rem; scroll-padding-bottom: 11rem }
}
