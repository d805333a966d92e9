.console { max-width: 1640px; margin: 0 auto; padding: 0 1rem 2rem }
main { display: grid; gap: 1rem }
.map { border-radius: 14px; overflow: hidden }
