.welcome { display: grid; grid-template-columns: repeat(auto-fit, minmax(min(20rem, 100%), 1fr)); align-content: center; align-items: center; gap: 2rem 4rem; max-width: 62rem; min-height: 100dvh; margin-inline: auto; padding: 1.5rem }
svg { width: 100%; height: auto }
h1 { margin-block: 1.5rem 0.5rem; font-size: clamp(2rem, 5vw, 2.9rem) }
p { font-size: 1.1rem }
