svg { width: 100%; height: 11rem; background: var(--lit-stone); border-radius: 0.6rem }
ol { display: grid; gap: 0.4rem; margin: 0 0 1rem; padding-left: 1.3rem }
