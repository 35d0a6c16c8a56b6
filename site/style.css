@import "stet/look";

@palette { color: #1b8a8f; gray: warm }

:root {
  --font-heading: Georgia, "Liberation Serif", serif;
  --radius: 8px;
  --night: #0b171b;
  --lamplight: #ecd29a;
  background: var(--night);
}

.page {
  --pool-size: min(100%, max(20rem, 100dvh - 11rem));
  min-height: 100dvh;
  padding: 0 1.25rem 1rem;
  background: radial-gradient(ellipse at 45% 35%, #17323a, var(--night) 70%);
}

h1 {
  margin: 0;
  font-size: 1.5rem;
  font-weight: 400;
  color: var(--lamplight);
}
