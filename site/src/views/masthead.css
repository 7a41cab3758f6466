.masthead { display: flex; flex-wrap: wrap; align-items: center; gap: 10px 12px; padding: 14px 0 10px }
.masthead hgroup { flex: 1 1 240px }
.masthead h1 { margin: 0; font-size: 1.35rem; line-height: 1.2 }
.masthead p { margin: 0; color: var(--muted-foreground) }

.logo {
  display: grid;
  place-items: center;
  width: 40px;
  height: 40px;
  border-radius: 12px;
  background: linear-gradient(135deg, #f59e42, #e0569b 50%, #5b4bd6);
  color: white;
}
.logo :global(svg) { width: 22px; height: 22px }

.tools { display: flex; gap: 4px }
