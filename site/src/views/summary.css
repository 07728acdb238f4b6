h2 { font-size: 2rem; line-height: 1.1 }
small { color: var(--muted-foreground); font-size: 1.15rem; font-style: italic; font-weight: 400 }

[data-use=fixed] { --fill: var(--red-ink) }
[data-use=body] { --fill: light-dark(#2f3b4c, #b9c6d8) }
[data-use=answers] { --fill: light-dark(#8d9db3, #66768c) }
[data-use=spare] { --fill: repeating-linear-gradient(135deg, #3f9c68 0 3px, #bfe5cd 3px 6px) }

.bar { display: flex; gap: 2px; height: 0.8rem; margin-block: 0.6rem 0.45rem }
.bar span { border-radius: 2px; background: var(--fill); transition: flex-grow 0.25s }

ul { display: flex; flex-wrap: wrap; gap: 0.1rem 1.1rem; margin: 0; padding: 0; list-style: none }
li { margin: 0; font-size: 0.8rem }

li::before {
  content: "";
  display: inline-block;
  width: 0.65rem;
  height: 0.65rem;
  margin-right: 0.35rem;
  border-radius: 2px;
  background: var(--fill);
}
