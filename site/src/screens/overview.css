h1 small { font: 1rem var(--font-sans); letter-spacing: 0 }

.days { flex-wrap: nowrap }
.days input { flex: 1; min-width: 0 }
.days > :first-child { min-width: 5.75rem }

.overview {
  display: grid;
  grid-template-columns: minmax(0, min(60%, max(28rem, (100dvh - 14rem) * 300 / 340))) minmax(0, 1fr);
  gap: 2rem;
  align-items: start;
}

.beside { --gap: 1.5rem }

@media (width < 60rem) {
  .overview { grid-template-columns: minmax(0, 1fr) }
}
