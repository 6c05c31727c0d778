.booking-form { display: grid; gap: 1rem; max-width: none }
.booking-form h2 { margin-top: 0.5rem }

.fields { display: grid; grid-template-columns: repeat(4, minmax(0, 1fr)); gap: 1rem; align-items: start }
.double { grid-column: span 2 }

.riders { display: grid; gap: 0.5rem; margin: 0; padding: 0; list-style: none }

.riders > li {
  display: grid;
  grid-template-columns: minmax(0, 13rem) 7rem 7.5rem minmax(0, 1fr) auto;
  gap: 0.5rem;
  align-items: center;
}

.riders input, .riders select { width: 100%; min-width: 0 }
.gets { display: flex; flex-wrap: wrap; gap: 0.2rem 0.6rem; align-items: center; padding-inline: 0.5rem }

@media (width < 60rem) {
  .fields { grid-template-columns: repeat(2, minmax(0, 1fr)) }
  .riders { gap: 1rem }
  .riders > li { grid-template-columns: minmax(0, 1fr) 6rem 6.5rem auto; gap: 0.3rem }
  .gets { grid-area: 2 / 1 / 3 / -1; padding: 0 }
}
