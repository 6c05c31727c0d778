.effects .outcome { display: grid; flex: none; gap: 0.15rem; justify-items: end }

@media (width < 40rem) {
  .effects > li { display: grid; gap: 0.3rem }
  .effects .outcome { justify-items: start }
}
