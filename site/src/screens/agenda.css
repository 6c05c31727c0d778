.shortages { --gap: 0.3rem }
.quiet { margin-top: 0.6rem }
.stock > li { min-height: 0; padding-block: 0.45rem }
