form { width: 100%; max-width: 42rem; margin-inline: auto }

.adult { display: grid; grid-template-columns: 1fr 1fr auto; align-items: start; gap: .75rem }
.adult button { grid-area: 1 / -2; margin-block-start: 1.6rem }

@media (width < 40rem) {
  .adult { grid-template-columns: 1fr auto }
}
