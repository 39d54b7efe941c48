.walk { display: flex; flex-wrap: wrap; align-items: center; justify-content: space-between; gap: .75rem 1.5rem }

/* It's pressed with a thumb, by someone who's walking. */
@media (max-width: 40rem) {
  .walk .button { width: 100%; min-height: 3rem }
}
