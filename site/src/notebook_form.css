form { gap: .6rem; max-width: none }
h2 { display: flex; align-items: center; gap: .4rem }
textarea { min-height: 6rem }
