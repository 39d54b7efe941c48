form { grid-template-columns: minmax(0, 1fr); gap: .5rem; max-width: none }
textarea { min-height: 5rem }
.replying { display: flex; align-items: center; justify-content: space-between; gap: .5rem }
